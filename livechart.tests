// The helpers that reach inside a chart. The tests are in tests/, with a file for each subject.

import ./series { all_columns, renumber_newest }

// Returns all the columns that a chart holds, from left to right.
pub fn kept_columns(chart: Chart) -> List<Column> { all_columns(chart.series) }

pub fn latest_and_newest(chart: Chart) -> (Time?, Point?) { (chart.now, chart.series.newest()) }

pub fn renumber_newest_point(edit chart: Chart, number: Int) {
  renumber_newest(edit chart.series, number)
}
