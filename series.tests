// Returns all the columns that a series holds, with the newest point in its place.
pub fn all_columns(series: Series) -> List<Column> {
  var columns = series.joined_columns(0, series.settled.size, series.width)
  run = series.unsettled_run() else return columns
  var last_end = series.settled_end
  series.append_run(edit columns, edit last_end, run, series.width)
  columns
}

fn series_of(width: Width, points: [(Int, Int)]) -> Series {
  var series = Series.new(width, 15)
  for (time, value) in points { _ = series.add(time, F64(value)) }
  series
}

const seven_columns = [(0, 0), (10, 9), (20, 2), (30, 3), (40, 1), (70, 5), (80, 0)]

test "some of a series' columns can be joined at any multiple of their width" {
  (series, wide) = (series_of(10, seven_columns), all_columns(series_of(30, seven_columns)))
  whole = View { first_index: 0, column_count: 3, column_width: 30 }
  expect series.columns_in(whole, 0) == (wide, none)
  expect series.joined_columns(3, 5, 30) == [wide[1]]
  expect series.joined_columns(3, 3, 30) == []
}

test "the newest point stays out of the settled columns until the next one comes" {
  var series = series_of(10, [(0, 5), (1, 9)])
  series.revise(1.0)
  expect series.settled.map(column => column.last.time) == [0]
  _ = series.add(2, 3.0)
  expect series.settled.map(column => column.low) == [Point { number: 1, time: 1, value: 1.0 }]
}
