// Fills charts of the most columns, with the most segments in each. Like a real plot, it holds the
// last frame while it takes the next. The README's figure for memory is this program's peak.

import livechart { Chart, Frame, Settings, WhenFull }

const column_count = 65_536
const column_width = 4

// A column's first, lowest, highest and last points are all different.
const shape = [1.0, 0.0, 3.0, 2.0]

data NotFull {}
data StaleValue {}

// Adds as many points as the chart has room for at its first width.
fn fill(edit chart: Chart, start: Int) -> Frame {
  for at in 0..column_count * column_width { chart.add(start + at, shape[at % shape.size]) }
  chart.next_frame()
}

// Each column has four segments, but for the first if no line leads to it.
fn is_full(frame: Frame) -> Bool {
  frame.columns.size == column_count
    and frame.changed.size == column_count
    and frame.segments.size == 4 * column_count - Int(frame.columns[0].lead_in is none)
}

// The widest window has half of the chart and the line on to the rest, then all of it in a quarter
// of its columns, and then all of it in full.
fn look_back(edit chart: Chart) {
  view = chart.view()
  half = column_count / 2
  chart.set_window(column_count, 1, (view.first_index + half - 1) * view.column_width)
  paused = chart.next_frame()
  if paused.columns.size != half or paused.segments.last()?.to_x != column_count { fail NotFull {} }

  chart.set_window(column_count, 4 * view.column_width)
  if chart.next_frame().columns.size != column_count / 4 { fail NotFull {} }

  chart.set_window(column_count, 1)
  if not is_full(chart.next_frame()) { fail NotFull {} }
}

// The newest point spikes again and again, and then its column's own high comes back.
fn revise_often(edit chart: Chart) {
  time = 2 * column_count * column_width - 1
  for count in 0..10_000_000 { chart.revise(time, F64(count)) }
  chart.revise(time, 1.5)
  frame = chart.next_frame()
  if frame.changed != [column_count - 1] or frame.value_range() != (0.0, 3.0) { fail StaleValue {} }
}

fn main() {
  for when_full in WhenFull.all {
    var chart = Chart.new(Settings { column_count, column_width, gap_limit: 1, when_full })
    first = fill(edit chart, 0)

    // This scrolls the whole chart, or doubles its width.
    second = fill(edit chart, column_count * column_width)
    if not is_full(first) or not is_full(second) { fail NotFull {} }
    look_back(edit chart)
    revise_often(edit chart)
  }
}
