// A caller that rules out panics and endless loops, and so only passes `stet prove` if the package
// has none. It runs a long series through charts of a real size, and repaints them as it goes.

must not panic
must terminate

import livechart { Chart, Column, Frame, Settings, WhenFull }

const column_count = 800
const point_count = 20_000_000
const points_per_frame = 5000

type Fault = stale_column | lost_spike

fn column_at(frame: Frame, x: Int) -> Column? {
  at = frame.columns.partition_point(column => frame.view.x(column.first.time) < x)
  column = try frame.columns.get(at)
  if frame.view.x(column.first.time) == x { column } else { none }
}

fn plot(when_full: WhenFull) {
  var chart = Chart.new(Settings { column_count, column_width: 20, gap_limit: 1000, when_full })
  var last = chart.next_frame()
  for time in 0..point_count {
    // The source goes quiet now and then, and has one spike near the end.
    if time % 70_000 < 66_000 {
      chart.add(time, if time == point_count - 100 { 9999.0 } else { F64(time % 97) })
    }

    if time % points_per_frame != points_per_frame - 1 { continue }
    chart.advance_to(time)
    frame = chart.next_frame()
    for x in 0..column_count {
      if frame.changed.has(x) { continue }
      last_x = x.checked_add(frame.scrolled) else fail Fault.stale_column
      if column_at(frame, x) != column_at(last, last_x)
          or frame.segments_at(x).size != last.segments_at(last_x).size {
        fail Fault.stale_column
      }
    }

    last = frame
  }

  if last.value_range() != (0.0, 9999.0) { fail Fault.lost_spike }
}

// Makes every call that the package has, with numbers that nothing has checked. A ranged type or a
// `require` on any of them would leave a guard here, where the package's own proofs can't see it.
pub fn call_with_anything(
  settings: Settings,
  number: Int,
  value: F64,
  least_width: Int,
  end_time: Int?,
) {
  var chart = Chart.new(settings)
  chart.add(number, value) catch _ {}
  chart.advance_to(number) catch _ {}
  chart.revise(number, value) catch _ {}
  chart.set_window(number, least_width, end_time) catch _ {}
  _ = chart.view().x(number)

  frame = chart.next_frame()
  _ = frame.segments_at(number)
  _ = frame.value_range()
  for column in frame.columns { _ = column.points() }
  chart.remove_window()
}

fn main() {
  for when_full in WhenFull.all { plot(when_full) }
}
