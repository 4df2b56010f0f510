// Times a chart of 800 columns on a long series, and checks that its one spike comes through. Then
// times a window of 800 columns on a full chart of the most columns.

import livechart { Chart, Settings, WhenFull }

const point_count = 100_000_000
const frame_count = 10_000

data LostSpike {}
data NotFull {}

fn measure(title: Str, when_full: WhenFull, column_width: Int) {
  var chart = Chart.new(Settings { column_count: 800, column_width, gap_limit: 100, when_full })
  var noise: u64 = 1
  spike_time = point_count - 500
  started = Clock.monotonic()
  for time in 0..point_count {
    noise = noise *% 6364136223846793005 +% 1442695040888963407
    chart.add(time, if time == spike_time { 9999.0 } else { F64(noise >> 54) })
  }

  added = Clock.monotonic()
  for _ in 0..frame_count {
    if not chart.next_frame().segments.any(line => line.to.value == 9999.0) { fail LostSpike {} }
  }

  per_frame = (Clock.monotonic() - added) / frame_count
  per_point = (added - started).float_seconds() * 1e9 / F64(point_count)
  Console.print("{title}: {per_point.to_fixed(1)} ns per point, {per_frame} per frame")
}

// Each of the window's columns covers this many of the chart's, which each have four kept points.
fn measure_window(title: Str, columns_under: Int) {
  (column_count, column_width) = (65_536, 4)
  var chart = Chart.new(Settings { column_count, column_width, gap_limit: 100, when_full: :scroll })
  shape = [1.0, 0.0, 3.0, 2.0]
  for time in 0..column_count * column_width { chart.add(time, shape[time % shape.size]) }

  chart.set_window(800, columns_under * column_width)
  started = Clock.monotonic()
  for _ in 0..frame_count {
    if chart.next_frame().columns.size != 800 { fail NotFull {} }
  }

  Console.print("{title}: {(Clock.monotonic() - started) / frame_count} per frame")
}

fn main() {
  measure("doubling", :double_width, 1)
  measure("scrolling, 1000 points per column", :scroll, 1000)
  measure("scrolling, 1 point per column", :scroll, 1)
  measure_window("a window, zoomed in", 1)
  measure_window("a window, zoomed out to the whole chart", 82)
}
