// The charts that the hand-written cases start from, and short ways to read their frames.

import ../../livechart { Chart, Column, Frame, Settings, kept_columns }

pub const scrolling = Settings {
  column_count: 3,
  column_width: 10,
  gap_limit: 15,
  when_full: :scroll,
}

pub const doubling = Settings { ..scrolling, when_full: :double_width }

pub const four_columns = Settings { ..scrolling, column_count: 4 }

pub fn chart_of(settings: Settings, points: [(Int, Int)]) -> Chart {
  var chart = Chart.new(settings)
  for (time, value) in points { chart.add(time, F64(value)) }
  chart
}

pub fn frame_of(settings: Settings, points: [(Int, Int)]) -> Frame {
  var chart = chart_of(settings, points)
  chart.next_frame()
}

pub fn frame_through(
  edit chart: Chart,
  count: Int,
  least_width: Int,
  end_time: Int? = none,
) -> Frame {
  chart.set_window(count, least_width, end_time)
  chart.next_frame()
}

// Lists each column's position, and the times of the points that it kept.
pub fn kept_times(chart: Chart) -> Text {
  texts = kept_columns(chart).map(column => {
    "{chart.view().x(column.first.time)}:{column.points().map(point => point.time)}"
  })

  texts.join(" ")
}

// Lists each segment's ends, as time@x.
pub fn lines(frame: Frame) -> Text {
  frame.segments.map(line => "{line.from.time}@{line.from_x}-{line.to.time}@{line.to_x}").join(" ")
}

// Lists each segment's ends, as time=value@x.
pub fn valued_lines(frame: Frame) -> Text {
  texts = frame.segments.map(line => {
    (from, to) = (line.from, line.to)
    "{from.time}={from.value}@{line.from_x} to {to.time}={to.value}@{line.to_x}"
  })

  texts.join(", ")
}

// Lists a column's first, lowest, highest and last points, as time=value.
pub fn corners(column: Column) -> Text {
  points = [column.first, column.low, column.high, column.last]
  points.map(point => "{point.time}={point.value}").join(" ")
}

pub fn is_all_changed(frame: Frame) -> Bool {
  frame.scrolled == 0 and frame.changed == List.filled_by(frame.view.column_count, x => x)
}
