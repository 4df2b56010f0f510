// What a frame has to draw: its columns, the breaks and lines between them, and its range of
// values.

import ../column { max_time }
import ../livechart { Chart, Settings, WhenFull, kept_columns, no_gap_limit }
import ./support/charts { chart_of, doubling, four_columns, frame_of, kept_times, lines, scrolling }
import ./support/inputs { Pixels, Setup, Step }
import ./support/trial { Trial, expect_agreement }

test "only a silence that's longer than the gap limit is a break" {
  chart = chart_of(four_columns, [(0, 0), (15, 0), (31, 0)])
  expect kept_columns(chart).map(column => column.breaks) == [0, 0, 1]
  expect kept_columns(chart).map(column => column.lead_in?.time) == [none, 0, none]
}

test "a break is still counted once a column has swallowed it" {
  chart = chart_of(doubling, [(0, 0), (20, 0), (25, 0), (45, 0), (1000, 0)])
  expect kept_times(chart) == "0:[0, 45] 1:[1000]"
  expect kept_columns(chart).map(column => column.breaks) == [2, 1]
}

test "with no gap limit, even the longest silence isn't a break" {
  settings = Settings { ..scrolling, gap_limit: no_gap_limit }
  expect kept_columns(chart_of(settings, [(-max_time, 0), (max_time, 0)]))[0].breaks == 0
}

test "a line crosses an empty column only if the silence is within the gap limit" {
  expect lines(frame_of(doubling, [(9, 0), (24, 0)])) == "9@0-9@0 9@0-24@2"
  expect lines(frame_of(doubling, [(9, 0), (25, 0)])) == "9@0-9@0 25@2-25@2"
}

test "a break parts neighboring columns, but doesn't cut a spike short inside one" {
  points = [(0, 0), (4, 9), (8, 0), (11, 0), (12, 0)]
  frame = frame_of(Settings { ..doubling, gap_limit: 2 }, points)
  expect lines(frame) == "0@0-4@0 4@0-8@0 11@1-12@1"
}

test "a line comes in from a point that has scrolled away" {
  expect lines(frame_of(scrolling, [(5, 0), (15, 0), (30, 0)])) == "5@-1-15@0 15@0-30@2"
}

test "a point that comes too late to be seen still starts the next line" {
  var chart = Chart.new(scrolling)
  chart.advance_to(50)
  chart.add(29, 0.0)
  expect kept_times(chart) == ""
  chart.add(31, 0.0)
  expect lines(chart.next_frame()) == "29@-1-31@0"
}

test "the range of values covers just what's in view" {
  expect frame_of(scrolling, []).value_range() is none
  frame = frame_of(scrolling, [(0, 99), (10, 4), (11, 7), (20, -2), (30, 1)])
  expect frame.value_range() == (-2.0, 7.0)
}

test "the range of values reaches a spike in the middle of a column" {
  // The first column has the lowest first and last, and the third has the highest.
  points = [(0, 1), (1, 1), (10, 5), (11, -50), (12, 50), (13, 5), (20, 9), (21, 9)]
  expect frame_of(scrolling, points).value_range() == (-50.0, 50.0)
}

test "frames can be drawn at the most extreme times and widths" {
  width = each(1, 3, max_time, max_time + 1, Int.max_value())
  when_full = each(WhenFull.all)
  var chart =
    Chart.new(Settings { column_count: 2, column_width: width, gap_limit: no_gap_limit, when_full })
  chart.add(-max_time, -F64.max_value())
  expect chart.next_frame().changed == [0, 1]
  chart.add(max_time, F64.max_value())
  frame = chart.next_frame()
  expect frame.changed == [0, 1]
  expect frame.segments_at(1).map(line => (line.from.time, line.to.time)) == [(-max_time, max_time)]
}

test "a small chart's frames agree with a model that keeps every point" (
  setup: Setup,
  steps: List<Step>,
) {
  expect_agreement(Trial.small(setup), steps)
}

test "a wide chart's frames agree with a model that keeps every point" (
  setup: Setup,
  column_count: Pixels,
  steps: List<Step>,
) {
  expect_agreement(Trial.wide(setup, column_count), steps)
}
