// The settings and points that a chart refuses.

import sim
import tasks { StopReport }
import ../column { max_time }
import ../livechart {
  ColumnCount, JumpLimit, Refusal, Settings, latest_and_newest, renumber_newest_point,
}
import ./support/charts { chart_of, doubling, four_columns, scrolling }

test "a column count is from 2 to 65,536" {
  expect ColumnCount.of(each(2, 65_536)) is not none
  expect ColumnCount.of(each(1, 65_537, 1_000_000_000_000)) is none
}

test "settings with too many columns panic, as do those with too few" {
  sim.allow_panics(1)
  column_count: Int = each(1, 65_537)
  expect tasks.isolated(() => Settings { ..scrolling, column_count }) fails StopReport { .. }
}

test "a jump limit is at least 0" { expect JumpLimit.of(0) == 0 and JumpLimit.of(-1) is none }

test "a point that's refused changes nothing" {
  var chart = chart_of(each(scrolling, doubling), [(5, 1)])
  var before = copy chart
  expect chart.add(4, 0.0) fails :out_of_order
  expect chart.add(99, each(0.0 / 0.0, F64.infinity(), -F64.infinity())) fails :not_finite
  expect chart.add(each(max_time + 1, Int.min_value()), 0.0) fails :time_out_of_range
  expect chart.advance_to(max_time + 1) fails :time_out_of_range
  expect latest_and_newest(chart) == latest_and_newest(before)
  expect chart.next_frame() == before.next_frame()
}

test "a point that's forgotten at once is still the newest, for adding and for revising" {
  var chart = chart_of(four_columns, [(0, 1)])
  chart.advance_to(100)
  expect chart.add(5, 7.0) succeeds
  expect chart.add(3, 2.0) fails :out_of_order
  expect chart.revise(5, 8.0) succeeds
  frame = chart.next_frame()
  expect frame.columns == [] and frame.segments == []
}

test "a chart takes a point with the very last number, and then refuses any more" {
  var chart = chart_of(each(scrolling, doubling), [(5, 1)])
  renumber_newest_point(edit chart, Int.max_value() - 1)
  chart.add(6, 2.0)
  var before = copy chart
  expect chart.add(99, 3.0) fails :too_many_points
  frame = chart.next_frame()
  expect frame == before.next_frame() and frame.columns[0].last.number == Int.max_value()
}

test "each refusal's text gives its own reason" {
  refusal = each(Refusal.all)
  expect "{refusal}" == match refusal {
    :time_out_of_range => "the time is more than 4000000000000000000 away from 0"
    :out_of_order => "the point is older than the one before it"
    :not_finite => "the value is infinite or not a number"
    :too_many_points => "the chart has run out of numbers for its points"
    :time_jump => "the point is more than the jump limit after the chart's latest time"
  }
}
