// How a jump limit keeps one wrong time from spoiling a chart.

import ../livechart { Chart, Point, Settings, WhenFull, renumber_newest_point }
import ./support/charts { chart_of, lines, four_columns }
import ./support/inputs { Pause, Setup, Step }
import ./support/trial { Trial, expect_agreement }

const limited = Settings { ..four_columns, jump_limit: 100 }

test "one wrong time is refused, and the good points on both sides of it are kept" {
  (when_full, scrolled, changed) = each((WhenFull.scroll, 1, [2, 3]), (:double_width, 0, [1, 2]))
  var chart = chart_of(Settings { ..limited, when_full }, [(0, 1), (10, 9)])
  _ = chart.next_frame()
  expect chart.add(1_000_000, 2.0) fails :time_jump
  unmoved = chart.next_frame()
  expect unmoved.scrolled == 0 and unmoved.changed == []

  chart.add(20, 3.0)
  frame = chart.next_frame()
  expect frame.columns.last()?.last == Point { number: 2, time: 20, value: 3.0 }
  expect frame.scrolled == scrolled and frame.changed == changed
  expect frame.view.column_width == 10 and frame.value_range() == (1.0, 9.0)
}

test "the first time is believed, and a point may be exactly the jump limit after the latest" {
  var chart = Chart.new(limited)
  expect chart.add(5000, 0.0) succeeds
  expect chart.add(5101, 0.0) fails :time_jump
  expect chart.add(5100, 0.0) succeeds
  expect chart.add(5200, 0.0) succeeds
  expect chart.add(5301, 0.0) fails :time_jump
}

test "neither a frame nor a refused point gives a chart its first time" {
  var chart = Chart.new(limited)
  _ = chart.next_frame()
  expect chart.add(0, F64.infinity()) fails :not_finite
  expect chart.add(5000, 0.0) succeeds
}

test "the clock gets a chart past a silence that's longer than the jump limit" {
  var chart = chart_of(limited, [(0, 1)])
  expect chart.add(500, 2.0) fails :time_jump
  expect chart.advance_to(450) succeeds
  expect chart.add(500, 2.0) succeeds
  frame = chart.next_frame()
  expect lines(frame) == "500@3-500@3"
  expect frame.columns.map(column => column.breaks) == [1]
}

test "with a jump limit of 0, only the clock moves a chart on" {
  var chart = Chart.new(Settings { ..limited, jump_limit: 0 })
  chart.advance_to(50)
  expect chart.add(51, 1.0) fails :time_jump
  expect chart.add(30, 1.0) succeeds
  expect chart.add(50, 1.0) succeeds
}

test "a first point is accepted however far it is behind the clock" {
  var chart = Chart.new(Settings { ..limited, when_full: :double_width })
  chart.advance_to(1000)
  expect chart.add(0, 1.0) succeeds
  expect chart.view().column_width == 320
}

test "a revision doesn't count toward the jump limit" {
  var chart = chart_of(Settings { ..limited, jump_limit: 30 }, [(0, 0)])
  chart.revise(0, 5.0)
  expect chart.add(60, 0.0) fails :time_jump
}

test "a point is refused as a jump only if there's no other reason" {
  var chart = Chart.new(Settings { ..limited, jump_limit: 0 })
  chart.advance_to(50)
  chart.add(50, 1.0)
  expect chart.add(51, 0.0 / 0.0) fails :not_finite
  expect chart.add(4_000_000_000_000_000_001, 1.0) fails :time_out_of_range
  renumber_newest_point(edit chart, Int.max_value())
  expect chart.add(51, 1.0) fails :too_many_points
}

test "the longest jump is refused only by a limit that's shorter" {
  end = 4_000_000_000_000_000_000
  var unlimited = chart_of(four_columns, [(-end, 0)])
  expect unlimited.add(end, 0.0) succeeds
  var exact = chart_of(Settings { ..limited, jump_limit: 2 * end }, [(-end, 0)])
  expect exact.add(end, 0.0) succeeds
  var short = chart_of(Settings { ..limited, jump_limit: 2 * end - 1 }, [(-end, 0)])
  expect short.add(end, 0.0) fails :time_jump
}

test "a chart with a jump limit agrees with one that's never sent the jumps" (
  setup: Setup,
  jump_limit: Pause,
  steps: List<Step>,
) {
  expect_agreement(Trial.small(setup, jump_limit), steps)
}
