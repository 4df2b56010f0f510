// How far a frame has scrolled since the last, and which of its columns have changed.

import livechart { Chart, Settings, no_gap_limit }
import ./support/charts { chart_of, doubling, four_columns, frame_of, frame_through, scrolling }
import ./support/inputs { Pixels, Setup, Step, first_steps }
import ./support/screen { Screen }
import ./support/trial { Trial }

const long_lines = Settings { ..doubling, column_count: 8, gap_limit: no_gap_limit }

test "the widest chart's first frame lists every column as changed" {
  settings = Settings { ..each(scrolling, doubling), column_count: 65_536 }
  expect frame_of(settings, []).changed == List.filled_by(65_536, x => x)
}

test "a frame lists the columns that new points and their lines touch" {
  var chart = chart_of(Settings { ..doubling, column_count: 8 }, [(0, 0), (10, 0)])
  expect chart.next_frame().changed == [0, 1, 2, 3, 4, 5, 6, 7]
  expect chart.next_frame().changed == []
  chart.add(19, 0.0)
  expect chart.next_frame().changed == [1]
  chart.add(30, 0.0)
  expect chart.next_frame().changed == [1, 2, 3]
  chart.add(31, 0.0)
  chart.add(60, 0.0)
  expect chart.next_frame().changed == [3, 6]
  chart.add(80, 0.0)
  expect chart.next_frame().changed.size == 8
}

test "a long line changes every column that it crosses" {
  settings = Settings { ..doubling, column_count: 800, gap_limit: no_gap_limit }
  var chart = chart_of(settings, [(0, 0), (1000, 0)])
  _ = chart.next_frame()
  chart.add(7000, 0.0)
  expect chart.next_frame().changed == List.filled_by(601, x => 100 + x)
}

test "scrolling changes only the columns that come into view" {
  var chart = chart_of(scrolling, [(0, 0), (10, 0), (20, 0)])
  _ = chart.next_frame()
  chart.advance_to(30)
  frame = chart.next_frame()
  expect frame.scrolled == 1 and frame.changed == [2]
  chart.advance_to(60)
  jumped = chart.next_frame()
  expect jumped.scrolled == 0 and jumped.changed == [0, 1, 2]
}

test "a long scroll changes every column that it brings into view" {
  var chart = chart_of(Settings { ..scrolling, column_count: 800 }, [(0, 0)])
  _ = chart.next_frame()
  distance = each(9, 500, 799)
  chart.advance_to(distance * scrolling.column_width)
  frame = chart.next_frame()
  expect frame.scrolled == distance
  expect frame.changed == List.filled_by(distance, x => 800 - distance + x)
}

test "a chart that doubles follows the clock, and its first point moves it back and changes it all" {
  var chart = Chart.new(Settings { ..four_columns, when_full: :double_width })
  chart.advance_to(50)
  _ = chart.next_frame()
  chart.advance_to(70)
  later = chart.next_frame()
  expect later.scrolled == 2 and later.changed == [2, 3]

  chart.add(45, 1.0)
  back = chart.next_frame()
  expect back.view.x(45) == 0 and back.view.column_width == 10
  expect back.scrolled == 0 and back.changed == [0, 1, 2, 3]
}

test "no column changes if the view is the last frame's, whatever windows came between" {
  var chart = chart_of(four_columns, [(0, 1), (10, 2)])
  _ = chart.next_frame()
  chart.set_window(2, 50, 0)
  frame = frame_through(edit chart, 4, 7)
  expect frame.view.column_width == 10 and frame.scrolled == 0 and frame.changed == []

  chart.remove_window()
  expect chart.next_frame().changed == []
}

test "a revision changes its point's column, and those of a line that ends at the point" {
  var chart = chart_of(long_lines, [(0, 1), (10, 2), (40, 3)])
  _ = chart.next_frame()
  chart.revise(40, 4.0)
  expect chart.next_frame().changed == [1, 2, 3, 4]
  expect chart.next_frame().changed == []
  chart.add(41, 5.0)
  _ = chart.next_frame()
  chart.revise(41, 6.0)
  expect chart.next_frame().changed == [4]
}

test "a revision is still repainted if more points come before the next frame" {
  var chart = chart_of(long_lines, [(0, 1), (10, 2), (40, 3)])
  _ = chart.next_frame()
  chart.revise(40, 4.0)
  chart.add(41, 3.0)
  chart.add(50, 3.0)
  expect chart.next_frame().changed == [1, 2, 3, 4, 5]
}

test "a point that's back at the value that was drawn isn't repainted" {
  var chart = chart_of(long_lines, [(0, 1), (10, 2), (40, 3)])
  _ = chart.next_frame()
  chart.revise(40, each(3.0, 99.0))
  chart.revise(40, 3.0)
  expect chart.next_frame().changed == []
  chart.revise(40, 99.0)
  chart.revise(40, 3.0)
  chart.add(50, 0.0)
  expect chart.next_frame().changed == [4, 5]
}

test "a revision from 0 to -0 is repainted" {
  var chart = chart_of(long_lines, [(0, 0)])
  _ = chart.next_frame()
  chart.revise(0, -0.0)
  expect chart.next_frame().changed == [0]
}

test "a revision beyond a window changes only the columns of the line that leaves for it" {
  (end_time, changed) = each((35, List.filled_by(3, x => x + 1)), (5, []))
  var chart = chart_of(long_lines, [(0, 1), (10, 2), (40, 3)])
  _ = frame_through(edit chart, 4, 10, end_time)
  chart.revise(40, 4.0)
  expect chart.next_frame().changed == changed
}

fn expect_exact_repainting(take trial: Trial, steps_by_frame: [List<Step>]) {
  var chart = trial.new_chart(), screen = Screen {}
  for steps in steps_by_frame {
    trial.take_steps(first_steps(steps), edit chart)
    screen.expect_exact_update(chart.next_frame())
  }
}

test "a small chart lists as changed just the columns that differ from its last frame" (
  setup: Setup,
  steps_by_frame: List<List<Step>>,
) {
  expect_exact_repainting(Trial.small(setup), steps_by_frame)
}

test "a wide chart lists as changed just the columns that differ from its last frame" (
  setup: Setup,
  column_count: Pixels,
  steps_by_frame: List<List<Step>>,
) {
  expect_exact_repainting(Trial.wide(setup, column_count), steps_by_frame)
}
