// Giving the newest point a new value. repainting.tests has the columns that this changes.

import ../livechart { Chart, Frame, Point, RevisionRefusal, Settings, Time, renumber_newest_point }
import ./support/charts {
  chart_of, corners, doubling, four_columns, frame_through, lines, scrolling, valued_lines,
}
import ./support/inputs { Few, Pause, Setup, Turn, first_steps }
import ./support/trial { Trial }

test "a point can be revised again and again, and is still one point" {
  var chart = chart_of(four_columns, [(0, 1), (10, 2)])
  chart.revise(10, 7.0)
  chart.revise(10, 5.0)
  frame = chart.next_frame()
  expect frame.columns[1].points() == [Point { number: 1, time: 10, value: 5.0 }]
  expect corners(frame.columns[1]) == "10=5 10=5 10=5 10=5"
  expect valued_lines(frame) == "0=1@2 to 0=1@2, 0=1@2 to 10=5@3"
  expect frame.value_range() == (1.0, 5.0)
}

test "a point keeps its revised value once another is added, and can't be revised again" {
  var chart = chart_of(four_columns, [(0, 1), (10, 2)])
  chart.revise(10, 4.0)
  chart.add(20, 3.0)
  expect chart.revise(10, 6.0) fails :not_newest_time
  frame = chart.next_frame()
  expect frame.columns[2].last.number == 2
  expect valued_lines(frame) == "0=1@1 to 0=1@1, 0=1@1 to 10=4@2, 10=4@2 to 20=3@3"
}

test "of several points at one time, only the last is revised" {
  var chart = chart_of(four_columns, [(5, 1), (5, 9), (5, 4)])
  chart.revise(5, 6.0)
  expect corners(chart.next_frame().columns[0]) == "5=1 5=1 5=9 5=6"
}

test "the point with the very last number can be revised" {
  var chart = chart_of(each(scrolling, doubling), [(5, 1)])
  renumber_newest_point(edit chart, Int.max_value() - 1)
  chart.add(6, 2.0)
  chart.revise(6, 3.0)
  expect chart.next_frame().columns[0].last
    == Point { number: Int.max_value(), time: 6, value: 3.0 }
}

test "a revised point can become its column's highest" {
  var chart = chart_of(four_columns, [(0, 1), (2, 9), (4, 5)])
  chart.revise(4, 3.0)
  expect corners(chart.next_frame().columns[0]) == "0=1 0=1 2=9 4=3"
  chart.revise(4, 12.0)
  frame = chart.next_frame()
  expect corners(frame.columns[0]) == "0=1 0=1 4=12 4=12"
  expect lines(frame) == "0@3-4@3"
}

test "a low or a high that the newest point displaced comes back, and wins a tie" {
  var chart = chart_of(four_columns, [(0, 5), (2, 9), (4, 1), (6, 5), (8, each(-50, 50))])
  if each(false, true) { chart.revise(8, each(-99.0, 99.0)) }
  value = each(1.0, 4.0, 9.0)
  chart.revise(8, value)
  expect corners(chart.next_frame().columns[0]) == "0=5 4=1 2=9 8={value}"
}

test "a point can be revised after doubling has joined its column to others" {
  var chart = chart_of(doubling, [(0, 5), (10, 9), (20, 1), (21, 4), (22, each(-50, 50))])
  chart.advance_to(1000)
  chart.revise(22, 6.0)
  expect corners(chart.next_frame().columns[0]) == "0=5 20=1 10=9 22=6"
}

test "after doubling, the earliest of the tied lows or highs comes back" {
  points = [(0, 1), (1, 9), (10, 1), (11, 9), (12, each(-50, 50))]
  var chart = chart_of(doubling, points)
  chart.advance_to(30)
  chart.revise(12, 6.0)
  expect corners(chart.next_frame().columns[0]) == "0=1 0=1 1=9 12=6"
}

test "a revised point takes over as the low of a window's column, and gives it back" {
  var chart = chart_of(four_columns, [(0, 9), (10, 1), (20, 4)])
  _ = frame_through(edit chart, 2, 30)
  chart.revise(20, -3.0)
  lower = chart.next_frame()
  expect lower.changed == [1] and lower.value_range() == (-3.0, 9.0)
  expect valued_lines(lower) == "0=9@1 to 20=-3@1"

  chart.revise(20, 4.0)
  back = chart.next_frame()
  expect back.changed == [1] and corners(back.columns[0]) == "0=9 10=1 0=9 20=4"
  expect valued_lines(back) == "0=9@1 to 10=1@1, 10=1@1 to 20=4@1"
}

test "a revised point that has scrolled away stays forgotten, but starts the next line" {
  var chart = chart_of(Settings { ..four_columns, gap_limit: 100 }, [(0, 1)])
  chart.advance_to(60)
  chart.revise(0, 4.0)
  frame = chart.next_frame()
  expect frame.columns == [] and frame.segments == []
  chart.add(60, 2.0)
  expect valued_lines(chart.next_frame()) == "0=4@-3 to 60=2@3"
}

test "a revised point still comes after its break" {
  var chart = chart_of(Settings { ..four_columns, when_full: :double_width }, [(0, 1), (40, 2)])
  chart.revise(40, 8.0)
  frame = chart.next_frame()
  expect frame.view.column_width == 20
  expect valued_lines(frame) == "0=1@0 to 0=1@0, 40=8@2 to 40=8@2"
  expect frame.columns.map(column => column.breaks) == [0, 1]
}

test "the line that leaves a window by the right edge ends at the revised point" {
  var chart = chart_of(four_columns, [(0, 1), (10, 2), (20, 3)])
  chart.set_window(2, 10, 15)
  chart.revise(20, -6.0)
  frame = chart.next_frame()
  expect valued_lines(frame) == "0=1@0 to 0=1@0, 0=1@0 to 10=2@1, 10=2@1 to 20=-6@2"
  expect frame.value_range() == (1.0, 2.0)
}

test "a revision is refused for its time before its value, and then changes nothing" {
  var chart = Chart.new(four_columns)
  nan = 0.0 / 0.0
  chart.advance_to(10)
  expect chart.revise(10, each(1.0, nan)) fails :no_point
  chart.add(10, 2.0)
  before = chart.next_frame()
  for (time, value) in [(9, 1.0), (11, 1.0), (11, nan), (Int.min_value(), 1.0)] {
    expect chart.revise(time, value) fails :not_newest_time
  }

  for value in [nan, F64.infinity(), -F64.infinity()] {
    expect chart.revise(10, value) fails :value_not_finite
  }

  expect chart.next_frame() == Frame { ..before, changed: [] }
  expect chart.add(12, nan) fails :not_finite
  expect chart.revise(10, 3.0) succeeds
}

test "each revision refusal's text gives its own reason" {
  refusal = each(RevisionRefusal.all)
  expect "{refusal}" == match refusal {
    :no_point => "the chart has no point to revise"
    :not_newest_time => "the time isn't that of the chart's newest point"
    :value_not_finite => "the new value is infinite or not a number"
  }
}

// Each point is revised after the clock has had a chance to scroll the chart or double its width.
test "a revised point is the same as one that was added with that value" (
  setup: Setup,
  rounds: List<(Few, Few, Pause, Few)>,
) {
  var revised = Chart.new(setup.settings()), direct = copy revised, time = -setup.head_start
  for (pause, first_level, wait, level) in rounds {
    time += pause
    revised.add(time, F64(first_level))
    direct.add(time, F64(level))
    revised.advance_to(time + wait)
    direct.advance_to(time + wait)
    revised.revise(time, F64(level))
    expect revised.next_frame() == direct.next_frame()
  }
}

// Lists each column's place, its breaks and where a line into it starts.
fn timing_of(frame: Frame) -> List<(Int, Int, Time?)> {
  frame.columns.map(
    column => (frame.view.x(column.first.time), column.breaks, column.lead_in?.time)
  )
}

test "revising moves nothing in time" (setup: Setup, jump_limit: Pause?, turns: List<Turn>) {
  var trial = Trial.small(setup, jump_limit), other_trial = copy trial
  var revised = trial.new_chart(), unrevised = trial.new_chart()
  for turn in turns {
    steps = first_steps(turn.steps)
    trial.take_look(turn.look, edit revised)
    trial.take_steps(steps, edit revised)
    other_trial.take_look(turn.look, edit unrevised)
    other_trial.take_steps(steps.filter(step => step is not :revise(_)), edit unrevised)

    (frame, other) = (revised.next_frame(), unrevised.next_frame())
    expect trial.time == other_trial.time
    expect frame.view == other.view and frame.scrolled == other.scrolled
    expect frame.forgotten == other.forgotten and timing_of(frame) == timing_of(other)
  }
}
