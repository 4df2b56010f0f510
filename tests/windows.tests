// Looking at a chart through a window, and the columns that a window finds forgotten.

import ../column { max_time }
import ../livechart { Chart, Point, Settings, WhenFull, WindowRefusal, kept_columns, no_gap_limit }
import ./support/charts {
  chart_of, doubling, four_columns, frame_through, is_all_changed, lines, scrolling, valued_lines,
}
import ./support/inputs { Pause, Pixels, Setup, Turn, first_steps }
import ./support/model { Model, ModelWindow }
import ./support/screen { Screen }
import ./support/trial { Trial }

const sample_settings = Settings { ..scrolling, column_count: 8 }

fn sample(settings: Settings = sample_settings) -> Chart {
  chart_of(settings, [(0, 1), (10, 9), (20, 2), (30, 3), (60, 4), (70, -5), (75, 6)])
}

test "a narrow window hides a spike, and a wider one brings it back" {
  var chart = sample()
  narrow = frame_through(edit chart, 3, 10)
  expect lines(narrow) == "60@1-60@1 60@1-70@2 70@2-75@2"
  expect narrow.value_range() == (-5.0, 6.0)

  wide = frame_through(edit chart, 10, 10)
  expect wide.view.column_count == 10 and wide.view == chart.view() and is_all_changed(wide)
  expect wide.columns[1].high == Point { number: 1, time: 10, value: 9.0 }
  expect wide.view.x(10) == 3 and wide.forgotten == 0
}

test "a window's width is rounded up to a multiple of the chart's" {
  var chart = sample()
  frame = frame_through(edit chart, 4, 25)
  expect frame.view.column_width == 30
  expect frame.columns.map(column => frame.view.x(column.first.time)) == [1, 2, 3]
  column = frame.columns[0]
  expect [column.first.time, column.low.time, column.high.time, column.last.time] == [0, 0, 10, 20]
  expect frame.columns.map(each => each.breaks) == [0, 0, 1]
  expect lines(frame) == "0@1-10@1 10@1-20@1 20@1-30@2 60@3-70@3 70@3-75@3"
}

test "a window's width is worked out again when the chart doubles" {
  var chart = sample(Settings { ..sample_settings, when_full: :double_width })
  expect frame_through(edit chart, 2, 30, 75).view.column_width == 30
  chart.add(80, 0.0)
  frame = chart.next_frame()
  expect frame.view.column_width == 40 and frame.changed == [0, 1]
  expect lines(frame) == "0@0-10@0 10@0-30@0 60@1-70@1 70@1-75@1 75@1-80@2"

  chart.remove_window()
  whole = chart.next_frame()
  expect whole.view.column_count == 8 and whole.view.column_width == 20 and is_all_changed(whole)
}

test "a wider window joins two dots across their break, and removing it parts them again" {
  var chart = chart_of(four_columns, [(0, 1), (20, 9)])
  dots = "0=1@1 to 0=1@1, 20=9@3 to 20=9@3"
  expect valued_lines(chart.next_frame()) == dots

  wide = frame_through(edit chart, 2, 30)
  expect wide.columns.map(column => (wide.view.x(column.first.time), column.breaks)) == [(1, 1)]
  expect valued_lines(wide) == "0=1@1 to 20=9@1"

  chart.remove_window()
  expect valued_lines(chart.next_frame()) == dots
}

test "a live window on a chart that doubles is like a chart of that many columns" {
  var chart = sample(Settings { ..sample_settings, when_full: :double_width })
  var narrow = sample(doubling)
  frame = frame_through(edit chart, 3, 10)
  expect frame.view.column_width == 40 and frame == narrow.next_frame()
}

test "a live window shows time 0, and then the latest time, until there's a point" {
  (settings, x) = each((scrolling, 4), (doubling, 0))
  var chart = Chart.new(settings)
  chart.set_window(5, 20)
  expect chart.view().x(0) == x
  chart.advance_to(1000)
  expect chart.view().x(1000) == x and chart.view().column_width == 20
}

test "a window with an end time stays still, and has the lines that pass both its edges" {
  var chart = sample()
  paused = frame_through(edit chart, 2, 10, 25)
  expect lines(paused) == "0@-1-10@0 10@0-20@1 20@1-30@2"
  expect paused.value_range() == (2.0, 9.0)
  chart.add(78, 50.0)
  expect chart.next_frame().changed == []

  later = frame_through(edit chart, 2, 10, 35)
  expect later.scrolled == 1 and later.changed == [1]
  expect lines(later) == "10@-1-20@0 20@0-30@1"
  expect is_all_changed(frame_through(edit chart, 2, 10, 25))
}

test "a window far ahead shows nothing, and doesn't move the chart's time on" {
  var chart = sample(Settings { ..sample_settings, jump_limit: 100 })
  first = chart.next_frame()
  ahead = frame_through(edit chart, 4, 10, 1_000_000)
  expect ahead.columns == [] and ahead.segments == []
  expect chart.add(1_000_000, 0.0) fails :time_jump
  chart.remove_window()
  expect chart.next_frame() == first
}

test "a line that crosses the whole window is drawn, unless the silence is a break" {
  (gap_limit, crossing, changed) = each((70, "0@-2-70@5", List.filled_by(2, x => x)), (69, "", []))
  var chart = chart_of(Settings { ..sample_settings, gap_limit }, [(0, 1)])
  expect frame_through(edit chart, 2, 10, 39).segments == []
  chart.add(70, 8.0)
  frame = chart.next_frame()
  expect lines(frame) == crossing and frame.changed == changed
  expect frame.columns == [] and frame.value_range() is none
}

test "a window that's out of range is refused, and the one before it stays" {
  var chart = sample(Settings { ..sample_settings, jump_limit: 100 })
  if each(false, true) { chart.set_window(3, 20, 50) }
  _ = chart.next_frame()
  end = 4_000_000_000_000_000_000
  expect chart.set_window(each(1, 65_537), 10) fails :column_count_out_of_range
  expect chart.set_window(4, each(0, end + 1)) fails :width_out_of_range
  expect chart.set_window(4, 10, each(end + 1, -end - 1)) fails :end_time_out_of_range
  expect chart.set_window(1, 0, end + 1) fails :column_count_out_of_range
  expect chart.set_window(4, 0, end + 1) fails :width_out_of_range
  expect chart.next_frame().changed == []
}

test "each window refusal's text gives its own reason" {
  refusal = each(WindowRefusal.all)
  expect "{refusal}" == match refusal {
    :column_count_out_of_range => "the window's column count isn't from 2 to 65536"
    :width_out_of_range => "the window's least width isn't from 1 to 4000000000000000000"
    :end_time_out_of_range => "the window's end time is more than 4000000000000000000 away from 0"
  }
}

test "a paused window's columns are forgotten as the chart scrolls past their points" {
  var chart = sample()
  expect frame_through(edit chart, 4, 20, 79).forgotten == 0

  chart.advance_to(80)
  one = chart.next_frame()
  expect one.forgotten == 1 and one.scrolled == 0 and one.changed == [0]
  expect one.value_range() == (-5.0, 6.0)
  expect lines(one) == "10@0-20@1 20@1-30@1 60@3-70@3 70@3-75@3"

  chart.advance_to(90)
  same = chart.next_frame()
  expect same.forgotten == 1 and same.scrolled == 0 and same.changed == []

  chart.advance_to(100)
  two = chart.next_frame()
  expect two.forgotten == 2 and two.scrolled == 0 and two.changed == [0, 1]
  expect lines(two) == "60@3-70@3 70@3-75@3"

  chart.advance_to(1000)
  all = chart.next_frame()
  expect all.forgotten == 4 and all.scrolled == 0 and all.changed == [2, 3]
  expect all.segments == [] and all.value_range() is none
}

test "a live window keeps its rightmost column if that's no wider than the chart" {
  var chart = chart_of(four_columns, List.filled_by(10, at => (10 * at, 1)))
  widest = frame_through(edit chart, 4, 40)
  expect widest.forgotten == 3
  expect lines(widest) == "70@2-80@3 80@3-90@3"

  too_wide = frame_through(edit chart, 4, 41)
  expect too_wide.view.column_width == 50 and too_wide.forgotten == 4
}

test "a line that leaves a forgotten window goes when its end is forgotten" {
  var chart = sample()
  chart.advance_to(90)
  frame = frame_through(edit chart, 2, 10, 15)
  expect frame.forgotten == 2 and lines(frame) == "10@1-20@2"
  chart.advance_to(100)
  next = chart.next_frame()
  expect next.segments == [] and next.changed == [1]
}

test "a point that comes too late for the chart is forgotten in a window too" {
  var chart = Chart.new(scrolling)
  chart.advance_to(50)
  expect frame_through(edit chart, 6, 10).forgotten == 0
  chart.add(15, 0.0)
  frame = chart.next_frame()
  expect frame.forgotten == 2 and frame.changed == [0, 1] and frame.segments == []
}

test "a window can span every time, or be as far from a line's end as times allow" {
  end = 4_000_000_000_000_000_000
  settings = Settings { ..sample_settings, column_width: 3, gap_limit: no_gap_limit }
  var chart = chart_of(settings, [(-end, 1), (end, 2)])
  whole = frame_through(edit chart, 2, end)
  expect whole.view.column_width == end + 2 and whole.forgotten == 1
  expect lines(whole) == "{-end}@0-{end}@1"

  earliest = frame_through(edit chart, 65_536, 1, -end)
  expect earliest.view.column_width == 3 and earliest.forgotten == 65_536
  expect lines(earliest) == "{-end}@65535-{end}@2666666666666732202"
}

test "a window can be drawn at the most extreme times and widths" {
  column_width = each(1, 3, max_time - 1, max_time, max_time + 1, Int.max_value())
  settings = Settings {
    column_count: 2,
    column_width,
    gap_limit: no_gap_limit,
    when_full: each(WhenFull.all),
  }

  end_time: Int? = each(none, -max_time, max_time)
  window = ModelWindow { column_count: 2, least_width: each(1, max_time), end_time }
  var chart = Chart.new(settings), model = Model { settings, window }, screen = Screen {}
  chart.set_window(window.column_count, window.least_width, end_time)
  for time in [-max_time, max_time] {
    chart.add(time, 1.0)
    model.add(time, 1.0)
    frame = chart.next_frame()
    model.expect_frame(frame)
    screen.expect_exact_update(frame)
  }
}

fn expect_true_windows(take trial: Trial, turns: [Turn]) {
  var chart = trial.new_chart(), screen = Screen {}
  var unwatched = trial.new_chart(), unwatched_trial = copy trial
  for turn in turns {
    trial.take_look(turn.look, edit chart)
    trial.take_steps(first_steps(turn.steps), edit chart)
    unwatched_trial.take_steps(first_steps(turn.steps), edit unwatched)

    frame = chart.next_frame()
    trial.model.expect_frame(frame)
    screen.expect_exact_update(frame)
  }

  chart.remove_window()
  expect chart.view() == unwatched.view()
  expect kept_columns(chart) == kept_columns(unwatched)
}

test "a small chart's windows agree with the model, are repainted exactly, and leave it as it was" (
  setup: Setup,
  jump_limit: Pause?,
  turns: List<Turn>,
) {
  expect_true_windows(Trial.small(setup, jump_limit), turns)
}

test "a wide chart's windows agree with the model, are repainted exactly, and leave it as it was" (
  setup: Setup,
  column_count: Pixels,
  turns: List<Turn>,
) {
  expect_true_windows(Trial.wide(setup, column_count), turns)
}
