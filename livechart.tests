import sim
import tasks { StopReport }
import ./series { renumber_newest }
import ./tests/support/charts {
  chart_of, corners, doubling, four_columns, frame_of, frame_through, is_all_changed, kept_times,
  lines, scrolling, valued_lines,
}
import ./tests/support/inputs { Few, Pause, Setup, Step, Turn, WideSetup }
import ./tests/support/model { Model, ModelWindow }
import ./tests/support/screen { Screen }
import ./tests/support/trial { Trial }

// Returns all the columns that a chart holds, from left to right.
pub fn kept_columns(chart: Chart) -> List<Column> { chart.series.columns.into_list() }

pub fn latest_and_newest(chart: Chart) -> (Time?, Point?) { (chart.now, chart.series.newest) }

pub fn renumber_newest_point(edit chart: Chart, number: Int) {
  renumber_newest(edit chart.series, number)
}

test "some of a chart's columns can be joined at any multiple of their width" {
  points = [(0, 0), (10, 9), (20, 2), (30, 3), (40, 1), (70, 5), (80, 0)]
  series = chart_of(Settings { ..doubling, column_count: 9 }, points).series
  wide = chart_of(Settings { ..doubling, column_width: 30 }, points).series
  expect series.joined_columns(0, 7, 30) == wide.columns.into_list()
  expect series.joined_columns(3, 5, 30) == [wide.columns[1]]
  expect series.joined_columns(3, 3, 30) == []
}

const sample_settings = Settings { ..scrolling, column_count: 8 }

fn sample(settings: Settings = sample_settings) -> Chart {
  chart_of(settings, [(0, 1), (10, 9), (20, 2), (30, 3), (60, 4), (70, -5), (75, 6)])
}

test "a narrow window hides a spike, and a wider one brings it back" {
  var chart = sample()
  narrow = frame_through(edit chart, 3, 10)
  expect lines(narrow) == "60@1-60@1 60@1-70@2 70@2-75@2"
  expect narrow.value_range() == (-5.0, 6.0)

  wide = frame_through(edit chart, 10, 10)
  expect wide.view.column_count == 10 and wide.view == chart.view() and is_all_changed(wide)
  expect wide.columns[1].high == Point { number: 1, time: 10, value: 9.0 }
  expect wide.view.x(10) == 3 and wide.forgotten == 0
}

test "a window's width is rounded up to a multiple of the chart's" {
  var chart = sample()
  frame = frame_through(edit chart, 4, 25)
  expect frame.view.column_width == 30
  expect frame.columns.map(column => frame.view.x(column.first.time)) == [1, 2, 3]
  column = frame.columns[0]
  expect [column.first.time, column.low.time, column.high.time, column.last.time] == [0, 0, 10, 20]
  expect frame.columns.map(each => each.breaks) == [0, 0, 1]
  expect lines(frame) == "0@1-10@1 10@1-20@1 20@1-30@2 60@3-70@3 70@3-75@3"
}

test "a live window on a chart that doubles is like a chart of that many columns" {
  var chart = sample(Settings { ..sample_settings, when_full: :double_width })
  var narrow = sample(doubling)
  frame = frame_through(edit chart, 3, 10)
  expect frame.view.column_width == 40 and frame == narrow.next_frame()
}

test "a live window shows time 0, and then the latest time, until there's a point" {
  (settings, x) = each((scrolling, 4), (doubling, 0))
  var chart = Chart.new(settings)
  chart.set_window(5, 20)
  expect chart.view().x(0) == x
  chart.advance_to(1000)
  expect chart.view().x(1000) == x and chart.view().column_width == 20
}

test "a window that's out of range is refused, and the one before it stays" {
  var chart = sample(Settings { ..sample_settings, jump_limit: 100 })
  if each(false, true) { chart.set_window(3, 20, 50) }
  _ = chart.next_frame()
  end = 4_000_000_000_000_000_000
  expect chart.set_window(each(1, 65_537), 10) fails :column_count_out_of_range
  expect chart.set_window(4, each(0, end + 1)) fails :width_out_of_range
  expect chart.set_window(4, 10, each(end + 1, -end - 1)) fails :end_time_out_of_range
  expect chart.set_window(1, 0, end + 1) fails :column_count_out_of_range
  expect chart.set_window(4, 0, end + 1) fails :width_out_of_range
  expect chart.next_frame().changed == []
}

test "a window far ahead shows nothing, and doesn't move the chart's time on" {
  var chart = sample(Settings { ..sample_settings, jump_limit: 100 })
  first = chart.next_frame()
  ahead = frame_through(edit chart, 4, 10, 1_000_000)
  expect ahead.columns == [] and ahead.segments == []
  expect chart.add(1_000_000, 0.0) fails :time_jump
  chart.remove_window()
  expect chart.next_frame() == first
}

test "each window refusal's text gives its own reason" {
  refusal = each(WindowRefusal.all)
  expect "{refusal}" == match refusal {
    :column_count_out_of_range => "the window's column count isn't from 2 to 65536"
    :width_out_of_range => "the window's least width isn't from 1 to 4000000000000000000"
    :end_time_out_of_range => "the window's end time is more than 4000000000000000000 away from 0"
  }
}

test "a window with an end time stays still, and has the lines that pass both its edges" {
  var chart = sample()
  paused = frame_through(edit chart, 2, 10, 25)
  expect lines(paused) == "0@-1-10@0 10@0-20@1 20@1-30@2"
  expect paused.value_range() == (2.0, 9.0)
  chart.add(78, 50.0)
  expect chart.next_frame().changed == []

  later = frame_through(edit chart, 2, 10, 35)
  expect later.scrolled == 1 and later.changed == [1]
  expect lines(later) == "10@-1-20@0 20@0-30@1"
  expect is_all_changed(frame_through(edit chart, 2, 10, 25))
}

test "a line that crosses the whole window is drawn, unless the silence is a break" {
  (gap_limit, crossing, changed) = each((70, "0@-2-70@5", List.filled_by(2, x => x)), (69, "", []))
  var chart = chart_of(Settings { ..sample_settings, gap_limit }, [(0, 1)])
  expect frame_through(edit chart, 2, 10, 39).segments == []
  chart.add(70, 8.0)
  frame = chart.next_frame()
  expect lines(frame) == crossing and frame.changed == changed
  expect frame.columns == [] and frame.value_range() is none
}

test "a window's width is worked out again when the chart doubles" {
  var chart = sample(Settings { ..sample_settings, when_full: :double_width })
  expect frame_through(edit chart, 2, 30, 75).view.column_width == 30
  chart.add(80, 0.0)
  frame = chart.next_frame()
  expect frame.view.column_width == 40 and frame.changed == [0, 1]
  expect lines(frame) == "0@0-10@0 10@0-30@0 60@1-70@1 70@1-75@1 75@1-80@2"

  chart.remove_window()
  whole = chart.next_frame()
  expect whole.view.column_count == 8 and whole.view.column_width == 20 and is_all_changed(whole)
}

test "a paused window's columns are forgotten as the chart scrolls past their points" {
  var chart = sample()
  expect frame_through(edit chart, 4, 20, 79).forgotten == 0

  chart.advance_to(80)
  one = chart.next_frame()
  expect one.forgotten == 1 and one.scrolled == 0 and one.changed == [0]
  expect one.value_range() == (-5.0, 6.0)
  expect lines(one) == "10@0-20@1 20@1-30@1 60@3-70@3 70@3-75@3"

  chart.advance_to(90)
  same = chart.next_frame()
  expect same.forgotten == 1 and same.scrolled == 0 and same.changed == []

  chart.advance_to(100)
  two = chart.next_frame()
  expect two.forgotten == 2 and two.scrolled == 0 and two.changed == [0, 1]
  expect lines(two) == "60@3-70@3 70@3-75@3"

  chart.advance_to(1000)
  all = chart.next_frame()
  expect all.forgotten == 4 and all.scrolled == 0 and all.changed == [2, 3]
  expect all.segments == [] and all.value_range() is none
}

test "a live window keeps its rightmost column if that's no wider than the chart" {
  var chart = chart_of(four_columns, List.filled_by(10, at => (10 * at, 1)))
  widest = frame_through(edit chart, 4, 40)
  expect widest.forgotten == 3
  expect lines(widest) == "70@2-80@3 80@3-90@3"

  too_wide = frame_through(edit chart, 4, 41)
  expect too_wide.view.column_width == 50 and too_wide.forgotten == 4
}

test "a line that leaves a forgotten window goes when its end is forgotten" {
  var chart = sample()
  chart.advance_to(90)
  frame = frame_through(edit chart, 2, 10, 15)
  expect frame.forgotten == 2 and lines(frame) == "10@1-20@2"
  chart.advance_to(100)
  next = chart.next_frame()
  expect next.segments == [] and next.changed == [1]
}

test "a point that comes too late for the chart is forgotten in a window too" {
  var chart = Chart.new(scrolling)
  chart.advance_to(50)
  expect frame_through(edit chart, 6, 10).forgotten == 0
  chart.add(15, 0.0)
  frame = chart.next_frame()
  expect frame.forgotten == 2 and frame.changed == [0, 1] and frame.segments == []
}

test "a window can span every time, or be as far from a line's end as times allow" {
  end = 4_000_000_000_000_000_000
  settings = Settings { ..sample_settings, column_width: 3, gap_limit: no_gap_limit }
  var chart = chart_of(settings, [(-end, 1), (end, 2)])
  whole = frame_through(edit chart, 2, end)
  expect whole.view.column_width == end + 2 and whole.forgotten == 1
  expect lines(whole) == "{-end}@0-{end}@1"

  earliest = frame_through(edit chart, 65_536, 1, -end)
  expect earliest.view.column_width == 3 and earliest.forgotten == 65_536
  expect lines(earliest) == "{-end}@65535-{end}@2666666666666732202"
}

fn expect_true_windows(take trial: Trial, turns: [Turn]) {
  var screen = Screen {}, unwatched = copy trial
  for turn in turns {
    trial.take_look(turn.look)
    for step in turn.steps.first_items(3) {
      trial.take_step(step)
      unwatched.take_step(step)
    }

    frame = trial.chart.next_frame()
    trial.model.expect_frame(frame)
    screen.expect_exact_update(frame)
  }

  trial.chart.remove_window()
  expect trial.chart.view() == unwatched.chart.view()
  expect trial.chart.series.columns == unwatched.chart.series.columns
}

test "any windows agree with the model, are repainted exactly, and leave the chart as it was" (
  setup: Setup,
  jump_limit: Pause?,
  turns: List<Turn>,
) {
  settings = Settings { ..setup.settings(), jump_limit: jump_limit else no_jump_limit }
  expect_true_windows(Trial.new(settings, setup.head_start), turns)
}

test "so do windows on a wide chart" (setup: WideSetup, turns: List<Turn>) {
  expect_true_windows(Trial.wide(setup), turns)
}

test "a window can be drawn at the most extreme times and widths" {
  column_width = each(1, 3, max_time - 1, max_time, max_time + 1, Int.max_value())
  settings = Settings {
    column_count: 2,
    column_width,
    gap_limit: no_gap_limit,
    when_full: each(WhenFull.all),
  }

  end_time: Int? = each(none, -max_time, max_time)
  window = ModelWindow { column_count: 2, least_width: each(1, max_time), end_time }
  var chart = Chart.new(settings), model = Model { settings, window }, screen = Screen {}
  chart.set_window(window.column_count, window.least_width, end_time)
  for time in [-max_time, max_time] {
    chart.add(time, 1.0)
    model.add(time, 1.0)
    frame = chart.next_frame()
    model.expect_frame(frame)
    screen.expect_exact_update(frame)
  }
}

test "a point can be revised again and again, and is still one point" {
  var chart = chart_of(four_columns, [(0, 1), (10, 2)])
  chart.revise(10, 7.0)
  chart.revise(10, 5.0)
  frame = chart.next_frame()
  expect frame.columns[1].points() == [Point { number: 1, time: 10, value: 5.0 }]
  expect corners(frame.columns[1]) == "10=5 10=5 10=5 10=5"
  expect valued_lines(frame) == "0=1@2 to 0=1@2, 0=1@2 to 10=5@3"
  expect frame.value_range() == (1.0, 5.0)
}

test "a revised point can become its column's highest" {
  var chart = chart_of(four_columns, [(0, 1), (2, 9), (4, 5)])
  chart.revise(4, 3.0)
  expect corners(chart.next_frame().columns[0]) == "0=1 0=1 2=9 4=3"
  chart.revise(4, 12.0)
  frame = chart.next_frame()
  expect corners(frame.columns[0]) == "0=1 0=1 4=12 4=12"
  expect lines(frame) == "0@3-4@3"
}

test "a low or a high that the newest point displaced comes back, and wins a tie" {
  var chart = chart_of(four_columns, [(0, 5), (2, 9), (4, 1), (6, 5), (8, each(-50, 50))])
  if each(false, true) { chart.revise(8, each(-99.0, 99.0)) }
  value = each(1.0, 4.0, 9.0)
  chart.revise(8, value)
  expect corners(chart.next_frame().columns[0]) == "0=5 4=1 2=9 8={value}"
}

test "a point keeps its revised value once another is added, and can't be revised again" {
  var chart = chart_of(four_columns, [(0, 1), (10, 2)])
  chart.revise(10, 4.0)
  chart.add(20, 3.0)
  expect chart.revise(10, 6.0) fails :not_newest_time
  frame = chart.next_frame()
  expect frame.columns[2].last.number == 2
  expect valued_lines(frame) == "0=1@1 to 0=1@1, 0=1@1 to 10=4@2, 10=4@2 to 20=3@3"
}

test "of several points at one time, only the last is revised" {
  var chart = chart_of(four_columns, [(5, 1), (5, 9), (5, 4)])
  chart.revise(5, 6.0)
  expect corners(chart.next_frame().columns[0]) == "5=1 5=1 5=9 5=6"
}

test "a revision is refused for its time before its value, and then changes nothing" {
  var chart = Chart.new(four_columns)
  nan = 0.0 / 0.0
  chart.advance_to(10)
  expect chart.revise(10, each(1.0, nan)) fails :no_point
  chart.add(10, 2.0)
  before = chart.next_frame()
  for (time, value) in [(9, 1.0), (11, 1.0), (11, nan), (Int.min_value(), 1.0)] {
    expect chart.revise(time, value) fails :not_newest_time
  }

  for value in [nan, F64.infinity(), -F64.infinity()] {
    expect chart.revise(10, value) fails :value_not_finite
  }

  expect chart.next_frame() == Frame { ..before, changed: [] }
  expect chart.add(12, nan) fails :not_finite
  expect chart.revise(10, 3.0) succeeds
}

test "a revised point that has scrolled away stays forgotten, but starts the next line" {
  var chart = chart_of(Settings { ..four_columns, gap_limit: 100 }, [(0, 1)])
  chart.advance_to(60)
  chart.revise(0, 4.0)
  frame = chart.next_frame()
  expect frame.columns == [] and frame.segments == []
  chart.add(60, 2.0)
  expect valued_lines(chart.next_frame()) == "0=4@-3 to 60=2@3"
}

test "a revised point still comes after its break" {
  var chart = chart_of(Settings { ..four_columns, when_full: :double_width }, [(0, 1), (40, 2)])
  chart.revise(40, 8.0)
  frame = chart.next_frame()
  expect frame.view.column_width == 20
  expect valued_lines(frame) == "0=1@0 to 0=1@0, 40=8@2 to 40=8@2"
  expect frame.columns.map(column => column.breaks) == [0, 1]
}

test "a point can be revised after doubling has joined its column to others" {
  var chart = chart_of(doubling, [(0, 5), (10, 9), (20, 1), (21, 4), (22, each(-50, 50))])
  chart.advance_to(1000)
  chart.revise(22, 6.0)
  expect corners(chart.next_frame().columns[0]) == "0=5 20=1 10=9 22=6"
}

test "after doubling, the earliest of the tied lows or highs comes back" {
  points = [(0, 1), (1, 9), (10, 1), (11, 9), (12, each(-50, 50))]
  var chart = chart_of(doubling, points)
  chart.advance_to(30)
  chart.revise(12, 6.0)
  expect corners(chart.next_frame().columns[0]) == "0=1 0=1 1=9 12=6"
}

test "the line that leaves a window by the right edge ends at the revised point" {
  var chart = chart_of(four_columns, [(0, 1), (10, 2), (20, 3)])
  chart.set_window(2, 10, 15)
  chart.revise(20, -6.0)
  frame = chart.next_frame()
  expect valued_lines(frame) == "0=1@0 to 0=1@0, 0=1@0 to 10=2@1, 10=2@1 to 20=-6@2"
  expect frame.value_range() == (1.0, 2.0)
}

test "the point with the very last number can be revised" {
  var chart = chart_of(each(scrolling, doubling), [(5, 1)])
  renumber_newest(edit chart.series, Int.max_value() - 1)
  chart.add(6, 2.0)
  chart.revise(6, 3.0)
  expect chart.next_frame().columns[0].last
    == Point { number: Int.max_value(), time: 6, value: 3.0 }
}

test "each revision refusal's text gives its own reason" {
  refusal = each(RevisionRefusal.all)
  expect "{refusal}" == match refusal {
    :no_point => "the chart has no point to revise"
    :not_newest_time => "the time isn't that of the chart's newest point"
    :value_not_finite => "the new value is infinite or not a number"
  }
}

// Each point is revised after the clock has had a chance to scroll the chart or double its width.
test "a revised point is the same as one that was added with that value" (
  setup: Setup,
  rounds: List<(Few, Few, Pause, Few)>,
) {
  var revised = Chart.new(setup.settings()), direct = copy revised, time = -setup.head_start
  for (pause, first_level, wait, level) in rounds {
    time += pause
    revised.add(time, F64(first_level))
    direct.add(time, F64(level))
    revised.advance_to(time + wait)
    direct.advance_to(time + wait)
    revised.revise(time, F64(level))
    expect revised.next_frame() == direct.next_frame()
  }
}

// Lists each column's place, its breaks and where a line into it starts.
fn timing_of(frame: Frame) -> List<(Int, Int, Time?)> {
  frame.columns.map(
    column => (frame.view.x(column.first.time), column.breaks, column.lead_in?.time)
  )
}

test "revising moves nothing in time" (setup: Setup, jump_limit: Pause?, turns: List<Turn>) {
  settings = Settings { ..setup.settings(), jump_limit: jump_limit else no_jump_limit }
  var revised = Trial.new(settings, setup.head_start), unrevised = copy revised
  for turn in turns {
    revised.take_look(turn.look)
    unrevised.take_look(turn.look)
    for step in turn.steps.first_items(3) {
      revised.take_step(step)
      if step is not :revise(_) { unrevised.take_step(step) }
    }

    (frame, other) = (revised.chart.next_frame(), unrevised.chart.next_frame())
    expect revised.time == unrevised.time
    expect frame.view == other.view and frame.scrolled == other.scrolled
    expect frame.forgotten == other.forgotten and timing_of(frame) == timing_of(other)
  }
}

test "a wider window joins two dots across their break, and removing it parts them again" {
  var chart = chart_of(four_columns, [(0, 1), (20, 9)])
  dots = "0=1@1 to 0=1@1, 20=9@3 to 20=9@3"
  expect valued_lines(chart.next_frame()) == dots

  wide = frame_through(edit chart, 2, 30)
  expect wide.columns.map(column => (wide.view.x(column.first.time), column.breaks)) == [(1, 1)]
  expect valued_lines(wide) == "0=1@1 to 20=9@1"

  chart.remove_window()
  expect valued_lines(chart.next_frame()) == dots
}

test "a revised point takes over as the low of a window's column, and gives it back" {
  var chart = chart_of(four_columns, [(0, 9), (10, 1), (20, 4)])
  _ = frame_through(edit chart, 2, 30)
  chart.revise(20, -3.0)
  lower = chart.next_frame()
  expect lower.changed == [1] and lower.value_range() == (-3.0, 9.0)
  expect valued_lines(lower) == "0=9@1 to 20=-3@1"

  chart.revise(20, 4.0)
  back = chart.next_frame()
  expect back.changed == [1] and corners(back.columns[0]) == "0=9 10=1 0=9 20=4"
  expect valued_lines(back) == "0=9@1 to 10=1@1, 10=1@1 to 20=4@1"
}
