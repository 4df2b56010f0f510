import sim
import tasks { StopReport }
import ./series { renumber_newest }
import ./tests/support/charts {
  chart_of, corners, doubling, four_columns, frame_of, frame_through, is_all_changed, kept_times,
  lines, scrolling, valued_lines,
}
import ./tests/support/inputs { Few, Pause, Setup, Step, Turn, WideSetup }
import ./tests/support/model { Model, ModelWindow }
import ./tests/support/screen { Screen }
import ./tests/support/trial { Trial }

// Returns all the columns that a chart holds, from left to right.
pub fn kept_columns(chart: Chart) -> List<Column> { chart.series.columns.into_list() }

pub fn latest_and_newest(chart: Chart) -> (Time?, Point?) { (chart.now, chart.series.newest) }

pub fn renumber_newest_point(edit chart: Chart, number: Int) {
  renumber_newest(edit chart.series, number)
}

test "a column count is from 2 to 65,536" {
  expect ColumnCount.of(each(2, 65_536)) is not none
  expect ColumnCount.of(each(1, 65_537, 1_000_000_000_000)) is none
}

test "settings with too many columns panic, as do those with too few" {
  sim.allow_panics(1)
  column_count: Int = each(1, 65_537)
  expect tasks.isolated(() => Settings { ..scrolling, column_count }) fails StopReport { .. }
}

test "the widest chart's first frame lists every column as changed" {
  settings = Settings { ..each(scrolling, doubling), column_count: 65_536 }
  expect frame_of(settings, []).changed == List.filled_by(65_536, x => x)
}

test "some of a chart's columns can be joined at any multiple of their width" {
  points = [(0, 0), (10, 9), (20, 2), (30, 3), (40, 1), (70, 5), (80, 0)]
  series = chart_of(Settings { ..doubling, column_count: 9 }, points).series
  wide = chart_of(Settings { ..doubling, column_width: 30 }, points).series
  expect series.joined_columns(0, 7, 30) == wide.columns.into_list()
  expect series.joined_columns(3, 5, 30) == [wide.columns[1]]
  expect series.joined_columns(3, 3, 30) == []
}

test "a frame lists the columns that new points and their lines touch" {
  var chart = chart_of(Settings { ..doubling, column_count: 8 }, [(0, 0), (10, 0)])
  expect chart.next_frame().changed == [0, 1, 2, 3, 4, 5, 6, 7]
  expect chart.next_frame().changed == []
  chart.add(19, 0.0)
  expect chart.next_frame().changed == [1]
  chart.add(30, 0.0)
  expect chart.next_frame().changed == [1, 2, 3]
  chart.add(31, 0.0)
  chart.add(60, 0.0)
  expect chart.next_frame().changed == [3, 6]
  chart.add(80, 0.0)
  expect chart.next_frame().changed.size == 8
}

test "scrolling changes only the columns that come into view" {
  var chart = chart_of(scrolling, [(0, 0), (10, 0), (20, 0)])
  _ = chart.next_frame()
  chart.advance_to(30)
  frame = chart.next_frame()
  expect frame.scrolled == 1 and frame.changed == [2]
  chart.advance_to(60)
  jumped = chart.next_frame()
  expect jumped.scrolled == 0 and jumped.changed == [0, 1, 2]
}

test "a long line changes every column that it crosses" {
  settings = Settings { ..doubling, column_count: 800, gap_limit: no_gap_limit }
  var chart = chart_of(settings, [(0, 0), (1000, 0)])
  _ = chart.next_frame()
  chart.add(7000, 0.0)
  expect chart.next_frame().changed == List.filled_by(601, x => 100 + x)
}

test "a long scroll changes every column that it brings into view" {
  var chart = chart_of(Settings { ..scrolling, column_count: 800 }, [(0, 0)])
  _ = chart.next_frame()
  distance = each(9, 500, 799)
  chart.advance_to(distance * scrolling.column_width)
  frame = chart.next_frame()
  expect frame.scrolled == distance
  expect frame.changed == List.filled_by(distance, x => 800 - distance + x)
}

test "a point that's refused changes nothing" {
  var chart = chart_of(each(scrolling, doubling), [(5, 1)])
  var before = copy chart
  expect chart.add(4, 0.0) fails :out_of_order
  expect chart.add(99, each(0.0 / 0.0, F64.infinity(), -F64.infinity())) fails :not_finite
  expect chart.add(each(max_time + 1, Int.min_value()), 0.0) fails :time_out_of_range
  expect chart.advance_to(max_time + 1) fails :time_out_of_range
  expect chart.now == before.now and chart.series.newest == before.series.newest
  expect chart.next_frame() == before.next_frame()
}

test "a chart takes a point with the very last number, and then refuses any more" {
  var chart = chart_of(each(scrolling, doubling), [(5, 1)])
  renumber_newest(edit chart.series, Int.max_value() - 1)
  chart.add(6, 2.0)
  var before = copy chart
  expect chart.add(99, 3.0) fails :too_many_points
  frame = chart.next_frame()
  expect frame == before.next_frame() and frame.columns[0].last.number == Int.max_value()
}

const limited = Settings { ..scrolling, column_count: 4, jump_limit: 100 }

test "one wrong time is refused, and the good points on both sides of it are kept" {
  (when_full, scrolled, changed) = each((WhenFull.scroll, 1, [2, 3]), (:double_width, 0, [1, 2]))
  var chart = chart_of(Settings { ..limited, when_full }, [(0, 1), (10, 9)])
  _ = chart.next_frame()
  expect chart.add(1_000_000, 2.0) fails :time_jump
  unmoved = chart.next_frame()
  expect unmoved.scrolled == 0 and unmoved.changed == []

  chart.add(20, 3.0)
  frame = chart.next_frame()
  expect frame.columns.last()?.last == Point { number: 2, time: 20, value: 3.0 }
  expect frame.scrolled == scrolled and frame.changed == changed
  expect frame.view.column_width == 10 and frame.value_range() == (1.0, 9.0)
}

test "the first time is believed, and a point may be exactly the jump limit after the latest" {
  var chart = Chart.new(limited)
  expect chart.add(5000, 0.0) succeeds
  expect chart.add(5101, 0.0) fails :time_jump
  expect chart.add(5100, 0.0) succeeds
  expect chart.add(5200, 0.0) succeeds
  expect chart.add(5301, 0.0) fails :time_jump
}

test "neither a frame nor a refused point gives a chart its first time" {
  var chart = Chart.new(limited)
  _ = chart.next_frame()
  expect chart.add(0, F64.infinity()) fails :not_finite
  expect chart.add(5000, 0.0) succeeds
}

test "the clock gets a chart past a silence that's longer than the jump limit" {
  var chart = chart_of(limited, [(0, 1)])
  expect chart.add(500, 2.0) fails :time_jump
  expect chart.advance_to(450) succeeds
  expect chart.add(500, 2.0) succeeds
  frame = chart.next_frame()
  expect lines(frame) == "500@3-500@3"
  expect frame.columns.map(column => column.breaks) == [1]
}

test "with a jump limit of 0, only the clock moves a chart on" {
  var chart = Chart.new(Settings { ..limited, jump_limit: 0 })
  chart.advance_to(50)
  expect chart.add(51, 1.0) fails :time_jump
  expect chart.add(30, 1.0) succeeds
  expect chart.add(50, 1.0) succeeds
}

test "a first point is accepted however far it is behind the clock" {
  var chart = Chart.new(Settings { ..limited, when_full: :double_width })
  chart.advance_to(1000)
  expect chart.add(0, 1.0) succeeds
  expect chart.view().column_width == 320
}

test "a revision doesn't count toward the jump limit" {
  var chart = chart_of(Settings { ..limited, jump_limit: 30 }, [(0, 0)])
  chart.revise(0, 5.0)
  expect chart.add(60, 0.0) fails :time_jump
}

test "a jump is the reason only if there's no other" {
  var chart = Chart.new(Settings { ..limited, jump_limit: 0 })
  chart.advance_to(50)
  chart.add(50, 1.0)
  expect chart.add(51, 0.0 / 0.0) fails :not_finite
  expect chart.add(4_000_000_000_000_000_001, 1.0) fails :time_out_of_range
  renumber_newest(edit chart.series, Int.max_value())
  expect chart.add(51, 1.0) fails :too_many_points
}

test "the longest jump is refused only by a limit that's shorter" {
  end = 4_000_000_000_000_000_000
  var unlimited = chart_of(Settings { ..scrolling, column_count: 4 }, [(-end, 0)])
  expect unlimited.add(end, 0.0) succeeds
  var exact = chart_of(Settings { ..limited, jump_limit: 2 * end }, [(-end, 0)])
  expect exact.add(end, 0.0) succeeds
  var short = chart_of(Settings { ..limited, jump_limit: 2 * end - 1 }, [(-end, 0)])
  expect short.add(end, 0.0) fails :time_jump
}

test "a jump limit is at least 0" { expect JumpLimit.of(0) == 0 and JumpLimit.of(-1) is none }

test "each refusal's text gives its own reason" {
  refusal = each(Refusal.all)
  expect "{refusal}" == match refusal {
    :time_out_of_range => "the time is more than 4000000000000000000 away from 0"
    :out_of_order => "the point is older than the one before it"
    :not_finite => "the value is infinite or not a number"
    :too_many_points => "the chart has run out of numbers for its points"
    :time_jump => "the point is more than the jump limit after the chart's latest time"
  }
}

test "a chart with a jump limit agrees with one that's never sent the jumps" (
  setup: Setup,
  jump_limit: Pause,
  steps: List<Step>,
) {
  var trial = Trial.new(Settings { ..setup.settings(), jump_limit }, setup.head_start)
  trial.expect_agreement(steps)
}

fn expect_exact_repainting(take trial: Trial, steps_by_frame: [List<Step>]) {
  var screen = Screen {}
  for steps in steps_by_frame {
    for step in steps.first_items(3) { trial.take_step(step) }
    screen.expect_exact_update(trial.chart.next_frame())
  }
}

test "repainting the changed columns gives the whole picture, and none is repainted for nothing" (
  setup: Setup,
  steps_by_frame: List<List<Step>>,
) {
  expect_exact_repainting(Trial.new(setup.settings(), setup.head_start), steps_by_frame)
}

test "a wide chart is repainted just as exactly" (
  setup: WideSetup,
  steps_by_frame: List<List<Step>>,
) {
  expect_exact_repainting(Trial.wide(setup), steps_by_frame)
}

const sample_settings = Settings { ..scrolling, column_count: 8 }

fn sample(settings: Settings = sample_settings) -> Chart {
  chart_of(settings, [(0, 1), (10, 9), (20, 2), (30, 3), (60, 4), (70, -5), (75, 6)])
}

test "a narrow window hides a spike, and a wider one brings it back" {
  var chart = sample()
  narrow = frame_through(edit chart, 3, 10)
  expect lines(narrow) == "60@1-60@1 60@1-70@2 70@2-75@2"
  expect narrow.value_range() == (-5.0, 6.0)

  wide = frame_through(edit chart, 10, 10)
  expect wide.view.column_count == 10 and wide.view == chart.view() and is_all_changed(wide)
  expect wide.columns[1].high == Point { number: 1, time: 10, value: 9.0 }
  expect wide.view.x(10) == 3 and wide.forgotten == 0
}

test "a window's width is rounded up to a multiple of the chart's" {
  var chart = sample()
  frame = frame_through(edit chart, 4, 25)
  expect frame.view.column_width == 30
  expect frame.columns.map(column => frame.view.x(column.first.time)) == [1, 2, 3]
  column = frame.columns[0]
  expect [column.first.time, column.low.time, column.high.time, column.last.time] == [0, 0, 10, 20]
  expect frame.columns.map(each => each.breaks) == [0, 0, 1]
  expect lines(frame) == "0@1-10@1 10@1-20@1 20@1-30@2 60@3-70@3 70@3-75@3"
}

test "a live window on a chart that doubles is like a chart of that many columns" {
  var chart = sample(Settings { ..sample_settings, when_full: :double_width })
  var narrow = sample(doubling)
  frame = frame_through(edit chart, 3, 10)
  expect frame.view.column_width == 40 and frame == narrow.next_frame()
}

test "a live window shows time 0, and then the latest time, until there's a point" {
  (settings, x) = each((scrolling, 4), (doubling, 0))
  var chart = Chart.new(settings)
  chart.set_window(5, 20)
  expect chart.view().x(0) == x
  chart.advance_to(1000)
  expect chart.view().x(1000) == x and chart.view().column_width == 20
}

test "a window that's out of range is refused, and the one before it stays" {
  var chart = sample(Settings { ..sample_settings, jump_limit: 100 })
  if each(false, true) { chart.set_window(3, 20, 50) }
  _ = chart.next_frame()
  end = 4_000_000_000_000_000_000
  expect chart.set_window(each(1, 65_537), 10) fails :column_count_out_of_range
  expect chart.set_window(4, each(0, end + 1)) fails :width_out_of_range
  expect chart.set_window(4, 10, each(end + 1, -end - 1)) fails :end_time_out_of_range
  expect chart.set_window(1, 0, end + 1) fails :column_count_out_of_range
  expect chart.set_window(4, 0, end + 1) fails :width_out_of_range
  expect chart.next_frame().changed == []
}

test "a window far ahead shows nothing, and doesn't move the chart's time on" {
  var chart = sample(Settings { ..sample_settings, jump_limit: 100 })
  first = chart.next_frame()
  ahead = frame_through(edit chart, 4, 10, 1_000_000)
  expect ahead.columns == [] and ahead.segments == []
  expect chart.add(1_000_000, 0.0) fails :time_jump
  chart.remove_window()
  expect chart.next_frame() == first
}

test "each window refusal's text gives its own reason" {
  refusal = each(WindowRefusal.all)
  expect "{refusal}" == match refusal {
    :column_count_out_of_range => "the window's column count isn't from 2 to 65536"
    :width_out_of_range => "the window's least width isn't from 1 to 4000000000000000000"
    :end_time_out_of_range => "the window's end time is more than 4000000000000000000 away from 0"
  }
}

test "a window with an end time stays still, and has the lines that pass both its edges" {
  var chart = sample()
  paused = frame_through(edit chart, 2, 10, 25)
  expect lines(paused) == "0@-1-10@0 10@0-20@1 20@1-30@2"
  expect paused.value_range() == (2.0, 9.0)
  chart.add(78, 50.0)
  expect chart.next_frame().changed == []

  later = frame_through(edit chart, 2, 10, 35)
  expect later.scrolled == 1 and later.changed == [1]
  expect lines(later) == "10@-1-20@0 20@0-30@1"
  expect is_all_changed(frame_through(edit chart, 2, 10, 25))
}

test "a line that crosses the whole window is drawn, unless the silence is a break" {
  (gap_limit, crossing, changed) = each((70, "0@-2-70@5", List.filled_by(2, x => x)), (69, "", []))
  var chart = chart_of(Settings { ..sample_settings, gap_limit }, [(0, 1)])
  expect frame_through(edit chart, 2, 10, 39).segments == []
  chart.add(70, 8.0)
  frame = chart.next_frame()
  expect lines(frame) == crossing and frame.changed == changed
  expect frame.columns == [] and frame.value_range() is none
}

test "a window's width is worked out again when the chart doubles" {
  var chart = sample(Settings { ..sample_settings, when_full: :double_width })
  expect frame_through(edit chart, 2, 30, 75).view.column_width == 30
  chart.add(80, 0.0)
  frame = chart.next_frame()
  expect frame.view.column_width == 40 and frame.changed == [0, 1]
  expect lines(frame) == "0@0-10@0 10@0-30@0 60@1-70@1 70@1-75@1 75@1-80@2"

  chart.remove_window()
  whole = chart.next_frame()
  expect whole.view.column_count == 8 and whole.view.column_width == 20 and is_all_changed(whole)
}

test "a paused window's columns are forgotten as the chart scrolls past their points" {
  var chart = sample()
  expect frame_through(edit chart, 4, 20, 79).forgotten == 0

  chart.advance_to(80)
  one = chart.next_frame()
  expect one.forgotten == 1 and one.scrolled == 0 and one.changed == [0]
  expect one.value_range() == (-5.0, 6.0)
  expect lines(one) == "10@0-20@1 20@1-30@1 60@3-70@3 70@3-75@3"

  chart.advance_to(90)
  same = chart.next_frame()
  expect same.forgotten == 1 and same.scrolled == 0 and same.changed == []

  chart.advance_to(100)
  two = chart.next_frame()
  expect two.forgotten == 2 and two.scrolled == 0 and two.changed == [0, 1]
  expect lines(two) == "60@3-70@3 70@3-75@3"

  chart.advance_to(1000)
  all = chart.next_frame()
  expect all.forgotten == 4 and all.scrolled == 0 and all.changed == [2, 3]
  expect all.segments == [] and all.value_range() is none
}

test "a live window keeps its rightmost column if that's no wider than the chart" {
  var chart = chart_of(four_columns, List.filled_by(10, at => (10 * at, 1)))
  widest = frame_through(edit chart, 4, 40)
  expect widest.forgotten == 3
  expect lines(widest) == "70@2-80@3 80@3-90@3"

  too_wide = frame_through(edit chart, 4, 41)
  expect too_wide.view.column_width == 50 and too_wide.forgotten == 4
}

test "a line that leaves a forgotten window goes when its end is forgotten" {
  var chart = sample()
  chart.advance_to(90)
  frame = frame_through(edit chart, 2, 10, 15)
  expect frame.forgotten == 2 and lines(frame) == "10@1-20@2"
  chart.advance_to(100)
  next = chart.next_frame()
  expect next.segments == [] and next.changed == [1]
}

test "a point that comes too late for the chart is forgotten in a window too" {
  var chart = Chart.new(scrolling)
  chart.advance_to(50)
  expect frame_through(edit chart, 6, 10).forgotten == 0
  chart.add(15, 0.0)
  frame = chart.next_frame()
  expect frame.forgotten == 2 and frame.changed == [0, 1] and frame.segments == []
}

test "a window can span every time, or be as far from a line's end as times allow" {
  end = 4_000_000_000_000_000_000
  settings = Settings { ..sample_settings, column_width: 3, gap_limit: no_gap_limit }
  var chart = chart_of(settings, [(-end, 1), (end, 2)])
  whole = frame_through(edit chart, 2, end)
  expect whole.view.column_width == end + 2 and whole.forgotten == 1
  expect lines(whole) == "{-end}@0-{end}@1"

  earliest = frame_through(edit chart, 65_536, 1, -end)
  expect earliest.view.column_width == 3 and earliest.forgotten == 65_536
  expect lines(earliest) == "{-end}@65535-{end}@2666666666666732202"
}

fn expect_true_windows(take trial: Trial, turns: [Turn]) {
  var screen = Screen {}, unwatched = copy trial
  for turn in turns {
    trial.take_look(turn.look)
    for step in turn.steps.first_items(3) {
      trial.take_step(step)
      unwatched.take_step(step)
    }

    frame = trial.chart.next_frame()
    trial.model.expect_frame(frame)
    screen.expect_exact_update(frame)
  }

  trial.chart.remove_window()
  expect trial.chart.view() == unwatched.chart.view()
  expect trial.chart.series.columns == unwatched.chart.series.columns
}

test "any windows agree with the model, are repainted exactly, and leave the chart as it was" (
  setup: Setup,
  jump_limit: Pause?,
  turns: List<Turn>,
) {
  settings = Settings { ..setup.settings(), jump_limit: jump_limit else no_jump_limit }
  expect_true_windows(Trial.new(settings, setup.head_start), turns)
}

test "so do windows on a wide chart" (setup: WideSetup, turns: List<Turn>) {
  expect_true_windows(Trial.wide(setup), turns)
}

test "a window can be drawn at the most extreme times and widths" {
  column_width = each(1, 3, max_time - 1, max_time, max_time + 1, Int.max_value())
  settings = Settings {
    column_count: 2,
    column_width,
    gap_limit: no_gap_limit,
    when_full: each(WhenFull.all),
  }

  end_time: Int? = each(none, -max_time, max_time)
  window = ModelWindow { column_count: 2, least_width: each(1, max_time), end_time }
  var chart = Chart.new(settings), model = Model { settings, window }, screen = Screen {}
  chart.set_window(window.column_count, window.least_width, end_time)
  for time in [-max_time, max_time] {
    chart.add(time, 1.0)
    model.add(time, 1.0)
    frame = chart.next_frame()
    model.expect_frame(frame)
    screen.expect_exact_update(frame)
  }
}

test "a point can be revised again and again, and is still one point" {
  var chart = chart_of(four_columns, [(0, 1), (10, 2)])
  chart.revise(10, 7.0)
  chart.revise(10, 5.0)
  frame = chart.next_frame()
  expect frame.columns[1].points() == [Point { number: 1, time: 10, value: 5.0 }]
  expect corners(frame.columns[1]) == "10=5 10=5 10=5 10=5"
  expect valued_lines(frame) == "0=1@2 to 0=1@2, 0=1@2 to 10=5@3"
  expect frame.value_range() == (1.0, 5.0)
}

test "a revised point can become its column's highest" {
  var chart = chart_of(four_columns, [(0, 1), (2, 9), (4, 5)])
  chart.revise(4, 3.0)
  expect corners(chart.next_frame().columns[0]) == "0=1 0=1 2=9 4=3"
  chart.revise(4, 12.0)
  frame = chart.next_frame()
  expect corners(frame.columns[0]) == "0=1 0=1 4=12 4=12"
  expect lines(frame) == "0@3-4@3"
}

test "a low or a high that the newest point displaced comes back, and wins a tie" {
  var chart = chart_of(four_columns, [(0, 5), (2, 9), (4, 1), (6, 5), (8, each(-50, 50))])
  if each(false, true) { chart.revise(8, each(-99.0, 99.0)) }
  value = each(1.0, 4.0, 9.0)
  chart.revise(8, value)
  expect corners(chart.next_frame().columns[0]) == "0=5 4=1 2=9 8={value}"
}

test "a point keeps its revised value once another is added, and can't be revised again" {
  var chart = chart_of(four_columns, [(0, 1), (10, 2)])
  chart.revise(10, 4.0)
  chart.add(20, 3.0)
  expect chart.revise(10, 6.0) fails :not_newest_time
  frame = chart.next_frame()
  expect frame.columns[2].last.number == 2
  expect valued_lines(frame) == "0=1@1 to 0=1@1, 0=1@1 to 10=4@2, 10=4@2 to 20=3@3"
}

test "of several points at one time, only the last is revised" {
  var chart = chart_of(four_columns, [(5, 1), (5, 9), (5, 4)])
  chart.revise(5, 6.0)
  expect corners(chart.next_frame().columns[0]) == "5=1 5=1 5=9 5=6"
}

test "a revision is refused for its time before its value, and then changes nothing" {
  var chart = Chart.new(four_columns)
  nan = 0.0 / 0.0
  chart.advance_to(10)
  expect chart.revise(10, each(1.0, nan)) fails :no_point
  chart.add(10, 2.0)
  before = chart.next_frame()
  for (time, value) in [(9, 1.0), (11, 1.0), (11, nan), (Int.min_value(), 1.0)] {
    expect chart.revise(time, value) fails :not_newest_time
  }

  for value in [nan, F64.infinity(), -F64.infinity()] {
    expect chart.revise(10, value) fails :value_not_finite
  }

  expect chart.next_frame() == Frame { ..before, changed: [] }
  expect chart.add(12, nan) fails :not_finite
  expect chart.revise(10, 3.0) succeeds
}

test "a revised point that has scrolled away stays forgotten, but starts the next line" {
  var chart = chart_of(Settings { ..four_columns, gap_limit: 100 }, [(0, 1)])
  chart.advance_to(60)
  chart.revise(0, 4.0)
  frame = chart.next_frame()
  expect frame.columns == [] and frame.segments == []
  chart.add(60, 2.0)
  expect valued_lines(chart.next_frame()) == "0=4@-3 to 60=2@3"
}

test "a revised point still comes after its break" {
  var chart = chart_of(Settings { ..four_columns, when_full: :double_width }, [(0, 1), (40, 2)])
  chart.revise(40, 8.0)
  frame = chart.next_frame()
  expect frame.view.column_width == 20
  expect valued_lines(frame) == "0=1@0 to 0=1@0, 40=8@2 to 40=8@2"
  expect frame.columns.map(column => column.breaks) == [0, 1]
}

test "a point can be revised after doubling has joined its column to others" {
  var chart = chart_of(doubling, [(0, 5), (10, 9), (20, 1), (21, 4), (22, each(-50, 50))])
  chart.advance_to(1000)
  chart.revise(22, 6.0)
  expect corners(chart.next_frame().columns[0]) == "0=5 20=1 10=9 22=6"
}

test "after doubling, the earliest of the tied lows or highs comes back" {
  points = [(0, 1), (1, 9), (10, 1), (11, 9), (12, each(-50, 50))]
  var chart = chart_of(doubling, points)
  chart.advance_to(30)
  chart.revise(12, 6.0)
  expect corners(chart.next_frame().columns[0]) == "0=1 0=1 1=9 12=6"
}

test "the line that leaves a window by the right edge ends at the revised point" {
  var chart = chart_of(four_columns, [(0, 1), (10, 2), (20, 3)])
  chart.set_window(2, 10, 15)
  chart.revise(20, -6.0)
  frame = chart.next_frame()
  expect valued_lines(frame) == "0=1@0 to 0=1@0, 0=1@0 to 10=2@1, 10=2@1 to 20=-6@2"
  expect frame.value_range() == (1.0, 2.0)
}

test "the point with the very last number can be revised" {
  var chart = chart_of(each(scrolling, doubling), [(5, 1)])
  renumber_newest(edit chart.series, Int.max_value() - 1)
  chart.add(6, 2.0)
  chart.revise(6, 3.0)
  expect chart.next_frame().columns[0].last
    == Point { number: Int.max_value(), time: 6, value: 3.0 }
}

test "each revision refusal's text gives its own reason" {
  refusal = each(RevisionRefusal.all)
  expect "{refusal}" == match refusal {
    :no_point => "the chart has no point to revise"
    :not_newest_time => "the time isn't that of the chart's newest point"
    :value_not_finite => "the new value is infinite or not a number"
  }
}

const long_lines = Settings { ..doubling, column_count: 8, gap_limit: no_gap_limit }

test "a revision changes its point's column, and those of a line that ends at the point" {
  var chart = chart_of(long_lines, [(0, 1), (10, 2), (40, 3)])
  _ = chart.next_frame()
  chart.revise(40, 4.0)
  expect chart.next_frame().changed == [1, 2, 3, 4]
  expect chart.next_frame().changed == []
  chart.add(41, 5.0)
  _ = chart.next_frame()
  chart.revise(41, 6.0)
  expect chart.next_frame().changed == [4]
}

test "a revision is still repainted if more points come before the next frame" {
  var chart = chart_of(long_lines, [(0, 1), (10, 2), (40, 3)])
  _ = chart.next_frame()
  chart.revise(40, 4.0)
  chart.add(41, 3.0)
  chart.add(50, 3.0)
  expect chart.next_frame().changed == [1, 2, 3, 4, 5]
}

test "a point that's back at the value that was drawn isn't repainted" {
  var chart = chart_of(long_lines, [(0, 1), (10, 2), (40, 3)])
  _ = chart.next_frame()
  chart.revise(40, each(3.0, 99.0))
  chart.revise(40, 3.0)
  expect chart.next_frame().changed == []
  chart.revise(40, 99.0)
  chart.revise(40, 3.0)
  chart.add(50, 0.0)
  expect chart.next_frame().changed == [4, 5]
}

test "a revision from 0 to -0 is repainted" {
  var chart = chart_of(long_lines, [(0, 0)])
  _ = chart.next_frame()
  chart.revise(0, -0.0)
  expect chart.next_frame().changed == [0]
}

test "a revision beyond a window changes only the columns of the line that leaves for it" {
  (end_time, changed) = each((35, List.filled_by(3, x => x + 1)), (5, []))
  var chart = chart_of(long_lines, [(0, 1), (10, 2), (40, 3)])
  _ = frame_through(edit chart, 4, 10, end_time)
  chart.revise(40, 4.0)
  expect chart.next_frame().changed == changed
}

// Each point is revised after the clock has had a chance to scroll the chart or double its width.
test "a revised point is the same as one that was added with that value" (
  setup: Setup,
  rounds: List<(Few, Few, Pause, Few)>,
) {
  var revised = Chart.new(setup.settings()), direct = copy revised, time = -setup.head_start
  for (pause, first_level, wait, level) in rounds {
    time += pause
    revised.add(time, F64(first_level))
    direct.add(time, F64(level))
    revised.advance_to(time + wait)
    direct.advance_to(time + wait)
    revised.revise(time, F64(level))
    expect revised.next_frame() == direct.next_frame()
  }
}

// Lists each column's place, its breaks and where a line into it starts.
fn timing_of(frame: Frame) -> List<(Int, Int, Time?)> {
  frame.columns.map(
    column => (frame.view.x(column.first.time), column.breaks, column.lead_in?.time)
  )
}

test "revising moves nothing in time" (setup: Setup, jump_limit: Pause?, turns: List<Turn>) {
  settings = Settings { ..setup.settings(), jump_limit: jump_limit else no_jump_limit }
  var revised = Trial.new(settings, setup.head_start), unrevised = copy revised
  for turn in turns {
    revised.take_look(turn.look)
    unrevised.take_look(turn.look)
    for step in turn.steps.first_items(3) {
      revised.take_step(step)
      if step is not :revise(_) { unrevised.take_step(step) }
    }

    (frame, other) = (revised.chart.next_frame(), unrevised.chart.next_frame())
    expect revised.time == unrevised.time
    expect frame.view == other.view and frame.scrolled == other.scrolled
    expect frame.forgotten == other.forgotten and timing_of(frame) == timing_of(other)
  }
}

test "a chart that doubles follows the clock, and its first point moves it back and changes it all" {
  var chart = Chart.new(Settings { ..four_columns, when_full: :double_width })
  chart.advance_to(50)
  _ = chart.next_frame()
  chart.advance_to(70)
  later = chart.next_frame()
  expect later.scrolled == 2 and later.changed == [2, 3]

  chart.add(45, 1.0)
  back = chart.next_frame()
  expect back.view.x(45) == 0 and back.view.column_width == 10
  expect back.scrolled == 0 and back.changed == [0, 1, 2, 3]
}

test "a wider window joins two dots across their break, and removing it parts them again" {
  var chart = chart_of(four_columns, [(0, 1), (20, 9)])
  dots = "0=1@1 to 0=1@1, 20=9@3 to 20=9@3"
  expect valued_lines(chart.next_frame()) == dots

  wide = frame_through(edit chart, 2, 30)
  expect wide.columns.map(column => (wide.view.x(column.first.time), column.breaks)) == [(1, 1)]
  expect valued_lines(wide) == "0=1@1 to 20=9@1"

  chart.remove_window()
  expect valued_lines(chart.next_frame()) == dots
}

test "no column changes if the view is the last frame's, whatever windows came between" {
  var chart = chart_of(four_columns, [(0, 1), (10, 2)])
  _ = chart.next_frame()
  chart.set_window(2, 50, 0)
  frame = frame_through(edit chart, 4, 7)
  expect frame.view.column_width == 10 and frame.scrolled == 0 and frame.changed == []

  chart.remove_window()
  expect chart.next_frame().changed == []
}

test "a revised point takes over as the low of a window's column, and gives it back" {
  var chart = chart_of(four_columns, [(0, 9), (10, 1), (20, 4)])
  _ = frame_through(edit chart, 2, 30)
  chart.revise(20, -3.0)
  lower = chart.next_frame()
  expect lower.changed == [1] and lower.value_range() == (-3.0, 9.0)
  expect valued_lines(lower) == "0=9@1 to 20=-3@1"

  chart.revise(20, 4.0)
  back = chart.next_frame()
  expect back.changed == [1] and corners(back.columns[0]) == "0=9 10=1 0=9 20=4"
  expect valued_lines(back) == "0=9@1 to 10=1@1, 10=1@1 to 20=4@1"
}

test "a point that's forgotten at once is still the newest, for adding and for revising" {
  var chart = chart_of(four_columns, [(0, 1)])
  chart.advance_to(100)
  expect chart.add(5, 7.0) succeeds
  expect chart.add(3, 2.0) fails :out_of_order
  expect chart.revise(5, 8.0) succeeds
  frame = chart.next_frame()
  expect frame.columns == [] and frame.segments == []
}
