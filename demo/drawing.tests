import livechart { Settings, Value }
import system { FakeStdout }
import ../tests/support/charts { chart_of, four_columns }
import ../tests/support/inputs { Few, Pause, Setup, Turn, first_steps }
import ../tests/support/model { ModelWindow }
import ../tests/support/trial { Trial, look_through }
import ./pixels { columns_in_row, expect_line, expect_points, fresh_picture, painted }

const top = row_count - 1

fn source_of(settings: Settings, points: [(Int, Int)]) -> Source {
  Source { chart: chart_of(settings, points) }
}

fn plot_through(column_count: Int, least_width: Int, end_time: Int? = none) -> Plot {
  Plot { window: Window { column_count, least_width, end_time } }
}

fn Plot.model_window(self) -> ModelWindow? {
  Window { column_count, least_width, end_time } = try @window
  ModelWindow { column_count, least_width, end_time }
}

fn Plot.set_window(edit self, window: ModelWindow?) {
  @window = window.map(shown => Window {
    column_count: shown.column_count,
    least_width: shown.least_width,
    end_time: shown.end_time,
  })
}

// Draws the plot, and returns its frame, which is taken from a copy so as not to disturb the chart.
fn Plot.drawn_frame(edit self, edit source: Source) -> Frame {
  var chart = copy source.chart
  look_through(@model_window(), edit chart)
  @draw(edit source)
  chart.next_frame()
}

test "a paused plot and a live one of the same chart each show a spike in its own place" {
  points = [(0, 1), (10, 1), (20, 9), (30, 1)]
  var source = source_of(Settings { ..four_columns, column_count: 8 }, points)
  var paused = plot_through(4, 10, 39), live = plot_through(4, 10)
  paused.draw(edit source)
  expect live.drawn_frame(edit source).changed == []
  expect columns_in_row(paused.picture, top) == [2] and columns_in_row(live.picture, top) == [2]

  source.chart.add(40, 1.0)
  for _ in 0..2 {
    paused.draw(edit source)
    frame = live.drawn_frame(edit source)
    expect frame.scrolled == 1 and frame.changed == [3]
    expect columns_in_row(paused.picture, top) == [2] and columns_in_row(live.picture, top) == [1]
  }
}

test "a revision shows in both plots of a chart" {
  var source = source_of(four_columns, [(0, 1), (5, 9), (10, 2)])
  var paused = plot_through(4, 10, 15), plain = Plot {}
  paused.draw(edit source)
  plain.draw(edit source)
  expect paused.picture.scale == Scale { low: 1.0, high: 9.0 } and plain.picture == paused.picture

  source.chart.revise(10, 7.0)
  paused.draw(edit source)
  expect plain.drawn_frame(edit source).changed == []
  for plot in [paused, plain] {
    // The line comes down from 9, so it enters the last column at 8, in row 10, and ends in row 9.
    expect plot.picture.scale == Scale { low: 1.0, high: 9.0 }
    expect plot.picture.strips[3] == List.filled_by(row_count, row => row is 9 | 10)
  }
}

test "zoomed in between two points, or on one of them, a plot is scaled to the ends of its line" {
  (end_time, range, ends, pixels) = each(
    (45, none, (-3, 6), "0:[3, 4] 1:[4, 5, 6]"),
    (95, some((5.0, 5.0)), (-8, 1), "0:[10, 11] 1:[11]"),
  )

  var source = source_of(Settings { ..four_columns, gap_limit: 100 }, [(0, 1), (90, 5)])
  var plot = plot_through(2, 10, end_time)
  frame = plot.drawn_frame(edit source)
  expect frame.value_range() == range
  expect frame.segments.map(line => (line.from_x, line.to_x)) == [ends]
  expect plot.picture.scale == Scale { low: 1.0, high: 5.0 }
  expect painted(plot.picture) == pixels
}

test "when the scale changes, a plot repaints the columns that have only scrolled" {
  points = [(0, 9), (10, 1), (20, 2), (30, 1)]
  var source = source_of(Settings { ..four_columns, gap_limit: 5 }, points), plot = Plot {}
  plot.draw(edit source)
  expect painted(plot.picture) == "0:[11] 1:[0] 2:[1] 3:[0]"

  source.chart.add(40, 1.0)
  frame = plot.drawn_frame(edit source)
  expect frame.scrolled == 1 and frame.changed == [3]
  expect plot.picture.scale == Scale { low: 1.0, high: 2.0 }
  expect painted(plot.picture) == "0:[0] 1:[11] 2:[0] 3:[0]"
}

test "a flat line is at half height, and a frame with no segments is empty" {
  var source = source_of(four_columns, [(0, 4), (10, 4)]), plot = Plot {}
  plot.draw(edit source)
  expect painted(plot.picture) == "2:[6] 3:[6]"

  source.chart.advance_to(100)
  plot.draw(edit source)
  expect painted(plot.picture) == "" and plot.picture.strips.size == 4
}

test "a short flat burst after a break is a dot" {
  var source = source_of(four_columns, [(0, 1), (30, 9), (31, 9)]), plot = Plot {}
  frame = plot.drawn_frame(edit source)
  ends = frame.segments.map(line => (line.from.time, line.from_x, line.to.time, line.to_x))
  expect ends == [(0, 0, 0, 0), (30, 3, 31, 3)]
  expect painted(plot.picture) == "0:[0] 3:[11]"
}

test "forgotten columns are shaded, under any line that comes from them" {
  (least_width, middle, others) = each((40, "|..##|", "|... |"), (41, "|....|", "|....|"))
  var source = source_of(four_columns, List.filled_by(10, at => (10 * at, 1)))
  var plot = plot_through(4, least_width), stdout = FakeStdout.new()
  plot.draw(edit source)
  with Console = edit stdout { plot.picture.print() }
  expect stdout.out.utf8_lossy() == "{others}\n".repeat(5) + "{middle}\n" + "{others}\n".repeat(6)
}

test "a line that runs off the scale leaves the picture, and isn't drawn along its edge" {
  settings = Settings { ..four_columns, column_count: 8, gap_limit: 100 }
  var source = source_of(settings, [(0, 1), (10, 2), (70, 900)]), plot = plot_through(6, 10, 55)
  plot.draw(edit source)
  expect columns_in_row(plot.picture, top) == [1]
}

test "a line reaches from the bottom to the top, however far apart or close its values are" {
  (from, to) = each((F64.max_value(), -F64.max_value()), (0.0, F64.from_bits(1)), (1.0, 1e-20))
  var source = source_of(four_columns, []), plot = Plot {}
  source.chart.add(0, from)
  source.chart.add(1, to)
  plot.draw(edit source)
  expect plot.picture.strips[3] == [true; row_count]
}

test "a line from a far larger value stops at its point" {
  var source = source_of(four_columns, [(0, 1 << 60), (10, 2)]), plot = Plot {}
  source.chart.add(20, 1.0)
  source.chart.add(40, 0.0)
  plot.draw(edit source)
  expect painted(plot.picture) == "0:[9, 10, 11] 1:[6, 7, 8, 9] 3:[0]"
}

test "a line from a value that's too far off the scale to measure comes straight down" {
  var source = source_of(Settings { ..four_columns, gap_limit: 100 }, []), plot = Plot {}
  source.chart.add(0, 1e300)
  source.chart.add(30, 0.0)
  source.chart.add(40, 1e-300)
  plot.draw(edit source)
  expect columns_in_row(plot.picture, 0) == [2] and columns_in_row(plot.picture, top) == [2, 3]
}

// A chart of up to 42 columns, whose times move in steps of about half a column.
fn trial_of(setup: Setup, extra_columns: Pause) -> Trial {
  half_column = setup.settings().column_width.ceil_div(2)
  Trial.scaled(setup, 2 + extra_columns, tick: half_column, stride: half_column)
}

// A plot takes its turn and is drawn. One that's opened starts as a copy of the last to be drawn.
type Visit = again(Turn) | other(Few, Turn) | open(Few, Turn)

// Has up to four plots share a chart, and returns each picture that's drawn, with its frame.
fn draw_plots(take trial: Trial, visits: [Visit]) -> List<(Picture, Frame)> {
  var source = Source { chart: trial.new_chart() }, plots = List.filled(4, Plot {}), at = 0
  var drawings = List<(Picture, Frame)>()
  for visit in visits {
    (next, turn) = match visit {
      :again(turn) => (at, turn)
      :other(other, turn) | :open(other, turn) => (Int(other), turn)
    }

    if visit is :open(_, _) { plots[next] = plots[at] }
    at = next
    edit plot = plots[at]
    trial.take_steps(first_steps(turn.steps), edit source.chart)
    plot.set_window(trial.window_after(turn.look, plot.model_window()))
    frame = plot.drawn_frame(edit source)
    drawings.push((plot.picture, frame))
  }

  drawings
}

test "however many plots share a chart, each has the picture that its frame gives afresh" (
  setup: Setup,
  extra_columns: Pause,
  visits: List<Visit>,
) {
  for (picture, frame) in draw_plots(trial_of(setup, extra_columns), visits) {
    expect picture == fresh_picture(frame, scale_of(frame))
  }
}

test "every plot has its points and lines at their true heights, and nothing else" (
  setup: Setup,
  extra_columns: Pause,
  visits: List<Visit>,
) {
  for (picture, frame) in draw_plots(trial_of(setup, extra_columns), visits) {
    expect_points(picture, frame)
    expect_line(picture, frame)
  }
}

test "a series has the same picture in the largest or smallest units, or far from 0" (
  setup: Setup,
  extra_columns: Pause,
  visits: List<Visit>,
) {
  trial = trial_of(setup, extra_columns)
  plain = draw_plots(trial, visits)
  for (base, unit) in [(0.0, 1.0.ldexp(1022)), (0.0, F64.from_bits(1)), (1.0.ldexp(52), 1.0)] {
    for at, (picture, _) in draw_plots(Trial { ..trial, base, unit }, visits) {
      expect picture.strips == plain[at].0.strips
    }
  }
}

test "whatever the values, the lowest is in the bottom row and the highest in the top" (
  points: List<(Pause, Value)>,
) {
  var source = source_of(four_columns, []), plot = Plot {}, time = 0
  for (pause, value) in points {
    time += pause / 2
    source.chart.add(time, value)
    frame = plot.drawn_frame(edit source)
    (low, high) = frame.value_range() else panic("the newest point is in view")
    for column in frame.columns {
      strip = plot.picture.strips[frame.view.x(column.first.time)]
      expect strip.has(true)
      if low < high and column.low.value == low { expect strip[0] }
      if low < high and column.high.value == high { expect strip[top] }
    }
  }
}
