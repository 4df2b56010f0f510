import ./model { Model }

fn chart_of(settings: Settings, points: [(Int, Int)]) -> Chart {
  var chart = Chart.new(settings)
  for (time, value) in points { chart.add(time, F64(value)) }
  chart
}

// Lists each column's position, and the times of the points that it kept.
fn Chart.kept_times(self) -> Text {
  texts = @columns.map(column => {
    "{@view.x(column.first.time)}:{column.points().map(point => point.time)}"
  })

  texts.join(" ")
}

const three_columns = Settings { column_count: 3, column_width: 10 }

test "the newest column is at the right edge, and old ones scroll away" {
  var chart = chart_of(three_columns, [(0, 5), (2, 9), (4, 6), (6, 1), (9, 4), (10, 3)])
  expect chart.kept_times() == "1:[0, 2, 6, 9] 2:[10]"
  chart.add(35, 0.0)
  expect chart.kept_times() == "0:[10] 2:[35]"
}

test "columns before time 0 are as wide as the rest" {
  chart = chart_of(three_columns, [(-11, 0), (-10, 0), (-1, 0), (0, 0)])
  expect chart.kept_times() == "0:[-11] 1:[-10, -1] 2:[0]"
}

test "a chart can scroll from the earliest time to the latest" {
  settings = Settings { column_count: 2, column_width: each(1, Int.max_value()) }
  chart = chart_of(settings, [(-max_time, 0), (max_time, 0)])
  expect chart.view.x(max_time) == 1
  expect chart.columns.size == if settings.column_width == 1 { 1 } else { 2 }
}

test "a point that's refused changes nothing" {
  before = chart_of(three_columns, [(5, 1)])
  var chart = copy before
  expect chart.add(4, 0.0) fails :out_of_order
  expect chart.add(99, each(0.0 / 0.0, F64.infinity(), -F64.infinity())) fails :not_finite
  expect chart.add(each(max_time + 1, Int.min_value()), 0.0) fails :time_out_of_range
  expect chart == before
}

// These are small, so that points often tie, share a column and land on its edges.
type Few = Int where 0 <= it <= 3
type Pause = Int where 0 <= it <= 40
type Step = soon(Few, Few) | later(Pause, Few)
data Setup { extra_columns: Few, extra_width: Few, head_start: Pause }

fn Setup.settings(self) -> Settings {
  Settings { column_count: 2 + @extra_columns, column_width: 1 + @extra_width }
}

test "it agrees with a chart that keeps every point" (setup: Setup, steps: List<Step>) {
  var chart = Chart.new(setup.settings()), model = Model { settings: setup.settings() }
  var time = -setup.head_start
  for step in steps {
    (pause, level) = match step {
      :soon(pause, level) => (Int(pause), level)
      :later(pause, level) => (Int(pause), level)
    }

    time += pause
    chart.add(time, F64(level))
    model.add(time, F64(level))
    expect chart.view == model.view()
    expect chart.columns.into_list() == model.columns()
  }
}
