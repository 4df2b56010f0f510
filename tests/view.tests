// Which stretch of time a chart shows, as it scrolls or doubles.

import ../column { max_time }
import ../livechart { Chart, Settings, kept_columns }
import ./support/charts {
  chart_of, doubling, four_columns, frame_of, frame_through, kept_times, scrolling,
}
import ./support/inputs { Few, Pause, Setup }

test "a chart that hasn't been given a time shows time 0" {
  expect frame_of(Settings { ..scrolling, column_width: 1 }, []).view.x(0) == 2
  expect frame_of(Settings { ..doubling, column_width: 1 }, []).view.x(0) == 0
}

test "columns before time 0 are as wide as the rest" {
  chart = chart_of(scrolling, [(-11, 0), (-10, 0), (-1, 0), (0, 0)])
  expect kept_times(chart) == "0:[-11] 1:[-10, -1] 2:[0]"
}

test "the first index counts columns from time 0, with or without a window" {
  var chart = chart_of(four_columns, [(-25, 1)])
  own = chart.view()
  expect own.first_index == -6 and own.x(-25) == 3
  expect own.x(-60) == 0 and own.x(-61) == -1

  through = frame_through(edit chart, 3, 25).view
  expect through.column_width == 30 and through.first_index == -3 and through.x(-25) == 2
}

test "a time that a chart would refuse still has a column" {
  view = chart_of(doubling, [(50, 0)]).view()
  (time, x) = each(
    (max_time + 10, 399_999_999_999_999_996),
    (-max_time - 1, -400_000_000_000_000_006),
    (Int.max_value(), 922_337_203_685_477_575),
  )

  expect view.x(time) == x
}

test "a column that's too far off to count stays on its own side of the chart" {
  settings = Settings { ..doubling, column_width: 1 }
  expect chart_of(settings, [(-max_time, 0)]).view().x(Int.max_value()) == Int.max_value()
  expect chart_of(settings, [(max_time, 0)]).view().x(Int.min_value()) == Int.min_value()
}

test "the newest column is at the right edge, and old ones scroll away" {
  var chart = chart_of(scrolling, [(0, 5), (2, 9), (4, 6), (6, 1), (9, 4), (10, 3)])
  expect kept_times(chart) == "1:[0, 2, 6, 9] 2:[10]"
  chart.add(35, 0.0)
  expect kept_times(chart) == "0:[10] 2:[35]"
}

test "the clock scrolls a quiet chart, and a late point still finds its column" {
  var chart = chart_of(scrolling, [(5, 0), (15, 0)])
  chart.advance_to(30)
  expect kept_times(chart) == "0:[15]"
  chart.add(22, 0.0)
  chart.advance_to(0)
  expect kept_times(chart) == "0:[15] 1:[22]"
}

test "a chart can scroll from the earliest time to the latest" {
  settings = Settings { ..scrolling, column_count: 2, column_width: each(1, Int.max_value()) }
  chart = chart_of(settings, [(-max_time, 0), (max_time, 0)])
  expect chart.view().x(max_time) == 1
  expect kept_columns(chart).size == if settings.column_width == 1 { 1 } else { 2 }
}

test "a chart's width doubles only when a point wouldn't fit" {
  var chart = chart_of(doubling, [(0, 5), (2, 9), (4, 6), (12, 1), (14, 3), (19, 4), (29, 3)])
  expect kept_times(chart) == "0:[0, 2, 4] 1:[12, 19] 2:[29]"
  chart.add(30, 0.0)
  expect chart.view().column_width == 20
  expect kept_times(chart) == "0:[0, 2, 12, 19] 1:[29, 30]"
}

test "a wide chart fills its last column before each doubling" {
  column_count = each(10, 333, 800)
  var chart = chart_of(Settings { ..doubling, column_count }, [(0, 0)])
  for doublings in 0..40 {
    width = doubling.column_width << doublings
    chart.add(column_count * width - 1, 0.0)
    expect chart.view().column_width == width
    chart.advance_to(column_count * width)
    expect chart.view().column_width == 2 * width
  }
}

test "a chart that doubles starts at its first point, even if the clock is ahead of it" {
  var chart = Chart.new(doubling)
  chart.advance_to(50)
  chart.add(0, 0.0)
  expect kept_times(chart) == "0:[0]" and chart.view().column_width == 20
}

test "a chart can double from the earliest time to the latest" {
  width = each(1, 3, max_time, max_time + 1, Int.max_value())
  settings = Settings { ..doubling, column_count: 2, column_width: width }
  chart = chart_of(settings, [(-max_time, 0), (max_time, 0)])
  expect kept_times(chart) == "0:[{-max_time}] 1:[{max_time}]"
}

test "one spike in a long series survives every doubling" {
  var chart = Chart.new(doubling)
  for time in 0..100_000 {
    chart.add(time, if time == 777 { 50.0 } else { F64(time % 7) })
  }

  expect kept_columns(chart).size == 3 and kept_columns(chart)[0].high.time == 777
}

test "doubling matches having started at that width" (setup: Setup, steps: List<(Pause, Few)>) {
  var points = List<(Int, Int)>(), time = -setup.head_start
  for (pause, level) in steps {
    time += pause
    points.push((time, level))
  }

  settings = Settings { ..setup.settings(), when_full: :double_width }
  doubled = frame_of(settings, points)
  started_wide = Settings { ..settings, column_width: doubled.view.column_width }
  expect doubled == frame_of(started_wide, points)
}
