part of livechart

// Each column is at least one slot to the right of the one before it.
proof fn columns_need_room(columns: [Column], width: Int, at: Int) {
  require is_cut_at(width, columns), 0 <= at < columns.size
  claim index_at(columns[at].first.time, width) >= index_at(columns[0].first.time, width) + at

  if at > 0 { columns_need_room(columns, width, at - 1) }
}

proof fn doubling_keeps_a_multiple(factor: Int, width: Int, doubled: Int) {
  require factor > 0, width % factor == 0, is_doubled_from(width, doubled)
  decreases max(doubled, 0)
  claim doubled % factor == 0

  if doubled != width { doubling_keeps_a_multiple(factor, width, doubled / 2) }
}

proof fn a_frame_has_the_right_columns(chart: Chart, frame: Frame) {
  spec (view, series) = (frame.view, chart.series)

  require chart.is_shown_by(frame)

  claim frame.columns.size <= view.column_count
    and series.column_count() <= chart.settings.column_count
  claim every x in 0..view.column_count {
    (x < frame.forgotten) == chart.has_forgotten(x, view)
  } by {
    forgetting_is_exact(chart, x, view)
  }

  claim if view.column_count == chart.settings.column_count
      and view.column_width == series.width
      and view.first_index == left_edge(series, chart.settings, chart.now else 0) {
    frame.forgotten == 0
      and traces(frame.segments, frame.columns)
      and (every point in series.history { x_at(point.time, view) < view.column_count })
      and every n in series.dropped_count()..series.history.size {
        x_at(series.history[n].time, view) >= 0
      }
  }

  if frame.columns.size > 0 {
    columns_need_room(frame.columns, view.column_width, frame.columns.size - 1)
  }

  if series.settled.size > 0 {
    columns_need_room(series.settled.items(), series.width, series.settled.size - 1)
  }

  slots_ascend(series.settled.items(), series.width, series.settled.size)
}

// The window's rightmost column has the latest time, and joins no more columns than the chart has.
proof fn the_latest_column_is_kept(chart: Chart, view: View) {
  spec (series, settings, now) = (chart.series, chart.settings, chart.now else 0)

  require if chart.window is some(window) { is_view_through(window, view, series, settings, now) }

  claim if chart.window is some(window)
      and window.end_time is none
      and window.least_width <= settings.column_count * settings.column_width {
    not is_forgotten(view.column_count - 1, view, series.last_dropped())
  }

  if chart.window is some(window) and series.last_dropped() is some(time) {
    factor = index_at(window.least_width - 1, series.width) + 1
    widening_divides_the_index(now, series.width, factor)
    widening_divides_the_index(time, series.width, factor)
  }
}

// The columns summarize the whole history but for its newest point.
spec fn is_whole(columns: [Column], history: [Point], width: Int, gap_limit: Int) -> Bool {
  is_in_order(history)
    and is_cut_at(width, columns)
    and (every column in columns { summarizes(column, history, gap_limit) })
    and is_run(columns, 0, max(history.size - 1, 0))
}

proof fn a_run_has_one_summary(a: Column, b: Column, history: [Point], gap_limit: Int) {
  require summarizes(a, history, gap_limit), summarizes(b, history, gap_limit)
  require a.first.number == b.first.number, a.last.number == b.last.number
  claim identical(a, b)
}

proof fn columns_agree_up_to(
  count: Int,
  a: [Column],
  b: [Column],
  history: [Point],
  width: Int,
  gap_limit: Int,
) {
  require is_whole(a, history, width, gap_limit), is_whole(b, history, width, gap_limit)
  require 0 <= count <= a.size
  claim count <= b.size and every at in 0..count { identical(a[at], b[at]) }

  if count == 0 { return }
  at = count - 1
  columns_agree_up_to(at, a, b, history, width, gap_limit)
  column_is_full(at, a, b[at].last, history, width, gap_limit)
  column_is_full(at, b, a[at].last, history, width, gap_limit)
  a_run_has_one_summary(a[at], b[at], history, gap_limit)
}

// A column doesn't stop short of a point that falls in its slot.
proof fn column_is_full(
  at: Int,
  columns: [Column],
  point: Point,
  history: [Point],
  width: Int,
  gap_limit: Int,
) {
  require is_whole(columns, history, width, gap_limit), 0 <= at < columns.size
  require is_input(point, history),
    point.number < history.size - 1,
    index_at(point.time, width) == index_at(columns[at].first.time, width)
  claim point.number <= columns[at].last.number

  if at + 1 < columns.size {
    prove index_at(point.time, width) < index_at(columns[at + 1].first.time, width)
  }
}

proof fn a_history_has_one_cut(
  a: [Column],
  b: [Column],
  history: [Point],
  width: Int,
  gap_limit: Int,
) {
  require is_whole(a, history, width, gap_limit), is_whole(b, history, width, gap_limit)
  claim identical(a, b)

  columns_agree_up_to(a.size, a, b, history, width, gap_limit)
}
