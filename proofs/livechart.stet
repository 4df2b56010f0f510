part of livechart

import ../rules { index_at, is_forgotten, traces, x_at }
import ./columns { columns_need_room, slots_ascend }
import ./widths { widening_divides_the_index }

// The lemmas that next_frame uses.

proof fn a_frame_has_the_right_columns(chart: Chart, frame: Frame) {
  spec (view, series) = (frame.view, chart.series)

  require chart.is_shown_by(frame)

  claim frame.columns.size <= view.column_count
    and series.column_count() <= chart.settings.column_count
  claim every x in 0..view.column_count {
    (x < frame.forgotten) == chart.has_forgotten(x, view)
  } by {
    // The frame counts from the last dropped point, which stands for them all.
    forgetting_is_exact(chart, x, view)
  }

  claim if view.column_count == chart.settings.column_count
      and view.column_width == series.width
      and view.first_index == left_edge(series, chart.settings, chart.now else 0) {
    frame.forgotten == 0
      and traces(frame.segments, frame.columns)
      and (every point in series.history { x_at(point.time, view) < view.column_count })
      and every n in series.dropped_count()..series.history.size {
        x_at(series.history[n].time, view) >= 0
      }
  }

  if frame.columns.size > 0 {
    columns_need_room(frame.columns, view.column_width, frame.columns.size - 1)
  }

  // Each column takes a slot of its own, and the chart's view has only so many.
  if series.settled.size > 0 {
    columns_need_room(series.settled.items(), series.width, series.settled.size - 1)
  }

  slots_ascend(series.settled.items(), series.width, series.settled.size)
}

// The window's rightmost column has the latest time, and joins no more columns than the chart has.
proof fn the_latest_column_is_kept(chart: Chart, view: View) {
  spec (series, settings, now) = (chart.series, chart.settings, chart.now else 0)

  require if chart.window is some(window) { is_view_through(window, view, series, settings, now) }

  claim if chart.has_narrow_live_window() {
    not is_forgotten(view.column_count - 1, view, series.last_dropped())
  }

  if chart.window is some(window) and series.last_dropped() is some(time) {
    factor = index_at(window.least_width - 1, series.width) + 1
    widening_divides_the_index(now, series.width, factor)
    widening_divides_the_index(time, series.width, factor)
  }
}
