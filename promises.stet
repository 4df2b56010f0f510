part of livechart

import ./proofs/columns { a_history_has_one_cut }
import ./proofs/snapshots { nothing_is_gained, nothing_is_lost, snapshot }
import ./rules {
  covers, index_at, is_doubled_from, is_forgotten, is_found_in, outgrows, shows, traces, x_at,
}

// The terms that livechart.stet's claims are written in, and the promises that aren't about one
// call. None of this is compiled.

// All the points that the chart has accepted, each with its latest value. Only proofs can read it.
pub spec fn Chart.history(self) -> [Point] { @series.history }

// What next_frame last returned. Only proofs can read it.
pub spec fn Chart.last_frame(self) -> Frame? {
  if @drawn is some(drawn) { drawn.frame } else { none }
}

// The frame has the chart's true columns and lines for its view, but for the forgotten columns.
pub spec fn Chart.is_shown_by(self, frame: Frame) -> Bool {
  shows(frame, @history(), @settings.gap_limit, @series.last_dropped())
}

// A point that has passed the chart's own left edge falls in a view's column x, or to its right.
pub spec fn Chart.has_forgotten(self, x: Int, view: View) -> Bool {
  any point in @history() {
    index_at(point.time, @series.width) < left_edge(@series, @settings, @now else 0)
      and x_at(point.time, view) >= x
  }
}

// With no window, the frame has all that the chart keeps, and no line leaves by the right edge.
// is_fitted says what that is: every point, unless it has scrolled away.
spec fn Chart.is_shown_whole_by(self, frame: Frame) -> Bool {
  frame.forgotten == 0
    and traces(frame.segments, frame.columns)
    and every n in @series.dropped_count()..@history().size {
      any column in frame.columns { covers(column, @history()[n], frame.view) }
    }
}

// The chart has a live window, whose columns needn't be wider than the whole chart.
spec fn Chart.has_narrow_live_window(self) -> Bool {
  @window is some(window)
    and window.end_time is none
    and window.least_width <= @settings.column_count * @settings.column_width
}

// The view is the chart's own. One that scrolls ends at the latest time, and one that doubles
// starts at its first point and reaches the latest time.
spec fn is_own_view(view: View, series: Series, settings: Settings, now: Int) -> Bool {
  view.column_count == settings.column_count
    and view.column_width == series.width
    and match settings.when_full {
      :scroll => x_at(now, view) == view.column_count - 1
      :double_width => x_at(series.history.first()?.time else now, view) == 0
        and x_at(now, view) < view.column_count
    }
}

// The view is the window's, for a chart whose latest time is now.
spec fn is_view_through(
  window: Window,
  view: View,
  series: Series,
  settings: Settings,
  now: Int,
) -> Bool {
  (count, width) = (view.column_count, view.column_width)
  least_multiple = (index_at(window.least_width - 1, series.width) + 1) * series.width
  start = series.history.first()?.time else now
  count == window.column_count
    and if window.end_time is none and settings.when_full is :double_width {
      x_at(start, view) == 0
        and x_at(now, view) < count
        and is_doubled_from(least_multiple, width)
        and (width == least_multiple or outgrows(start, now, width / 2, count))
    } else {
      width == least_multiple and x_at(window.end_time else now, view) == count - 1
    }
}

// The index of the column at the left edge.
spec fn left_edge(series: Series, settings: Settings, now: Int) -> Int {
  match settings.when_full {
    :scroll => index_at(now, series.width) - settings.column_count + 1
    :double_width => index_at(series.history.first()?.time else now, series.width)
  }
}

// The view reaches now, and the series holds exactly the columns that are in it.
spec fn is_fitted(series: Series, settings: Settings, now: Int) -> Bool {
  left = left_edge(series, settings, now)
  has_dropped_none_in_view(series, settings, now)
    and index_at(now, series.width) < left + settings.column_count
    and if series.history.get(series.dropped_count()) is some(oldest) {
      index_at(oldest.time, series.width) >= left
    }
}

spec fn has_dropped_none_in_view(series: Series, settings: Settings, now: Int) -> Bool {
  dropped = series.dropped_count()
  dropped == 0
    or (settings.when_full is :scroll
      and series.history.get(dropped - 1) is some(point)
      and index_at(point.time, series.width) < left_edge(series, settings, now))
}

// The width is still the one that was asked for, unless the series has outgrown both that and half
// of the present width.
spec fn has_reason_for_width(series: Series, settings: Settings, now: Int) -> Bool {
  series.width == settings.column_width
    or (settings.when_full is :double_width
      and is_doubled_from(settings.column_width, series.width)
      and series.history.first() is some(start)
      and outgrows(start.time, now, settings.column_width, settings.column_count)
      and outgrows(start.time, now, series.width / 2, settings.column_count))
}

// The time of the last point to be dropped is enough to tell which columns are forgotten.
pub proof fn forgetting_is_exact(chart: Chart, x: Int, view: View) {
  claim is_forgotten(x, view, chart.series.last_dropped()) == chart.has_forgotten(x, view)
}

// A column that isn't forgotten has just the points, breaks and lines that it has in any other
// chart of the same points at that width, such as one that started at it and forgot nothing.
pub proof fn a_window_matches(
  chart: Chart,
  frame: Frame,
  x: Int,
  plain: Chart,
  plain_frame: Frame,
) {
  spec plain_x = x + frame.view.first_index - plain_frame.view.first_index

  require chart.is_shown_by(frame), plain.is_shown_by(plain_frame)
  require identical(plain.history(), chart.history()),
    plain.settings.gap_limit == chart.settings.gap_limit
  require plain_frame.view.column_width == frame.view.column_width
  require frame.forgotten <= x < frame.view.column_count
  require plain_frame.forgotten <= plain_x < plain_frame.view.column_count

  claim is_found_in(plain_frame, plain_x, frame, x) and is_found_in(frame, x, plain_frame, plain_x)

  nothing_is_gained(snapshot(plain_frame, plain.series), snapshot(frame, chart.series), x)
  nothing_is_lost(snapshot(plain_frame, plain.series), snapshot(frame, chart.series), x)
}

// Doubling the width matches having started at that width.
pub proof fn doubling_matches(doubled: Chart, wide: Chart) {
  require doubled.settings.when_full is :double_width
  require wide.settings == Settings { ..doubled.settings, column_width: doubled.series.width }
  require identical(wide.history(), doubled.history()), wide.now == doubled.now

  claim if wide.window == doubled.window { wide.view() == doubled.view() }
  claim identical(wide.series.settled.items(), doubled.series.settled.items())
  claim identical(wide.series.unsettled, doubled.series.unsettled)

  a_history_has_one_cut(
    wide.series.settled.items(),
    doubled.series.settled.items(),
    doubled.history(),
    doubled.series.width,
    doubled.settings.gap_limit,
  )
}

// These two harms are ruled out in their own words, so that a slip in is_shown_by can't allow them.
pub proof fn a_frame_hides_nothing(chart: Chart, frame: Frame) {
  require chart.is_shown_by(frame)

  // No line hides a stretch in which the source was quiet.
  claim every segment in frame.segments {
    if segment.to_x - segment.from_x > 1 {
      segment.to.time - segment.from.time <= chart.settings.gap_limit
    }
  }

  // No spike is lost, unless it's out of view or in a forgotten column.
  claim every point in chart.history() {
    if frame.forgotten <= x_at(point.time, frame.view) < frame.view.column_count {
      any column in frame.columns { covers(column, point, frame.view) }
    }
  }
}
