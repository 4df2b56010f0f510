// Reduces an endless series to the first, last, lowest and highest point in each chart column, so
// that spikes and gaps survive at any length.
//
// This file has the calls, each with its claims. promises.stet defines the claims' terms.

pub module

// A live plot runs for weeks, so no call may panic or hang, whatever it's given.
must not panic
must terminate

part promises, proofs/calls, proofs/livechart, proofs/looking, proofs/revising

import ./changes { Drawn, mark_changes }
import ./column { max_time }
import ./frame { build_frame }
import ./proofs/widths { doubling_keeps_a_multiple }
import ./rules { draws, has_dropped_no_less, is_extended, is_revised, lists_its_changes }
import ./series { Series }
import ./view
import ./window { Window }

pub type Column = column.Column
pub type GapLimit = column.GapLimit
pub type Point = column.Point
pub type Time = column.Time
pub type Value = column.Value
pub type Frame = frame.Frame
pub type Segment = frame.Segment
pub type ColumnCount = view.ColumnCount
pub type View = view.View
pub type Width = view.Width
pub type WindowRefusal = window.WindowRefusal

// A chart that scrolls keeps its newest column at the right edge, and forgets what passes the left.
// One that doubles its width keeps its first point at the left edge, and shows the whole series.
pub type WhenFull = scroll | double_width

// The gap limit for a line that never breaks.
pub const no_gap_limit: GapLimit = Int.max_value()

// The furthest that one point may move a chart's time on.
pub type JumpLimit = Int where it >= 0

// The jump limit for a chart that believes every point. No two times are this far apart.
pub const no_jump_limit: JumpLimit = Int.max_value()

// column_width is the time that each column covers at first.
pub data Settings {
  column_count: ColumnCount,
  column_width: Width,
  gap_limit: GapLimit,
  when_full: WhenFull,
  jump_limit: JumpLimit = no_jump_limit,
}

// Why a call changed nothing. too_many_points means that every Int from 0 up has been used to
// number a point, which takes 292 years at a billion points a second.
pub type Refusal = time_out_of_range | out_of_order | not_finite | too_many_points | time_jump

Refusal is Shown {
  fn text(self) -> Text {
    match self {
      :time_out_of_range => "the time is more than {max_time} away from 0"
      :out_of_order => "the point is older than the one before it"
      :not_finite => "the value is infinite or not a number"
      :too_many_points => "the chart has run out of numbers for its points"
      :time_jump => "the point is more than the jump limit after the chart's latest time"
    }
  }
}

// Why a revision changed nothing.
pub type RevisionRefusal = no_point | not_newest_time | value_not_finite

RevisionRefusal is Shown {
  fn text(self) -> Text {
    match self {
      :no_point => "the chart has no point to revise"
      :not_newest_time => "the time isn't that of the chart's newest point"
      :value_not_finite => "the new value is infinite or not a number"
    }
  }
}

pub type Chart {
  settings: Settings,

  // It holds just the columns that would be in view with no window.
  series: Series,

  // The latest time that add or advance_to has accepted.
  now: Time? = none,
  window: Window? = none,
  drawn: Drawn? = none,
}
  claim @series.gap_limit == @settings.gap_limit
  claim if @series.newest() is some(newest) { @now is some(now) and newest.time <= now }
  claim if @drawn is some(drawn) { drawn.is_from(@series) }

  // The chart keeps just the points in its own view, and gives up no detail for nothing.
  claim if @now is some(now) { is_fitted(@series, @settings, now) }
  claim has_reason_for_width(@series, @settings, @now else 0)

pub fn Chart.new(settings: Settings) -> Chart {
  claim result.settings == settings and result.history().size == 0 and result.now is none
  claim result.last_frame() is none and result.window is none

  Chart { settings, series: Series.new(settings.column_width, settings.gap_limit) }
}

// Adds a point, which may have the same time as the one before it. It can't be earlier, since a
// column's four points can't tell whether it would have closed a gap. Once the chart has a time,
// the point may be at most the jump limit after it.
pub fn Chart.add(edit self, time: Int, value: F64) fails Refusal {
  claim @settings == old @settings and identical(@last_frame(), (old self).last_frame())
  claim @window == old @window
  claim if succeeds { @now is some(now) and now == max(old @now else time, time) }
  claim succeeds
    == (-max_time <= time <= max_time
      and value.is_finite()
      and (old self).history().size < 1 << 63
      and time - (old @now else time) <= @settings.jump_limit
      and every point in (old self).history() { point.time <= time })
  claim if succeeds {
    is_extended((old self).history(), @history(), time, value)
  } else {
    identical(self, old self)
  }

  // No point moves the chart's time on by more than the jump limit.
  claim if old @now is some(before) { @now is some(now) and now - before <= @settings.jump_limit }

  // The reason that it gives is true.
  claim if fails :time_out_of_range { not (-max_time <= time <= max_time) }
  claim if fails :not_finite { not value.is_finite() }
  claim if fails :out_of_order {
    any point in @history() { time < point.time }
  }

  claim if fails :too_many_points { @history().size == 1 << 63 }
  claim if fails :time_jump { @now is some(now) and time - now > @settings.jump_limit }

  // A jump is the reason only if no other applies.
  claim if fails :time_jump {
    -max_time <= time <= max_time
      and value.is_finite()
      and @history().size < 1 << 63
      and every point in @history() { point.time <= time }
  }

  if time < -max_time or time > max_time { fail :time_out_of_range }
  if not value.is_finite() { fail :not_finite }
  if @series.newest() is some(before) {
    if time < before.time { fail :out_of_order }
    if before.number == Int.max_value() { fail :too_many_points }
  }

  if @now is some(latest) and time - latest > @settings.jump_limit { fail :time_jump }

  now = max(@now else time, time)
  @now = now
  if @series.add(time, value) { make_room(edit @series, @settings, now) }
}

// Gives a new value to the newest point, which is the last that add accepted, even if it has
// scrolled away. The time has to be that point's. It keeps its time and its number.
pub fn Chart.revise(edit self, time: Int, value: F64) fails RevisionRefusal {
  claim @settings == old @settings and identical(@last_frame(), (old self).last_frame())
  claim @window == old @window and @now == old @now
  claim succeeds == ((old self).history().last()?.time == time and value.is_finite())
  claim if succeeds {
    is_revised((old self).history(), @history(), value)
  } else {
    identical(self, old self)
  }

  // The reason that it gives is true, and the value is the reason only if no other applies.
  claim if fails :no_point { @history().size == 0 }
  claim if fails :not_newest_time { @history().last() is some(point) and point.time != time }
  claim if fails :value_not_finite { not value.is_finite() and @history().last()?.time == time }

  newest = @series.newest() else fail :no_point
  if time != newest.time { fail :not_newest_time }
  if not value.is_finite() { fail :value_not_finite }

  @series.revise(value)
}

// Scrolls or widens the chart until it reaches a time, so that it keeps moving while the source is
// quiet. It never moves back, and points from before that time can still be added. The jump limit
// doesn't apply, so this is how a chart gets past a longer silence.
pub fn Chart.advance_to(edit self, time: Int) fails Refusal {
  claim @settings == old @settings and identical(@last_frame(), (old self).last_frame())
  claim @window == old @window
  claim if succeeds { @now is some(now) and now == max(old @now else time, time) }
  claim succeeds == (-max_time <= time <= max_time)
  claim identical(@history(), (old self).history())
  claim if fails { fails :time_out_of_range and identical(self, old self) }

  if time < -max_time or time > max_time { fail :time_out_of_range }

  now = max(@now else time, time)
  @now = now
  make_room(edit @series, @settings, now)
}

// Shows the chart through a window, in place of any other. Its columns get the smallest multiple of
// the chart's width that's at least least_width. With an end time it stays still, with that time in
// its rightmost column. With none it's live, and scrolls or doubles as the chart does.
pub fn Chart.set_window(edit self, column_count: Int, least_width: Int, end_time: Int? = none)
    fails WindowRefusal {
  claim identical(self, Chart { ..old self, window: @window })
  claim succeeds
    == (2 <= column_count <= 65_536
      and 1 <= least_width <= max_time
      and -max_time <= (end_time else 0) <= max_time)
  claim if succeeds {
    @window is some(window)
      and window.column_count == column_count
      and window.least_width == least_width
      and window.end_time == end_time
  } else {
    identical(self, old self)
  }

  // The reason that it gives is true.
  claim if fails :column_count_out_of_range { not (2 <= column_count <= 65_536) }
  claim if fails :width_out_of_range { not (1 <= least_width <= max_time) }
  claim if fails :end_time_out_of_range {
    end_time is some(end) and not (-max_time <= end <= max_time)
  }

  @window = Window.new(column_count, least_width, end_time)
}

// Goes back to the chart's own view.
pub fn Chart.remove_window(edit self) {
  claim identical(self, Chart { ..old self, window: none })

  @window = none
}

// Returns the stretch of time that the chart shows, which is the window's while there is one. Until
// the chart is given a time, its latest time counts as 0.
pub fn Chart.view(self) -> View {
  claim result.column_width % @series.width == 0
  claim if @window is some(window) {
    is_view_through(window, result, @series, @settings, @now else 0)
  } else {
    is_own_view(result, @series, @settings, @now else 0)
  }

  now = @now else 0
  window = @window else return view_of(@series, @settings, now)
  width = window.width_over(@series.width)
  if window.end_time is some(end) { return View.ending_at(end, window.column_count, width) }
  match @settings.when_full {
    :scroll => View.ending_at(now, window.column_count, width)
    :double_width => {
      view = View.spanning(start_of(@series, now), now, window.column_count, width)
      proof doubling_keeps_a_multiple(@series.width, width, view.column_width)
      view
    }
  }
}

// Returns what to draw, and what has changed since the last call. Its cost depends on the number of
// columns in view and of the chart's columns under them, and not on the number of points.
pub fn Chart.next_frame(edit self) -> Frame {
  claim identical(self, Chart { ..old self, drawn: @drawn }) and identical(@last_frame(), result)
  claim result.view == @view() and @is_shown_by(result)
  claim every column in result.columns { draws(result.segments, column) }
  claim if @window is none { @is_shown_whole_by(result) }
  claim lists_its_changes(result, (old self).last_frame())

  // The forgotten columns are the right ones, and a live window isn't all forgotten unless it's
  // zoomed out too far.
  claim every x in 0..result.view.column_count {
    (x < result.forgotten) == @has_forgotten(x, result.view)
  }

  claim if @has_narrow_live_window() { result.forgotten < result.view.column_count }

  // However long the series is, the chart and its frame are small enough to fit in memory.
  claim result.columns.size <= @series.column_count() <= @settings.column_count
  claim result.columns.size <= result.view.column_count <= 65_536
  claim result.segments.size <= 4 * 65_536

  var frame = build_frame(@view(), @series)
  mark_changes(edit frame, @drawn, @series)
  proof a_frame_has_the_right_columns(self, frame)
  proof the_latest_column_is_kept(self, frame.view)
  @drawn = Drawn.of(frame, @series)
  frame
}

// Returns the chart's own view, which decides what it keeps.
fn view_of(series: Series, settings: Settings, now: Time) -> View {
  match settings.when_full {
    :scroll => View.ending_at(now, settings.column_count, series.width)
    :double_width => View.starting_at(start_of(series, now), settings.column_count, series.width)
  }
}

// Returns the time that a chart which doubles has at its left edge.
fn start_of(series: Series, now: Time) -> Time { series.oldest_time() else now }

// Scrolls or widens the series until its view reaches now. It runs for each new column, so it's
// inline, and leaves the long work of doubling to widen.
inline fn make_room(edit series: Series, settings: Settings, now: Time) {
  proved require has_dropped_none_in_view(series, settings, now)
  proved require has_reason_for_width(series, settings, now)

  claim is_fitted(series, settings, now) and has_reason_for_width(series, settings, now)
  claim has_dropped_no_less((old series).last_dropped(), series.last_dropped())
  claim identical(series.history, old series.history) and series.gap_limit == old series.gap_limit

  match settings.when_full {
    :scroll => series.drop_columns_before(view_of(series, settings, now).first_index)
    :double_width => widen(edit series, settings, now)
  }
}

fn view_reaches(series: Series, settings: Settings, now: Time) -> Bool {
  view_of(series, settings, now).x(now) < settings.column_count
}

fn widen(edit series: Series, settings: Settings, now: Time) {
  proved require settings.when_full is :double_width and series.dropped_count() == 0
  proved require has_reason_for_width(series, settings, now)

  claim is_fitted(series, settings, now) and has_reason_for_width(series, settings, now)
  claim series.dropped_count() == 0
  claim identical(series.history, old series.history) and series.gap_limit == old series.gap_limit

  // Nearly every call ends here, which is quicker than setting up the loop.
  if view_reaches(series, settings, now) { return }

  // At a width above max_time, every time falls in one of two columns, so any series fits.
  while series.width <= max_time and not view_reaches(series, settings, now) {
    invariant series.dropped_count() == 0 and has_reason_for_width(series, settings, now)
    decreases Int.max_value() - series.width

    series.double_width()
  }
}
