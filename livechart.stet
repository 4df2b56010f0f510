// Reduces an endless series to the first, last, lowest and highest point in each chart column, so
// that spikes and gaps survive at any length.

pub module

import ./column { max_time }
import ./frame { Drawn, build_frame }
import ./series { Series }
import ./view

pub type Column = column.Column
pub type GapLimit = column.GapLimit
pub type Point = column.Point
pub type Time = column.Time
pub type Value = column.Value
pub type Frame = frame.Frame
pub type Segment = frame.Segment
pub type ColumnCount = view.ColumnCount
pub type View = view.View
pub type Width = view.Width

// A chart that scrolls keeps its newest column at the right edge, and forgets what passes the left.
// One that doubles its width keeps its first point at the left edge, and shows the whole series.
pub type WhenFull = scroll | double_width

// The gap limit for a line that never breaks.
pub const no_gap_limit: GapLimit = Int.max_value()

// column_width is the time that each column covers at first.
pub data Settings {
  column_count: ColumnCount,
  column_width: Width,
  gap_limit: GapLimit,
  when_full: WhenFull,
}

// Why a call changed nothing.
pub type Refusal = time_out_of_range | out_of_order | not_finite

Refusal is Shown {
  fn text(self) -> Text {
    match self {
      :time_out_of_range => "the time is more than {max_time} away from 0"
      :out_of_order => "the point is older than the one before it"
      :not_finite => "the value is infinite or not a number"
    }
  }
}

pub type Chart {
  settings: Settings,

  // It holds just the columns that are in view.
  series: Series,

  // The latest time that add or advance_to has been given.
  now: Time? = none,
  drawn: Drawn? = none,
}

pub fn Chart.new(settings: Settings) -> Chart {
  Chart { settings, series: Series.new(settings.column_width, settings.gap_limit) }
}

// Adds a point, which may have the same time as the one before it, but not an earlier one.
pub fn Chart.add(edit self, time: Int, value: F64) fails Refusal {
  if time < -max_time or time > max_time { fail :time_out_of_range }
  if not value.is_finite() { fail :not_finite }
  if @series.newest is some(before) and time < before.time { fail :out_of_order }

  now = max(@now else time, time)
  @now = now
  if @series.add(time, value) { make_room(edit @series, @settings, now) }
}

// Scrolls or widens the chart until it reaches a time, so that it keeps moving while the source is
// quiet. It never moves back, and points from before that time can still be added.
pub fn Chart.advance_to(edit self, time: Int) fails Refusal {
  if time < -max_time or time > max_time { fail :time_out_of_range }

  now = max(@now else time, time)
  @now = now
  make_room(edit @series, @settings, now)
}

// Returns the stretch of time that the chart shows. Until it's given a time, it shows time 0.
pub fn Chart.view(self) -> View { view_of(@series, @settings, @now else 0) }

// Returns what to draw, and what has changed since the last call. Its cost depends on the number of
// columns, and not on the number of points.
pub fn Chart.next_frame(edit self) -> Frame {
  view = @view()
  drawn = replace(edit @drawn, Drawn { view, newest_number: @series.newest?.number else -1 })
  build_frame(view, @series.columns.into_list(), drawn)
}

fn view_of(series: Series, settings: Settings, now: Time) -> View {
  match settings.when_full {
    :scroll => View.ending_at(now, settings.column_count, series.width)
    :double_width => {
      start = series.columns.first()?.first.time else now
      View.starting_at(start, settings.column_count, series.width)
    }
  }
}

fn make_room(edit series: Series, settings: Settings, now: Time) {
  match settings.when_full {
    :scroll => series.drop_columns_before(view_of(series, settings, now).first_index)
    :double_width => while view_of(series, settings, now).x(now) >= settings.column_count {
      series.double_width()
    }
  }
}
