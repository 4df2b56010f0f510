// Reduces an endless series to the first, last, lowest and highest point in each chart column, so
// that spikes and gaps survive at any length.

pub module

import ./column { max_time }
import ./frame { Drawn, build_frame }
import ./view { column_end, column_index }

pub type Column = column.Column
pub type GapLimit = column.GapLimit
pub type Point = column.Point
pub type Time = column.Time
pub type Value = column.Value
pub type Frame = frame.Frame
pub type Segment = frame.Segment
pub type ColumnCount = view.ColumnCount
pub type View = view.View
pub type Width = view.Width

// A chart that scrolls keeps its newest column at the right edge, and forgets what passes the left.
// One that doubles its width keeps its first point at the left edge, and shows the whole series.
pub type WhenFull = scroll | double_width

// The gap limit for a line that never breaks.
pub const no_gap_limit: GapLimit = Int.max_value()

// column_width is the time that each column covers at first.
pub data Settings {
  column_count: ColumnCount,
  column_width: Width,
  gap_limit: GapLimit,
  when_full: WhenFull,
}

// Why a call changed nothing.
pub type Refusal = time_out_of_range | out_of_order | not_finite

Refusal is Shown {
  fn text(self) -> Text {
    match self {
      :time_out_of_range => "the time is more than {max_time} away from 0"
      :out_of_order => "the point is older than the one before it"
      :not_finite => "the value is infinite or not a number"
    }
  }
}

// columns has just the columns in view that have points, from left to right.
pub type Chart {
  gap_limit: GapLimit,
  when_full: WhenFull,
  pub readonly view: View,
  columns: Deque<Column>,

  // Where the last column ends, if there is one. Most points fall in it, and this spares them a
  // division.
  last_column_end: Int,
  pub readonly newest: Point?,

  // The latest time that add or advance_to has been given.
  now: Time?,
  drawn: Drawn?,
}

pub fn Chart.new(settings: Settings) -> Chart {
  Settings { column_count, column_width, gap_limit, when_full } = settings
  view = match when_full {
    :scroll => View.ending_at(0, column_count, column_width)
    :double_width => View.starting_at(0, column_count, column_width)
  }

  Chart {
    gap_limit,
    when_full,
    view,
    columns: Deque(),
    last_column_end: 0,
    newest: none,
    now: none,
    drawn: none,
  }
}

// Adds a point, which may have the same time as the one before it, but not an earlier one.
pub fn Chart.add(edit self, time: Int, value: F64) fails Refusal {
  point = next_point(@newest, time, value)
  next = Column.of(point, @newest, @gap_limit)
  @newest = point
  if time < @last_column_end and edit @columns.last() is some(last) {
    last.absorb(next)
    @now = max(@now else point.time, point.time)
  } else {
    @columns.push_back(next)
    @make_room(point.time)
  }
}

// Scrolls or widens the chart until it reaches a time, so that it keeps moving while the source is
// quiet. It never moves back, and points from before that time can still be added.
pub fn Chart.advance_to(edit self, time: Int) fails Refusal {
  @make_room(Time.of(time) else fail :time_out_of_range)
}

fn Chart.make_room(edit self, time: Time) {
  now = max(@now else time, time)
  @now = now
  match @when_full {
    :scroll => scroll_to(edit @view, edit @columns, now)
    :double_width => widen_to(edit @view, edit @columns, now)
  }

  if @columns.last() is some(last) {
    @last_column_end = column_end(last.last.time, @view.column_width)
  }
}

// Returns what to draw, and what has changed since the last call. Its cost depends on the number of
// columns, and not on the number of points.
pub fn Chart.next_frame(edit self) -> Frame {
  drawn = replace(edit @drawn, Drawn { view: @view, newest_number: @newest?.number else -1 })
  build_frame(@view, @columns.into_list(), drawn)
}

fn scroll_to(edit view: View, edit columns: Deque<Column>, now: Time) {
  view = View.ending_at(now, view.column_count, view.column_width)
  while columns.first() is some(oldest) and view.x(oldest.last.time) < 0 { columns.pop_front() }
}

fn widen_to(edit view: View, edit columns: Deque<Column>, now: Time) {
  start = columns.first()?.first.time else now
  view = View.starting_at(start, view.column_count, view.column_width)
  while view.x(now) >= view.column_count {
    view = View.starting_at(start, view.column_count, 2 * view.column_width)
    var wider = Deque<Column>()
    for column in columns { append(edit wider, column, view.column_width) }
    columns = wider
  }
}

fn next_point(newest: Point?, time: Int, value: F64) -> Point fails Refusal {
  if time < -max_time or time > max_time { fail :time_out_of_range }
  if not value.is_finite() { fail :not_finite }
  before = newest else return Point { number: 0, time, value }
  if time < before.time { fail :out_of_order }
  Point { number: before.number + 1, time, value }
}

// Adds a run of points to the last column if they fall in it, or else as a new column.
fn append(edit columns: Deque<Column>, next: Column, width: Width) {
  index = column_index(next.first.time, width)
  if edit columns.last() is some(last) and column_index(last.last.time, width) == index {
    last.absorb(next)
  } else {
    columns.push_back(next)
  }
}
