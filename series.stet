// A series of points, cut into columns of one width. It doesn't know which of them are in view.

import ./column { Column, GapLimit, Point, Time, Value }
import ./view { Width, column_end, column_index }

pub type Series {
  pub readonly gap_limit: GapLimit,
  pub readonly width: Width,
  pub readonly newest: Point? = none,

  // The columns that have points and haven't been dropped, from left to right.
  pub readonly columns: Deque<Column> = Deque(),

  // Where the last column ends, if there is one. Most points fall in it, and this spares them a
  // division.
  last_column_end: Int = 0,
}

pub fn Series.new(width: Width, gap_limit: GapLimit) -> Series { Series { gap_limit, width } }

// Returns true if the point starts a new column.
pub fn Series.add(edit self, time: Time, value: Value) -> Bool {
  point = Point { number: if @newest is some(before) { before.number + 1 } else { 0 }, time, value }
  next = Column.of(point, @newest, @gap_limit)
  @newest = point
  if time < @last_column_end and edit @columns.last() is some(last) {
    last.absorb(next)
    return false
  }

  @columns.push_back(next)
  @last_column_end = column_end(time, @width)
  true
}

pub fn Series.drop_columns_before(edit self, index: Int) {
  while @columns.first() is some(oldest) and column_index(oldest.first.time, @width) < index {
    @columns.pop_front()
  }
}

pub fn Series.double_width(edit self) {
  width = 2 * @width
  var wider = Deque<Column>()
  for column in @columns { append(edit wider, column, width) }
  @columns = wider
  @width = width
  if @newest is some(point) { @last_column_end = column_end(point.time, width) }
}

// Adds a run of points to the last column if they fall in it, or else as a new column.
fn append(edit columns: Deque<Column>, next: Column, width: Width) {
  index = column_index(next.first.time, width)
  if edit columns.last() is some(last) and column_index(last.last.time, width) == index {
    last.absorb(next)
  } else {
    columns.push_back(next)
  }
}
