// What's kept of the points in one chart column.

// Times are in whatever unit the caller likes. This limit lets the difference between any two of
// them fit in an Int, and has room for nanoseconds since 1970 until the year 2096.
pub const max_time = 4_000_000_000_000_000_000

pub type Time = Int where -max_time <= it <= max_time
pub type Value = F64 where it.is_finite()

// A break is a silence between two consecutive points that's longer than this.
pub type GapLimit = Int where it >= 0

// A point that was added to a chart. Points are numbered from 0 as they arrive, which tells apart
// those that have the same time.
pub data Point { number: Int, time: Time, value: Value }

// Stands for a run of consecutive points. Where several tie for lowest or highest, it has the
// earliest.
pub data Column {
  first: Point,
  last: Point,
  low: Point,
  high: Point,

  // The point just before the first, unless there's a break between them. It's kept here so that a
  // line still comes in from the left edge once that point's own column has scrolled away.
  lead_in: Point?,

  // How many of the run's points came after a break.
  breaks: Int,
}

// Returns the run of one point, given the point that came before it.
internal fn Column.of(point: Point, before: Point?, gap_limit: GapLimit) -> Column {
  is_break = before is some(earlier) and point.time - earlier.time > gap_limit
  lead_in = if is_break { none } else { before }
  Column { first: point, last: point, low: point, high: point, lead_in, breaks: Int(is_break) }
}

// Takes in the run of points that comes right after this one.
internal fn Column.absorb(edit self, next: Column) {
  proved require Int.min_value() <= @breaks + next.breaks <= Int.max_value()

  @last = next.last
  @add_breaks(next.breaks)
  if next.low.value < @low.value { @low = next.low }
  if next.high.value > @high.value { @high = next.high }
}

internal fn Column.add_breaks(edit self, count: Int) {
  proved require Int.min_value() <= @breaks + count <= Int.max_value()

  // This never wraps, as each caller proves. A plain sum would keep a guard, which a program that
  // says `must not panic` can't accept.
  @breaks = @breaks +% count
}

// Makes a point the last of a run that has others. If it takes over as the low or the high, the
// point that was there becomes displaced.
internal fn Column.end_with(edit self, point: Point, edit displaced: Point?) {
  @last = point
  if point.value < @low.value {
    displaced = @low
    @low = point
  } else if point.value > @high.value {
    displaced = @high
    @high = point
  }
}

// Puts a point in the last one's place, given the low or high that the last one displaced.
internal fn Column.replace_last(edit self, point: Point, edit displaced: Point?) {
  if @first.number == @last.number {
    self = Column { ..self, first: point, last: point, low: point, high: point }
    return
  }

  if displaced is some(earlier) {
    if @low.number == @last.number { @low = earlier }
    if @high.number == @last.number { @high = earlier }
  }

  @end_with(point, edit displaced)
}

// Returns what the next run's last point displaces once this run absorbs that one, given what it
// displaced in its own.
internal fn Column.displaced_by(self, next: Column, displaced: Point?) -> Point {
  if next.last.value < @low.value {
    if displaced is some(low) and low.value < @low.value { low } else { @low }
  } else {
    if displaced is some(high) and high.value > @high.value { high } else { @high }
  }
}

// Returns the kept points in the order that they arrived, each one once.
pub fn Column.points(self) -> List<Point> {
  (earlier, later) = if @low.number <= @high.number { (@low, @high) } else { (@high, @low) }
  var points: List<Point> = [@first]
  if earlier.number > @first.number { points.push(earlier) }
  if later.number > earlier.number { points.push(later) }
  if @last.number > later.number { points.push(@last) }
  points
}
