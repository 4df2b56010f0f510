// What's kept of the points in one chart column.

// Times are in whatever unit the caller likes. This limit lets the difference between any two of
// them fit in an Int, and has room for nanoseconds since 1970 until the year 2096.
pub const max_time = 4_000_000_000_000_000_000

pub type Time = Int where -max_time <= it <= max_time
pub type Value = F64 where it.is_finite()

// A break is a silence between two consecutive points that's longer than this.
pub type GapLimit = Int where it >= 0

// A point that was added to a chart. Points are numbered from 0 as they arrive, which tells apart
// those that have the same time.
pub data Point { number: Int, time: Time, value: Value }

// Stands for a run of consecutive points. Where several tie for lowest or highest, it has the
// earliest.
pub data Column {
  first: Point,
  last: Point,
  low: Point,
  high: Point,

  // The point just before the first, unless there's a break between them. It's kept here so that a
  // line still comes in from the left edge once that point's own column has scrolled away.
  lead_in: Point?,

  // How many of the run's points came after a break.
  breaks: Int,
}

// Returns the run of one point, given the point that came before it.
internal fn Column.of(point: Point, before: Point?, gap_limit: GapLimit) -> Column {
  has_break = before is some(earlier) and is_break(earlier, point, gap_limit)
  lead_in = if has_break { none } else { before }
  Column { first: point, last: point, low: point, high: point, lead_in, breaks: Int(has_break) }
}

// Takes in the run of points that comes right after this one.
internal fn Column.absorb(edit self, next: Column) {
  proved require Int.min_value() <= @breaks + next.breaks <= Int.max_value()

  @extend(last: next.last, low: next.low, high: next.high, breaks: next.breaks)
}

// Takes in the next point. It's the same as absorbing that point's run, without building one.
internal fn Column.add(edit self, point: Point, gap_limit: GapLimit) {
  proved require @breaks + Int(is_break(@last, point, gap_limit)) <= Int.max_value()

  @extend(last: point, low: point, high: point, breaks: Int(is_break(@last, point, gap_limit)))
}

// Takes in later points, given the last, the lowest and the highest of them, and their breaks.
fn Column.extend(edit self, last: Point, low: Point, high: Point, breaks: Int) {
  proved require Int.min_value() <= @breaks + breaks <= Int.max_value()

  @last = last
  if low.value < @low.value { @low = low }
  if high.value > @high.value { @high = high }

  // This never wraps, as each caller proves. A plain sum would keep a guard, which a program that
  // says `must not panic` can't accept.
  @breaks = @breaks +% breaks
}

fn is_break(before: Point, point: Point, gap_limit: GapLimit) -> Bool {
  point.time - before.time > gap_limit
}

// Returns the kept points in the order that they arrived, each one once.
pub fn Column.points(self) -> List<Point> {
  (earlier, later) = if @low.number <= @high.number { (@low, @high) } else { (@high, @low) }
  var points: List<Point> = [@first]
  if earlier.number > @first.number { points.push(earlier) }
  if later.number > earlier.number { points.push(later) }
  if @last.number > later.number { points.push(@last) }
  points
}
