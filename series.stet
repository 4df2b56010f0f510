// A series of points, cut into columns of one width. It doesn't know which of them are in view.
//
// A column can take in a point, but can't give one back, since it has let go of the low or the high
// that the point replaced. So the newest point, which may still be revised, stays out of the
// columns until the next point settles it. Until then it's joined only to the copies that are read.

part proofs/series

import ./column { Column, GapLimit, Point, Time, Value }
import ./proofs/columns { a_run_covers_its_points, absorbing_summarizes }
import ./proofs/widths { a_column_is_never_split, index_is_below }
import ./rules {
  are_true_columns, breaks_ignore_values, counts_forgotten, ends_in_slot, has_dropped_no_less,
  index_at, is_cut_at, is_extended, is_in_order, is_revised, is_run, summarizes, x_at,
}
import ./view { View, Width, column_end }

pub type Series {
  pub readonly gap_limit: GapLimit,
  pub readonly width: Width,

  // Of the points whose columns have been dropped, only the last is kept. A line may start from it.
  dropped: Point? = none,

  // The columns of the later points, from left to right, without the newest point.
  pub readonly settled: Deque<Column> = Deque(),

  // Where the last settled column ends, if there is one.
  settled_end: Int = 0,

  // The newest point, unless its column has been dropped.
  pub readonly unsettled: Point? = none,
  pub readonly history: ProofOnly<List<Point>> = proof_only([]),
}
  claim is_in_order(@history)
  claim identical(@dropped, @history.get(@dropped_count() - 1))
  claim every column in @settled.items() { summarizes(column, @history, @gap_limit) }
  claim is_cut_at(@width, @settled.items())
  claim if @settled.items().last() is some(last) {
    @unsettled is not none
      and last.last.number == @history.size - 2
      and @settled_end == (index_at(last.last.time, @width) + 1) * @width
  }
  claim if @unsettled is not none { identical(@unsettled, @history.last()) }

// The points numbered below this are those whose columns have been dropped.
pub spec fn Series.dropped_count(self) -> Int {
  if @settled.size == 0 { @settled_count() } else { @settled.items()[0].first.number }
}

// The points numbered below this are those that have been settled or dropped.
pub spec fn Series.settled_count(self) -> Int { @history.size - Int(@unsettled is not none) }

// How many columns the series keeps, counting the newest point's.
pub spec fn Series.column_count(self) -> Int {
  point = @unsettled else return 0
  @settled.size + Int(not ends_in_slot(@settled.items(), point.time, @width))
}

// The run starts at the first point that's kept and is beyond the view's right edge. It's none if
// there's no such point.
pub spec fn Series.is_first_beyond(self, run: Column?, view: View) -> Bool {
  start = run?.first.number else @history.size
  (if run is some(column) { summarizes(column, @history, @gap_limit) })
    and @dropped_count() <= start
    and every n in @dropped_count()..@history.size {
      (n < start) == (x_at(@history[n].time, view) < view.column_count)
    }
}

pub fn Series.new(width: Width, gap_limit: GapLimit) -> Series { Series { gap_limit, width } }

// Returns the last point that was added, even if it has been dropped.
pub fn Series.newest(self) -> Point? {
  claim identical(result, @history.last())

  @unsettled else @dropped
}

// Returns the time of the last point whose column has been dropped.
pub fn Series.last_dropped(self) -> Time? { @dropped?.time }

// Settles the newest point, and puts this one in its place. Returns true if it starts a new column.
pub fn Series.add(edit self, time: Time, value: Value) -> Bool {
  require if @newest() is some(before) { before.number < Int.max_value() }
  proved require if @newest() is some(before) { before.time <= time }

  claim is_extended(old @history, @history, time, value)
  claim @dropped_count() == (old self).dropped_count()
  claim result
    or (old @unsettled is some(before) and index_at(before.time, @width) == index_at(time, @width))

  number = if @newest() is some(before) { before.number + 1 } else { 0 }
  point = Point { number, time, value }
  if replace(edit @unsettled, point) is some(before) {
    // This is append_run, made quick for one point: it builds a run only to start a column.
    if @settled.last() is some(last) {
      proof index_is_below(before.time, @width, index_at(last.last.time, @width) + 1)
    }

    if before.time < @settled_end and edit @settled.last() is some(last) {
      spec (left, run) = (last, Column.of(before, last.last, @gap_limit))
      last.add(before, @gap_limit)
      proof absorbing_summarizes(left, run, last, @history, @gap_limit)
    } else {
      @settled.push_back(Column.of(before, @settled.last()?.last else @dropped, @gap_limit))
      @settled_end = column_end(before.time, @width)
    }

    proof index_is_below(time, @width, index_at(before.time, @width) + 1)
  }

  prove every column in @settled.items() { summarizes(column, @history, @gap_limit) }
  prove every column in @settled.items() { summarizes(column, @history + [point], @gap_limit) }
  @history = proof_only(@history + [point])
  @settled.is_empty() or time >= @settled_end
}

// Gives the newest point another value, if there is one.
pub fn Series.revise(edit self, value: Value) {
  claim if (old self).newest() is not none { is_revised(old @history, @history, value) }
  claim @dropped_count() == (old self).dropped_count()

  newest = @newest() else return
  spec past = @history
  point = Point { ..newest, value }
  if @unsettled is none { @dropped = point } else { @unsettled = point }
  @history = proof_only(@history[..point.number] + [point])

  proof breaks_ignore_values(past.size, past, @history, @gap_limit)
  prove every column in @settled.items() { column.last.number < point.number }
}

pub fn Series.drop_columns_before(edit self, index: Int) {
  claim @unsettled is none or index_at(@history[@dropped_count()].time, @width) >= index
  claim @dropped_count() == (old self).dropped_count()
    or index_at(@history[@dropped_count() - 1].time, @width) < index
  claim has_dropped_no_less((old self).last_dropped(), @last_dropped())

  // Comparing times spares a division for each column. If the edge doesn't fit in an Int, the
  // nearest one that does is still on the same side of every time.
  edge = index.saturating_mul(@width)
  prove every point in @history {
    (point.time < edge) == (index_at(point.time, @width) < index)
  } by {
    index_is_below(point.time, @width, index)
  }

  while @settled.first() is some(oldest) {
    if oldest.first.time >= edge { return }
    @dropped = oldest.last
    @settled.pop_front()
  }

  if @unsettled is some(point) and point.time < edge { @dropped = @unsettled.take() }
}

pub fn Series.double_width(edit self) {
  require @width <= Int.max_value() / 2

  claim @width == 2 * old @width
  claim @dropped_count() == (old self).dropped_count()

  width = 2 * @width
  @settled = Deque.of(@joined_columns(0, @settled.size, width))
  @width = width
  @settled_end = end_of(@settled.last(), width)
}

// Returns the time of the first point that hasn't been dropped.
pub fn Series.oldest_time(self) -> Time? {
  claim result == @history.get(@dropped_count())?.time

  @settled.first()?.first.time else @unsettled?.time
}

// Returns a view's columns from first_x on, and the first run of points beyond its right edge.
pub inline fn Series.columns_in(self, view: View, first_x: Size) -> (List<Column>, Column?) {
  proved require view.column_width % @width == 0
    and counts_forgotten(first_x, view, @last_dropped())

  claim are_true_columns(result.0, first_x, view, @history, @gap_limit)
  claim @is_first_beyond(result.1, view)
  claim result.0.size + Int(result.1 is not none) <= @column_count()

  (start, end) = @settled_under(view, first_x)
  var columns = @joined_columns(start, end, view.column_width)
  spec (first, after) = (@first_number(start), @first_number(end))
  proof a_run_covers_its_points(columns, first, after, view, @history, @gap_limit)
  if @settled.get(end) is some(beyond) {
    prove x_at(beyond.first.time, view) >= view.column_count
    return (columns, beyond)
  }

  newest = @unsettled_run() else return (columns, none)
  x = view.x(newest.first.time)
  if @settled.last() is some(last) {
    proof a_column_is_never_split(last.first.time, last.last.time, @width, view.column_width)
    proof a_column_is_never_split(last.last.time, newest.first.time, @width, view.column_width)
  }

  if x >= view.column_count { return (columns, newest) }
  if x >= first_x {
    var last_end = end_of(columns.last(), view.column_width)
    @append_run(edit columns, edit last_end, newest, view.column_width)
    proof a_run_covers_its_points(columns, first, @history.size, view, @history, @gap_limit)
  }

  (columns, none)
}

// Returns the newest point as a run of its own, unless it has been dropped.
fn Series.unsettled_run(self) -> Column? {
  Column.of(try @unsettled, @settled.last()?.last else @dropped, @gap_limit)
}

// Returns the start and end of the settled columns that lie under a view, from its first_x on.
fn Series.settled_under(self, view: View, first_x: Size) -> (Size, Size) {
  proved require view.column_width % @width == 0 and first_x <= view.column_count

  claim result.0 <= result.1 <= @settled.size
  claim @is_split_at(result.0, first_x, view) and @is_split_at(result.1, view.column_count, view)

  end = @settled.size.partition_point(at => view.x(@settled[at].first.time) < view.column_count)
  start = end.partition_point(at => view.x(@settled[at].first.time) < first_x)

  // The search compares only each column's first point, but the rest are on the same side.
  proof a_split_of_columns_splits_their_points(self, start, first_x, view)
  proof a_split_of_columns_splits_their_points(self, end, view.column_count, view)
  (start, end)
}

// Returns the settled columns from start up to end, joined into columns of a multiple of their
// width.
fn Series.joined_columns(self, start: Size, end: Size, width: Width) -> List<Column> {
  require start <= end <= @settled.size
  proved require width % @width == 0

  claim every column in result { summarizes(column, @history, @gap_limit) }
  claim is_cut_at(width, result) and is_run(result, @first_number(start), @first_number(end))
  claim result.size <= end - start

  // Nothing is joined at the series' own width, so a plain copy spares a division for each column.
  // It leaves room for the newest point's.
  var joined = List<Column>()
  if width == @width {
    joined.reserve(end - start + Int(@unsettled is not none))
    for at in start..end {
      invariant identical(joined, @settled.items()[start..at])

      joined.push(@settled[at])
    }

    return joined
  }

  var last_end = 0
  for at in start..end {
    invariant is_cut_at(width, joined) and is_run(joined, @first_number(start), @first_number(at))

    column = @settled[at]
    proof a_column_is_never_split(column.first.time, column.last.time, @width, width)
    @append_run(edit joined, edit last_end, column, width)
  }

  joined
}

// Joins the next run of points to the last column if it falls there, or else starts a column.
// last_end is where the last column ends, which spares most runs a division.
fn Series.append_run(
  self,
  edit columns: List<Column>,
  edit last_end: Int,
  run: Column,
  width: Width,
) {
  spec start = (old columns).first()?.first.number else run.first.number

  proved require every column in columns { summarizes(column, @history, @gap_limit) }
  proved require if columns.last() is some(last) { last_end == end_of(last, width) }
  proved require is_cut_at(width, columns) and summarizes(run, @history, @gap_limit)
  proved require index_at(run.first.time, width) == index_at(run.last.time, width)
  proved require if columns.last() is some(last) { run.first.number == last.last.number + 1 }

  claim every column in columns { summarizes(column, @history, @gap_limit) }
  claim is_cut_at(width, columns) and last_end == end_of(columns.last(), width)
  claim is_run(columns, start, run.last.number + 1)
  claim columns.size
    == (old columns).size + Int(not ends_in_slot(old columns, run.first.time, width))

  if columns.last() is some(last) {
    proof index_is_below(run.first.time, width, index_at(last.last.time, width) + 1)
  }

  if run.first.time < last_end and edit columns.last() is some(last) {
    spec left = last
    last.absorb(run)
    proof absorbing_summarizes(left, run, last, @history, @gap_limit)
  } else {
    columns.push(run)
    last_end = column_end(run.last.time, width)
  }
}

// Returns where the last column ends, if there is one.
fn end_of(last: Column?, width: Width) -> Int {
  if last is some(column) { column_end(column.last.time, width) } else { 0 }
}
