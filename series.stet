// A series of points, cut into columns of one width. It doesn't know which of them are in view.

part proofs/series

import ./column { Column, GapLimit, Point, Time, Value }
import ./rules {
  breaks_ignore_values, has_dropped_no_less, has_same_ends, index_at, is_cut_at, is_extended,
  is_in_order, is_input, is_revised, summarizes, x_at,
}
import ./view { View, Width, column_end, column_index }

pub type Series {
  pub readonly gap_limit: GapLimit,
  pub readonly width: Width,
  pub readonly newest: Point? = none,

  // The columns that have points and haven't been dropped, from left to right.
  pub readonly columns: Deque<Column> = Deque(),

  // The time of the newest point whose column has been dropped.
  pub readonly last_dropped: Time? = none,

  // Where the last column ends, if there is one. Most points fall in it, and this spares them a
  // division.
  last_column_end: Int = 0,

  // If the newest point is its column's low or high, this is the point that it took over from,
  // which a revision may bring back. Most points take over from none, so this rarely costs them a
  // write.
  displaced: Point? = none,
  pub readonly history: ProofOnly<List<Point>> = proof_only([]),
}
  claim is_in_order(@history)
  claim identical(@newest, @history.last())
  claim every column in @columns.items() { summarizes(column, @history, @gap_limit) }
  claim is_cut_at(@width, @columns.items())
  claim @last_dropped == @history.get(@dropped_count() - 1)?.time
  claim if @columns.items().last() is some(last) {
    last.last.number == @history.size - 1
      and @last_column_end == (index_at(last.last.time, @width) + 1) * @width
  }
  claim if @columns.items().last() is some(last) { is_displaced(@displaced, last, @history) }

// The points numbered below this are those whose columns have been dropped.
pub spec fn Series.dropped_count(self) -> Int {
  if @columns.size == 0 { @history.size } else { @columns.items()[0].first.number }
}

// The number of the first point that's in this column or a later one.
pub spec fn Series.first_number(self, at: Int) -> Int {
  @columns.items().get(at)?.first.number else @history.size
}

// Of the points that haven't been dropped, those before this column are those left of a view's x.
pub spec fn Series.is_split_at(self, at: Int, x: Int, view: View) -> Bool {
  @dropped_count() <= @first_number(at) <= @history.size
    and every n in @dropped_count()..@history.size {
      (n < @first_number(at)) == (x_at(@history[n].time, view) < x)
    }
}

pub fn Series.new(width: Width, gap_limit: GapLimit) -> Series { Series { gap_limit, width } }

// Returns true if the point starts a new column.
pub fn Series.add(edit self, time: Time, value: Value) -> Bool {
  require if @newest is some(before) { before.number < Int.max_value() }
  proved require if @newest is some(before) { before.time <= time }

  claim is_extended(old @history, @history, time, value)
  claim @dropped_count() == (old self).dropped_count()
  claim result
    or (old @newest is some(before) and index_at(before.time, @width) == index_at(time, @width))

  point = Point { number: if @newest is some(before) { before.number + 1 } else { 0 }, time, value }
  next = Column.of(point, @newest, @gap_limit)
  prove every column in @columns.items() { summarizes(column, @history + [point], @gap_limit) }

  if @newest is some(before) {
    proof index_is_below(time, @width, index_at(before.time, @width) + 1)
  }

  @newest = point
  @history = proof_only(@history + [point])
  if time < @last_column_end and edit @columns.last() is some(last) {
    spec left = last
    last.add_breaks(next.breaks)
    last.end_with(point, edit @displaced)
    proof absorbing_summarizes(left, next, last, @history, @gap_limit)
    return false
  }

  @columns.push_back(next)
  @last_column_end = column_end(time, @width)
  @displaced = none
  true
}

// Gives the newest point another value, if there is one.
pub fn Series.revise(edit self, value: Value) {
  claim if old @newest is not none { is_revised(old @history, @history, value) }
  claim @dropped_count() == (old self).dropped_count()

  newest = @newest else return
  spec past = @history
  point = Point { ..newest, value }
  @newest = point
  @history = proof_only(@history[..point.number] + [point])

  proof breaks_ignore_values(past.size, past, @history, @gap_limit)
  prove every column in @columns.items() {
    if column.last.number < point.number { summarizes(column, @history, @gap_limit) }
  }

  prove every at in 0..@columns.size - 1 { @columns.items()[at].last.number < point.number }

  // If the point's column has been dropped, then so have all the others.
  if edit @columns.last() is some(last) {
    last.replace_last(point, edit @displaced)
    prove summarizes(last, @history, @gap_limit)
    prove is_displaced(@displaced, last, @history)
  }
}

pub fn Series.drop_columns_before(edit self, index: Int) {
  claim @columns.size == 0 or index_at(@history[@dropped_count()].time, @width) >= index
  claim @dropped_count() == (old self).dropped_count()
    or index_at(@history[@dropped_count() - 1].time, @width) < index
  claim has_dropped_no_less(old @last_dropped, @last_dropped)

  while @columns.first() is some(oldest) and column_index(oldest.first.time, @width) < index {
    @last_dropped = oldest.last.time
    @columns.pop_front()
  }
}

pub fn Series.double_width(edit self) {
  require @width <= Int.max_value() / 2

  claim @width == 2 * old @width
  claim @dropped_count() == (old self).dropped_count()

  width = 2 * @width
  if @columns.last() is some(last) {
    // The last column is joined on its own, since that can change what the newest point displaced.
    var joined = @joined_columns(0, @columns.size - 1, width)
    proof a_column_is_never_split(last.first.time, last.last.time, @width, width)
    if edit joined.last() is some(before)
        and column_index(before.last.time, width) == column_index(last.first.time, width) {
      spec left = before
      @displaced = before.displaced_by(last, @displaced)
      before.absorb(last)
      proof absorbing_summarizes(left, last, before, @history, @gap_limit)
      prove is_displaced(@displaced, before, @history)
    } else {
      joined.push(last)
    }

    @columns = Deque.of(joined)
  }

  @width = width
  if @newest is some(point) { @last_column_end = column_end(point.time, width) }
}

// Returns the start and end of the columns that lie under a view, from its column first_x on.
pub fn Series.columns_under(self, view: View, first_x: Size) -> (Size, Size) {
  proved require view.column_width % @width == 0 and first_x <= view.column_count

  claim result.0 <= result.1 <= @columns.size
  claim @is_split_at(result.0, first_x, view) and @is_split_at(result.1, view.column_count, view)

  end = @columns.size.partition_point(at => view.x(@columns[at].first.time) < view.column_count)
  start = end.partition_point(at => view.x(@columns[at].first.time) < first_x)

  // The search compares only each column's first point, but the rest are on the same side.
  proof a_split_of_columns_splits_their_points(self, start, first_x, view)
  proof a_split_of_columns_splits_their_points(self, end, view.column_count, view)
  (start, end)
}

// Returns the columns from start up to end, joined into columns of a multiple of their width.
pub fn Series.joined_columns(self, start: Size, end: Size, width: Width) -> List<Column> {
  require start <= end <= @columns.size
  proved require width % @width == 0

  claim every column in result { summarizes(column, @history, @gap_limit) }
  claim is_cut_at(width, result) and has_same_ends(result, @columns.items()[start..end])
  claim result.size <= end - start
  claim if width == @width { identical(result, @columns.items()[start..end]) }

  // This spares a chart with no window a division for each column.
  if width == @width {
    return List.filled_by(end - start, at => @columns[start + at])
  }

  var joined = List<Column>(), last_index = 0
  for at in start..end {
    invariant every done in joined { summarizes(done, @history, @gap_limit) }
    invariant is_cut_at(width, joined) and has_same_ends(joined, @columns.items()[start..at])
    invariant if joined.last() is some(last) { last_index == index_at(last.last.time, width) }

    column = @columns[at]
    proof a_column_is_never_split(column.first.time, column.last.time, @width, width)
    index = column_index(column.first.time, width)
    if index == last_index and edit joined.last() is some(last) {
      spec left = last
      last.absorb(column)
      proof absorbing_summarizes(left, column, last, @history, @gap_limit)
    } else {
      joined.push(column)
    }

    last_index = index
  }

  joined
}
