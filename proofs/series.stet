part of series

pub proof fn widening_divides_the_index(time: Int, width: Int, factor: Int) {
  require width > 0, factor > 0
  claim index_at(time, factor * width) == index_at(time, width).floor_div(factor)

  index = index_at(time, width)
  wide_index = index.floor_div(factor)
  index_is_below(time, factor * width, wide_index)
  index_is_below(time, factor * width, wide_index + 1)
}

// Two times that share a column also share one at any multiple of its width.
proof fn a_column_is_never_split(first: Int, last: Int, width: Int, multiple: Int) {
  require width > 0, multiple > 0, multiple % width == 0
  require index_at(first, width) == index_at(last, width)
  claim index_at(first, multiple) == index_at(last, multiple)

  widening_divides_the_index(first, width, multiple / width)
  widening_divides_the_index(last, width, multiple / width)
}

proof fn index_is_below(time: Int, width: Int, index: Int) {
  require width > 0
  claim (index_at(time, width) < index) == (time < index * width)
}

proof fn absorbing_summarizes(
  left: Column,
  right: Column,
  both: Column,
  history: [Point],
  gap_limit: Int,
) {
  require summarizes(left, history, gap_limit), summarizes(right, history, gap_limit)
  require right.first.number == left.last.number + 1
  require is_join(both, left, right)
  claim summarizes(both, history, gap_limit)
}

spec fn is_join(both: Column, left: Column, right: Column) -> Bool {
  identical(both.first, left.first)
    and identical(both.last, right.last)
    and identical(both.lead_in, left.lead_in)
    and both.breaks == left.breaks + right.breaks
    and identical(both.low, if right.low.value < left.low.value { right.low } else { left.low })
    and identical(
      both.high,
      if right.high.value > left.high.value { right.high } else { left.high },
    )
}

proof fn a_split_of_columns_splits_their_points(series: Series, at: Int, x: Int, view: View) {
  spec columns = series.columns.items()

  require view.column_width % series.width == 0, 0 <= at <= columns.size
  require at == 0 or x_at(columns[at - 1].first.time, view) < x
  require at == columns.size or x_at(columns[at].first.time, view) >= x

  claim series.is_split_at(at, x, view)

  if at > 0 {
    before = columns[at - 1]
    a_column_is_never_split(before.first.time, before.last.time, series.width, view.column_width)
    prove before.last.number == series.first_number(at) - 1
    prove every i in 0..columns.size { columns[0].first.number <= columns[i].first.number }
  }
}

// If the column's last point is its low or its high, then displaced is what that would be without
// it. A column of one point has none.
spec fn is_displaced(displaced: Point?, column: Column, history: [Point]) -> Bool {
  (start, end) = (column.first.number, column.last.number)
  if start == end { return displaced is none }
  (column.low.number < end or (displaced is some(low) and is_lowest(low, start, end, history)))
    and (column.high.number < end
      or (displaced is some(high) and is_highest(high, start, end, history)))
}

// The point is the earliest of the lowest from start up to end.
spec fn is_lowest(point: Point, start: Int, end: Int, history: [Point]) -> Bool {
  is_input(point, history)
    and 0 <= start <= point.number < end <= history.size
    and every n in start..end {
      point.value <= history[n].value and (n >= point.number or point.value < history[n].value)
    }
}

// The point is the earliest of the highest from start up to end.
spec fn is_highest(point: Point, start: Int, end: Int, history: [Point]) -> Bool {
  is_input(point, history)
    and 0 <= start <= point.number < end <= history.size
    and every n in start..end {
      history[n].value <= point.value and (n >= point.number or history[n].value < point.value)
    }
}
