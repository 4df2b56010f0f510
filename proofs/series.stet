part of series

pub proof fn widening_divides_the_index(time: Int, width: Int, factor: Int) {
  require width > 0, factor > 0
  claim index_at(time, factor * width) == index_at(time, width).floor_div(factor)

  index = index_at(time, width)
  wide_index = index.floor_div(factor)
  index_is_below(time, factor * width, wide_index)
  index_is_below(time, factor * width, wide_index + 1)
}

// Two times that share a column also share one at any multiple of its width.
proof fn a_column_is_never_split(first: Int, last: Int, width: Int, multiple: Int) {
  require width > 0, multiple > 0, multiple % width == 0
  claim if index_at(first, width) == index_at(last, width) {
    index_at(first, multiple) == index_at(last, multiple)
  }

  widening_divides_the_index(first, width, multiple / width)
  widening_divides_the_index(last, width, multiple / width)
}

proof fn index_is_below(time: Int, width: Int, index: Int) {
  require width > 0
  claim (index_at(time, width) < index) == (time < index * width)
}

proof fn absorbing_summarizes(
  left: Column,
  right: Column,
  both: Column,
  history: [Point],
  gap_limit: Int,
) {
  require summarizes(left, history, gap_limit), summarizes(right, history, gap_limit)
  require right.first.number == left.last.number + 1
  require is_join(both, left, right)
  claim summarizes(both, history, gap_limit)
}

spec fn is_join(both: Column, left: Column, right: Column) -> Bool {
  identical(both.first, left.first)
    and identical(both.last, right.last)
    and identical(both.lead_in, left.lead_in)
    and both.breaks == left.breaks + right.breaks
    and identical(both.low, if right.low.value < left.low.value { right.low } else { left.low })
    and identical(
      both.high,
      if right.high.value > left.high.value { right.high } else { left.high },
    )
}

proof fn a_run_covers_its_points(
  columns: [Column],
  first: Int,
  after: Int,
  view: View,
  history: [Point],
  gap_limit: Int,
) {
  require is_in_order(history), is_cut_at(view.column_width, columns), is_run(columns, first, after)
  require every column in columns { summarizes(column, history, gap_limit) }
  claim every column in columns { first <= column.first.number < after }
  claim every point in history {
    if first <= point.number < after {
      any column in columns { covers(column, point, view) }
    }
  }

  last = columns.last() else return
  a_run_covers_its_points(
    columns[..columns.size - 1],
    first,
    last.first.number,
    view,
    history,
    gap_limit,
  )
}

// The number of the first point that's in this settled column or a later one.
spec fn Series.first_number(self, at: Int) -> Int {
  @settled.items().get(at)?.first.number else @settled_count()
}

// Of the settled points that are kept, those before this column are those left of a view's x.
spec fn Series.is_split_at(self, at: Int, x: Int, view: View) -> Bool {
  @dropped_count() <= @first_number(at) <= @settled_count()
    and every n in @dropped_count()..@settled_count() {
      (n < @first_number(at)) == (x_at(@history[n].time, view) < x)
    }
}

proof fn a_split_of_columns_splits_their_points(series: Series, at: Int, x: Int, view: View) {
  spec columns = series.settled.items()

  require view.column_width % series.width == 0, 0 <= at <= columns.size
  require at == 0 or x_at(columns[at - 1].first.time, view) < x
  require at == columns.size or x_at(columns[at].first.time, view) >= x

  claim series.is_split_at(at, x, view)

  if at > 0 {
    before = columns[at - 1]
    a_column_is_never_split(before.first.time, before.last.time, series.width, view.column_width)
    prove before.last.number == series.first_number(at) - 1
    prove every i in 0..columns.size { columns[0].first.number <= columns[i].first.number }
  }
}
