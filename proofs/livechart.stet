part of livechart

// Each column is at least one slot to the right of the one before it.
proof fn columns_need_room(columns: [Column], width: Int, at: Int) {
  require is_cut_at(width, columns), 0 <= at < columns.size
  claim index_at(columns[at].first.time, width) >= index_at(columns[0].first.time, width) + at

  if at > 0 { columns_need_room(columns, width, at - 1) }
}

proof fn point_is_covered(point: Point, series: Series, view: View) {
  require view.column_width == series.width
  require is_input(point, series.history), point.number >= series.dropped_count()
  claim any column in series.columns.items() { covers(column, point, view) }

  columns = series.columns.items()
  prove every column in columns {
    if column.first.number <= point.number <= column.last.number { covers(column, point, view) }
  }
}

// The columns summarize the whole history, from its first point to its last.
spec fn is_whole(columns: [Column], history: [Point], width: Int, gap_limit: Int) -> Bool {
  is_in_order(history)
    and is_cut_at(width, columns)
    and (every column in columns { summarizes(column, history, gap_limit) })
    and if columns.size == 0 {
      history.size == 0
    } else {
      columns[0].first.number == 0 and columns[columns.size - 1].last.number == history.size - 1
    }
}

proof fn a_run_has_one_summary(a: Column, b: Column, history: [Point], gap_limit: Int) {
  require summarizes(a, history, gap_limit), summarizes(b, history, gap_limit)
  require a.first.number == b.first.number, a.last.number == b.last.number
  claim identical(a, b)
}

proof fn columns_agree_up_to(
  count: Int,
  a: [Column],
  b: [Column],
  history: [Point],
  width: Int,
  gap_limit: Int,
) {
  require is_whole(a, history, width, gap_limit), is_whole(b, history, width, gap_limit)
  require 0 <= count <= a.size
  claim count <= b.size and every at in 0..count { identical(a[at], b[at]) }

  if count == 0 { return }
  at = count - 1
  columns_agree_up_to(at, a, b, history, width, gap_limit)
  column_is_full(at, a, b[at].last, history, width, gap_limit)
  column_is_full(at, b, a[at].last, history, width, gap_limit)
  a_run_has_one_summary(a[at], b[at], history, gap_limit)
}

// A column doesn't stop short of a point that falls in its slot.
proof fn column_is_full(
  at: Int,
  columns: [Column],
  point: Point,
  history: [Point],
  width: Int,
  gap_limit: Int,
) {
  require is_whole(columns, history, width, gap_limit), 0 <= at < columns.size
  require is_input(point, history),
    index_at(point.time, width) == index_at(columns[at].first.time, width)
  claim point.number <= columns[at].last.number

  if at + 1 < columns.size {
    prove index_at(point.time, width) < index_at(columns[at + 1].first.time, width)
  }
}

proof fn a_history_has_one_cut(
  a: [Column],
  b: [Column],
  history: [Point],
  width: Int,
  gap_limit: Int,
) {
  require is_whole(a, history, width, gap_limit), is_whole(b, history, width, gap_limit)
  claim identical(a, b)

  columns_agree_up_to(a.size, a, b, history, width, gap_limit)
}
