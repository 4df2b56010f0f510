part of livechart

// Each column is at least one slot to the right of the one before it.
proof fn columns_need_room(columns: [Column], width: Int, at: Int) {
  require is_cut_at(width, columns), 0 <= at < columns.size
  claim index_at(columns[at].first.time, width) >= index_at(columns[0].first.time, width) + at

  if at > 0 { columns_need_room(columns, width, at - 1) }
}

proof fn some_column_has(number: Int, columns: [Column], width: Int, at: Int) {
  require is_cut_at(width, columns), 0 <= at < columns.size
  require columns[0].first.number <= number <= columns[at].last.number
  claim any column in columns { column.first.number <= number <= column.last.number }

  if number < columns[at].first.number { some_column_has(number, columns, width, at - 1) }
}

proof fn point_is_covered(point: Point, series: Series, view: View) {
  require view.column_width == series.width
  require is_input(point, series.history), point.number >= series.dropped_count()
  claim any column in series.columns.items() { covers(column, point, view) }

  columns = series.columns.items()
  some_column_has(point.number, columns, series.width, columns.size - 1)
  prove every column in columns {
    if column.first.number <= point.number <= column.last.number { covers(column, point, view) }
  }
}
