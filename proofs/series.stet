part of series

// The number of the first point that's in this settled column or a later one.
spec fn Series.first_number(self, at: Int) -> Int {
  @settled.items().get(at)?.first.number else @settled_count()
}

// Of the settled points that are kept, those before this column are those left of a view's x.
spec fn Series.is_split_at(self, at: Int, x: Int, view: View) -> Bool {
  @dropped_count() <= @first_number(at) <= @settled_count()
    and every n in @dropped_count()..@settled_count() {
      (n < @first_number(at)) == (x_at(@history[n].time, view) < x)
    }
}

proof fn a_split_of_columns_splits_their_points(series: Series, at: Int, x: Int, view: View) {
  spec columns = series.settled.items()

  require view.column_width % series.width == 0, 0 <= at <= columns.size
  require at == 0 or x_at(columns[at - 1].first.time, view) < x
  require at == columns.size or x_at(columns[at].first.time, view) >= x

  claim series.is_split_at(at, x, view)

  if at > 0 {
    before = columns[at - 1]
    a_column_is_never_split(before.first.time, before.last.time, series.width, view.column_width)
    prove before.last.number == series.first_number(at) - 1
    prove every i in 0..columns.size { columns[0].first.number <= columns[i].first.number }
  }
}
