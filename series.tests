fn series_of(width: Width, points: [(Int, Int)]) -> Series {
  var series = Series.new(width, 15)
  for (time, value) in points { _ = series.add(time, F64(value)) }
  series
}

test "some of a series' columns can be joined at any multiple of their width" {
  points = [(0, 0), (10, 9), (20, 2), (30, 3), (40, 1), (70, 5), (80, 0)]
  (series, wide) = (series_of(10, points), series_of(30, points))
  expect series.joined_columns(0, 7, 30) == wide.columns.into_list()
  expect series.joined_columns(3, 5, 30) == [wide.columns[1]]
  expect series.joined_columns(3, 3, 30) == []
}
