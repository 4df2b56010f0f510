import ./tests/support/inputs { Level }

// Every point has the same time, so only its number can put it in order.
fn column_of(values: [Int], first_number: Int = 0) -> Column {
  points = List.filled_by(values.size, at => {
    Point { number: first_number + at, time: 0, value: F64(values[at]) }
  })

  var column = Column.of(points[0], none, 0)
  for point in points[1..] { column.absorb(Column.of(point, column.last, 0)) }
  column
}

fn kept_numbers(values: [Int]) -> List<Int> {
  column_of(values).points().map(point => point.number)
}

test "the low and the high are kept in the order that they came" {
  expect kept_numbers([5, 6, 1, 4, 9, 7, 5]) == [0, 2, 4, 6]
  expect kept_numbers([5, 9, 6, 4, 7, 1, 5]) == [0, 1, 5, 6]
}

test "a point with several roles is listed once" {
  expect kept_numbers([5]) == [0]
  expect kept_numbers([1, 2, 3]) == [0, 2]
  expect kept_numbers([1, 9, 5, 3]) == [0, 1, 3]
}

test "the earliest point wins a tie" { expect kept_numbers([5, 1, 1, 9, 9, 1, 5]) == [0, 1, 3, 6] }

test "two halves add up to the whole, wherever they're cut" (levels: List<Level>) {
  values: List<Int> = levels.map(level => Int(level))
  for cut in 1..values.size {
    var column = column_of(values[..cut])
    column.absorb(column_of(values[cut..], first_number: cut))
    expect column == column_of(values)
  }
}
