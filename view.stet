// Which stretch of time a chart shows, and how that's cut into columns.

import ./column { Time, max_time }
import ./rules { is_doubled_from, outgrows, x_at }

// The time that one column covers.
pub type Width = Int where it >= 1

// A single column couldn't always be widened to hold a whole series, since time 0 is always an edge
// between two columns. The upper limit is wider than any screen, and keeps a chart within memory.
pub type ColumnCount = Size where 2 <= it <= 65_536

// Columns start at multiples of their width, so that charts of the same width line up, and
// doubling the width joins whole columns. Column 0 starts at time 0.
pub fn column_index(time: Time, width: Width) -> Int {
  claim -max_time <= result <= max_time

  time.floor_div(width)
}

// Returns the time at which the column after this time's starts.
pub fn column_end(time: Time, width: Width) -> Int { (column_index(time, width) + 1) * width }

// first_index is the index of the column at the left edge.
pub data View { first_index: Int, column_count: ColumnCount, column_width: Width }
  where -max_time - column_count <= first_index <= max_time

// Returns the column that a time falls in, counting from 0 at the left edge. It's negative for a
// time that has scrolled out of view. Any Int will do. If its column is further off than an Int can
// count, which takes a time that a chart would refuse, the result is the last Int on that side.
pub fn View.x(self, time: Int) -> Int {
  claim result == max(Int.min_value(), min(x_at(time, self), Int.max_value()))

  time.floor_div(@column_width).saturating_sub(@first_index)
}

internal fn View.ending_at(time: Time, column_count: ColumnCount, column_width: Width) -> View {
  first_index = column_index(time, column_width) - (column_count - 1)
  View { first_index, column_count, column_width }
}

internal fn View.starting_at(time: Time, column_count: ColumnCount, column_width: Width) -> View {
  View { first_index: column_index(time, column_width), column_count, column_width }
}

// Returns the view that starts at one time and reaches another, with its width doubled as few times
// as that takes.
internal fn View.spanning(start: Time, end: Time, column_count: ColumnCount, width: Width) -> View {
  claim result.column_count == column_count and is_doubled_from(width, result.column_width)
  claim x_at(start, result) == 0 and x_at(end, result) < column_count
  claim result.column_width == width or outgrows(start, end, result.column_width / 2, column_count)

  var view = View.starting_at(start, column_count, width)

  // At a width above max_time, every time falls in one of two columns.
  while view.column_width <= max_time and view.x(end) >= column_count {
    decreases Int.max_value() - view.column_width

    view = View.starting_at(start, column_count, 2 * view.column_width)
  }

  view
}
