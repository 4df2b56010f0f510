// Turns a chart's columns into what the caller draws.

import ./column { Column, Point }
import ./view { View }

// A straight line between two points, which are in the columns from_x and to_x. from_x is negative
// if the line comes in from beyond the left edge. A point that no line leads to, and that's alone
// in its column, gets a segment from itself to itself, so that it still shows as a dot.
pub data Segment { from: Point, to: Point, from_x: Int, to_x: Int }

pub data Frame {
  view: View,

  // The columns in view that have points, from left to right.
  columns: List<Column>,

  // The whole picture, in time order.
  segments: List<Segment>,
}

// Returns the lowest and the highest value in view, for scaling the vertical axis.
pub fn Frame.value_range(self) -> (F64, F64)? {
  lowest = try @columns.min_by(column => column.low.value)
  highest = try @columns.max_by(column => column.high.value)
  (lowest.low.value, highest.high.value)
}

pub fn segments_of(columns: [Column], view: View) -> List<Segment> {
  var segments = List<Segment>()
  for column in columns { add_segments(edit segments, column, view) }
  segments
}

// A column's own points are joined even across a break. Such a line stays inside the column, and
// without it a spike could shrink to a dot.
fn add_segments(edit segments: List<Segment>, column: Column, view: View) {
  x = view.x(column.first.time)
  points = column.points()
  if column.lead_in is some(from) {
    segments.push(Segment { from, to: column.first, from_x: view.x(from.time), to_x: x })
  } else if points.size == 1 {
    segments.push(Segment { from: column.first, to: column.first, from_x: x, to_x: x })
  }

  for at in 1..points.size {
    segments.push(Segment { from: points[at - 1], to: points[at], from_x: x, to_x: x })
  }
}
