// Reads pictures, and says what they should be.

import livechart { Frame, Segment }
import ./drawing { Picture, Scale, row_count }

// Lists the columns that are painted in a row.
pub fn columns_in_row(picture: Picture, row: Int) -> List<Int> {
  List.filled_by(picture.strips.size, x => x).filter(x => picture.strips[x][row])
}

// Lists the rows that are painted in each column that has any, as x:[rows].
pub fn painted(picture: Picture) -> Text {
  var texts = List<Text>()
  for x, strip in picture.strips {
    rows = List.filled_by(row_count, row => row).filter(row => strip[row])
    if not rows.is_empty() { texts.push("{x}:{rows}") }
  }

  texts.join(" ")
}

pub fn fresh_picture(frame: Frame, scale: Scale) -> Picture {
  var picture = Picture {}
  picture.paint(frame, scale, drew_previous: false)
  expect picture.strips.size == frame.view.column_count
  picture
}

// The rest works in exact arithmetic, on values that are whole numbers, and calls none of the
// drawing's code.

fn whole(value: F64) -> Int { value.to_int() else panic("the value is a whole number") }

// Returns the values at the bottom and the top, or none if there's nothing to draw.
fn true_scale(frame: Frame) -> (Int, Int)? {
  var values = frame.columns.flat_map(column => column.points()).map(point => whole(point.value))
  if values.min() == values.max() {
    values = frame.segments.flat_map(line => [whole(line.from.value), whole(line.to.value)])
  }

  (try values.min(), try values.max())
}

// Every point that the frame's columns keep has its pixel painted.
pub fn expect_points(picture: Picture, frame: Frame) {
  (low, high) = true_scale(frame) else return
  for point in frame.columns.flat_map(column => column.points()) {
    row = if low == high {
      row_count / 2
    } else {
      (whole(point.value) - low) * row_count / (high - low)
    }

    expect picture.strips[frame.view.x(point.time)][min(row, row_count - 1)]
  }
}

// A pixel is painted if a segment goes through it, and blank if they all miss it. Rounding decides
// one that's only grazed.
pub fn expect_line(picture: Picture, frame: Frame) {
  (low, high) = true_scale(frame) else (0, 0)
  for x, strip in picture.strips {
    for row in 0..row_count {
      depth = frame.segments.map(line => depth_in(line, x, row, low, high)).max() else -1
      if depth != 0 { expect strip[row] == (depth > 0) }
    }
  }
}

// Is above 0 if the segment enters the pixel, 0 if it grazes it, and below 0 if it misses it.
fn depth_in(line: Segment, x: Int, row: Int, low: Int, high: Int) -> Int {
  if x < line.from_x or x > line.to_x { return -1 }
  if low == high {
    return if row == row_count / 2 { 1 } else { -1 }
  }

  // Distances along the segment are counted in half columns.
  length = max(2 * (line.to_x - line.from_x), 1)
  middle = 2 * (x - line.from_x)
  (from, to) = (whole(line.from.value), whole(line.to.value))
  heights = [max(middle - 1, 0), min(middle + 1, length)].map(distance => {
    ((from - low) * length + (to - from) * distance) * row_count
  })

  row_height = (high - low) * length
  min(
    max(heights[0], heights[1]) - row * row_height,
    (row + 1) * row_height - min(heights[0], heights[1]),
  )
}
