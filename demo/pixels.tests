// Reads pictures, and says what they should be.

import livechart { Frame }
import ./drawing { Picture, Scale, row_count }

// Lists the columns that are painted in a row.
pub fn columns_in_row(picture: Picture, row: Int) -> List<Int> {
  List.filled_by(picture.strips.size, x => x).filter(x => picture.strips[x][row])
}

// Lists the rows that are painted in each column that has any, as x:[rows].
pub fn painted(picture: Picture) -> Text {
  var texts = List<Text>()
  for x, strip in picture.strips {
    rows = List.filled_by(row_count, row => row).filter(row => strip[row])
    if not rows.is_empty() { texts.push("{x}:{rows}") }
  }

  texts.join(" ")
}

pub fn fresh_picture(frame: Frame, scale: Scale) -> Picture {
  var picture = Picture {}
  picture.paint(frame, scale, drew_previous: false)
  expect picture.strips.size == frame.view.column_count
  picture
}
