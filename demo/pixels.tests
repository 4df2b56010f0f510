// Reads pictures, and says what they should be.

import livechart { Frame }
import ./drawing { Picture, Scale }

// Lists the columns that are painted in a row.
pub fn columns_in_row(picture: Picture, row: Int) -> List<Int> {
  List.filled_by(picture.strips.size, x => x).filter(x => picture.strips[x][row])
}

pub fn fresh_picture(frame: Frame, scale: Scale) -> Picture {
  var picture = Picture {}
  picture.paint(frame, scale, drew_previous: false)
  expect picture.strips.size == frame.view.column_count
  picture
}
