// Reads pictures, and says what they should be.

import livechart { Frame }
import ./drawing { Picture, Scale }

// Lists the columns that are painted in a row.
pub fn columns_in_row(picture: Picture, row: Int) -> List<Int> {
  List.filled_by(picture.strips.size, x => x).filter(x => picture.strips[x][row])
}

// A new picture has nothing to keep, and this frame doesn't offer to keep anything.
pub fn fresh_picture(frame: Frame, scale: Scale) -> Picture {
  changed = List.filled_by(frame.view.column_count, x => x)
  var picture = Picture {}
  picture.paint(Frame { ..frame, scrolled: 0, changed }, scale)
  expect picture.strips.size == frame.view.column_count
  picture
}
