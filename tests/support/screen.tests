import livechart { Column, Frame, Point, View }

// A picture that's only ever scrolled and repainted as the frames say.
pub data Screen { columns: List<Contents?> = [], view: View? = none }

pub fn Screen.expect_exact_update(edit self, frame: Frame) {
  view = frame.view
  distance = view.first_index - (@view?.first_index else 0)
  is_reusable = @view is some(last)
    and last.column_count == view.column_count
    and last.column_width == view.column_width
    and 0 <= distance < view.column_count
  expect frame.scrolled == if is_reusable { distance } else { 0 }

  var repainted = List<Contents?>(), changed = List<Int>()
  for x in 0..view.column_count {
    kept: Contents? = @columns.get(x + frame.scrolled) else none
    repainted.push(if frame.changed.has(x) { contents_at(frame, x) } else { kept })
    expect repainted[x] == contents_at(frame, x)
    if not is_reusable or kept != repainted[x] { changed.push(x) }
  }

  expect frame.changed == changed
  @columns = repainted
  @view = view
}

// What a column looks like. The segments are cut down to their points, since scrolling moves them.
data Contents { column: Column? = none, lines: List<(Point, Point)> = [], is_forgotten: Bool }

fn contents_at(frame: Frame, x: Int) -> Contents {
  touching = frame.segments.filter(segment => segment.from_x <= x <= segment.to_x)
  expect frame.segments_at(x) == touching
  column = frame.columns.first_where(column => frame.view.x(column.first.time) == x)
  Contents {
    column,
    lines: touching.map(segment => (segment.from, segment.to)),
    is_forgotten: x < frame.forgotten,
  }
}
