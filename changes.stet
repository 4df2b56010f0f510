// Compares a frame with the one before it, to tell which columns have to be repainted.

part proofs/changes

import ./column { Point, Time }
import ./frame { Frame, Segment }
import ./rules {
  are_positions, continues, has_dropped_no_less, has_new_line, is_new, lists_its_changes, shows,
}
import ./series { Series }
import ./view { View }

// What a chart remembers of its last frame. newest is the chart's newest point as it was then.
pub data Drawn {
  view: View,
  newest: Point?,
  forgotten: Size,
  first_segment: Segment?,

  // The frame itself, and what had been added and dropped by then.
  frame: ProofOnly<Frame>,
  history: ProofOnly<List<Point>>,
  last_dropped: ProofOnly<Time?>,
}

pub fn Drawn.of(frame: Frame, series: Series) -> Drawn {
  Drawn {
    view: frame.view,
    newest: series.newest(),
    forgotten: frame.forgotten,
    first_segment: frame.segments.first(),
    frame: proof_only(frame),
    history: proof_only(series.history),
    last_dropped: proof_only(series.last_dropped()),
  }
}

// It was made from a true frame of this series, which has since been added to, revised or dropped
// from, if anything.
pub spec fn Drawn.is_from(self, series: Series) -> Bool {
  remembers(self, series.gap_limit)
    and continues(@history, series.history)
    and has_dropped_no_less(@last_dropped, series.last_dropped())
}

// What's kept of the last frame agrees with that frame, which was right for the points so far.
spec fn remembers(drawn: Drawn, gap_limit: Int) -> Bool {
  opaque
  drawn.view == drawn.frame.view
    and drawn.forgotten == drawn.frame.forgotten
    and identical(drawn.first_segment, drawn.frame.segments.first())
    and identical(drawn.newest, drawn.history.last())
    and shows(drawn.frame, drawn.history, gap_limit, drawn.last_dropped)
}

// Fills in a frame's scrolled and changed.
pub fn mark_changes(edit frame: Frame, drawn: Drawn?, series: Series) {
  proved require shows(frame, series.history, series.gap_limit, series.last_dropped())
  proved require if drawn is some(before) { before.is_from(series) }

  claim identical(frame, Frame { ..old frame, scrolled: frame.scrolled, changed: frame.changed })
  claim lists_its_changes(frame, if drawn is some(before) { before.frame } else { none })

  if drawn is some(before) and scrolled_since(before.view, frame.view) is some(scrolled) {
    frame.scrolled = scrolled
    frame.changed = changed_columns(frame, before, series.last_dropped())
    proof a_frame_is_repainted_exactly(before, frame, series)
  } else {
    frame.scrolled = 0
    frame.changed = List.filled_by(frame.view.column_count, x => x)
  }
}

// Returns none if the old picture is of no use.
fn scrolled_since(before: View, view: View) -> Size? {
  if view.column_count != before.column_count or view.column_width != before.column_width {
    return none
  }

  scrolled = view.first_index - before.first_index
  if 0 <= scrolled < view.column_count { scrolled } else { none }
}

// Once the old picture has been moved left, a column can differ from it in three ways.
fn changed_columns(frame: Frame, before: Drawn, last_dropped: Time?) -> List<Int> {
  require 0 <= frame.scrolled < frame.view.column_count

  claim are_positions(result, frame.view.column_count) and result.size <= frame.view.column_count
  claim every x in 0..frame.view.column_count {
    result.has(x)
      == (x >= frame.view.column_count - frame.scrolled
        or first_changed_by_forgetting(frame, before, last_dropped) <= x < frame.forgotten
        or has_new_line(frame.segments, x, before.newest))
  }

  count = frame.view.column_count

  // It has scrolled into view. Or it has been forgotten, or has lost a line to a column that has.
  first_scrolled_in = count - frame.scrolled
  first_lost = first_changed_by_forgetting(frame, before, last_dropped)
  var is_changed =
    List.filled_by(count, x => x >= first_scrolled_in or first_lost <= x < frame.forgotten)

  // Or a segment that ends at a new point touches it. A point that's added or revised is then its
  // column's last, so this finds all that it changes, and add and revise needn't mark anything.
  spec marked = is_changed
  for at, segment in frame.segments {
    invariant every x in 0..count {
      is_changed[x] == (marked[x] or has_new_line(frame.segments[..at], x, before.newest))
    }

    if was_drawn(segment.to, before.newest) { continue }
    for x in max(segment.from_x, 0)..min(segment.to_x, count - 1) + 1 { is_changed[x] = true }
  }

  var changed = List<Int>()
  for x in 0..count {
    if is_changed[x] { changed.push(x) }
  }

  changed
}

// Returns the x from which the frame's forgotten columns differ from the last frame's. One that was
// already forgotten can still lose the line that starts in it, which was that frame's first
// segment.
fn first_changed_by_forgetting(frame: Frame, before: Drawn, last_dropped: Time?) -> Int {
  require frame.scrolled >= 0

  view = frame.view
  newly_forgotten = before.forgotten - frame.scrolled
  line = before.first_segment else return newly_forgotten
  is_lost = last_dropped is some(time) and view.x(line.to.time) <= view.x(time)
  if is_lost { min(view.x(line.from.time), newly_forgotten) } else { newly_forgotten }
}

// Of the points that the last frame knew, only the newest can have been revised since.
fn was_drawn(point: Point, newest_drawn: Point?) -> Bool {
  claim result == not is_new(point, newest_drawn)

  newest = newest_drawn else return false
  point.number < newest.number
    or (point.number == newest.number and point.value.bits() == newest.value.bits())
}
