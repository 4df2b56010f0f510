part of livechart

// Why two frames of the same width look the same in a column that no new line or forgetting has
// touched. They may be of one chart at two moments, or of two charts with the same points.

// A frame, and what its chart had been given and had dropped when it was taken.
spec data Snapshot { frame: Frame, history: List<Point>, gap_limit: Int, last_dropped: Time? }

spec fn snapshot(frame: Frame, series: Series) -> Snapshot {
  Snapshot {
    frame,
    history: series.history,
    gap_limit: series.gap_limit,
    last_dropped: series.last_dropped(),
  }
}

spec fn is_true(shot: Snapshot) -> Bool {
  shows(shot.frame, shot.history, shot.gap_limit, shot.last_dropped)
}

// Both are true, at the same width, and the second has all the points of the first, whose newest
// it may have revised.
spec fn are_comparable(past: Snapshot, shot: Snapshot) -> Bool {
  is_true(past)
    and is_true(shot)
    and continues(past.history, shot.history)
    and past.gap_limit == shot.gap_limit
    and past.frame.view.column_width == shot.frame.view.column_width
}

// How much further right a time is in the first frame than in the second.
spec fn shift(past: Snapshot, shot: Snapshot) -> Int {
  shot.frame.view.first_index - past.frame.view.first_index
}

// Column x is in both views, is forgotten in both or in neither, and has no new line.
spec fn is_untouched(past: Snapshot, shot: Snapshot, x: Int) -> Bool {
  past_x = x + shift(past, shot)
  0 <= x < shot.frame.view.column_count
    and 0 <= past_x < past.frame.view.column_count
    and (x < shot.frame.forgotten) == (past_x < past.frame.forgotten)
    and not has_new_line(shot.frame.segments, x, past.history.last())
}

proof fn a_frame_is_repainted_exactly(
  drawn: Drawn,
  frame: Frame,
  settings: Settings,
  series: Series,
) {
  spec last = drawn.frame

  require remembers(drawn, settings), series.gap_limit == settings.gap_limit
  require continues(drawn.history, series.history),
    has_dropped_no_less(drawn.last_dropped, series.last_dropped())
  require shows(frame, series.history, series.gap_limit, series.last_dropped())

  claim drawn.view == last.view
  claim if overlaps(last.view, frame.view)
      and frame.scrolled == frame.view.first_index - last.view.first_index {
    every x in 0..last.view.column_count - frame.scrolled {
      is_unchanged(last, frame, x)
        == not (first_faded(drawn, frame.scrolled, frame.view, series) <= x < frame.forgotten
          or has_new_line(frame.segments, x, drawn.newest))
    }
  }

  past = Snapshot {
    frame: last,
    history: drawn.history,
    gap_limit: series.gap_limit,
    last_dropped: drawn.last_dropped,
  }

  shot = snapshot(frame, series)
  if overlaps(last.view, frame.view) and frame.scrolled == shift(past, shot) {
    only_new_lines_and_forgetting_change_a_column(
      past,
      shot,
      first_faded(drawn, frame.scrolled, frame.view, series),
    )
  }
}

proof fn only_new_lines_and_forgetting_change_a_column(past: Snapshot, shot: Snapshot, faded: Int) {
  spec (last, frame) = (past.frame, shot.frame)

  require are_comparable(past, shot), has_dropped_no_less(past.last_dropped, shot.last_dropped)
  require overlaps(last.view, frame.view), frame.scrolled == shift(past, shot)
  require is_first_faded(faded, past, shot)

  claim every x in 0..last.view.column_count - frame.scrolled {
    is_unchanged(last, frame, x)
      == not (faded <= x < frame.forgotten or has_new_line(frame.segments, x, past.history.last()))
  } by {
    fading_is_exact(past, shot, faded, x)
    if is_untouched(past, shot, x) and not (faded <= x < frame.forgotten) {
      nothing_is_gained(past, shot, x)
      nothing_is_lost(past, shot, x)
    }
  }
}

spec fn is_first_faded(faded: Int, past: Snapshot, shot: Snapshot) -> Bool {
  last = past.frame
  faded + shift(past, shot)
    == if last.segments.first() is some(line)
        and is_forgotten(line.to_x, last.view, shot.last_dropped) {
          min(line.from_x, last.forgotten)
        } else {
          last.forgotten
        }
}

// Only a frame's first segment can start in a forgotten column.
proof fn fading_is_exact(past: Snapshot, shot: Snapshot, faded: Int, x: Int) {
  spec past_x = x + shift(past, shot)

  require are_comparable(past, shot), has_dropped_no_less(past.last_dropped, shot.last_dropped)
  require is_first_faded(faded, past, shot)
  require 0 <= x < shot.frame.view.column_count, 0 <= past_x < past.frame.view.column_count

  claim (faded <= x < shot.frame.forgotten)
    == ((x < shot.frame.forgotten) != (past_x < past.frame.forgotten)
      or has_lost_line(past.frame, past_x, shot.last_dropped))
  claim not has_lost_line(shot.frame, x, past.last_dropped)
}

proof fn nothing_is_gained(past: Snapshot, shot: Snapshot, x: Int) {
  require are_comparable(past, shot), is_untouched(past, shot, x)
  require not has_lost_line(shot.frame, x, past.last_dropped)
  claim is_found_in(past.frame, x + shift(past, shot), shot.frame, x)

  has_no_new_point(shot, x, past.history.last())
  prove every column in shot.frame.columns {
    if x_at(column.first.time, shot.frame.view) == x { has_column(past.frame, column) }
  } by {
    column_was_there(column, past, shot)
  }

  prove every segment in shot.frame.segments {
    if touches(segment, x) {
      any moved in past.frame.segments { is_moved(segment, moved, shift(past, shot)) }
    }
  } by {
    segment_is_found(segment, x, shot, past)
  }
}

proof fn nothing_is_lost(past: Snapshot, shot: Snapshot, x: Int) {
  spec past_x = x + shift(past, shot)

  require are_comparable(past, shot), is_untouched(past, shot, x)
  require not has_lost_line(past.frame, past_x, shot.last_dropped)

  claim is_found_in(shot.frame, x, past.frame, past_x)

  has_no_new_point(shot, x, past.history.last())
  prove every earlier in past.frame.columns {
    if x_at(earlier.first.time, past.frame.view) == past_x { has_column(shot.frame, earlier) }
  } by {
    column_is_still_there(earlier, past, shot)
  }

  prove every segment in past.frame.segments {
    if touches(segment, past_x) {
      any moved in shot.frame.segments { is_moved(segment, moved, shift(shot, past)) }
    }
  } by {
    segment_is_found(segment, past_x, past, shot)
  }
}

// A segment either goes from one column to another, and depends only on its two points, or lies
// within x, whose column the other frame has too.
proof fn segment_is_found(segment: Segment, x: Int, shot: Snapshot, other: Snapshot) {
  require are_comparable(shot, other) or are_comparable(other, shot)
  require (any same in shot.frame.segments { identical(same, segment) }), touches(segment, x)
  require is_input(segment.to, other.history),
    not is_forgotten(segment.to_x, shot.frame.view, other.last_dropped)
  require 0 <= x + shift(other, shot) < other.frame.view.column_count
  require every column in shot.frame.columns {
    if x_at(column.first.time, shot.frame.view) == x { has_column(other.frame, column) }
  }

  claim any moved in other.frame.segments { is_moved(segment, moved, shift(other, shot)) }

  (frame, from, to) = (shot.frame, segment.from.number, segment.to.number)
  if segment.from_x == segment.to_x {
    ends_in_its_column(
      segment, frame.columns, frame.forgotten, frame.view, shot.history, shot.gap_limit,
    )
    prove any column in other.frame.columns { calls_for(column, from, to) }
  }

  prove joins(other.frame.segments, from, to)
}

proof fn has_no_new_point(shot: Snapshot, x: Int, newest_drawn: Point?) {
  require is_true(shot), not has_new_line(shot.frame.segments, x, newest_drawn)
  claim every column in shot.frame.columns {
    if x_at(column.first.time, shot.frame.view) == x { not is_new(column.last, newest_drawn) }
  } by {
    last_point_is_reached(column, shot)
  }
}

spec fn has_column(frame: Frame, column: Column) -> Bool {
  any same in frame.columns { identical(same, column) }
}

proof fn last_point_is_reached(column: Column, shot: Snapshot) {
  require is_true(shot), has_column(shot.frame, column)
  claim any segment in shot.frame.segments {
    identical(segment.to, column.last)
      and touches(segment, x_at(column.first.time, shot.frame.view))
  }

  to = column.last.number
  low = if column.low.number < to { column.low.number } else { column.first.number }
  high = if column.high.number < to { column.high.number } else { column.first.number }
  from = if to == column.first.number { column.lead_in?.number else to } else { max(low, high) }
  prove calls_for(column, from, to)
  prove joins(shot.frame.segments, from, to)
}

// The column starts as the earlier one did, and is the same unless its last point is new.
spec fn grew_from(earlier: Column, column: Column, past: [Point]) -> Bool {
  column.first.time == earlier.first.time
    and (is_new(column.last, past.last()) or identical(column, earlier))
}

// The column's time is in the frame's view, and isn't forgotten there.
spec fn has_place_for(frame: Frame, column: Column) -> Bool {
  frame.forgotten <= x_at(column.first.time, frame.view) < frame.view.column_count
}

proof fn column_was_there(column: Column, past: Snapshot, shot: Snapshot) {
  require are_comparable(past, shot),
    has_column(shot.frame, column),
    has_place_for(past.frame, column)
  require not is_new(column.last, past.history.last())
  claim has_column(past.frame, column)

  width = shot.frame.view.column_width
  columns_fill_their_slots(past)
  columns_fill_their_slots(shot)
  prove identical(past.history[column.first.number], column.first)
  prove every earlier in past.frame.columns {
    if covers(earlier, past.history[column.first.number], past.frame.view) {
      grew_from(earlier, column, past.history)
    }
  } by {
    a_slot_only_grows(earlier, past.history, column, shot.history, width, shot.gap_limit)
  }
}

proof fn column_is_still_there(earlier: Column, past: Snapshot, shot: Snapshot) {
  require are_comparable(past, shot),
    has_column(past.frame, earlier),
    has_place_for(shot.frame, earlier)
  claim any column in shot.frame.columns { grew_from(earlier, column, past.history) }

  width = shot.frame.view.column_width
  columns_fill_their_slots(past)
  columns_fill_their_slots(shot)
  prove shot.history[earlier.first.number].time == earlier.first.time
  prove every column in shot.frame.columns {
    if covers(column, shot.history[earlier.first.number], shot.frame.view) {
      grew_from(earlier, column, past.history)
    }
  } by {
    a_slot_only_grows(earlier, past.history, column, shot.history, width, shot.gap_limit)
  }
}

// The column stands for all the points in its slot, and no others.
spec fn fills_slot(column: Column, history: [Point], width: Int) -> Bool {
  every n in 0..history.size {
    (index_at(history[n].time, width) == index_at(column.first.time, width))
      == (column.first.number <= n <= column.last.number)
  }
}

proof fn columns_fill_their_slots(shot: Snapshot) {
  spec frame = shot.frame

  require is_true(shot)

  claim every column in frame.columns { fills_slot(column, shot.history, frame.view.column_width) }

  slots_ascend(frame.columns, frame.view.column_width, frame.columns.size)
}

proof fn slots_ascend(columns: [Column], width: Int, count: Int) {
  require is_cut_at(width, columns), 0 <= count <= columns.size
  claim every at in 0..count {
    every earlier in 0..at {
      index_at(columns[earlier].first.time, width) < index_at(columns[at].first.time, width)
    }
  }

  if count > 0 { slots_ascend(columns, width, count - 1) }
}

proof fn a_slot_only_grows(
  earlier: Column,
  past: [Point],
  column: Column,
  history: [Point],
  width: Int,
  gap_limit: Int,
) {
  require summarizes(earlier, past, gap_limit), fills_slot(earlier, past, width)
  require summarizes(column, history, gap_limit), fills_slot(column, history, width)
  require continues(past, history),
    index_at(earlier.first.time, width) == index_at(column.first.time, width)
  claim grew_from(earlier, column, past)

  breaks_ignore_values(past.size, past, history, gap_limit)
}
