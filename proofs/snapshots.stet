// Why two frames of the same width look the same in a column that no new line or forgetting has
// touched. They may be of one chart at two moments, or of two charts with the same points.

import ../column { Column, Point, Time }
import ../frame { Frame, Segment }
import ../rules {
  calls_for, continues, covers, has_lost_line, has_new_line, is_forgotten, is_found_in, is_input,
  is_moved, is_new, joins, shows, touches, x_at,
}
import ../series { Series }
import ./columns { a_slot_only_grows, ends_in_its_column, fills_slot, grew_from, slots_ascend }

// A frame, and what its chart had been given and had dropped when it was taken.
pub spec data Snapshot { frame: Frame, history: List<Point>, gap_limit: Int, last_dropped: Time? }

pub spec fn snapshot(frame: Frame, series: Series) -> Snapshot {
  Snapshot {
    frame,
    history: series.history,
    gap_limit: series.gap_limit,
    last_dropped: series.last_dropped(),
  }
}

pub spec fn is_true(shot: Snapshot) -> Bool {
  shows(shot.frame, shot.history, shot.gap_limit, shot.last_dropped)
}

pub proof fn columns_fill_their_slots(shot: Snapshot) {
  spec frame = shot.frame

  require is_true(shot)

  claim every column in frame.columns { fills_slot(column, shot.history, frame.view.column_width) }

  slots_ascend(frame.columns, frame.view.column_width, frame.columns.size)
}

// Both are true, at the same width, and the second has all the points of the first, whose newest
// it may have revised.
pub spec fn are_comparable(past: Snapshot, shot: Snapshot) -> Bool {
  is_true(past)
    and is_true(shot)
    and continues(past.history, shot.history)
    and past.gap_limit == shot.gap_limit
    and past.frame.view.column_width == shot.frame.view.column_width
}

// How much further right a time is in the first frame than in the second.
pub spec fn shift(past: Snapshot, shot: Snapshot) -> Int {
  shot.frame.view.first_index - past.frame.view.first_index
}

// Column x is in both views, is forgotten in both or in neither, and has no new line.
pub spec fn is_untouched(past: Snapshot, shot: Snapshot, x: Int) -> Bool {
  past_x = x + shift(past, shot)
  0 <= x < shot.frame.view.column_count
    and 0 <= past_x < past.frame.view.column_count
    and (x < shot.frame.forgotten) == (past_x < past.frame.forgotten)
    and not has_new_line(shot.frame.segments, x, past.history.last())
}

pub proof fn nothing_is_gained(past: Snapshot, shot: Snapshot, x: Int) {
  require are_comparable(past, shot), is_untouched(past, shot, x)
  require not has_lost_line(shot.frame, x, past.last_dropped)
  claim is_found_in(past.frame, x + shift(past, shot), shot.frame, x)

  has_no_new_point(shot, x, past.history.last())
  prove every column in shot.frame.columns {
    if x_at(column.first.time, shot.frame.view) == x { has_column(past.frame, column) }
  } by {
    column_was_there(column, past, shot)
  }

  prove every segment in shot.frame.segments {
    if touches(segment, x) {
      any moved in past.frame.segments { is_moved(segment, moved, shift(past, shot)) }
    }
  } by {
    segment_is_found(segment, x, shot, past)
  }
}

pub proof fn nothing_is_lost(past: Snapshot, shot: Snapshot, x: Int) {
  spec past_x = x + shift(past, shot)

  require are_comparable(past, shot), is_untouched(past, shot, x)
  require not has_lost_line(past.frame, past_x, shot.last_dropped)

  claim is_found_in(shot.frame, x, past.frame, past_x)

  has_no_new_point(shot, x, past.history.last())
  prove every earlier in past.frame.columns {
    if x_at(earlier.first.time, past.frame.view) == past_x { has_column(shot.frame, earlier) }
  } by {
    column_is_still_there(earlier, past, shot)
  }

  prove every segment in past.frame.segments {
    if touches(segment, past_x) {
      any moved in shot.frame.segments { is_moved(segment, moved, shift(shot, past)) }
    }
  } by {
    segment_is_found(segment, past_x, past, shot)
  }
}

// A segment either goes from one column to another, and depends only on its two points, or lies
// within x, whose column the other frame has too.
proof fn segment_is_found(segment: Segment, x: Int, shot: Snapshot, other: Snapshot) {
  require are_comparable(shot, other) or are_comparable(other, shot)
  require (any same in shot.frame.segments { identical(same, segment) }), touches(segment, x)
  require is_input(segment.to, other.history),
    not is_forgotten(segment.to_x, shot.frame.view, other.last_dropped)
  require 0 <= x + shift(other, shot) < other.frame.view.column_count
  require every column in shot.frame.columns {
    if x_at(column.first.time, shot.frame.view) == x { has_column(other.frame, column) }
  }

  claim any moved in other.frame.segments { is_moved(segment, moved, shift(other, shot)) }

  (frame, from, to) = (shot.frame, segment.from.number, segment.to.number)
  if segment.from_x == segment.to_x {
    ends_in_its_column(
      segment, frame.columns, frame.forgotten, frame.view, shot.history, shot.gap_limit,
    )
    prove any column in other.frame.columns { calls_for(column, from, to) }
  }

  prove joins(other.frame.segments, from, to)
}

proof fn has_no_new_point(shot: Snapshot, x: Int, newest_drawn: Point?) {
  require is_true(shot), not has_new_line(shot.frame.segments, x, newest_drawn)
  claim every column in shot.frame.columns {
    if x_at(column.first.time, shot.frame.view) == x { not is_new(column.last, newest_drawn) }
  } by {
    last_point_is_reached(column, shot)
  }
}

spec fn has_column(frame: Frame, column: Column) -> Bool {
  any same in frame.columns { identical(same, column) }
}

proof fn last_point_is_reached(column: Column, shot: Snapshot) {
  require is_true(shot), has_column(shot.frame, column)
  claim any segment in shot.frame.segments {
    identical(segment.to, column.last)
      and touches(segment, x_at(column.first.time, shot.frame.view))
  }

  to = column.last.number
  low = if column.low.number < to { column.low.number } else { column.first.number }
  high = if column.high.number < to { column.high.number } else { column.first.number }
  from = if to == column.first.number { column.lead_in?.number else to } else { max(low, high) }
  prove calls_for(column, from, to)
  prove joins(shot.frame.segments, from, to)
}

// The column's time is in the frame's view, and isn't forgotten there.
spec fn has_place_for(frame: Frame, column: Column) -> Bool {
  frame.forgotten <= x_at(column.first.time, frame.view) < frame.view.column_count
}

proof fn column_was_there(column: Column, past: Snapshot, shot: Snapshot) {
  require are_comparable(past, shot),
    has_column(shot.frame, column),
    has_place_for(past.frame, column)
  require not is_new(column.last, past.history.last())
  claim has_column(past.frame, column)

  width = shot.frame.view.column_width
  columns_fill_their_slots(past)
  columns_fill_their_slots(shot)
  prove identical(past.history[column.first.number], column.first)
  prove every earlier in past.frame.columns {
    if covers(earlier, past.history[column.first.number], past.frame.view) {
      grew_from(earlier, column, past.history)
    }
  } by {
    a_slot_only_grows(earlier, past.history, column, shot.history, width, shot.gap_limit)
  }
}

proof fn column_is_still_there(earlier: Column, past: Snapshot, shot: Snapshot) {
  require are_comparable(past, shot),
    has_column(past.frame, earlier),
    has_place_for(shot.frame, earlier)
  claim any column in shot.frame.columns { grew_from(earlier, column, past.history) }

  width = shot.frame.view.column_width
  columns_fill_their_slots(past)
  columns_fill_their_slots(shot)
  prove shot.history[earlier.first.number].time == earlier.first.time
  prove every column in shot.frame.columns {
    if covers(column, shot.history[earlier.first.number], shot.frame.view) {
      grew_from(earlier, column, past.history)
    }
  } by {
    a_slot_only_grows(earlier, past.history, column, shot.history, width, shot.gap_limit)
  }
}
