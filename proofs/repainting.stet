part of livechart

// Why a column that no new line touches looks as it did in the last frame. In these lemmas, `past`
// is the history as it was at that frame.

proof fn only_new_lines_change_a_column(
  last: Frame,
  past: [Point],
  frame: Frame,
  history: [Point],
  gap_limit: Int,
) {
  require shows(last, past, gap_limit), shows(frame, history, gap_limit), past.is_prefix_of(history)
  claim if is_scrolled(last, frame) {
    every x in 0..last.view.column_count - frame.scrolled {
      is_unchanged(last, frame, x) == not has_new_line(frame.segments, x, past.size - 1)
    }
  }

  if not is_scrolled(last, frame) { return }

  prove every x in 0..last.view.column_count - frame.scrolled {
    if not has_new_line(frame.segments, x, past.size - 1) { is_unchanged(last, frame, x) }
  } by {
    nothing_is_gained(last, past, frame, history, gap_limit, x)
    nothing_is_lost(last, past, frame, history, gap_limit, x)
  }
}

spec fn is_scrolled(last: Frame, frame: Frame) -> Bool {
  overlaps(last.view, frame.view)
    and frame.scrolled == frame.view.first_index - last.view.first_index
}

proof fn nothing_is_gained(
  last: Frame,
  past: [Point],
  frame: Frame,
  history: [Point],
  gap_limit: Int,
  x: Int,
) {
  require shows(last, past, gap_limit), shows(frame, history, gap_limit), past.is_prefix_of(history)
  require is_scrolled(last, frame), x >= 0, not has_new_line(frame.segments, x, past.size - 1)
  claim is_found_in(last, x + frame.scrolled, frame, x)

  has_no_new_point(frame, history, gap_limit, x, past.size)
  prove every column in frame.columns {
    if column.first.number < past.size {
      any earlier in last.columns { grew_from(earlier, column, past.size) }
    }
  } by {
    column_was_there(column, last, past, frame, history, gap_limit)
  }

  prove every segment in frame.segments {
    if touches(segment, x) {
      any moved in last.segments { is_moved(segment, moved, frame.scrolled) }
    }
  } by {
    // It's either a line to a column's first point, or lies within x, which has no new point.
    ends_in_its_column(segment, frame, history, gap_limit)
    prove any earlier in last.columns { calls_for(earlier, segment.from.number, segment.to.number) }
    segment_is_found(segment, frame.view, history, last, past, gap_limit)
  }
}

proof fn nothing_is_lost(
  last: Frame,
  past: [Point],
  frame: Frame,
  history: [Point],
  gap_limit: Int,
  x: Int,
) {
  require shows(last, past, gap_limit), shows(frame, history, gap_limit), past.is_prefix_of(history)
  require is_scrolled(last, frame), x >= 0, not has_new_line(frame.segments, x, past.size - 1)
  claim is_found_in(frame, x, last, x + frame.scrolled)

  has_no_new_point(frame, history, gap_limit, x, past.size)
  prove every earlier in last.columns {
    if x_at(earlier.first.time, frame.view) >= 0 {
      any column in frame.columns { grew_from(earlier, column, past.size) }
    }
  } by {
    column_is_still_there(earlier, last, past, frame, history, gap_limit)
  }

  prove every segment in last.segments {
    if touches(segment, x + frame.scrolled) {
      any moved in frame.segments { is_moved(segment, moved, -frame.scrolled) }
    }
  } by {
    // It's either a line to a column's first point, or lies within x, which has no new point.
    ends_in_its_column(segment, last, past, gap_limit)
    segment_is_found(segment, last.view, past, frame, history, gap_limit)
  }
}

// A segment ends in the column that calls for it, and only one to its first point comes from
// outside.
proof fn ends_in_its_column(segment: Segment, frame: Frame, history: [Point], gap_limit: Int) {
  require shows(frame, history, gap_limit), is_honest(segment, frame.view, history, gap_limit)
  claim every column in frame.columns {
    if calls_for(column, segment.from.number, segment.to.number) {
      segment.to_x == x_at(column.first.time, frame.view)
        and column.first.number <= segment.to.number
        and (segment.to.number == column.first.number or segment.from_x == segment.to_x)
    }
  }
}

// A segment that another frame's columns call for is in that frame too.
proof fn segment_is_found(
  segment: Segment,
  view: View,
  history: [Point],
  other: Frame,
  other_history: [Point],
  gap_limit: Int,
) {
  require is_honest(segment, view, history, gap_limit), shows(other, other_history, gap_limit)
  require history.is_prefix_of(other_history) or other_history.is_prefix_of(history)
  require other.view.column_width == view.column_width
  require any column in other.columns { calls_for(column, segment.from.number, segment.to.number) }
  claim any moved in other.segments {
    is_moved(segment, moved, view.first_index - other.view.first_index)
  }

  prove joins(other.segments, segment.from.number, segment.to.number)
}

proof fn has_no_new_point(frame: Frame, history: [Point], gap_limit: Int, x: Int, past_size: Int) {
  require shows(frame, history, gap_limit), not has_new_line(frame.segments, x, past_size - 1)
  claim every column in frame.columns {
    if x_at(column.first.time, frame.view) == x { column.last.number < past_size }
  } by {
    last_point_is_reached(column, frame, history, gap_limit)
  }
}

spec fn has_column(frame: Frame, column: Column) -> Bool {
  any same in frame.columns { identical(same, column) }
}

proof fn last_point_is_reached(column: Column, frame: Frame, history: [Point], gap_limit: Int) {
  require shows(frame, history, gap_limit), has_column(frame, column)
  claim has_new_line(frame.segments, x_at(column.first.time, frame.view), column.last.number - 1)

  to = column.last.number
  low = if column.low.number < to { column.low.number } else { column.first.number }
  high = if column.high.number < to { column.high.number } else { column.first.number }
  from = if to == column.first.number { column.lead_in?.number else to } else { max(low, high) }
  prove calls_for(column, from, to)
  prove joins(frame.segments, from, to)
}

// The column starts as the earlier one did, and is the same unless it has gained a point.
spec fn grew_from(earlier: Column, column: Column, past_size: Int) -> Bool {
  identical(column.first, earlier.first)
    and identical(column.lead_in, earlier.lead_in)
    and (column.last.number >= past_size or identical(column, earlier))
}

proof fn column_was_there(
  column: Column,
  last: Frame,
  past: [Point],
  frame: Frame,
  history: [Point],
  gap_limit: Int,
) {
  require shows(last, past, gap_limit), shows(frame, history, gap_limit), past.is_prefix_of(history)
  require is_scrolled(last, frame), has_column(frame, column), column.first.number < past.size
  claim any earlier in last.columns { grew_from(earlier, column, past.size) }

  width = frame.view.column_width
  columns_fill_their_slots(last, past, gap_limit)
  columns_fill_their_slots(frame, history, gap_limit)
  prove every earlier in last.columns {
    if covers(earlier, past[column.first.number], last.view) {
      grew_from(earlier, column, past.size)
    }
  } by {
    a_slot_only_grows(earlier, past, column, history, width, gap_limit)
  }
}

proof fn column_is_still_there(
  earlier: Column,
  last: Frame,
  past: [Point],
  frame: Frame,
  history: [Point],
  gap_limit: Int,
) {
  require shows(last, past, gap_limit), shows(frame, history, gap_limit), past.is_prefix_of(history)
  require is_scrolled(last, frame),
    has_column(last, earlier),
    x_at(earlier.first.time, frame.view) >= 0
  claim any column in frame.columns { grew_from(earlier, column, past.size) }

  width = frame.view.column_width
  columns_fill_their_slots(last, past, gap_limit)
  columns_fill_their_slots(frame, history, gap_limit)
  prove every column in frame.columns {
    if covers(column, history[earlier.first.number], frame.view) {
      grew_from(earlier, column, past.size)
    }
  } by {
    a_slot_only_grows(earlier, past, column, history, width, gap_limit)
  }
}

// The column stands for all the points in its slot, and no others.
spec fn fills_slot(column: Column, history: [Point], width: Int) -> Bool {
  every n in 0..history.size {
    (index_at(history[n].time, width) == index_at(column.first.time, width))
      == (column.first.number <= n <= column.last.number)
  }
}

proof fn columns_fill_their_slots(frame: Frame, history: [Point], gap_limit: Int) {
  require shows(frame, history, gap_limit)
  claim every column in frame.columns { fills_slot(column, history, frame.view.column_width) }

  slots_ascend(frame.columns, frame.view.column_width, frame.columns.size)
}

proof fn slots_ascend(columns: [Column], width: Int, count: Int) {
  require is_cut_at(width, columns), 0 <= count <= columns.size
  claim every at in 0..count {
    every earlier in 0..at {
      index_at(columns[earlier].first.time, width) < index_at(columns[at].first.time, width)
    }
  }

  if count > 0 { slots_ascend(columns, width, count - 1) }
}

proof fn a_slot_only_grows(
  earlier: Column,
  past: [Point],
  column: Column,
  history: [Point],
  width: Int,
  gap_limit: Int,
) {
  require summarizes(earlier, past, gap_limit), fills_slot(earlier, past, width)
  require summarizes(column, history, gap_limit), fills_slot(column, history, width)
  require past.is_prefix_of(history),
    index_at(earlier.first.time, width) == index_at(column.first.time, width)
  claim grew_from(earlier, column, past.size)
}
