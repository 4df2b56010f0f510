part of changes

import ../rules { has_lost_line, is_forgotten, is_unchanged, overlaps }
import ./snapshots {
  Snapshot, are_comparable, is_untouched, nothing_is_gained, nothing_is_lost, shift, snapshot,
}

// Of the columns that were already in view, those that changed_columns marks are those that differ.
proof fn a_frame_is_repainted_exactly(drawn: Drawn, frame: Frame, series: Series) {
  spec last = drawn.frame

  require drawn.is_from(series),
    shows(frame, series.history, series.gap_limit, series.last_dropped())
  require overlaps(drawn.view, frame.view),
    frame.scrolled == frame.view.first_index - drawn.view.first_index

  spec first_x = first_changed_by_forgetting(frame, drawn, series.last_dropped())
  claim drawn.view == last.view
  claim every x in 0..last.view.column_count - frame.scrolled {
    is_unchanged(last, frame, x)
      == not (first_x <= x < frame.forgotten or has_new_line(frame.segments, x, drawn.newest))
  }

  past = Snapshot {
    frame: last,
    history: drawn.history,
    gap_limit: series.gap_limit,
    last_dropped: drawn.last_dropped,
  }

  only_new_lines_and_forgetting_change_a_column(past, snapshot(frame, series), first_x)
}

proof fn only_new_lines_and_forgetting_change_a_column(
  past: Snapshot,
  shot: Snapshot,
  first_x: Int,
) {
  spec (last, frame) = (past.frame, shot.frame)

  require are_comparable(past, shot), has_dropped_no_less(past.last_dropped, shot.last_dropped)
  require overlaps(last.view, frame.view), frame.scrolled == shift(past, shot)
  require is_first_changed_by_forgetting(first_x, past, shot)

  claim every x in 0..last.view.column_count - frame.scrolled {
    is_unchanged(last, frame, x)
      == not (first_x <= x < frame.forgotten
        or has_new_line(frame.segments, x, past.history.last()))
  } by {
    forgetting_changes_one_stretch(past, shot, first_x, x)
    if is_untouched(past, shot, x) and not (first_x <= x < frame.forgotten) {
      nothing_is_gained(past, shot, x)
      nothing_is_lost(past, shot, x)
    }
  }
}

spec fn is_first_changed_by_forgetting(first_x: Int, past: Snapshot, shot: Snapshot) -> Bool {
  last = past.frame
  first_x + shift(past, shot)
    == if last.segments.first() is some(line)
        and is_forgotten(line.to_x, last.view, shot.last_dropped) {
          min(line.from_x, last.forgotten)
        } else {
          last.forgotten
        }
}

// Only a frame's first segment can start in a forgotten column.
proof fn forgetting_changes_one_stretch(past: Snapshot, shot: Snapshot, first_x: Int, x: Int) {
  spec past_x = x + shift(past, shot)

  require are_comparable(past, shot), has_dropped_no_less(past.last_dropped, shot.last_dropped)
  require is_first_changed_by_forgetting(first_x, past, shot)
  require 0 <= x < shot.frame.view.column_count, 0 <= past_x < past.frame.view.column_count

  claim (first_x <= x < shot.frame.forgotten)
    == ((x < shot.frame.forgotten) != (past_x < past.frame.forgotten)
      or has_lost_line(past.frame, past_x, shot.last_dropped))
  claim not has_lost_line(shot.frame, x, past.last_dropped)
}
