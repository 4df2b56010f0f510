part of livechart

proof fn a_frame_is_repainted_exactly(
  drawn: Drawn,
  frame: Frame,
  settings: Settings,
  series: Series,
) {
  spec last = drawn.frame

  require remembers(drawn, settings), series.gap_limit == settings.gap_limit
  require continues(drawn.history, series.history),
    has_dropped_no_less(drawn.last_dropped, series.last_dropped())
  require shows(frame, series.history, series.gap_limit, series.last_dropped())

  claim drawn.view == last.view
  claim if overlaps(last.view, frame.view)
      and frame.scrolled == frame.view.first_index - last.view.first_index {
    every x in 0..last.view.column_count - frame.scrolled {
      is_unchanged(last, frame, x)
        == not (first_faded(drawn, frame.scrolled, frame.view, series) <= x < frame.forgotten
          or has_new_line(frame.segments, x, drawn.newest))
    }
  }

  past = Snapshot {
    frame: last,
    history: drawn.history,
    gap_limit: series.gap_limit,
    last_dropped: drawn.last_dropped,
  }

  shot = snapshot(frame, series)
  if overlaps(last.view, frame.view) and frame.scrolled == shift(past, shot) {
    only_new_lines_and_forgetting_change_a_column(
      past,
      shot,
      first_faded(drawn, frame.scrolled, frame.view, series),
    )
  }
}

proof fn only_new_lines_and_forgetting_change_a_column(past: Snapshot, shot: Snapshot, faded: Int) {
  spec (last, frame) = (past.frame, shot.frame)

  require are_comparable(past, shot), has_dropped_no_less(past.last_dropped, shot.last_dropped)
  require overlaps(last.view, frame.view), frame.scrolled == shift(past, shot)
  require is_first_faded(faded, past, shot)

  claim every x in 0..last.view.column_count - frame.scrolled {
    is_unchanged(last, frame, x)
      == not (faded <= x < frame.forgotten or has_new_line(frame.segments, x, past.history.last()))
  } by {
    fading_is_exact(past, shot, faded, x)
    if is_untouched(past, shot, x) and not (faded <= x < frame.forgotten) {
      nothing_is_gained(past, shot, x)
      nothing_is_lost(past, shot, x)
    }
  }
}

spec fn is_first_faded(faded: Int, past: Snapshot, shot: Snapshot) -> Bool {
  last = past.frame
  faded + shift(past, shot)
    == if last.segments.first() is some(line)
        and is_forgotten(line.to_x, last.view, shot.last_dropped) {
          min(line.from_x, last.forgotten)
        } else {
          last.forgotten
        }
}

// Only a frame's first segment can start in a forgotten column.
proof fn fading_is_exact(past: Snapshot, shot: Snapshot, faded: Int, x: Int) {
  spec past_x = x + shift(past, shot)

  require are_comparable(past, shot), has_dropped_no_less(past.last_dropped, shot.last_dropped)
  require is_first_faded(faded, past, shot)
  require 0 <= x < shot.frame.view.column_count, 0 <= past_x < past.frame.view.column_count

  claim (faded <= x < shot.frame.forgotten)
    == ((x < shot.frame.forgotten) != (past_x < past.frame.forgotten)
      or has_lost_line(past.frame, past_x, shot.last_dropped))
  claim not has_lost_line(shot.frame, x, past.last_dropped)
}
