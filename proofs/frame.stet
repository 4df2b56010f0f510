part of frame

import ../rules {
  are_true_columns, are_true_segments, follows_break, is_crossing, is_honest, is_in_order,
  is_visible, joins,
}
import ./columns { ends_in_its_column }

// This is the one line that leaves by the right edge, or none if there isn't one.
spec fn is_line_out(
  line_out: Segment?,
  view: View,
  history: [Point],
  gap_limit: Int,
  last_dropped: Time?,
) -> Bool {
  (if line_out is some(line) {
    is_honest(line, view, history, gap_limit)
      and is_visible(line.from_x, line.to_x, view, last_dropped)
      and line.to_x >= view.column_count
  })
    and every n in 1..history.size {
      if is_crossing(n, view, history, gap_limit, last_dropped)
          and x_at(history[n].time, view) >= view.column_count {
        line_out is some(line) and line.to.number == n
      }
    }
}

proof fn segments_are_true(
  segments: [Segment],
  inner: [Segment],
  line_out: Segment?,
  columns: [Column],
  forgotten: Int,
  view: View,
  history: [Point],
  gap_limit: Int,
  last_dropped: Time?,
) {
  require is_in_order(history), counts_forgotten(forgotten, view, last_dropped)
  require are_true_columns(columns, forgotten, view, history, gap_limit)
  require is_line(inner, view, history, gap_limit),
    traces(inner, columns),
    runs_left_to_right(inner)
  require if columns.last() is some(last) { ends_at(inner, last.last) }
  require every column in columns { draws(inner, column) }
  require is_line_out(line_out, view, history, gap_limit, last_dropped)
  require identical(segments, if line_out is some(line) { inner + [line] } else { inner })
  claim are_true_segments(segments, columns, view, history, gap_limit, last_dropped)
  claim runs_left_to_right(segments)
  claim every column in columns { draws(segments, column) }

  prove every segment in inner {
    forgotten <= segment.to_x < view.column_count and segment.from_x <= segment.to_x
  } by {
    ends_in_its_column(segment, columns, forgotten, view, history, gap_limit)
  }

  prove every n in 1..history.size {
    if is_crossing(n, view, history, gap_limit, last_dropped)
        and x_at(history[n].time, view) < view.column_count {
      joins(inner, n - 1, n)
    }
  } by {
    crossing_is_called_for(n, columns, forgotten, view, history, gap_limit)
  }

  line = line_out else return
  prove if columns.last() is some(last) { last.last.number == line.from.number } by {
    line_out_starts_at_the_last_point(line, columns, forgotten, view, history, gap_limit)
  }
}

proof fn crossing_is_called_for(
  n: Int,
  columns: [Column],
  first_x: Int,
  view: View,
  history: [Point],
  gap_limit: Int,
) {
  require is_in_order(history), are_true_columns(columns, first_x, view, history, gap_limit)
  require 0 < n < history.size, not follows_break(n, history, gap_limit)
  require x_at(history[n - 1].time, view) < x_at(history[n].time, view)
  require first_x <= x_at(history[n].time, view) < view.column_count
  claim any column in columns { calls_for(column, n - 1, n) }
}

proof fn line_out_starts_at_the_last_point(
  line: Segment,
  columns: [Column],
  first_x: Int,
  view: View,
  history: [Point],
  gap_limit: Int,
) {
  require is_in_order(history), are_true_columns(columns, first_x, view, history, gap_limit)
  require is_honest(line, view, history, gap_limit), line.from_x < view.column_count <= line.to_x
  claim if columns.last() is some(last) { last.last.number == line.from.number }
}
