// Lemmas on columns, and on lists of them. A slot is the stretch of time that one column covers.

import ../column { Column, Point }
import ../frame { Segment }
import ../rules {
  are_true_columns, breaks_ignore_values, calls_for, continues, covers, index_at, is_cut_at,
  is_honest, is_in_order, is_input, is_new, is_run, summarizes, x_at,
}
import ../view { View }

pub proof fn absorbing_summarizes(
  left: Column,
  right: Column,
  both: Column,
  history: [Point],
  gap_limit: Int,
) {
  require summarizes(left, history, gap_limit), summarizes(right, history, gap_limit)
  require right.first.number == left.last.number + 1
  require is_join(both, left, right)
  claim summarizes(both, history, gap_limit)
}

pub spec fn is_join(both: Column, left: Column, right: Column) -> Bool {
  identical(both.first, left.first)
    and identical(both.last, right.last)
    and identical(both.lead_in, left.lead_in)
    and both.breaks == left.breaks + right.breaks
    and identical(both.low, if right.low.value < left.low.value { right.low } else { left.low })
    and identical(
      both.high,
      if right.high.value > left.high.value { right.high } else { left.high },
    )
}

pub proof fn a_run_covers_its_points(
  columns: [Column],
  first: Int,
  after: Int,
  view: View,
  history: [Point],
  gap_limit: Int,
) {
  require is_in_order(history), is_cut_at(view.column_width, columns), is_run(columns, first, after)
  require every column in columns { summarizes(column, history, gap_limit) }
  claim every column in columns { first <= column.first.number < after }
  claim every point in history {
    if first <= point.number < after {
      any column in columns { covers(column, point, view) }
    }
  }

  last = columns.last() else return
  a_run_covers_its_points(
    columns[..columns.size - 1],
    first,
    last.first.number,
    view,
    history,
    gap_limit,
  )
}

// A segment ends in the column that calls for it, and only one to its first point comes from
// outside.
pub proof fn ends_in_its_column(
  segment: Segment,
  columns: [Column],
  first_x: Int,
  view: View,
  history: [Point],
  gap_limit: Int,
) {
  require is_in_order(history), are_true_columns(columns, first_x, view, history, gap_limit)
  require is_honest(segment, view, history, gap_limit)
  claim every column in columns {
    if calls_for(column, segment.from.number, segment.to.number) {
      segment.to_x == x_at(column.first.time, view)
        and column.first.number <= segment.to.number
        and (segment.to.number == column.first.number or segment.from_x == segment.to_x)
    }
  }
}

// Each column is at least one slot to the right of the one before it.
pub proof fn columns_need_room(columns: [Column], width: Int, at: Int) {
  require is_cut_at(width, columns), 0 <= at < columns.size
  claim index_at(columns[at].first.time, width) >= index_at(columns[0].first.time, width) + at

  if at > 0 { columns_need_room(columns, width, at - 1) }
}

pub proof fn slots_ascend(columns: [Column], width: Int, count: Int) {
  require is_cut_at(width, columns), 0 <= count <= columns.size
  claim every at in 0..count {
    every earlier in 0..at {
      index_at(columns[earlier].first.time, width) < index_at(columns[at].first.time, width)
    }
  }

  if count > 0 { slots_ascend(columns, width, count - 1) }
}

// The column stands for all the points in its slot, and no others.
pub spec fn fills_slot(column: Column, history: [Point], width: Int) -> Bool {
  every n in 0..history.size {
    (index_at(history[n].time, width) == index_at(column.first.time, width))
      == (column.first.number <= n <= column.last.number)
  }
}

// The column starts as the earlier one did, and is the same unless its last point is new.
pub spec fn grew_from(earlier: Column, column: Column, past: [Point]) -> Bool {
  column.first.time == earlier.first.time
    and (is_new(column.last, past.last()) or identical(column, earlier))
}

pub proof fn a_slot_only_grows(
  earlier: Column,
  past: [Point],
  column: Column,
  history: [Point],
  width: Int,
  gap_limit: Int,
) {
  require summarizes(earlier, past, gap_limit), fills_slot(earlier, past, width)
  require summarizes(column, history, gap_limit), fills_slot(column, history, width)
  require continues(past, history),
    index_at(earlier.first.time, width) == index_at(column.first.time, width)
  claim grew_from(earlier, column, past)

  breaks_ignore_values(past.size, past, history, gap_limit)
}

// The columns summarize the whole history but for its newest point.
pub spec fn is_whole(columns: [Column], history: [Point], width: Int, gap_limit: Int) -> Bool {
  is_in_order(history)
    and is_cut_at(width, columns)
    and (every column in columns { summarizes(column, history, gap_limit) })
    and is_run(columns, 0, max(history.size - 1, 0))
}

// There's only one way to cut a history into columns of a given width.
pub proof fn a_history_has_one_cut(
  a: [Column],
  b: [Column],
  history: [Point],
  width: Int,
  gap_limit: Int,
) {
  require is_whole(a, history, width, gap_limit), is_whole(b, history, width, gap_limit)
  claim identical(a, b)

  columns_agree_up_to(a.size, a, b, history, width, gap_limit)
}

proof fn columns_agree_up_to(
  count: Int,
  a: [Column],
  b: [Column],
  history: [Point],
  width: Int,
  gap_limit: Int,
) {
  require is_whole(a, history, width, gap_limit), is_whole(b, history, width, gap_limit)
  require 0 <= count <= a.size
  claim count <= b.size and every at in 0..count { identical(a[at], b[at]) }

  if count == 0 { return }
  at = count - 1
  columns_agree_up_to(at, a, b, history, width, gap_limit)
  column_is_full(at, a, b[at].last, history, width, gap_limit)
  column_is_full(at, b, a[at].last, history, width, gap_limit)
  a_run_has_one_summary(a[at], b[at], history, gap_limit)
}

// A column doesn't stop short of a point that falls in its slot.
proof fn column_is_full(
  at: Int,
  columns: [Column],
  point: Point,
  history: [Point],
  width: Int,
  gap_limit: Int,
) {
  require is_whole(columns, history, width, gap_limit), 0 <= at < columns.size
  require is_input(point, history),
    point.number < history.size - 1,
    index_at(point.time, width) == index_at(columns[at].first.time, width)
  claim point.number <= columns[at].last.number

  if at + 1 < columns.size {
    prove index_at(point.time, width) < index_at(columns[at + 1].first.time, width)
  }
}

proof fn a_run_has_one_summary(a: Column, b: Column, history: [Point], gap_limit: Int) {
  require summarizes(a, history, gap_limit), summarizes(b, history, gap_limit)
  require a.first.number == b.first.number, a.last.number == b.last.number
  claim identical(a, b)
}
