// The terms that the claims are written in. None of this is compiled. A history is the list of all
// the points that were ever added, each with its latest value, which only the proofs keep.

import ./column { Column, Point, Time }
import ./frame { Frame, Segment }
import ./view { View }

// The points are numbered from 0, and their times never go back.
pub spec fn is_in_order(history: [Point]) -> Bool {
  every n in 0..history.size {
    history[n].number == n and every earlier in 0..n { history[earlier].time <= history[n].time }
  }
}

// The history has gained one point, with this time and value.
pub spec fn is_extended(before: [Point], after: [Point], time: Int, value: F64) -> Bool {
  after.last() is some(point)
    and point.time == time
    and identical(point.value, value)
    and identical(after, before + [point])
}

// The history's last point now has this value, and nothing else differs.
pub spec fn is_revised(before: [Point], after: [Point], value: F64) -> Bool {
  before.last() is some(newest)
    and after.last() is some(point)
    and point.number == newest.number
    and point.time == newest.time
    and identical(point.value, value)
    and identical(after, before[..before.size - 1] + [point])
}

// The history starts with the past one's points, though the last of those may have been revised.
pub spec fn continues(past: [Point], history: [Point]) -> Bool {
  past.size <= history.size and every n in 0..past.size {
    history[n].time == past[n].time and (n == past.size - 1 or identical(history[n], past[n]))
  }
}

pub spec fn is_input(point: Point, history: [Point]) -> Bool {
  0 <= point.number < history.size and identical(history[point.number], point)
}

// Which column a time falls in.
pub spec fn index_at(time: Int, width: Int) -> Int {
  if width > 0 { time.floor_div(width) } else { 0 }
}

pub proof fn later_is_no_further_left(earlier: Int, later: Int, width: Int) {
  about index_at(earlier, width), index_at(later, width)
  claim if earlier <= later { index_at(earlier, width) <= index_at(later, width) }
}

// The times from start to end take more than this many columns.
pub spec fn outgrows(start: Int, end: Int, width: Int, column_count: Int) -> Bool {
  index_at(end, width) - index_at(start, width) >= column_count
}

// The width is the first one, doubled any number of times or not at all.
pub spec fn is_doubled_from(first_width: Int, width: Int) -> Bool {
  width == first_width or (width > 0 and width % 2 == 0 and is_doubled_from(first_width, width / 2))
}

pub spec fn follows_break(number: Int, history: [Point], gap_limit: Int) -> Bool {
  0 < number < history.size and history[number].time - history[number - 1].time > gap_limit
}

// How many of the points before this number came after a break.
pub spec fn breaks_before(number: Int, history: [Point], gap_limit: Int) -> Int {
  claim 0 <= result <= max(number - 1, 0)

  if number <= 0 { return 0 }
  breaks_before(number - 1, history, gap_limit) + Int(follows_break(number - 1, history, gap_limit))
}

pub proof fn breaks_ignore_values(count: Int, a: [Point], b: [Point], gap_limit: Int) {
  require 0 <= count <= min(a.size, b.size), every n in 0..count { a[n].time == b[n].time }
  claim every n in 0..count + 1 {
    breaks_before(n, a, gap_limit) == breaks_before(n, b, gap_limit)
  }

  if count > 0 { breaks_ignore_values(count - 1, a, b, gap_limit) }
}

// The column's four points are inputs, and its low and high are the earliest of the lowest and of
// the highest from its first to its last.
pub spec fn has_true_extremes(column: Column, history: [Point]) -> Bool {
  is_input(column.first, history)
    and is_input(column.last, history)
    and is_input(column.low, history)
    and is_input(column.high, history)
    and column.first.number <= column.low.number <= column.last.number
    and column.first.number <= column.high.number <= column.last.number
    and every n in column.first.number..column.last.number + 1 {
      column.low.value <= history[n].value <= column.high.value
        and (n >= column.low.number or column.low.value < history[n].value)
        and (n >= column.high.number or history[n].value < column.high.value)
    }
}

// The column counts its breaks, and has a lead-in exactly if an unbroken line leads to it.
pub spec fn has_true_breaks(column: Column, history: [Point], gap_limit: Int) -> Bool {
  start = column.first.number
  column.breaks
      == breaks_before(column.last.number + 1, history, gap_limit)
        - breaks_before(start, history, gap_limit)
    and if column.lead_in is some(before) {
      is_input(before, history)
        and before.number == start - 1
        and not follows_break(start, history, gap_limit)
    } else {
      start == 0 or follows_break(start, history, gap_limit)
    }
}

pub spec fn summarizes(column: Column, history: [Point], gap_limit: Int) -> Bool {
  has_true_extremes(column, history) and has_true_breaks(column, history, gap_limit)
}

// Each column lies in one slot of this width, and takes over from the one before it, in a later
// slot and with no point left out.
pub spec fn is_cut_at(width: Int, columns: [Column]) -> Bool {
  (every column in columns {
    index_at(column.first.time, width) == index_at(column.last.time, width)
  })
    and every at in 1..columns.size {
      columns[at].first.number == columns[at - 1].last.number + 1
        and index_at(columns[at - 1].last.time, width) < index_at(columns[at].first.time, width)
    }
}

// The last column lies in the same slot as this time.
pub spec fn ends_in_slot(columns: [Column], time: Int, width: Int) -> Bool {
  columns.last() is some(last) and index_at(last.last.time, width) == index_at(time, width)
}

// The columns start at the point numbered first, and end just before the one numbered after.
pub spec fn is_run(columns: [Column], first: Int, after: Int) -> Bool {
  if columns.size == 0 {
    first == after
  } else {
    columns[0].first.number == first and columns[columns.size - 1].last.number == after - 1
  }
}

pub spec fn x_at(time: Int, view: View) -> Int {
  index_at(time, view.column_width) - view.first_index
}

// The column is where the point belongs, and reaches it on all four sides.
pub spec fn covers(column: Column, point: Point, view: View) -> Bool {
  x_at(column.first.time, view) == x_at(point.time, view)
    and column.first.number <= point.number <= column.last.number
    and column.low.value <= point.value <= column.high.value
}

// The segment joins two inputs, in order and at their own columns. If it leaves its column, then
// they're consecutive, and the silence between them is within the gap limit.
pub spec fn is_honest(segment: Segment, view: View, history: [Point], gap_limit: Int) -> Bool {
  is_input(segment.from, history)
    and is_input(segment.to, history)
    and segment.from.number <= segment.to.number
    and segment.from.time <= segment.to.time
    and segment.from_x == x_at(segment.from.time, view)
    and segment.to_x == x_at(segment.to.time, view)
    and if segment.from_x != segment.to_x {
      segment.to.number == segment.from.number + 1
        and segment.to.time - segment.from.time <= gap_limit
    }
}

// A segment starts where the one before it ended, or else at the next point, after a break. It ends
// further on, so none is listed twice.
pub spec fn carries_on(before: Segment, next: Segment, history: [Point], gap_limit: Int) -> Bool {
  before.to.number < next.to.number
    and (next.from.number == before.to.number
      or (next.from.number == before.to.number + 1
        and follows_break(next.from.number, history, gap_limit)))
}

pub spec fn is_line(segments: [Segment], view: View, history: [Point], gap_limit: Int) -> Bool {
  (every segment in segments { is_honest(segment, view, history, gap_limit) })
    and every at in 1..segments.size {
      carries_on(segments[at - 1], segments[at], history, gap_limit)
    }
}

pub spec fn reaches(segments: [Segment], point: Point) -> Bool {
  any segment in segments {
    segment.from.number == point.number or segment.to.number == point.number
  }
}

pub spec fn draws(segments: [Segment], column: Column) -> Bool {
  reaches(segments, column.first)
    and reaches(segments, column.last)
    and reaches(segments, column.low)
    and reaches(segments, column.high)
    and if column.lead_in is some(before) { reaches(segments, before) }
}

pub spec fn ends_at(segments: [Segment], point: Point) -> Bool {
  segments.last() is some(last) and last.to.number == point.number
}

pub spec fn is_kept(number: Int, column: Column) -> Bool {
  number == column.first.number
    or number == column.last.number
    or number == column.low.number
    or number == column.high.number
}

// The column calls for a segment between the points with these numbers: from its lead-in to its
// first point, from each kept point to the next, or as a dot if it has no other.
pub spec fn calls_for(column: Column, from: Int, to: Int) -> Bool {
  if to == column.first.number {
    if column.lead_in is some(before) {
      from == before.number
    } else {
      from == to and to == column.last.number
    }
  } else {
    is_kept(from, column)
      and is_kept(to, column)
      and from < to
      and not (from < column.low.number < to)
      and not (from < column.high.number < to)
  }
}

pub spec fn joins(segments: [Segment], from: Int, to: Int) -> Bool {
  any segment in segments { segment.from.number == from and segment.to.number == to }
}

pub spec fn has_segments_for(column: Column, segments: [Segment]) -> Bool {
  every from: Int {
    every to: Int {
      if calls_for(column, from, to) { joins(segments, from, to) }
    }
  }
}

// The segments are those that the columns call for, and no others.
pub spec fn traces(segments: [Segment], columns: [Column]) -> Bool {
  (every column in columns { has_segments_for(column, segments) }) and every segment in segments {
    any column in columns { calls_for(column, segment.from.number, segment.to.number) }
  }
}

// The segment starts in, ends in or crosses column x.
pub spec fn touches(segment: Segment, x: Int) -> Bool { segment.from_x <= x <= segment.to_x }

pub spec fn runs_left_to_right(segments: [Segment]) -> Bool {
  every at in 0..segments.size {
    every earlier in 0..at {
      segments[earlier].from_x <= segments[at].from_x
        and segments[earlier].to_x <= segments[at].to_x
    }
  }
}

// The point was added after newest_drawn, or is that point with another value.
pub spec fn is_new(point: Point, newest_drawn: Point?) -> Bool {
  newest = newest_drawn else return true
  point.number > newest.number
    or (point.number == newest.number and not identical(point.value, newest.value))
}

// A segment that ends at a new point touches column x.
pub spec fn has_new_line(segments: [Segment], x: Int, newest_drawn: Point?) -> Bool {
  any segment in segments { is_new(segment.to, newest_drawn) and touches(segment, x) }
}

// These are columns of a chart this wide, from left to right and each once.
pub spec fn are_positions(xs: [Int], column_count: Int) -> Bool {
  (every x in xs { 0 <= x < column_count }) and every at in 1..xs.size { xs[at - 1] < xs[at] }
}

// A point that has been dropped falls in column x or to its right.
pub spec fn is_forgotten(x: Int, view: View, last_dropped: Time?) -> Bool {
  last_dropped is some(time) and x <= x_at(time, view)
}

// The view's forgotten columns are this many, from the left.
pub spec fn counts_forgotten(count: Int, view: View, last_dropped: Time?) -> Bool {
  count
    == if last_dropped is some(time) {
      max(0, min(x_at(time, view) + 1, view.column_count))
    } else {
      0
    }
}

// What's been dropped stays dropped.
pub spec fn has_dropped_no_less(before: Time?, after: Time?) -> Bool {
  if before is some(time) { after is some(later) and time <= later }
}

// These are the true columns of all the points from column first_x to the view's right edge.
pub spec fn are_true_columns(
  columns: [Column],
  first_x: Int,
  view: View,
  history: [Point],
  gap_limit: Int,
) -> Bool {
  is_cut_at(view.column_width, columns)
    and (every column in columns {
      summarizes(column, history, gap_limit)
        and first_x <= x_at(column.first.time, view) < view.column_count
    })
    and every point in history {
      if first_x <= x_at(point.time, view) < view.column_count {
        any column in columns { covers(column, point, view) }
      }
    }
}

// A line between these columns touches the view, and doesn't end in a forgotten column.
pub spec fn is_visible(from_x: Int, to_x: Int, view: View, last_dropped: Time?) -> Bool {
  from_x < view.column_count and to_x >= 0 and not is_forgotten(to_x, view, last_dropped)
}

// An unbroken line comes to the point with this number from an earlier column, and is visible.
pub spec fn is_crossing(
  number: Int,
  view: View,
  history: [Point],
  gap_limit: Int,
  last_dropped: Time?,
) -> Bool {
  if number <= 0 or number >= history.size { return false }
  from_x = x_at(history[number - 1].time, view)
  to_x = x_at(history[number].time, view)
  from_x < to_x
    and not follows_break(number, history, gap_limit)
    and is_visible(from_x, to_x, view, last_dropped)
}

// The segments are those that the columns call for and the one that leaves by the right edge, if
// there is one. No visible line from one column to another is left out.
pub spec fn are_true_segments(
  segments: [Segment],
  columns: [Column],
  view: View,
  history: [Point],
  gap_limit: Int,
  last_dropped: Time?,
) -> Bool {
  is_line(segments, view, history, gap_limit)
    and (every column in columns { has_segments_for(column, segments) })
    and (every segment in segments { is_visible(segment.from_x, segment.to_x, view, last_dropped) })
    and (every segment in segments {
      segment.to_x >= view.column_count
        or any column in columns { calls_for(column, segment.from.number, segment.to.number) }
    })
    and every n in 1..history.size {
      if is_crossing(n, view, history, gap_limit, last_dropped) { joins(segments, n - 1, n) }
    }
}

// The frame has the true columns of all the points that are in its view, but for the forgotten
// columns, and the line through them.
pub spec fn shows(frame: Frame, history: [Point], gap_limit: Int, last_dropped: Time?) -> Bool {
  is_in_order(history)
    and counts_forgotten(frame.forgotten, frame.view, last_dropped)
    and are_true_columns(frame.columns, frame.forgotten, frame.view, history, gap_limit)
    and are_true_segments(
      frame.segments, frame.columns, frame.view, history, gap_limit, last_dropped,
    )
    and runs_left_to_right(frame.segments)
}

// One of the frame's segments touches column x, and ends in a column that's forgotten by now.
pub spec fn has_lost_line(frame: Frame, x: Int, last_dropped: Time?) -> Bool {
  any segment in frame.segments {
    touches(segment, x) and is_forgotten(segment.to_x, frame.view, last_dropped)
  }
}

// The two segments join the same points, and the second is this many columns further right.
pub spec fn is_moved(segment: Segment, moved: Segment, distance: Int) -> Bool {
  identical(moved.from, segment.from)
    and identical(moved.to, segment.to)
    and moved.from_x == segment.from_x + distance
    and moved.to_x == segment.to_x + distance
}

// All that one frame has at x, the other has at other_x.
pub spec fn is_found_in(other: Frame, other_x: Int, frame: Frame, x: Int) -> Bool {
  (every column in frame.columns {
    if x_at(column.first.time, frame.view) == x {
      any same in other.columns {
        identical(same, column) and x_at(same.first.time, other.view) == other_x
      }
    }
  })
    and every segment in frame.segments {
      if touches(segment, x) {
        any moved in other.segments { is_moved(segment, moved, other_x - x) }
      }
    }
}

// Moving the last frame's picture left by `scrolled` puts at x just what this frame has there.
pub spec fn is_unchanged(last: Frame, frame: Frame, x: Int) -> Bool {
  last_x = x + frame.scrolled
  0 <= last_x < last.view.column_count
    and (x < frame.forgotten) == (last_x < last.forgotten)
    and is_found_in(last, last_x, frame, x)
    and is_found_in(frame, x, last, last_x)
}

// The view has the same columns as before, and has moved on by less than its whole count, if at
// all.
pub spec fn overlaps(before: View, view: View) -> Bool {
  view.column_count == before.column_count
    and view.column_width == before.column_width
    and 0 <= view.first_index - before.first_index < view.column_count
}

// Repainting the changed columns turns the last frame's picture into this one's. If any of that
// picture can be kept, then no column is repainted for nothing.
pub spec fn lists_its_changes(frame: Frame, before: Frame?) -> Bool {
  count = frame.view.column_count
  are_positions(frame.changed, count)
    and frame.changed.size <= count
    and if before is some(last) and overlaps(last.view, frame.view) {
      frame.scrolled == frame.view.first_index - last.view.first_index
        and every x in 0..count { frame.changed.has(x) == not is_unchanged(last, frame, x) }
    } else {
      frame.scrolled == 0 and every x in 0..count { frame.changed.has(x) }
    }
}
