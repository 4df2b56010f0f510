part of livechart

import ../rules { breaks_ignore_values, covers, index_at, joins, summarizes }
import ./columns { fills_slot }
import ./snapshots { Snapshot, columns_fill_their_slots, is_true, snapshot }
import ./widths { doubling_keeps_a_fit, doublings_nest }

// Revising moves nothing in time. It leaves a chart timed like one that wasn't revised, each later
// call keeps the two that way, and such charts differ in nothing that depends on time.

// The charts have the same settings, clock and window, and their points have the same times.
spec fn are_timed_alike(a: Chart, b: Chart) -> Bool {
  a.settings == b.settings
    and a.now == b.now
    and a.window == b.window
    and a.history().size == b.history().size
    and every n in 0..a.history().size { a.history()[n].time == b.history()[n].time }
}

fn revising_keeps_the_timing(edit revised: Chart, other: Chart, time: Int, value: F64) {
  proved require are_timed_alike(revised, other)
  claim are_timed_alike(revised, other)

  revised.revise(time, value) catch _ {}
}

fn calls_ignore_revisions(edit a: Chart, edit b: Chart, call: Call) -> Bool {
  proved require are_timed_alike(a, b)
  claim result and are_timed_alike(a, b)

  a.answer(call) == b.answer(call)
}

fn frames_ignore_revisions(edit a: Chart, edit b: Chart) -> ProofOnly<Bool> {
  proved require are_timed_alike(a, b)
  claim result and are_timed_alike(a, b)

  proof timing_decides_the_view(a, b)
  frame = a.next_frame()
  other = b.next_frame()
  proof timing_decides_the_breaks(snapshot(frame, a.series), snapshot(other, b.series))
  proof timing_decides_the_breaks(snapshot(other, b.series), snapshot(frame, a.series))
  proof_only(
    frame.view == other.view
      and frame.forgotten == other.forgotten
      and has_breaks_of(frame, other)
      and has_breaks_of(other, frame),
  )
}

// Each of the frame's columns is in the other, with the same run of points and count of breaks, and
// so is each of its lines from one column to another.
spec fn has_breaks_of(other: Frame, frame: Frame) -> Bool {
  (every column in frame.columns {
    any same in other.columns { is_same_run(same, column) }
  })
    and every segment in frame.segments {
      segment.from_x == segment.to_x
        or joins(other.segments, segment.from.number, segment.to.number)
    }
}

spec fn is_same_run(a: Column, b: Column) -> Bool {
  a.first.time == b.first.time
    and a.first.number == b.first.number
    and a.last.number == b.last.number
    and a.lead_in?.number == b.lead_in?.number
    and a.breaks == b.breaks
}

proof fn timing_decides_the_view(a: Chart, b: Chart) {
  require are_timed_alike(a, b)
  claim a.view() == b.view() and a.series.last_dropped() == b.series.last_dropped()

  neither_is_wider(a, b)
  neither_is_wider(b, a)
  prove a.series.width == b.series.width
  prove left_edge(a.series, a.settings, a.now else 0)
    == left_edge(b.series, b.settings, b.now else 0)
  prove a.series.dropped_count() == b.series.dropped_count()
}

// If b were wider, it would have doubled from a width at which the points fit.
proof fn neither_is_wider(a: Chart, b: Chart) {
  require are_timed_alike(a, b)
  claim b.series.width <= a.series.width

  (first_width, narrow, wide) = (a.settings.column_width, a.series.width, b.series.width)
  if wide <= narrow { return }
  doublings_nest(first_width, narrow, wide)
  start = b.history().first() else return
  doubling_keeps_a_fit(start.time, a.now else 0, narrow, wide / 2, a.settings.column_count)
}

proof fn timing_decides_the_breaks(shot: Snapshot, other: Snapshot) {
  require is_true(shot), is_true(other), shot.frame.view == other.frame.view
  require shot.gap_limit == other.gap_limit, shot.last_dropped == other.last_dropped
  require shot.history.size == other.history.size
  require every n in 0..shot.history.size { shot.history[n].time == other.history[n].time }
  claim has_breaks_of(other.frame, shot.frame)

  columns_fill_their_slots(shot)
  columns_fill_their_slots(other)
  prove every column in shot.frame.columns {
    any same in other.frame.columns { is_same_run(same, column) }
  } by {
    prove any same in other.frame.columns {
      covers(same, other.history[column.first.number], other.frame.view)
    }

    prove every same in other.frame.columns {
      if covers(same, other.history[column.first.number], other.frame.view) {
        is_same_run(same, column)
      }
    } by {
      timing_decides_a_slot(
        column, shot.history, same, other.history, shot.frame.view.column_width, shot.gap_limit,
      )
    }
  }
}

proof fn timing_decides_a_slot(
  column: Column,
  history: [Point],
  same: Column,
  other: [Point],
  width: Int,
  gap_limit: Int,
) {
  require summarizes(column, history, gap_limit), fills_slot(column, history, width)
  require summarizes(same, other, gap_limit), fills_slot(same, other, width)
  require history.size == other.size,
    every n in 0..history.size { history[n].time == other[n].time }
  require index_at(column.first.time, width) == index_at(same.first.time, width)
  claim is_same_run(same, column)

  // Both columns hold the points of one slot, and a break depends only on two points' times.
  breaks_ignore_values(history.size, history, other, gap_limit)
}
