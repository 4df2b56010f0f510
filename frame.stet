// Turns a chart's columns into what the caller draws.

part proofs/frame

import ./column { Column, Point, Time }
import ./rules {
  calls_for, counts_forgotten, draws, ends_at, has_segments_for, is_cut_at, is_line,
  runs_left_to_right, shows, summarizes, touches, traces, x_at,
}
import ./series { Series }
import ./view { View }

// A straight line between two points, which are in the columns from_x and to_x. from_x is negative
// if the line comes in from beyond the left edge, and to_x is the column count or more if it leaves
// by a window's right edge. A point that no line leads to, and that's alone in its column, gets a
// segment from itself to itself, so that it still shows. Draw any segment whose ends land on one
// pixel as a dot.
pub data Segment { from: Point, to: Point, from_x: Int, to_x: Int }

pub data Frame {
  view: View,

  // The columns in view that have points and aren't forgotten, from left to right.
  columns: List<Column>,

  // The whole picture, in time order.
  segments: List<Segment>,

  // To update the last frame's picture, move it left by this many columns, and then repaint those
  // in changed. It's 0 if none of that picture can be kept. Both fields serve only the plot that
  // drew the chart's previous frame, and any other plot has to repaint in full.
  scrolled: Int,

  // The columns, from left to right, that have come into view or become forgotten, or whose points
  // or lines differ. That's all of them if none of the last picture can be kept.
  changed: List<Int>,

  // How many columns, from the left, are forgotten, because a point that has scrolled off the chart
  // falls in them or to their right. It's 0 with no window.
  forgotten: Size = 0,
}

// Returns what a view shows. It leaves scrolled and changed for mark_changes to fill in.
pub fn build_frame(view: View, series: Series) -> Frame {
  proved require view.column_width % series.width == 0

  claim result.view == view
    and shows(result, series.history, series.gap_limit, series.last_dropped())
  claim every column in result.columns { draws(result.segments, column) }
  claim result.columns.size <= series.column_count()
    and result.segments.size <= 4 * series.column_count()

  forgotten = forgotten_count(view, series)
  (columns, beyond) = series.columns_in(view, forgotten)
  var segments = segments_of(columns, view, series)
  spec inner = segments
  line_out = line_out_of(view, series, beyond)
  if line_out is some(line) { segments.push(line) }
  proof segments_are_true(
    segments,
    inner,
    line_out,
    columns,
    forgotten,
    view,
    series.history,
    series.gap_limit,
    series.last_dropped(),
  )

  Frame { view, columns, segments, scrolled: 0, changed: [], forgotten }
}

// Returns the segments that start in, end in or cross a column, which are all that it takes to
// repaint it.
pub fn Frame.segments_at(self, x: Int) -> [Segment] {
  // That condition holds for every frame that a chart returns.
  claim if runs_left_to_right(@segments) {
    identical(result, @segments.filter(segment => touches(segment, x)))
  }

  rest = @segments[@segments.partition_point(segment => segment.to_x < x)..]
  rest[..rest.partition_point(segment => segment.from_x <= x)]
}

// Returns the lowest and the highest value in view, for scaling the vertical axis. If there are
// none or they're equal, scale to the values at the ends of the segments.
pub fn Frame.value_range(self) -> (F64, F64)? {
  claim (result is none) == (@columns.size == 0)

  // No spike is cut off, and there's no room to spare.
  claim if result is some((low, high)) {
    (every column in @columns { low <= column.low.value and column.high.value <= high })
      and (any column in @columns { column.low.value == low })
      and any column in @columns { column.high.value == high }
  }

  lowest = try @columns.min_by(column => column.low.value)
  highest = try @columns.max_by(column => column.high.value)
  (lowest.low.value, highest.high.value)
}

fn forgotten_count(view: View, series: Series) -> Size {
  claim counts_forgotten(result, view, series.last_dropped())

  time = series.last_dropped() else return 0
  (view.x(time) + 1).clamp(0, view.column_count)
}

fn segments_of(columns: [Column], view: View, series: Series) -> List<Segment> {
  proved require every column in columns { summarizes(column, series.history, series.gap_limit) }
  proved require is_cut_at(view.column_width, columns)

  claim is_line(result, view, series.history, series.gap_limit)
  claim every column in columns { draws(result, column) }
  claim traces(result, columns) and runs_left_to_right(result)
  claim result.size <= 4 * columns.size
  claim if columns.last() is some(last) { ends_at(result, last.last) }

  var segments = List<Segment>()
  for at, column in columns {
    invariant if at == 0 { segments.size == 0 } else { ends_at(segments, columns[at - 1].last) }

    segments.extend(column_segments(column, view, series))
  }

  segments
}

// A column's own points are joined even across a break. Such a line stays inside the column, and
// without it a spike could shrink to a dot.
fn column_segments(column: Column, view: View, series: Series) -> List<Segment> {
  proved require summarizes(column, series.history, series.gap_limit)
  proved require x_at(column.first.time, view) == x_at(column.last.time, view)

  claim is_line(result, view, series.history, series.gap_limit)
  claim draws(result, column) and ends_at(result, column.last)
  claim identical(result[0].from, column.lead_in else column.first)
  claim has_segments_for(column, result) and result.size <= 4
  claim every segment in result { calls_for(column, segment.from.number, segment.to.number) }

  var segments = List<Segment>()
  segments.reserve(4)
  x = view.x(column.first.time)
  points = column.points()
  if column.lead_in is some(from) {
    segments.push(Segment { from, to: column.first, from_x: view.x(from.time), to_x: x })
  } else if points.size == 1 {
    segments.push(Segment { from: column.first, to: column.first, from_x: x, to_x: x })
  }

  for at in 1..points.size {
    segments.push(Segment { from: points[at - 1], to: points[at], from_x: x, to_x: x })
  }

  segments
}

// Returns the line that leaves by the right edge, given the first run of points beyond that edge.
fn line_out_of(view: View, series: Series, beyond: Column?) -> Segment? {
  proved require series.is_first_beyond(beyond, view)

  claim is_line_out(result, view, series.history, series.gap_limit, series.last_dropped())

  next = try beyond
  from = try next.lead_in
  from_x = view.x(from.time)
  if from_x >= view.column_count { return none }
  Segment { from, to: next.first, from_x, to_x: view.x(next.first.time) }
}
