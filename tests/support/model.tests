// A slow, plain chart to compare the real one with. It keeps every point, works each answer out
// from the start, and calls none of the package's code.

import livechart { Column, Frame, Point, Segment, Settings, View }

pub data ModelWindow { column_count: Int, least_width: Int, end_time: Int? }

pub data Model {
  settings: Settings,
  points: List<Point> = [],
  clock_times: List<Int> = [],
  window: ModelWindow? = none,
}

pub fn Model.add(edit self, time: Int, value: F64) {
  @points.push(Point { number: @points.size, time, value })
}

// Returns false if there's no newest point with this time.
pub fn Model.revise(edit self, time: Int, value: F64) -> Bool {
  if @points.last()?.time != time { return false }
  @points.pop()
  @add(time, value)
  true
}

pub fn Model.is_jump(self, time: Int) -> Bool {
  @latest_time() is some(latest) and time - latest > @settings.jump_limit
}

pub fn Model.view(self) -> View {
  own = @own_view()
  window = @window else return own
  width = window.least_width.ceil_div(own.column_width) * own.column_width
  if window.end_time is some(end) { return view_ending_at(end, window.column_count, width) }
  @live_view(window.column_count, width)
}

pub fn Model.forgotten(self) -> Int { min(@first_known_x(), @view().column_count) }

pub fn Model.columns(self) -> List<Column> {
  view = @view()
  var columns = List<Column>()
  for x in @forgotten()..view.column_count {
    if @column_at(x, view) is some(column) { columns.push(column) }
  }

  columns
}

pub fn Model.segments(self) -> List<Segment> {
  view = @view()
  known = @first_known_x()
  is_kept = @points.map(point => {
    x = x_in(view, point)
    x >= known and @column_at(x, view) is some(c) and [c.first, c.last, c.low, c.high].has(point)
  })

  var segments = List<Segment>()
  for to in @points.filter(point => is_kept[point.number]) {
    to_x = x_in(view, to)
    neighbors = @points.filter(point => is_kept[point.number] and x_in(view, point) == to_x)
    from = if neighbors.last_where(point => point.number < to.number) is some(earlier) {
      earlier
    } else if to.number > 0 and not @follows_break(to) {
      @points[to.number - 1]
    } else if neighbors.size == 1 {
      to
    } else {
      continue
    }

    segments.push(Segment { from, to, from_x: x_in(view, from), to_x })
  }

  segments.filter(segment => segment.from_x < view.column_count)
}

pub fn Model.value_range(self) -> (F64, F64)? {
  view = @view()
  forgotten = @forgotten()
  shown = @points.filter(point => forgotten <= x_in(view, point) < view.column_count)
  values = shown.map(point => F64(point.value))
  (try values.min(), try values.max())
}

pub fn Model.expect_frame(self, frame: Frame) {
  expect frame.view == @view()
  expect frame.forgotten == @forgotten()
  expect frame.columns == @columns()
  expect frame.segments == @segments()
  expect frame.value_range() == @value_range()
}

fn Model.own_view(self) -> View { @live_view(@settings.column_count, @settings.column_width) }

fn Model.live_view(self, column_count: Int, first_width: Int) -> View {
  now = @latest_time() else 0
  if @settings.when_full is :scroll { return view_ending_at(now, column_count, first_width) }

  start = @points.first()?.time else now
  var column_width = first_width
  while now.floor_div(column_width) - start.floor_div(column_width) >= column_count {
    column_width *= 2
  }

  View { first_index: start.floor_div(column_width), column_count, column_width }
}

// Returns the first x from 0 that has no forgotten point in it or to its right. It may be beyond
// the view.
fn Model.first_known_x(self) -> Int {
  (own, view) = (@own_view(), @view())
  var known = 0
  for point in @points {
    if x_in(own, point) < 0 { known = max(known, x_in(view, point) + 1) }
  }

  known
}

fn Model.column_at(self, x: Int, view: View) -> Column? {
  inside = @points.filter(point => x_in(view, point) == x)
  first = try inside.first()
  lowest_first = inside.sorted_by(point => point.value)
  highest_first = inside.sorted_by(point => -point.value)
  Column {
    first,
    last: inside[inside.size - 1],
    low: lowest_first[0],
    high: highest_first[0],
    lead_in: if @follows_break(first) { none } else { @points.get(first.number - 1) },
    breaks: inside.count(point => @follows_break(point)),
  }
}

fn Model.latest_time(self) -> Int? { (@clock_times + @points.map(point => Int(point.time))).max() }

fn Model.follows_break(self, point: Point) -> Bool {
  point.number > 0 and point.time - @points[point.number - 1].time > @settings.gap_limit
}

fn view_ending_at(time: Int, column_count: Int, column_width: Int) -> View {
  View { first_index: time.floor_div(column_width) - column_count + 1, column_count, column_width }
}

fn x_in(view: View, point: Point) -> Int {
  point.time.floor_div(view.column_width) - view.first_index
}
