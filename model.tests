// A slow, plain chart to compare the real one with. It keeps every point, works each answer out
// from the start, and calls none of the package's code.

import ./livechart { Column, Point, Segment, Settings, View }

pub data Model { settings: Settings, points: List<Point> = [], clock_times: List<Int> = [] }

pub fn Model.add(edit self, time: Int, value: F64) {
  @points.push(Point { number: @points.size, time, value })
}

pub fn Model.is_jump(self, time: Int) -> Bool {
  @latest_time() is some(latest) and time - latest > @settings.jump_limit
}

pub fn Model.view(self) -> View {
  now = @latest_time() else 0
  column_count = @settings.column_count
  var column_width = @settings.column_width
  if @settings.when_full is :scroll {
    first_index = now.floor_div(column_width) - column_count + 1
    return View { first_index, column_count, column_width }
  }

  start = @points.first()?.time else now
  while now.floor_div(column_width) - start.floor_div(column_width) >= column_count {
    column_width *= 2
  }

  View { first_index: start.floor_div(column_width), column_count, column_width }
}

pub fn Model.columns(self) -> List<Column> {
  view = @view()
  var columns = List<Column>()
  for x in 0..view.column_count {
    inside = @points.filter(point => x_in(view, point) == x)
    first = inside.first() else continue
    lowest_first = inside.sorted_by(point => point.value)
    highest_first = inside.sorted_by(point => -point.value)
    columns.push(Column {
      first,
      last: inside[inside.size - 1],
      low: lowest_first[0],
      high: highest_first[0],
      lead_in: if @follows_break(first) { none } else { @points.get(first.number - 1) },
      breaks: inside.count(point => @follows_break(point)),
    })
  }

  columns
}

pub fn Model.segments(self) -> List<Segment> {
  view = @view()
  columns = @columns()
  is_kept = @points.map(point => columns.any(c => [c.first, c.last, c.low, c.high].has(point)))
  var segments = List<Segment>()
  for to in @points.filter(point => is_kept[point.number]) {
    to_x = x_in(view, to)
    neighbors = @points.filter(point => is_kept[point.number] and x_in(view, point) == to_x)
    from = if neighbors.last_where(point => point.number < to.number) is some(earlier) {
      earlier
    } else if to.number > 0 and not @follows_break(to) {
      @points[to.number - 1]
    } else if neighbors.size == 1 {
      to
    } else {
      continue
    }

    segments.push(Segment { from, to, from_x: x_in(view, from), to_x })
  }

  segments
}

pub fn Model.value_range(self) -> (F64, F64)? {
  view = @view()
  values = @points.filter(point => x_in(view, point) >= 0).map(point => F64(point.value))
  (try values.min(), try values.max())
}

fn Model.latest_time(self) -> Int? { (@clock_times + @points.map(point => Int(point.time))).max() }

fn Model.follows_break(self, point: Point) -> Bool {
  point.number > 0 and point.time - @points[point.number - 1].time > @settings.gap_limit
}

fn x_in(view: View, point: Point) -> Int {
  point.time.floor_div(view.column_width) - view.first_index
}
