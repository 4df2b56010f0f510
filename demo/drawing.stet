import livechart { Chart, Frame }

pub const row_count = 12

// A chart for any number of plots. Count every frame that's taken from it, as draw does.
pub data Source { chart: Chart, frame_count: Int = 0 }

pub data Window { column_count: Int, least_width: Int, end_time: Int? = none }

// A plot stays with one source. last_frame is the number of the frame that its picture shows.
pub data Plot { window: Window? = none, picture: Picture = Picture {}, last_frame: Int? = none }

pub fn Plot.draw(edit self, edit source: Source) {
  if @window is some(window) {
    source.chart.set_window(window.column_count, window.least_width, window.end_time)
  } else {
    source.chart.remove_window()
  }

  frame = source.chart.next_frame()
  @picture.paint(frame, scale_of(frame), drew_previous: @last_frame == source.frame_count)
  source.frame_count += 1
  @last_frame = source.frame_count
}

// The values at the bottom and the top of a picture.
pub data Scale { low: F64, high: F64 }

fn scale_of(frame: Frame) -> Scale {
  if frame.value_range() is some((low, high)) and low < high { return Scale { low, high } }

  // With no segments there's no line to draw, so any scale will do.
  ends = frame.segments.flat_map(line => [F64(line.from.value), F64(line.to.value)])
  Scale { low: ends.min() else 0.0, high: ends.max() else 0.0 }
}

// A picture is kept from frame to frame, as a canvas would be. Each strip is one column of its
// pixels, from the bottom up.
pub type Strip = [Bool; row_count]
pub data Picture { strips: List<Strip> = [], scale: Scale? = none }

const blank: Strip = [false; row_count]

// What has scrolled and changed serves only the picture that shows the chart's previous frame.
pub fn Picture.paint(edit self, frame: Frame, scale: Scale, drew_previous: Bool) {
  claim @strips.size == frame.view.column_count

  count = frame.view.column_count
  if drew_previous and @scale == scale {
    @strips.remove_range(0, frame.scrolled)
    @strips.truncate(count)
    @strips.grow_to(count, blank)
    for x in frame.changed { @strips[x] = paint_strip(frame, x, scale) }
  } else {
    @strips = List.filled_by(count, x => paint_strip(frame, x, scale))
  }

  @scale = scale
}

// Fills the rows that each segment passes through on its way across column x.
fn paint_strip(frame: Frame, x: Int, scale: Scale) -> Strip {
  var strip = blank
  for segment in frame.segments_at(x) {
    run = F64(segment.to_x - segment.from_x)
    middle = F64(x - segment.from_x)
    rise = segment.to.value - segment.from.value
    (start, end) = if run == 0.0 {
      (0.0, 1.0)
    } else {
      ((middle - 0.5) / run, (middle + 0.5) / run)
    }

    entry = segment.from.value + rise * max(start, 0.0)
    exit = segment.from.value + rise * min(end, 1.0)
    (low, high) = (min(entry, exit), max(entry, exit))

    // A line is clipped, but its end stays at the edge, so that a fixed scale can't hide a spike.
    if x < segment.to_x and (high < scale.low or low > scale.high) { continue }
    for row in scale.row_of(low)..=scale.row_of(high) { strip[row] = true }
  }

  strip
}

fn Scale.row_of(self, value: F64) -> Int {
  if @low == @high { return row_count / 2 }
  ((value - @low) / (@high - @low) * F64(row_count)).to_int_clamped(0, row_count - 1)
}

pub fn Picture.print(self) {
  for row in reverse 0..row_count {
    Console.print("|{@strips.map(strip => if strip[row] { "#" } else { " " }).join("")}|")
  }
}
