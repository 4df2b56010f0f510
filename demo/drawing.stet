// Draws a chart's frames as the five steps in the README say, in pictures of text. To use it in a
// program of your own, copy it and change this import to the name that you gave the package.

import livechart { Chart, Frame }

pub const row_count = 12

// A chart for any number of plots. Count every frame that's taken from it, as draw does.
pub data Source { chart: Chart, frame_count: Int = 0 }

pub data Window { column_count: Int, least_width: Int, end_time: Int? = none }

// A plot stays with one source. last_frame is the number of the frame that its picture shows.
pub data Plot { window: Window? = none, picture: Picture = Picture {}, last_frame: Int? = none }

pub fn Plot.draw(edit self, edit source: Source) {
  if @window is some(window) {
    source.chart.set_window(window.column_count, window.least_width, window.end_time)
  } else {
    source.chart.remove_window()
  }

  frame = source.chart.next_frame()
  @picture.paint(frame, scale_of(frame), drew_previous: @last_frame == source.frame_count)
  source.frame_count += 1
  @last_frame = source.frame_count
}

// The values at the bottom and the top of a picture.
pub data Scale { low: F64, high: F64 }

fn scale_of(frame: Frame) -> Scale {
  if frame.value_range() is some((low, high)) and low < high { return Scale { low, high } }

  // With no segments there's no line to draw, so any scale will do.
  ends = frame.segments.flat_map(line => [F64(line.from.value), F64(line.to.value)])
  Scale { low: ends.min() else 0.0, high: ends.max() else 0.0 }
}

// A picture is kept from frame to frame, as a canvas would be. Each strip is one column of its
// pixels, from the bottom up.
pub type Strip = [Bool; row_count]
pub data Picture { strips: List<Strip> = [], scale: Scale? = none, forgotten: Int = 0 }

const blank: Strip = [false; row_count]

// What has scrolled and changed serves only the picture that shows the chart's previous frame.
pub fn Picture.paint(edit self, frame: Frame, scale: Scale, drew_previous: Bool) {
  claim @strips.size == frame.view.column_count

  count = frame.view.column_count
  if drew_previous and @scale == scale {
    @strips.remove_range(0, frame.scrolled)
    @strips.truncate(count)
    @strips.grow_to(count, blank)
    for x in frame.changed { @strips[x] = paint_strip(frame, x, scale) }
  } else {
    @strips = List.filled_by(count, x => paint_strip(frame, x, scale))
  }

  @scale = scale
  @forgotten = frame.forgotten
}

// Fills the rows that each segment passes through on its way across column x. Both ends count, so a
// segment whose ends land on one pixel is a dot.
fn paint_strip(frame: Frame, x: Int, scale: Scale) -> Strip {
  var strip = blank
  for line in frame.segments_at(x) {
    (from, to) = (scale.height_of(line.from.value), scale.height_of(line.to.value))
    (run, middle) = (F64(line.to_x - line.from_x), F64(x - line.from_x))
    entry = if x == line.from_x { from } else { from + (to - from) * ((middle - 0.5) / run) }
    exit = if x == line.to_x { to } else { from + (to - from) * ((middle + 0.5) / run) }
    (low, high) = (min(entry, exit), max(entry, exit))

    // A line is clipped, but in its last column it stays at the edge, so that a fixed scale can't
    // hide a spike. Sparing that end is enough: if the line starts at a point in view, then another
    // segment or a dot ends at that point, and has painted it.
    if x < line.to_x and (high < 0.0 or low > 1.0) { continue }
    for row in row_of(low)..=row_of(high) { strip[row] = true }
  }

  strip
}

// Returns 0 at the bottom and 1 at the top. The halving and the clamp keep any value's height, and
// the difference between two heights, from overflowing.
fn Scale.height_of(self, value: F64) -> F64 {
  if @low == @high { return 0.5 }
  k = if (max(value, @high) - min(value, @low)).is_finite() { 1.0 } else { 0.5 }
  ((k * value - k * @low) / (k * @high - k * @low)).clamp(-1e300, 1e300)
}

fn row_of(height: F64) -> Int { (height * F64(row_count)).to_int_clamped(0, row_count - 1) }

// Forgotten columns are shaded, to tell them from a silence.
pub fn Picture.print(self) {
  for row in reverse 0..row_count {
    pixels = List.filled_by(@strips.size, x => {
      if @strips[x][row] { "#" } else if x < @forgotten { "." } else { " " }
    })

    Console.print("|{pixels.join("")}|")
  }
}
