// Plots an hour of a sensor's readings in the terminal, both whole and as its last few minutes. The
// sensor reports every millisecond, has two spikes of one reading each, and goes quiet twice.

import livechart { Chart, Frame, Settings, WhenFull }

const row_count = 12
const highest_value = 100.0
const minute = 60_000

// The picture is kept from frame to frame, as a canvas would be. Each strip is one column of it.
type Strip = [Bool; row_count]
type Plot { chart: Chart, strips: List<Strip> }

const blank: Strip = [false; row_count]

fn Plot.new(when_full: WhenFull, column_width: Int) -> Plot {
  settings = Settings { column_count: 72, column_width, gap_limit: 500, when_full }
  Plot { chart: Chart.new(settings), strips: List.filled(settings.column_count, blank) }
}

fn Plot.repaint(edit self) {
  claim @strips.size == @chart.view().column_count

  frame = @chart.next_frame()
  @strips.remove_range(0, frame.scrolled)
  @strips.truncate(frame.view.column_count)
  @strips.grow_to(frame.view.column_count, blank)
  for x in frame.changed { @strips[x] = paint_strip(frame, x) }
}

// Fills the rows that each segment passes through on its way across column x.
fn paint_strip(frame: Frame, x: Int) -> Strip {
  var strip = blank
  for segment in frame.segments_at(x) {
    run = F64(segment.to_x - segment.from_x)
    middle = F64(x - segment.from_x)
    rise = segment.to.value - segment.from.value
    (start, end) = if run == 0.0 {
      (0.0, 1.0)
    } else {
      ((middle - 0.5) / run, (middle + 0.5) / run)
    }

    entry_row = row_of(segment.from.value + rise * max(start, 0.0))
    exit_row = row_of(segment.from.value + rise * min(end, 1.0))
    for row in min(entry_row, exit_row)..=max(entry_row, exit_row) { strip[row] = true }
  }

  strip
}

fn row_of(value: F64) -> Int {
  (value / highest_value * F64(row_count)).to_int_clamped(0, row_count - 1)
}

fn Plot.print(self, title: Str) {
  Console.print("{title}, at {@chart.view().column_width} ms per column")
  for row in reverse 0..row_count {
    Console.print("|{@strips.map(strip => if strip[row] { "#" } else { " " }).join("")}|")
  }
}

fn reading_at(time: Int) -> F64? {
  if 20 * minute <= time < 26 * minute or 55 * minute <= time < 56 * minute { return none }
  if time == 9 * minute { return 2.0 }
  if time == 58 * minute { return 97.0 }
  50.0 + 22.0 * (F64(time) / 170_000.0).sin() + F64(time % 5)
}

fn main() {
  var plots = [Plot.new(:double_width, 50), Plot.new(:scroll, 8000)]
  for time in 0..60 * minute {
    for edit plot in plots {
      if reading_at(time) is some(value) { plot.chart.add(time, value) }
      if time % 1000 == 999 {
        plot.chart.advance_to(time)
        plot.repaint()
      }
    }
  }

  plots[0].print("The whole hour")
  plots[1].print("The last few minutes")
}
