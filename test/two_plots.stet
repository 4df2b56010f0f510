// Draws a live plot and a paused one of one chart in the README's way, at a real size and at the
// most columns, and compares each picture with one that's drawn afresh.

import livechart { Chart, Settings }
import ../demo/drawing { Plot, Source, Window }

data StalePicture { time: Int }

fn draw_and_compare(edit plot: Plot, edit source: Source, time: Int) {
  var fresh = Plot { window: plot.window }, spare = copy source
  fresh.draw(edit spare)
  plot.draw(edit source)
  if plot.picture != fresh.picture { fail StalePicture { time } }
}

fn run(column_count: Int, frame_count: Int) {
  settings = Settings { column_count, column_width: 4, gap_limit: 10, when_full: :scroll }
  var source = Source { chart: Chart.new(settings) }
  start = 4 * column_count
  var paused = Plot { window: Window { column_count, least_width: 4, end_time: start - 1 } }
  var live = Plot { window: Window { column_count, least_width: 4 } }
  for time in 0..start + 3 * frame_count {
    source.chart.add(time, F64(time * time % 101))
    if time < start or time % 3 != 0 { continue }

    // The live plot is drawn more often, so it sometimes has the chart's previous frame.
    if time % 9 != 0 { draw_and_compare(edit paused, edit source, time) }
    draw_and_compare(edit live, edit source, time)
  }
}

fn main() {
  run(800, 600)
  run(65_536, 12)
}
