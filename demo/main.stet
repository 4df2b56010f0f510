// Plots an hour of a sensor's readings in the terminal, both whole and as its last few minutes. The
// sensor reports every millisecond, has two spikes of one reading each, and goes quiet twice.

import livechart { Chart, Settings, WhenFull }
import ./drawing { Picture, Scale }

const scale = Scale { low: 0.0, high: 100.0 }
const minute = 60_000

// A picture on a fixed scale, with a chart of its own. To share a chart, use drawing.Plot.
type Panel { chart: Chart, picture: Picture = Picture {} }

fn settings_of(when_full: WhenFull, column_width: Int) -> Settings {
  Settings { column_count: 72, column_width, gap_limit: 500, when_full }
}

fn Panel.new(when_full: WhenFull, column_width: Int) -> Panel {
  Panel { chart: Chart.new(settings_of(when_full, column_width)) }
}

fn Panel.repaint(edit self) {
  claim @picture.strips.size == @chart.view().column_count

  // Nothing else takes this chart's frames, so the picture always shows the previous one.
  @picture.paint(@chart.next_frame(), scale, drew_previous: true)
}

fn Panel.print(self, title: Str) {
  Console.print("{title}, at {@chart.view().column_width} ms per column")
  @picture.print()
}

fn reading_at(time: Int) -> F64? {
  if 20 * minute <= time < 26 * minute or 55 * minute <= time < 56 * minute { return none }
  if time == 9 * minute { return 2.0 }
  if time == 58 * minute { return 97.0 }
  50.0 + 22.0 * (F64(time) / 170_000.0).sin() + F64(time % 5)
}

fn main() {
  var panels = [Panel.new(:double_width, 50), Panel.new(:scroll, 8000)]
  for time in 0..60 * minute {
    for edit panel in panels {
      if reading_at(time) is some(value) { panel.chart.add(time, value) }
      if time % 1000 == 999 {
        panel.chart.advance_to(time)
        panel.repaint()
      }
    }
  }

  panels[0].print("The whole hour")
  panels[1].print("The last few minutes")
}
