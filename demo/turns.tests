// Generates what happens to a chart between one drawing and the next.

import livechart { Chart }
import ./drawing { Window }

// These are small, so that points often tie, share a column and land on its edges.
pub type Few = Int where 0 <= it <= 3
pub type Pause = Int where 0 <= it <= 40
pub type Level = Int where -3 <= it <= 3
pub type Step = soon(Few, Level) | later(Pause, Level) | clock(Pause) | revise(Level)

// A change of window. Most keep its size, so that most frames offer to reuse the last picture.
pub type Look = stay | resize(Pause, Few) | pause(Pause) | pan(Few) | go_live | look_away

pub data Turn { look: Look, steps: List<Step> }

// Turns steps into calls. A tick is the time that one of the chart's columns covers at first, and a
// point's value is base + unit * level.
pub data Sensor { tick: Int, base: F64 = 0.0, unit: F64 = 1.0, time: Int = 0 }

pub fn Sensor.take_steps(edit self, steps: [Step], edit chart: Chart) {
  for step in steps.first_items(4) {
    match step {
      :soon(pause, level) => @add(pause * @tick / 2, level, edit chart)
      :later(pause, level) => @add(pause * @tick / 2, level, edit chart)
      :clock(offset) => chart.advance_to(@time + (offset / 2 - 5) * @tick)
      :revise(level) => chart.revise(@time, @value_of(level)) catch :no_point {}
    }
  }
}

fn Sensor.add(edit self, pause: Int, level: Level, edit chart: Chart) {
  @time += pause
  chart.add(@time, @value_of(level))
}

fn Sensor.value_of(self, level: Level) -> F64 { @base + @unit * F64(level) }

pub fn Sensor.window_after(self, look: Look, before: Window?) -> Window? {
  var window = before else Window { column_count: 6, least_width: @tick }
  match look {
    :stay => return before
    :resize(columns, width) => {
      window.column_count = 2 + columns
      window.least_width = 1 + width * width * @tick / 2
    }
    :pause(offset) => window.end_time = @time + (offset / 2 - 15) * @tick
    :pan(distance) =>
      window.end_time = (window.end_time else @time) + (distance - 1) * window.least_width
    :go_live => window.end_time = none
    :look_away => return none
  }

  window
}

pub fn look_through(window: Window?, edit chart: Chart) {
  if window is some(shown) {
    chart.set_window(shown.column_count, shown.least_width, shown.end_time)
  } else {
    chart.remove_window()
  }
}
