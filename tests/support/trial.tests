import livechart { Chart, Settings, no_jump_limit }
import ./inputs { Level, Look, Pause, Setup, Step }
import ./model { Model, ModelWindow }

// Turns generated steps and looks into calls, which it makes on both a chart and a model of it.
pub data Trial {
  model: Model,

  // The time of the newest point. The clock may be behind it or ahead of it.
  time: Int = 0,

  // Short pauses and least widths are counted in ticks, and all other times in strides.
  tick: Int = 1,
  stride: Int = 1,

  // A point's value is base + unit * level.
  base: F64 = 0.0,
  unit: F64 = 1.0,
}

pub fn Trial.small(setup: Setup, jump_limit: Pause? = none) -> Trial {
  settings = Settings { ..setup.settings(), jump_limit: jump_limit else no_jump_limit }
  Trial { model: Model { settings }, time: -setup.head_start }
}

// Gives the setup another column count, and a gap limit that's counted in strides.
pub fn Trial.scaled(setup: Setup, column_count: Int, tick: Int, stride: Int) -> Trial {
  settings = Settings { ..setup.settings(), column_count, gap_limit: setup.gap_limit * stride }
  Trial { model: Model { settings }, time: -setup.head_start, tick, stride }
}

// Its stride is such that the longest pause still crosses the whole chart.
pub fn Trial.wide(setup: Setup, column_count: Int) -> Trial {
  Trial.scaled(setup, column_count, 1, 1 + column_count * setup.settings().column_width / 30)
}

pub fn Trial.new_chart(self) -> Chart { Chart.new(@model.settings) }

pub fn Trial.take_steps(edit self, steps: [Step], edit chart: Chart) {
  for step in steps {
    match step {
      :soon(pause, level) => @add(@time + pause * @tick, @value_of(level), edit chart)
      :later(pause, level) => @add(@time + pause * @stride, @value_of(level), edit chart)
      :clock(offset) => @advance_to(@time + offset * @stride, edit chart)
      :revise(level) => @revise(@value_of(level), edit chart)
    }
  }
}

pub fn Trial.take_look(edit self, look: Look, edit chart: Chart) {
  if look is :stay { return }
  @model.window = @window_after(look, @model.window)
  look_through(@model.window, edit chart)
}

pub fn Trial.window_after(self, look: Look, before: ModelWindow?) -> ModelWindow? {
  (column_count, least_width) = (@model.settings.column_count, @model.settings.column_width)
  var window = before else ModelWindow { column_count, least_width, end_time: none }
  match look {
    :stay => return before
    :resize(extra, ticks) => {
      window.least_width = 1 + ticks * @tick
      window.column_count = match extra {
        :columns(count) => 2 + count
        :whole_charts(count) => 2 + count * column_count
      }
    }
    :pause(offset) => window.end_time = @time - offset * @stride
    :pan(distance) =>
      window.end_time = (window.end_time else @time) + (distance - 1) * window.least_width
    :go_live => window.end_time = none
    :look_away => return none
  }

  window
}

pub fn look_through(window: ModelWindow?, edit chart: Chart) {
  if window is some(shown) {
    chart.set_window(shown.column_count, shown.least_width, shown.end_time)
  } else {
    chart.remove_window()
  }
}

// Takes the steps on a new chart, and compares its frame with the model after each.
pub fn expect_agreement(take trial: Trial, steps: [Step]) {
  var chart = trial.new_chart()
  for step in steps {
    trial.take_steps([step], edit chart)
    trial.model.expect_frame(chart.next_frame())
  }
}

fn Trial.value_of(self, level: Level) -> F64 { @base + @unit * F64(level) }

fn Trial.add(edit self, time: Int, value: F64, edit chart: Chart) {
  if @model.is_jump(time) {
    expect chart.add(time, value) fails :time_jump
    return
  }

  @time = time
  chart.add(time, value)
  @model.add(time, value)
}

fn Trial.advance_to(edit self, time: Int, edit chart: Chart) {
  chart.advance_to(time)
  @model.clock_times.push(time)
}

fn Trial.revise(edit self, value: F64, edit chart: Chart) {
  if @model.revise(@time, value) {
    chart.revise(@time, value)
  } else {
    expect chart.revise(@time, value) fails :no_point
  }
}
