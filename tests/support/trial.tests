import livechart { Chart, Frame, Settings }
import ./inputs { Look, Step, WideSetup }
import ./model { Model, ModelWindow }

// A chart and a model that are given the same steps. time is that of the newest point, and the
// clock may be behind it or ahead of it.
pub data Trial { chart: Chart, model: Model, time: Int, stride: Int }

pub fn Trial.new(settings: Settings, head_start: Int, stride: Int = 1) -> Trial {
  Trial { chart: Chart.new(settings), model: Model { settings }, time: -head_start, stride }
}

pub fn Trial.wide(setup: WideSetup) -> Trial {
  Trial.new(setup.settings(), setup.small.head_start, setup.stride())
}

pub fn Trial.take_step(edit self, step: Step) {
  (pause, level) = match step {
    :soon(pause, level) => (Int(pause), level)
    :later(pause, level) => (pause * @stride, level)
    :clock(offset) => {
      clock_time = @time + (offset - 10) * @stride
      @chart.advance_to(clock_time)
      @model.clock_times.push(clock_time)
      return
    }
    :revise(level) => {
      if @model.revise(@time, F64(level)) {
        @chart.revise(@time, F64(level))
      } else {
        expect @chart.revise(@time, F64(level)) fails :no_point
      }

      return
    }
  }

  if @model.is_jump(@time + pause) {
    expect @chart.add(@time + pause, F64(level)) fails :time_jump
    return
  }

  @time += pause
  @chart.add(@time, F64(level))
  @model.add(@time, F64(level))
}

pub fn Trial.take_look(edit self, look: Look) {
  settings = @model.settings
  var window = @model.window
    else ModelWindow { column_count: settings.column_count, least_width: 1, end_time: none }
  match look {
    :stay => return
    :resize(columns, width) => {
      window.column_count = 2 + columns * settings.column_count
      window.least_width = 1 + width * width
    }
    :pause(offset) => window.end_time = @time + (offset / 2 - 10) * @stride
    :pan(distance) =>
      window.end_time = (window.end_time else @time) + (distance - 1) * window.least_width
    :go_live => window.end_time = none
    :look_away => {
      @chart.remove_window()
      @model.window = none
      return
    }
  }

  @chart.set_window(window.column_count, window.least_width, window.end_time)
  @model.window = window
}

// Takes the steps, and compares the chart's frame with the model after each.
pub fn Trial.expect_agreement(edit self, steps: [Step]) {
  for step in steps {
    @take_step(step)
    @model.expect_frame(@chart.next_frame())
  }
}
