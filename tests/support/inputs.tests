// What the generated tests are given.

import livechart { Settings, WhenFull }

// These are small, so that points often tie, share a column and land on its edges.
pub type Few = Int where 0 <= it <= 3

pub type Pause = Int where 0 <= it <= 40

pub type Step = soon(Few, Few) | later(Pause, Few) | clock(Pause) | revise(Few)

// A change of window. All but resize keep its size, so that most frames can reuse the last picture.
pub type Look = stay | resize(Few, Few) | pause(Pause) | pan(Few) | go_live | look_away

// What happens between two frames.
pub data Turn { look: Look, steps: List<Step> }

pub data Setup {
  extra_columns: Few,
  extra_width: Few,
  gap_limit: Pause,
  head_start: Pause,
  when_full: WhenFull,
}

pub fn Setup.settings(self) -> Settings {
  Settings {
    column_count: 2 + @extra_columns,
    column_width: 1 + @extra_width,
    gap_limit: @gap_limit / 2,
    when_full: @when_full,
  }
}

// A chart of a real plot's size.
pub type Pixels = Int where 10 <= it <= 1000

pub data WideSetup { small: Setup, column_count: Pixels }

// Long pauses are multiplied by this, so that the longest still crosses the whole chart.
pub fn WideSetup.stride(self) -> Int { 1 + @column_count * @small.settings().column_width / 30 }

pub fn WideSetup.settings(self) -> Settings {
  gap_limit = @small.gap_limit * @stride()
  Settings { ..@small.settings(), column_count: @column_count, gap_limit }
}
