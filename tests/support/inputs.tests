// What the generated tests are given, here and in demo/. A Trial turns it into calls.

import livechart { Settings, WhenFull }

// These are small, so that points often tie, share a column and land on its edges.
pub type Few = Int where 0 <= it <= 3
pub type Digit = Int where 0 <= it <= 9
pub type Pause = Int where 0 <= it <= 40
pub type Level = Int where -3 <= it <= 3

// How far the clock is ahead of the newest point, or a paused window's end is behind it.
pub type Offset = Int where -10 <= it <= 30

// The column count of a real plot.
pub type Pixels = Int where 10 <= it <= 1000

pub type Step = soon(Few, Level) | later(Pause, Level) | clock(Offset) | revise(Level)

// How many columns a window has beyond the fewest.
pub type Extra = columns(Pause) | whole_charts(Few)

// A change of window. Most keep its size, so that most frames can reuse the last picture.
pub type Look = stay | resize(Extra, Digit) | pause(Offset) | pan(Few) | go_live | look_away

// What happens between two frames.
pub data Turn { look: Look, steps: List<Step> }

// Returns the steps to take before the next frame. Any more would seldom leave a column unchanged.
pub fn first_steps(steps: [Step]) -> [Step] { steps.first_items(4) }

// A small chart, whose series starts head_start before time 0.
pub data Setup {
  extra_columns: Few,
  extra_width: Few,
  gap_limit: Pause,
  head_start: Pause,
  when_full: WhenFull,
}

pub fn Setup.settings(self) -> Settings {
  Settings {
    column_count: 2 + @extra_columns,
    column_width: 1 + @extra_width,
    gap_limit: @gap_limit / 2,
    when_full: @when_full,
  }
}
