# livechart

livechart is a Stet package for live plots. A plot that's a few hundred pixels wide can't redraw millions of points on every frame, so the package keeps only the first, last, lowest and highest point in each of its columns. Spikes and gaps survive however long the series runs, while memory and the cost of a frame depend only on the number of columns.

You add timestamped values to a `Chart`, and ask it for a `Frame` whenever you want to draw. The frame has line segments, and says which columns have changed since the last one. You can also look at a chart through a [window](#windows), to resize, zoom, pause or look back, and [revise](#revising-the-newest-point) a value that's still changing.

It's [proved](#whats-proved) that a frame loses no spike, hides no gap between its columns and invents no point, and that no call panics. Turning frames into pixels is [only tested](#whats-only-tested).

## Getting started
With `LIVECHART` set to this folder's full path, these commands make a program that has the package:

```sh
stet new plot tool empty
cd plot
stet add "$LIVECHART" charts/livechart
```

Save this as src/main.stet, and run it with `stet run src/main.stet`. The other examples run the same way.

```stet
import charts/livechart { Chart, Settings }

fn main() {
  // Four columns of 100 ms each. A silence of more than 150 ms breaks the line.
  settings = Settings { column_count: 4, column_width: 100, gap_limit: 150, when_full: :double_width }
  var chart = Chart.new(settings)
  for (time, value) in [(0, 1.0), (20, 2.0), (40, 9.0), (60, 3.0), (80, 2.0), (300, 4.0)] {
    chart.add(time, value)
  }

  for line in chart.next_frame().segments {
    Console.print("({line.from_x}, {line.from.value}) to ({line.to_x}, {line.to.value})")
  }

  chart.add(350, 5.0)
  Console.print("repaint {chart.next_frame().changed}")
}
```
```text
(0, 1) to (0, 9)
(0, 9) to (0, 2)
(3, 4) to (3, 4)
repaint [3]
```
The first five points share column 0, where the spike to 9 survives. The third segment is a dot, for a point that stands alone after a break. The point that's added last changes only column 3.

[Drawing](#drawing) shows how to turn frames into pictures. For a whole plot that scrolls and repaints only what changed, run `stet run demo/main.stet` in this folder.

## Settings
Times are Ints in any unit, up to 4 × 10^18 either side of 0, so nanoseconds since 1970 fit.

| Setting | What it is |
|-|-|
| `column_count` | Usually the plot's width in pixels, or [more if you use windows](#how-many-columns-to-keep). From 2 to 65,536. |
| `column_width` | The time that a column covers at first. At least 1. |
| `gap_limit` | The longest silence that isn't a break. At least 0, or `no_gap_limit`. |
| `when_full` | `:scroll` keeps the latest time at the right edge. `:double_width` keeps the first point at the left edge, and doubles the width whenever the series outgrows the chart. |
| `jump_limit` | How far a point may be after the chart's latest time. At least 0. Left out, it's `no_jump_limit`, and no jump is refused. See [Wrong times](#wrong-times). |

A setting that's out of range panics, so check one from outside with `ColumnCount.of(n)`, `Width.of(n)`, `GapLimit.of(n)` or `JumpLimit.of(n)`.

## Calls
| Call | What it does |
|-|-|
| `chart.add(time, value)` | Adds a point. It fails with a `Refusal`, and changes nothing, if the time is out of range (`:time_out_of_range`), before the last point's (`:out_of_order`) or beyond the jump limit (`:time_jump`), or the value is NaN or infinite (`:not_finite`). It also fails once the chart has taken 2^63 points (`:too_many_points`), which is 292 years at a billion a second. The chart can still be drawn after that. |
| `chart.revise(time, value)` | Gives the [newest point](#revising-the-newest-point) a new value. It fails with a `RevisionRefusal`, and changes nothing, if the chart has no point (`:no_point`) or the time isn't the newest point's (`:not_newest_time`), or else if the value is NaN or infinite (`:value_not_finite`). |
| `chart.advance_to(time)` | Moves the chart on while the source is quiet. Call it with your clock before each frame. Points from before that time are still accepted. It fails only if the time is out of range. |
| `chart.set_window(column_count, least_width, end_time)` | Sets or replaces the [window](#windows). Leave out `end_time` for a live one. It fails with a `WindowRefusal`, and changes nothing, if one of the three is out of range. |
| `chart.remove_window()` | Goes back to the chart's own view. |
| `chart.next_frame()` | Returns a `Frame`. |
| `chart.view()`, `frame.view` | Has the current `column_count` and `column_width`, and the `first_index` that you need to [label the time axis](#labeling-the-time-axis). |
| `view.x(time)` | Returns the column that a time falls in, counting from 0 at the left edge. It takes any Int, even a time that `add` would refuse. |
| `frame.segments` | The whole picture, in time order. Clip it, since the first may come in from a negative x, and the last may leave by a window's right edge. |
| `frame.columns` | Each column that has points and isn't forgotten: its `first`, `last`, `low` and `high`, and its number of `breaks`, which lets you mark gaps that have become too narrow to see. |
| `frame.scrolled`, `frame.changed` | How many columns the picture has moved left since the chart's previous frame, and which columns differ after that. They serve only the plot that drew that frame. See [Drawing](#drawing). |
| `frame.forgotten` | How many of a window's columns, from the left, are forgotten. Shade them differently from a silence. It's 0 with no window. |
| `frame.segments_at(x)` | The segments that it takes to repaint one column. |
| `frame.value_range()` | The lowest and highest value in the columns shown, if they have any points. A line that passes an edge, or comes from a forgotten column, may be outside that range. It [isn't always enough](#drawing) for a vertical scale. |

## Drawing
Each plot keeps its own window and its own picture. To draw one:
1. **Set its window,** or remove the chart's if it has none, and take the next frame.
2. **Choose the vertical scale.** Use `value_range()`. If that's none, or its low equals its high, scale to the values at the ends of the frame's segments. If those are all equal too, draw at half height. A frame with no segments has no line to draw.
3. **Give the picture just `view.column_count` columns,** cutting it as well as growing it.
4. **Repaint in full,** unless this plot drew the chart's previous frame, and at the same scale. Only then may it move its picture left by `scrolled`, and clear and repaint just the columns in `changed`.
5. **Paint a column from `segments_at(x)`,** clipped to that column and to the scale. Draw any segment whose ends land on one pixel as a dot, since a line of no length may paint nothing. Shade the `forgotten` columns.

[demo/drawing.stet](demo/drawing.stet) follows those steps, and draws in text. Copy it into your program, with its import changed to the name that you gave the package:

```sh
sed 's|^import livechart|import charts/livechart|' "$LIVECHART/demo/drawing.stet" > src/drawing.stet
```

This program uses it to draw a paused plot and a live one, which share a chart.

```stet
import charts/livechart { Chart, Settings }
import ./drawing { Plot, Source, Window }

fn main() {
  settings = Settings { column_count: 40, column_width: 10, gap_limit: 15, when_full: :scroll }
  var source = Source { chart: Chart.new(settings) }
  var paused = Plot { window: Window { column_count: 20, least_width: 10, end_time: 299 } }
  var live = Plot { window: Window { column_count: 20, least_width: 10 } }
  for time in 0..400 by 10 {
    source.chart.add(time, if time == 250 { 9.0 } else { 1.0 })
    paused.draw(edit source)
    live.draw(edit source)
  }

  Console.print("paused")
  paused.picture.print()
  Console.print("live")
  live.picture.print()
}
```
```text
paused
|               #    |
|               #    |
|               #    |
|               #    |
|               #    |
|              ###   |
|              # #   |
|              # #   |
|              # #   |
|              # #   |
|              # #   |
|############### ####|
live
|     #              |
|     #              |
|     #              |
|     #              |
|     #              |
|    ###             |
|    # #             |
|    # #             |
|    # #             |
|    # #             |
|    # #             |
|##### ##############|
```

## Labeling the time axis
Columns start at multiples of their width, counted from time 0, so two charts of the same width line up, and a chart that doubles may start with a partly filled column. A view's `first_index` says which multiple is at its left edge. Column x therefore starts at `(first_index + x) * column_width`.

```stet
import charts/livechart { Chart, Settings }

fn main() {
  settings = Settings { column_count: 4, column_width: 10, gap_limit: 15, when_full: :scroll }
  var chart = Chart.new(settings)
  chart.add(-25, 1.0)

  view = chart.next_frame().view
  starts = List.filled_by(view.column_count, x => (view.first_index + x) * view.column_width)
  Console.print("the first index is {view.first_index}, so the columns start at {starts}")
  Console.print("the point is at x = {view.x(-25)}")
}
```
```text
the first index is -6, so the columns start at [-60, -50, -40, -30]
the point is at x = 3
```

## Revising the newest point
To show a count that's still growing, add it once and then revise it. The point keeps its time and its number, and its old values leave no trace.

```stet
import charts/livechart { Chart, Settings }

fn main() {
  // Orders per minute, for the last hour. Minute 0 had 40, and minute 1 has just begun.
  settings = Settings { column_count: 60, column_width: 1, gap_limit: 1, when_full: :scroll }
  var chart = Chart.new(settings)
  chart.add(0, 40.0)
  chart.add(1, 0.0)
  _ = chart.next_frame()

  for orders in 1..=45 { chart.revise(1, F64(orders)) }

  frame = chart.next_frame()
  if frame.value_range() is some((low, high)) { Console.print("values from {low} to {high}") }
  Console.print("repaint {frame.changed}")
}
```
```text
values from 40 to 45
repaint [58, 59]
```

The newest point is the last that `add` accepted, even if others have the same time. You can revise it as often as you like until another is accepted, with any window and however far the clock has moved on. If it has scrolled away it stays forgotten, but the next line starts from its new value. A revision takes the same time on a chart of any size.

## Windows
Keep one long, fine chart, and look at it through a window that you change as often as you like. While there is one, `view()` and the frames are the window's. Looking never changes what the chart accepts or keeps.

```stet
import charts/livechart { Chart, Settings }

fn main() {
  // Keep the last 10 minutes, at 10 ms a column. There's a reading every 5 ms, and one spike.
  settings = Settings { column_count: 60_000, column_width: 10, gap_limit: 50, when_full: :scroll }
  var chart = Chart.new(settings)
  for time in 0..600_000 by 5 {
    chart.add(time, if time == 450_000 { 9.0 } else { 1.0 })
  }

  // Show all of it, live, on a plot that's 800 pixels wide.
  chart.set_window(800, 750)
  Console.print("the spike is at x = {chart.next_frame().view.x(450_000)}")

  // Pause, by giving the window an end time. The chart goes on taking points, and forgetting.
  chart.set_window(800, 750, end_time: 599_995)
  chart.add(600_000, 1.0)
  paused = chart.next_frame()
  Console.print("scrolled {paused.scrolled}, forgotten {paused.forgotten}")

  // Zoom in on the 8 seconds around the spike.
  chart.set_window(800, 10, end_time: 453_999)
  Console.print("the spike is at x = {chart.next_frame().view.x(450_000)}")
}
```
```text
the spike is at x = 600
scrolled 0, forgotten 1
the spike is at x = 400
```

| Argument | What it is |
|-|-|
| `column_count` | From 2 to 65,536, which may be more or less than the chart's. |
| `least_width` | From 1 to 4 × 10^18. The columns get the smallest multiple of the chart's current width that's at least this, worked out again when the chart doubles. |
| `end_time` | With one, the window stays still, with that time in its rightmost column. With none it's live. On a chart that scrolls, the latest time is then in its rightmost column. On one that doubles, the first point is in its leftmost, and its width is doubled as few times as it takes to reach the latest time. |

A chart that scrolls forgets the points that pass its own left edge, even while a window is paused on them. A window's column is forgotten if such a point falls in it or anywhere to its right. It then shows none of its points, and no line that ends in it is drawn, though a line from it into a later column is.

Each frame is compared with the chart's last, whichever plot that was for and whatever windows you set in between. If the column count or width differs, or the view has moved back, or on by its whole count or more, every column is changed and `scrolled` is 0.

**Zooming out too far can hide everything,** even the newest point. On a chart that scrolls, a live window's rightmost column is never forgotten if its `least_width` is at most the chart's `column_count` times its `column_width`.

### How many columns to keep
Make the chart's `column_width` the finest that you'll want to zoom in to, since a window can't be finer. Then keep the time that you want to look back over, divided by that width. Add the longest pause that you expect, since the chart scrolls on meanwhile. With 65,536 columns, an 800-pixel plot can zoom in about 80 times. A chart that doubles forgets nothing, but its finest width doubles with it, and it may be only half full, so give it twice as many.

## Wrong times
A chart's latest time is the latest that `add` or `advance_to` has accepted. It never goes back, so one wrong time far ahead would scroll the picture away, or squeeze it into one column, for good. Set a `jump_limit`, and `add` refuses a point that's more than that after the latest time, with `:time_jump`. Exactly the limit is accepted. If there's another reason to refuse the point, that one is given.

A chart can't tell a wrong time from a long silence, so this leaves some things open:
- **If you set a limit, you must call `advance_to`,** or one silence that's longer than the limit shuts out all that follows. A revision doesn't count toward the limit, so it doesn't end a silence.
- A wrong first time still spoils a chart, since one that has no time yet believes its first.
- So does a wrong clock, since `advance_to` is always believed.
- The limit only looks ahead. A first point far in the past is accepted even after `advance_to`, so that you can set the clock and then load older points. On a chart that doubles, a wrong one squeezes the rest into one column.
- A wrong time within the limit is accepted, and then points are refused as out of order until they catch up with it.

## Speed and memory
[bench/main.stet](bench/main.stet) runs 100 million points through 800 columns, which take under 1 MB. It took about 6 ns a point, or 15 ns if each starts a new column, and 40 µs a frame. To time it yourself, build it with `stet build bench/main.stet -o tmp/bench`.

Windows don't slow adding. A frame's cost grows with the window's columns and the chart's columns under it, which a binary search finds. On a full chart of 65,536 columns, which takes about 13 MB, an 800-column frame took about 40 µs zoomed all the way in, and 0.4 ms zoomed out to the whole chart. Such a chart and two of its own frames took about 80 MB, measured as the peak of [test/widest.stet](test/widest.stet).

## What's proved
Stet's prover has shown that these hold for any settings, any windows and any series of calls.

**Points**
- Every point in a frame is one that was added, with the value that it was last given. Columns and segments are in time order.
- No spike is lost. Each column in view has its true first, last, lowest and highest point, and its true count of breaks, unless it's [forgotten](#windows). A segment reaches each of the four points.

**Lines**
- No line goes from one column to another across a silence that's longer than the gap limit. Inside one column the line stays whole, and such a silence is only counted.
- No other silence breaks the line, even where it passes an edge or crosses the whole window. But a line that ends in a forgotten column is never drawn.
- Inside a column, segments join its first, last, lowest and highest point in the order that they came. A point that's alone in its column, with no line leading to it, gets a dot. There are no other segments, and none is listed twice.

**The view**
- With no window, a chart that scrolls ends at the latest time. One that doubles starts at its first point, and has every point in view. Until it's given a time, either shows time 0.
- A chart's own width changes only by doubling, and only when its first point and the latest time wouldn't both fit otherwise.
- A chart that doubled has the same columns and view as one that started at that width and was given the same calls.

**Windows**
- A window's count, width and place are as the table in [Windows](#windows) says.
- A column is forgotten exactly when a point that has scrolled off the chart falls in it or to its right.
- A live window's rightmost column is never forgotten if its least width is at most the chart's column count times its width.
- A column that isn't forgotten has the same points, breaks and lines as in a chart that started at that width and forgot nothing.
- Looking changes nothing. Whatever windows you set and frames you take, `add`, `revise` and `advance_to` give the same answers and keep the same points.

**Revising**
- A revision is accepted exactly when it has the newest point's time and a finite value. It changes that point's value, and no other point.
- Revising moves nothing in time. It makes no difference to the view, the breaks, the forgotten columns, which columns a line joins, or what `add` and `advance_to` answer later.

**Frames**
- For the plot that drew the chart's last frame, repainting the changed columns gives the whole picture. Every other column is as it was in that frame, moved left by `scrolled`: it has the same points and segments, and is forgotten in both or in neither.
- No column is listed as changed for nothing, unless they all are. They all are in the first frame, when the count or width differs, and when the view has moved back, or on by its whole count or more.
- `x(time)` is that time's column. If that's too far off to count, it's the lowest or the highest Int, on the same side of the chart.
- `segments_at` gives just the segments that start in, end in or cross its column.
- `value_range` is the lowest and the highest value in the frame's columns, and is none only if it has none.
- `Picture.paint`, in [demo/drawing.stet](demo/drawing.stet), leaves a picture with just as many columns as its frame. Its pixels are only tested.

**Refusals and limits**
- A call is refused only for the reasons in [Calls](#calls). The reason that it gives is true, and it changes nothing.
- Once a chart has a time, no point moves it on by more than the jump limit, and no point within the limit is refused as a jump. That doesn't stop every [wrong time](#wrong-times).
- A point is refused as a jump only if no other reason applies.
- Between calls, a chart keeps at most its `column_count` columns. A frame has no more than that, and no more than its window's.
- Whatever the settings, a frame has at most 65,536 columns, as many in `changed`, and four times as many segments.
- No call panics or loops forever. That doesn't cover a machine that runs out of memory, or building `Settings` that are [out of range](#settings), which panics in your own code.

## What's only tested
These are checked by tests, on some inputs, and aren't proved.

- That a plot that's [drawn as above](#drawing) has the same picture as one drawn afresh from its frame, that every point which its columns keep has its pixel painted, and that no pixel is painted away from a segment. [demo/drawing.tests](demo/drawing.tests) tries that on generated series and windows, with up to four plots to a chart. Comparing with a fresh picture also covers the demo's plot, and in [test/two_plots.stet](test/two_plots.stet), plots of 800 and 65,536 columns.
- That each example here prints what's shown. [test/readme.sh](test/readme.sh) sets them up with this page's own commands, and runs them.
- The text of each `Refusal`, `RevisionRefusal` and `WindowRefusal`, and which reason a window gets if several apply.
- That `ColumnCount.of` accepts 2 and 65,536, and that it and `Settings` refuse the counts just outside those.
- That the limit on times, and on a window's least width, is 4 × 10^18, that `no_gap_limit` never breaks the line, and that a jump limit that's left out refuses nothing. The proofs take those constants as they find them.
- That a separate project which says `must not panic` and `must terminate` passes its own proofs. [test/import.sh](test/import.sh) builds one from [test/never_panics.stet](test/never_panics.stet), which makes every call with unchecked numbers.

The tests also compare charts of 2 to 1000 columns with a plain one that keeps every point, with revisions, and with no window and through changing ones. Speed and memory are only measured.

## Working on the package
Run `stet prove` to check the proofs, and `stet test --scripts` to run the tests. [NOTES.md](NOTES.md) has the rules that a change has to keep.

| Where | What's there |
|-|-|
| livechart.stet | The calls, each with its claims. |
| series.stet, column.stet | What a chart keeps, and how it takes in a point. |
| view.stet, window.stet | Which stretch of time is shown. |
| frame.stet, changes.stet | Building a frame, and comparing it with the last one. |
| promises.stet, rules.stet | The terms that the claims are written in, and the promises that aren't about one call. |
| proofs/ | The lemmas, in a file for each module or subject. |
| tests/ | The tests, in a file for each subject. tests/support/ has their helpers, and the plain model. |
| test/ | Scripts that run whole programs. |
