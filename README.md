# livechart

Reduces an endless series to the first, last, lowest and highest point in each chart column, so that spikes and gaps survive at any length. You add timestamped values, and each frame gives you line segments to draw and the columns that changed. Memory and the cost of a frame depend only on the number of columns. To resize, zoom, pause or look back, use a [window](#windows). To plot a value that's still changing, [revise](#revising-the-newest-point) it.

Add it to a program with `stet add PATH/TO/THIS/FOLDER charts/livechart`, and then:

```stet
import charts/livechart { Chart, Settings }

fn main() {
  // Four columns of 100 ms each. A silence of more than 150 ms breaks the line.
  settings = Settings { column_count: 4, column_width: 100, gap_limit: 150, when_full: :double_width }
  var chart = Chart.new(settings)
  for (time, value) in [(0, 1.0), (20, 2.0), (40, 9.0), (60, 3.0), (80, 2.0), (300, 4.0)] {
    chart.add(time, value)
  }

  for line in chart.next_frame().segments {
    Console.print("({line.from_x}, {line.from.value}) to ({line.to_x}, {line.to.value})")
  }

  chart.add(350, 5.0)
  Console.print("repaint {chart.next_frame().changed}")
}
```
```text
(0, 1) to (0, 9)
(0, 9) to (0, 2)
(3, 4) to (3, 4)
repaint [3]
```
The third segment is a dot, for a point that stands alone after a break. [demo/main.stet](demo/main.stet) is a whole plot that scrolls and repaints only what changed. Build it with `stet build demo/main.stet -o tmp/demo`.

## Settings
Times are Ints in any unit, up to 4 × 10^18 either side of 0, so nanoseconds since 1970 fit.

| Setting | What it is |
|-|-|
| `column_count` | Usually the plot's width in pixels, or [more if you use windows](#how-many-columns-to-keep). From 2 to 65,536. |
| `column_width` | The time that a column covers at first. At least 1. |
| `gap_limit` | The longest silence that isn't a break. At least 0, or `no_gap_limit`. |
| `when_full` | `:scroll` keeps the latest time at the right edge. `:double_width` keeps the first point at the left edge, and doubles the width whenever the series outgrows the chart. |
| `jump_limit` | How far a point may be after the chart's latest time. At least 0. Left out, it's `no_jump_limit`, and no jump is refused. See [Wrong times](#wrong-times). |

A setting that's out of range panics, so check one from outside with `ColumnCount.of(n)`, `Width.of(n)`, `GapLimit.of(n)` or `JumpLimit.of(n)`.

## Calls
| Call | What it does |
|-|-|
| `chart.add(time, value)` | Adds a point. It fails with a `Refusal` if the time is out of range, before the last point's or beyond the jump limit, or the value is NaN or infinite. It also fails once the chart has taken 2^63 points, which is 292 years at a billion a second. |
| `chart.revise(time, value)` | Gives the [newest point](#revising-the-newest-point) a new value. It fails with a `RevisionRefusal`, and changes nothing, if the chart has no point (`:no_point`) or the time isn't the newest point's (`:not_newest_time`), or else if the value is NaN or infinite (`:value_not_finite`). |
| `chart.advance_to(time)` | Moves the chart on while the source is quiet. Call it with your clock before each frame. Points from before that time are still accepted. It fails only if the time is out of range. |
| `chart.set_window(column_count, least_width, end_time)` | Sets or replaces the [window](#windows). Leave out `end_time` for a live one. It fails with a `WindowRefusal`, and changes nothing, if one of the three is out of range. |
| `chart.remove_window()` | Goes back to the chart's own view. |
| `chart.next_frame()` | Returns a `Frame`. |
| `chart.view()`, `frame.view` | Has the current `column_count` and `column_width`, and `x(time)`, the column that a time falls in. It takes any Int, even a time that `add` would refuse. |
| `frame.segments` | The whole picture, in time order. Clip it, since the first may come in from a negative x, and the last may leave by a window's right edge. |
| `frame.columns` | Each column that has points and isn't forgotten: its `first`, `last`, `low` and `high`, and its number of `breaks`, which lets you mark gaps that have become too narrow to see. |
| `frame.scrolled`, `frame.changed` | Move your last picture left by `scrolled` columns, and then clear and repaint those in `changed`. If you rescale the vertical axis, or didn't draw the last frame, repaint them all. |
| `frame.forgotten` | How many of a window's columns, from the left, are forgotten. Shade them differently from a silence. It's 0 with no window. |
| `frame.segments_at(x)` | The segments that it takes to repaint one column. |
| `frame.value_range()` | The lowest and highest value in the columns shown, if they have any points. A line that passes an edge, or comes from a forgotten column, may be outside that range. |

[bench/main.stet](bench/main.stet) runs 100 million points through 800 columns, which take under 1 MB. It took about 6 ns a point, or 30 ns if each starts a new column, and 50 µs a frame. At the limit of 65,536 columns, a full chart and two of its frames took about 80 MB, measured as the peak of [test/widest.stet](test/widest.stet).

## Revising the newest point
To show a count that's still growing, add it once and then revise it. The point keeps its time and its number, and its old values leave no trace.

```stet
import charts/livechart { Chart, Settings }

fn main() {
  // Orders per minute, for the last hour. Minute 0 had 40, and minute 1 has just begun.
  settings = Settings { column_count: 60, column_width: 1, gap_limit: 1, when_full: :scroll }
  var chart = Chart.new(settings)
  chart.add(0, 40.0)
  chart.add(1, 0.0)
  _ = chart.next_frame()

  for orders in 1..=45 { chart.revise(1, F64(orders)) }

  frame = chart.next_frame()
  if frame.value_range() is some((low, high)) { Console.print("values from {low} to {high}") }
  Console.print("repaint {frame.changed}")
}
```
```text
values from 40 to 45
repaint [58, 59]
```

The newest point is the last that `add` accepted, even if others have the same time. You can revise it as often as you like until another is accepted, with any window and however far the clock has moved on. If it has scrolled away it stays forgotten, but the next line starts from its new value. A revision takes the same time on a chart of any size.

## Windows
Keep one long, fine chart, and look at it through a window that you change as often as you like. While there is one, `view()` and the frames are the window's. Looking never changes what the chart accepts or keeps.

```stet
import charts/livechart { Chart, Settings }

fn main() {
  // Keep the last 10 minutes, at 10 ms a column. There's a reading every 5 ms, and one spike.
  settings = Settings { column_count: 60_000, column_width: 10, gap_limit: 50, when_full: :scroll }
  var chart = Chart.new(settings)
  for time in 0..600_000 by 5 {
    chart.add(time, if time == 450_000 { 9.0 } else { 1.0 })
  }

  // Show all of it, live, on a plot that's 800 pixels wide.
  chart.set_window(800, 750)
  Console.print("the spike is at x = {chart.next_frame().view.x(450_000)}")

  // Pause, by giving the window an end time. The chart goes on taking points, and forgetting.
  chart.set_window(800, 750, end_time: 599_995)
  chart.add(600_000, 1.0)
  paused = chart.next_frame()
  Console.print("scrolled {paused.scrolled}, forgotten {paused.forgotten}")

  // Zoom in on the 8 seconds around the spike.
  chart.set_window(800, 10, end_time: 453_999)
  Console.print("the spike is at x = {chart.next_frame().view.x(450_000)}")
}
```
```text
the spike is at x = 600
scrolled 0, forgotten 1
the spike is at x = 400
```

| Argument | What it is |
|-|-|
| `column_count` | From 2 to 65,536, which may be more or less than the chart's. |
| `least_width` | From 1 to 4 × 10^18. The columns get the smallest multiple of the chart's current width that's at least this, worked out again when the chart doubles. |
| `end_time` | With one, the window stays still, with that time in its rightmost column. With none it's live. On a chart that scrolls, the latest time is then in its rightmost column. On one that doubles, the first point is in its leftmost, and its width is doubled as few times as it takes to reach the latest time. |

A chart that scrolls forgets the points that pass its own left edge, even while a window is paused on them. A window's column is forgotten if such a point falls in it or anywhere to its right. It then shows none of its points, and no line that ends in it is drawn, though a line from it into a later column is.

Each frame is compared with the last, whatever windows you set in between. If the column count or width differs, or the view has moved back, or on by its whole count or more, every column is changed and `scrolled` is 0.

### How many columns to keep
Make the chart's `column_width` the finest that you'll want to zoom in to, since a window can't be finer. Then keep the time that you want to look back over, divided by that width. Add the longest pause that you expect, since the chart scrolls on meanwhile. With 65,536 columns, an 800-pixel plot can zoom in about 80 times. A chart that doubles forgets nothing, but its finest width doubles with it, and it may be only half full, so give it twice as many.

Windows don't slow adding. A frame's cost grows with the window's columns and the chart's columns under it, which a binary search finds. On a full chart of 65,536 columns, which takes about 13 MB, [bench/main.stet](bench/main.stet) measured an 800-column frame at about 0.1 ms zoomed all the way in, and 0.7 ms zoomed out to the whole chart.

## Wrong times
A chart's latest time is the latest that `add` or `advance_to` has accepted. It never goes back, so one wrong time far ahead would scroll the picture away, or squeeze it into one column, for good. Set a `jump_limit`, and `add` refuses a point that's more than that after the latest time, with `:time_jump`. Exactly the limit is accepted. If there's another reason to refuse the point, that one is given.

A chart can't tell a wrong time from a long silence, so this leaves some things open:
- **If you set a limit, you must call `advance_to`,** or one silence that's longer than the limit shuts out all that follows.
- A wrong first time still spoils a chart, since one that has no time yet believes its first.
- So does a wrong clock, since `advance_to` is always believed.
- A wrong time within the limit is accepted, and then points are refused as out of order until they catch up with it.

## What's proved
These hold for any settings, any windows and any series of calls.
- Every point in a frame is one that was added, with the value that it was last given, and the columns and segments are in time order.
- Every point in view has its column in the frame, unless that's forgotten, with that column's true first, last, lowest and highest point and its true count of breaks. A segment reaches each of the four. With no window, a chart that doubles has every point in view, and one that scrolls ends at the latest time. Until it's given a time, either shows time 0.
- A chart's own width changes only by doubling, and only when it has to: the time from the first point to the latest time wouldn't fit at half of it. With no window, a chart that doubles starts at its first point.
- A chart that doubled has the same columns as one that started at that width, and the same view through the same window, or none.
- A window's count, width and place are as the table above says. If a live one has doubled its width, it wouldn't reach the latest time at half of it.
- `forgotten` counts just the columns that have, in them or to their right, a point that has passed the chart's own left edge.
- A window's column that isn't forgotten has the same points, breaks and lines as in any other chart of those points and that gap limit, which shows it at that width and hasn't forgotten it.
- Looking changes nothing. Setting or removing a window changes only the window, and taking a frame changes only what the next is compared with. `add`, `revise` and `advance_to` give the same answer, and keep the same points, whatever those two are.
- A revision is accepted just if it has the newest point's time and a finite value. It changes that point's value and no other point, so all that's said here of frames holds with the new value in place of the old.
- Revising moves nothing in time. A chart that was revised and one that wasn't give the same answers to `add` and `advance_to` from then on. Their frames have the same view, the same forgotten columns, the same count of breaks in each column, and lines between the same points from one column to another.
- No segment goes from one column to another across a silence that's longer than the gap limit. Each starts where the last one ended, unless there's a break between them.
- The segments are exactly these, once each: from a column's lead-in to its first point, from each of its kept points to the next, a dot for a column that has one point and no lead-in, and the line that leaves by the right edge or crosses the whole window. No unbroken line that touches the view is left out from one column to another, unless it ends in a forgotten one, and then it always is.
- Repainting the changed columns gives the whole picture: at every other x, the last frame moved left by `scrolled` has the same column and the same segments as the new one, and is forgotten in both or in neither. No column is listed for nothing, except that all are in the first frame, when the count or width differs, and when the view has moved back, or by its whole count or more.
- `x(time)` is that time's column. If that's too far off to count, it's the lowest or the highest Int, on the same side of the chart.
- `segments_at` gives just the segments that start in, end in or cross its column.
- `value_range` is the lowest of the columns' lows and the highest of their highs, and is none only if there are no columns.
- A frame, and the chart between calls, has at most the chart's `column_count` columns, and a frame has no more than its window's. Whatever the settings, a frame has at most 65,536 columns, as many in `changed`, and four times as many segments.
- Once a chart has a time, no point moves it on by more than the jump limit. A point is refused as a jump only if it's more than the limit after the latest time, and no other reason applies.
- A call is refused only for the reasons above, with a `Refusal`, a `RevisionRefusal` or a `WindowRefusal` that's true of it, and then it changes nothing.
- No call panics or loops forever, so a program that says `must not panic` or `must terminate` can use the package. [test/never_panics.stet](test/never_panics.stet) is one, and makes every call with unchecked numbers.

## What's only tested
- The text of each `Refusal`, `RevisionRefusal` and `WindowRefusal`, and which reason a window gets if several apply.
- That `ColumnCount.of` accepts 2 and 65,536, and that it and `Settings` refuse the counts just outside those.
- That the limit on times, and on a window's least width, is 4 × 10^18, that `no_gap_limit` never breaks the line, and that a jump limit that's left out refuses nothing. The proofs take those constants as they find them.
- That a separate project which says `must not panic` and `must terminate` passes its own proofs. [test/import.sh](test/import.sh) builds one.

The tests also compare charts of 2 to 1000 columns with a plain one that keeps every point, with revisions, and with no window and through changing ones. Speed and memory are only measured.

The proofs bound the size of a frame, but don't cover a machine that's too short of memory even for that. A setting's range is checked in your own code, where you build the `Settings`.
