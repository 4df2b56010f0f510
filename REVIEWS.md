# Reviews

## 2027-01-07, at 3944dac: no bug found

### What I tried
- A separate project that imports the package, against a Python model that keeps every point: 40,000 charts of 2 to 40 columns, 2.5 million calls and 700,000 frames. Every refusal, view, column, segment, `forgotten`, `scrolled`, `changed`, `segments_at` and `value_range` agreed. The calls mixed adding, revising, advancing and changing windows. They had equal times, many tied values, 0 and -0, the largest and smallest floats, NaN, late points, and times and widths at and just past their limits.
- 20 million rounds of adding, revising and advancing, with rising, falling and flat values, on both kinds of chart at 2, 800, 65,535 and 65,536 columns. Each run took under 2 s, and a leap to the latest time with its frame took about 5 ms at most.
- The README's three examples print what it says. The demo shows its spikes and gaps, the benchmark's times and the memory are near the README's, and an importing project releases.

### For the owner to decide
None of these breaks a stated rule, but each could hurt a user. Unless it says otherwise, the chart scrolls, and has 4 columns of width 10 and a gap limit of 15. A point is (time, value).

1. **A first point far in the past spoils a chart that doubles, even with a jump limit and a right clock.** Take 800 columns of width 100 and a jump limit of 60,000. Advance to 1,800,000,000,000, and add (0, 1), as a sensor might before its clock is set. It's accepted. An hour of good readings, one every 100, then shares one column, and the width never comes back. Without the wrong time they fill 563. The README warned only of a chart that has no time yet. Should a first point be refused if it's more than the limit *before* the latest time? That would also refuse a caller who sets the clock and then loads older points.
2. **A live window can be blank while the chart has points.** Add a point every 10 from 0 to 70, with a spike at 60. The chart's own view shows the spike. A live window of 4 columns of width 100 shows nothing, not even the newest point: all 4 are forgotten, since the column that has the spike also had points that scrolled away. That's the rule that you asked for, and `forgotten` says so, but zooming out too far hides everything. Should the README advise a widest zoom?

These are gaps that you've already accepted, and each behaves as the README or NOTES.md says.
- With a jump limit of 100, add (0, 1) and (10, 9), and advance to 1,000,000 by mistake. (20, 2) and (30, 3) are then accepted with no error, but a chart that scrolls stays blank, and one that doubles has all four in one column.
- With that limit, a wrong first point at 1,000,000 shuts out a good one at 0. After a good point at 0, a wrong one at 100 shuts out 10, and a real silence shuts out 101 unless the clock is advanced.
- Add (0, 1), (10, 2) and (20, 900), and set a window of 2 columns of width 10 that ends at 15. Values run from 1 to 2, while the line that leaves by the right edge goes to 900.
- At width 100, (0, 1) and (90, 9) are joined inside their column, though the silence is a break. Only `breaks` shows it.

## 2027-01-07, at b38abfd: no bug found

### What I tried
I looked where the review above didn't, with importing projects that I didn't commit.
- **Wide charts and real pixels.** A Python model that keeps every point checked 24 charts of 4,095 to 65,536 columns (4.6 million points, 847 frames) and 4,800 of 2 to 300 (160,000 frames). They had revisions, windows of up to 65,536 columns, times around 2^31 and 2^53, and charts that were copied and later put back. In every frame, the segments filled the same pixels as a line through all the points, and a picture kept up by `scrolled` and `changed` matched a fresh one. The model did catch a fault that I planted in a copy.
- **Other builds.** Samples of those calls gave the same output in a development build, as JavaScript and as Wasm. The package's tests pass as both, but for the one about a panic, which Wasm can't run.
- **Older versions.** Without revisions, the answers are byte for byte those of ee6bdf3, and without windows too, those of f738146. A caller that has its own `RevisionRefusal` and `revise`, matches every `Refusal` and lists every field builds and answers as it did at ee6bdf3.
- **Cost, by how it's called.** I kept a chart in a map, passed it by value, changed the window on every call, and took a frame at each doubling, at 800, 65,535 and 65,536 columns. In none of the four builds was there a sign of the chart being copied on each call. A paused 800-column frame cost about the same on any chart: 50 µs natively, and 0.2 ms as JavaScript.
- A `Frame` and a `Column` built by hand, with fields that make no sense, caused no panic.

### For the owner to decide
None of these breaks a stated rule, and the two questions above are still open. Charts and points are as above.

1. **Two plots of one chart can leave one of them stale.** Add (0, 1) and (10, 2). Draw one plot through a window of 4 columns of width 10 that ends at 15, and another with no window. Revise to (10, 9), and draw both again. The first is told to repaint columns 2 and 3, and the second nothing, since each frame is compared with the last, whichever plot that was for. The README says to repaint everything if you "didn't draw the last frame", but a caller who draws every frame may not see that this means them. Should it say that plots which share a chart must always repaint in full?
2. **The README's way to repaint doesn't say to resize the picture, and the demo's never shrinks.** The demo has no window, so it's right as it stands. In a copy, I gave a plot of 72 columns of width 100 a point every 10 from 0 to 7,190, with a spike at 7,000. I repainted, set a window of 36 columns of width 200, and repainted again. The spike showed twice, at x = 35 and still at x = 70. Should the README and the demo cut the picture to `view.column_count`, since callers will copy them?
3. **A short flat burst is a line of no length, and isn't a dot.** Add (0, 1), (30, 9) and (31, 9). The spike's only segment goes from (30, 9) to (31, 9), both at x = 3. A caller that draws a dot when `from == to`, and whose lines of no length paint nothing, would lose it. Should the README say to draw a dot whenever both ends land on one pixel?
4. **There can be a line to draw and no range to draw it in.** With a gap limit of 100, add (0, 1) and (90, 5), and set a window of 2 columns of width 10 that ends at 45. The line crosses the whole window, and `value_range` is none, as the README says. A caller that skips such a frame goes blank on zooming in between two points.
5. **Revisions don't count as signs of life for the jump limit.** With a limit of 30, add (0, 0), revise it 59 times, and add (60, 0). That's refused as a jump, since revising moves nothing in time. It's the accepted rule that a limit needs `advance_to`, met by a source that never went quiet.

## 2027-01-07: the owner has answered both reviews' questions
A first point far in the past is still accepted, and a revision still doesn't count toward the jump limit. The README answers the rest, under Drawing and Windows.
