# Reviews

## 2027-01-07, at 3944dac: no bug found

### What I tried
- A separate project that imports the package, against a Python model that keeps every point: 40,000 charts of 2 to 40 columns, 2.5 million calls and 700,000 frames. Every refusal, view, column, segment, `forgotten`, `scrolled`, `changed`, `segments_at` and `value_range` agreed. The calls mixed adding, revising, advancing and changing windows. They had equal times, many tied values, 0 and -0, the largest and smallest floats, NaN, late points, and times and widths at and just past their limits.
- 20 million rounds of adding, revising and advancing, with rising, falling and flat values, on both kinds of chart at 2, 800, 65,535 and 65,536 columns. Each run took under 2 s, and a leap to the latest time with its frame took about 5 ms at most.
- The README's three examples print what it says. The demo shows its spikes and gaps, the benchmark's times and the memory are near the README's, and an importing project releases.

### For the owner to decide
None of these breaks a stated rule, but each could hurt a user. Unless it says otherwise, the chart scrolls, and has 4 columns of width 10 and a gap limit of 15. A point is (time, value).

1. **A first point far in the past spoils a chart that doubles, even with a jump limit and a right clock.** Take 800 columns of width 100 and a jump limit of 60,000. Advance to 1,800,000,000,000, and add (0, 1), as a sensor might before its clock is set. It's accepted. An hour of good readings, one every 100, then shares one column, and the width never comes back. Without the wrong time they fill 563. The README warned only of a chart that has no time yet. Should a first point be refused if it's more than the limit *before* the latest time? That would also refuse a caller who sets the clock and then loads older points.
2. **A live window can be blank while the chart has points.** Add a point every 10 from 0 to 70, with a spike at 60. The chart's own view shows the spike. A live window of 4 columns of width 100 shows nothing, not even the newest point: all 4 are forgotten, since the column that has the spike also had points that scrolled away. That's the rule that you asked for, and `forgotten` says so, but zooming out too far hides everything. Should the README advise a widest zoom?

These are gaps that you've already accepted, and each behaves as the README or NOTES.md says.
- With a jump limit of 100, add (0, 1) and (10, 9), and advance to 1,000,000 by mistake. (20, 2) and (30, 3) are then accepted with no error, but a chart that scrolls stays blank, and one that doubles has all four in one column.
- With that limit, a wrong first point at 1,000,000 shuts out a good one at 0. After a good point at 0, a wrong one at 100 shuts out 10, and a real silence shuts out 101 unless the clock is advanced.
- Add (0, 1), (10, 2) and (20, 900), and set a window of 2 columns of width 10 that ends at 15. Values run from 1 to 2, while the line that leaves by the right edge goes to 900.
- At width 100, (0, 1) and (90, 9) are joined inside their column, though the silence is a break. Only `breaks` shows it.
