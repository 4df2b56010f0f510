# Notes

## Open questions about the spec
None.

## Rules that must always hold
1. Every point that I'm given to draw is one that I put in, with the value that I last gave it, and they come in time order.
2. No spike is lost: each column in view that isn't forgotten has its true first, last, lowest and highest point. Segments reach them all, and if I draw as the README says, each has its pixel painted.
3. It makes no difference how a column got its width. A chart that doubled is the same as one that started at that width, and each column of a window that isn't forgotten has just the points, breaks and lines that it would have in such a chart that forgot nothing.
4. No line crosses an empty column when the silence was longer than my gap limit, and no shorter silence breaks the line, even at a window's edge, unless the line would end in a forgotten column.
5. A plot that drew the chart's previous frame gets the whole picture by repainting only the changed columns. So if I draw as the README says, each plot has the same picture as one drawn afresh from its frame, with just as many columns, however I revise or change the windows and however many plots share the chart.
6. The chart never holds more columns than I asked for, however long the series runs.
7. After a refused point or revision, the chart goes on exactly as if I had never sent it.
8. With any settings that the package accepts, no call panics or hangs, whatever I give it, however I change the window and however long the chart has run.
9. No point moves my chart's time on by more than my jump limit, once it has a time, and no point within the limit is refused as a jump.
10. Looking changes nothing: my chart accepts, refuses and keeps the same points, whatever windows I've used.
11. Revising moves nothing in time: the view, the breaks, the forgotten columns and which points are accepted later are the same as if I hadn't revised.
12. On a chart that scrolls, a live window's rightmost column is never forgotten if its least width is at most the chart's column count times its width.

## Other rules
- Points with the same time keep the order that they came in. Each point's `number` counts those accepted before it.
- Where points tie for a column's lowest or highest, the earliest is kept, even if the tie comes from a revision.
- A break is counted in the column of the point that ends it. A silence that's still going on isn't counted yet.
- A column's `lead_in` is the point just before its first, unless there's a break between them.
- A point that arrives after its column has scrolled off the chart is accepted and forgotten at once, though the next line may start from it.
- A live window on a chart that hasn't been given any time shows time 0.
- With no window, the view can move back only when a chart gets its first time, or when one that doubles gets a first point that's behind its clock.
- A line that leaves a window by the right edge is drawn until the chart forgets the point that it ends at.
- A column that was already forgotten is listed as changed when a line that starts in it appears or goes.
- A revision changes a column only if the point's value differs from the one that it had at the last frame, so revising it and then putting it back changes none. 0 and -0 count as different values.
- A window that's out of range in several ways is refused for its column count first, then its least width, and then its end time.
- In the README's drawing, half height is the upper of the two middle rows.
- On a fixed scale, such as the demo's, a line is clipped where it's off the scale, but a point that's off it is drawn at the edge.
