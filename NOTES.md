# Notes

## Open questions about the spec
- **Does a tremble undo the step that began a retracing?** Through (0,0), (3,0), (1,0), (2,0), the last step out and back is a tremble, and just before it (3,0) wasn't shown. But no cell older than the latest two may be taken back, so here (3,0) stays. A hand that trembles to one side and then backward can leave a stray cell in the same way.
- **Should a fast return that ends somewhere else keep the far cell?** (0,0), (4,3), (2,1) goes out through (2,2) and comes back through (2,1). That isn't retracing, so (4,3) goes as a tremble. The alternative is never to count a step as a tremble if it's part of a longer move between two samples, but then a stroke would depend on how fast it's drawn.
- **Do lines always snap?** The spec doesn't say what the modifier keys do. Here a line ends under the pointer, with steps as even as they can be, and Shift moves its end so that they're all the same length.
- **Where is the mirror's axis?** Here it's always the middle of the grid.
- **Is a cell that already had the ink's value a change?** Here it is, since a cell value can be of any type, even one that can't be compared.

## Rules that must always hold
1. My freehand stroke has no gaps, however fast I move, and even after corners are removed. It always ends under the pointer.
2. My freehand stroke never turns through an L-shaped corner.
3. A cell that's taken back gets its earlier value again, and no other part of my stroke is lost with it.
4. A mirrored drawing is exactly symmetric, on odd and even grids, and nothing lands outside the grid.
5. The finished change is what the preview showed, and has each cell at most once.
6. A line's steps differ by at most one cell, and a snapped line's are all the same.
7. An ellipse is closed, fills its box, and looks the same from each side.
8. A tremble leaves no trace: I get the stroke that a steady hand would have drawn.

## Other rules that a user would notice
- A corner is a turn in the pencil's own path. Where a stroke crosses or retraces itself, or meets its mirror image or its wrapped self, cells can still form an L, and they're all kept.
- The pencil removes every such corner, even one that was meant, such as a rectangle's. Two lines make a sharp one.
- Trembles and retracing go by the cells that the pointer was in, before corners are removed, and before clipping, wrapping and mirroring. Another sample in the same cell isn't a step.
- At a stroke's start there's nothing to retrace, so one step out and back is always a tremble.
- Only what lands on the grid is mirrored, and wrapping comes before mirroring.
- A tap draws one cell with any tool, and a stroke with no samples changes nothing.
- When two snapped ends are equally near, the line prefers the number of steps that the pointer asks for. Of two lengths with the same number of steps, it takes the shorter.
- An ellipse that's one or two cells thick fills its box. A long, thin one is two cells thick at its tips if its short side is even, since nothing thinner is symmetric.
- A circle is as wide as the longer side of the drag. If that's along one row, the circle lies below it, and if it's along one column, to its right. An ellipse from the center always has odd sizes, since its center is a cell.
- Changes come in no particular order.
