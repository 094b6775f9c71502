# Notes

## Open questions about the spec
- **Does a tremble undo the step that began a retracing?** Here it doesn't, which is an exception to rule 8. Through (0,0), (2,0), (2,1), (2,0), (1,0), (2,0), (4,0), the hand trembles to one side and then backward, and the line has a dent at (2,1). The step backward is retracing, and after it (2,1) is no longer one of the path's latest two cells, so it can't be taken back. Undoing the retracing would mend the dent, but then (0,0), (3,0), (1,0), (2,0) would lose (3,0).
- **Should the pencil allow for shake within a cell?** It only goes by cells, and a pointer that circles where they meet can leave an L. At 16 pixels a cell, with a pixel of shake, 63 of 1,000 straight strokes of 20 cells had one at a pixel a sample, and 428 at a quarter of that speed. Undoing retracings would mend a tenth of those at most. The alternative is to ignore a step until the pointer is well inside its new cell, but then a stroke wouldn't always end under the pointer.
- **Should a fast return that ends somewhere else keep the far cell?** (0,0), (4,3), (2,1) goes out through (2,2) and comes back through (2,1). That isn't retracing, so (4,3) goes as a tremble. The alternative is never to count a step as a tremble if it's part of a longer move between two samples, but then a stroke would depend on how fast it's drawn.
- **Do lines always snap?** The spec doesn't say what the modifier keys do. Here a line ends under the pointer, with steps as even as they can be, and Shift moves its end so that they're all the same length.
- **May a snapped line end off the grid?** Here it may. On a grid of 8 by 3, Shift moves an end from (7,2) to (8,2), so the steps that show are 3, 3 and 2. The alternative is the nearest end that's on the grid.
- **Should a flat ellipse's tips be thinned?** A box of 9 by 4 has a block of 2 by 2 cells at each end, since it follows the true ellipse. The alternative is to extend the rows above and below, which is squarer.
- **Should using a stroke after `finish` or `cancel` be refused?** Here those calls get a copy, and the stroke goes on as if its preview were still painted. A `unique type` would refuse that, but callers could no longer copy a stroke.
- **Where is the mirror's axis?** Here it's always the middle of the grid.
- **Is a cell that already had the ink's value a change?** Here it is, since a cell value can be of any type, even one that can't be compared.

## Rules that must always hold
1. My freehand stroke has no gaps, however fast I move, and even after corners are removed. It always ends under the pointer.
2. My freehand stroke never turns through an L-shaped corner.
3. A cell that's taken back gets its earlier value again, and no other part of my stroke is lost with it.
4. A mirrored drawing is exactly symmetric, on odd and even grids, and nothing lands outside the grid.
5. The finished change is what the preview showed, and has each cell at most once.
6. A line's steps differ by at most one cell, and a snapped line's are all the same.
7. An ellipse is closed, fills its box, and looks the same from each side.
8. A tremble leaves no trace: I get the stroke that a steady hand would have drawn, unless the tremble is part of a retracing.
9. A stroke that flicks out two or more cells, and straight back, draws just the line between.
10. My choice of cell type never stops my program's release.

## Other rules that a user would notice
- A corner is a turn in the pencil's own path. Where a stroke crosses or retraces itself, or meets its mirror image or its wrapped self, cells can still form an L, and they're all kept.
- The pencil removes every such corner, even one that was meant, such as a rectangle's. Two lines make a sharp one.
- Trembles and retracing go by the cells that the pointer was in, before corners are removed, and before clipping, wrapping and mirroring. Another sample in the same cell isn't a step.
- At a stroke's start there's nothing to retrace, so one step out and back is always a tremble.
- Only what lands on the grid is mirrored, and wrapping comes before mirroring.
- A tap draws one cell with any tool, and a stroke with no samples changes nothing.
- When two snapped ends are equally near, the line prefers the number of steps that the pointer asks for. Of two lengths with the same number of steps, it takes the shorter.
- A cell that's exactly between two of a line's steps goes to the later one, so a line may differ if it's dragged from its other end.
- An ellipse that's one or two cells thick fills its box. A flat one's tips are two cells thick if its short side is even.
- A circle is as wide as the longer side of the drag. If that's along one row, the circle lies below it, and if it's along one column, to its right. An ellipse from the center always has odd sizes, since its center is a cell.
- Changes come in no particular order.
