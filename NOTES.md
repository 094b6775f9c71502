# Notes

## Open questions about the spec
None.

## Rules that must always hold
1. My freehand stroke has no gaps, however fast I move, and even after corners are removed. It always ends under the pointer.
2. My freehand stroke never turns through an L-shaped corner.
3. A cell that's taken back gets its earlier value again, and no other part of my stroke is lost with it.
4. A mirrored drawing is exactly symmetric, inks and all, on odd and even grids, and nothing lands outside the grid. No way of making or changing a stroke escapes this, the fill's included. Where a checkerboard can't be symmetric, this rule wins, so a mirrored row of 6 is `abaaba`.
5. The finished change is what the preview showed, and has each cell at most once.
6. A line's steps differ by at most one cell, and a snapped line's are all the same.
7. An ellipse is closed, fills its box, and looks the same from each side.
8. A tremble leaves no trace: I get the stroke that a steady hand would have drawn, unless the tremble is part of a retracing. No cell older than the path's latest two is taken back, and where these two rules meet, that one wins.
9. A stroke of one move out, of two or more cells, and one move back to its first cell, draws just the line between.
10. My choice of cell type, among those that own their data and can be copied, never stops my program's release.
11. A fill covers exactly its area and that area's mirror images. It leaves no hole, and with no key down the area never leaks through a closed outline, even at a diagonal step.
12. A fill's finished change is what its preview showed, with each cell once and its earlier value. Canceling gives me my picture back, if nothing else has painted it.
13. On one grid, with the same two inks, a cell gets the same ink whatever the tool, wherever my stroke began and whichever way it went. So separate strokes always line up.
14. A second ink never changes which cells are covered, and each cell finishes with the ink that its preview showed.
15. A stroke or a fill gives back the earlier values that it read, whatever has been painted since.
16. If I run several strokes at once as README.md shows, a canceled one leaves nothing, and undoing the latest finished one gives back the picture from just before it was applied.
17. However long I keep the pencil down, its memory doesn't grow with my samples or the distance that I've traveled. It may go with the cells that it covers, and with its longest single move.

## Other rules that a user would notice
- A corner is a turn in the pencil's own path. Where a stroke crosses or retraces itself, or meets its mirror image or its wrapped self, cells can still form an L, and they're all kept.
- The pencil removes every such corner, even one that was meant, such as a rectangle's. Two lines make a sharp one.
- Trembles and retracing go by the cells that the pointer was in, before corners are removed, and before clipping, wrapping and mirroring. Another sample in the same cell isn't a step.
- The pencil doesn't allow for shake within a cell, so a slow, shaky stroke can leave an L where cells meet.
- At a stroke's start there's nothing to retrace, so one step out and back is always a tremble.
- A mirror's axis is always the middle of the grid. Only what lands on the grid is mirrored, and wrapping comes before mirroring.
- A tap draws one cell with the pencil, the line or the ellipse, and a stroke with no samples changes nothing.
- A snapped line may end off the grid, so its last visible step can be short. On a grid of 8 by 3, Shift moves an end from (7,2) to (8,2).
- When two snapped ends are equally near, the line prefers the number of steps that the pointer asks for. Of two lengths with the same number of steps, it takes the shorter.
- A cell that's exactly between two of a line's steps goes to the later one, so a line may differ if it's dragged from its other end.
- An ellipse that's one or two cells thick fills its box. A flat one's tips are two cells thick if its short side is even, so a box of 9 by 4 has a block of 2 by 2 cells at each end.
- A circle is as wide as the longer side of the drag. If that's along one row, the circle lies below it, and if it's along one column, to its right. An ellipse from the center always has odd sizes, since its center is a cell.
- Changes come in no particular order, and a cell that already had the ink's value is one too.
- A stroke or a fill can still be used after `finish` or `cancel`. Those calls then get a copy, and it goes on as if its preview were still painted.
- A fill's sample that has no seed takes back the last area, and is never too large, even with Shift. A limit of 0 refuses every seed.
- Pressing or releasing Alt is a change of keys even while Shift is down, so a fill finds its area again from the cell under the pointer. That only shows with a tolerance: on 10, 11, 12, a fill that began on 10 and has moved to 11 then gains 12.
- A grid's mirrors are part of the grid. On an even size, shading that's drawn with a mirror on doesn't line up, past the axis, with shading that's drawn with it off.
