# Notes

## Rules that must always hold
1. My freehand stroke has no gaps, however fast I move. A cell that's taken back costs me no other part of it, and it always ends under the pointer.
2. My freehand stroke never turns through an L-shaped corner.
3. A tremble leaves no trace: I get the stroke that a steady hand would have drawn, unless the tremble is part of a retracing. No cell older than the path's latest two is taken back, and where these two rules meet, that one wins.
4. A stroke of one move out, of two or more cells, and one move back to its first cell, draws just the line between.
5. However long I keep the pencil down, its memory doesn't grow with my samples or the distance that I've traveled. It may go with the cells that it covers, and with its longest single move.
6. A line's steps differ by at most one cell, and a snapped line's are all the same.
7. An ellipse is closed, fills its box, and looks the same from each side.
8. A fill covers exactly its area and that area's mirror images. It leaves no hole, and with no key down the area never leaks through a closed outline, even at a diagonal step.
9. A mirrored drawing is exactly symmetric, inks and all, on odd and even grids, and nothing lands outside the grid. No way of making or changing a stroke or a fill escapes this. Where a checkerboard can't be symmetric, this rule wins, so a mirrored row of 6 is `abaaba`.
10. On one grid, with the same two inks, a cell gets the same ink whatever the tool, wherever my stroke began and whichever way it went, so separate strokes always line up. A second ink never changes which cells are covered.
11. The finished change of a stroke or a fill is what its preview showed, inks and all, and has each cell once.
12. A stroke or a fill gives back the earlier values that it read, whatever has been painted since: when it takes a cell back, when it's canceled, and in its finished change. So canceling gives me my picture back, if nothing else has painted it.
13. If I run several strokes at once as README.md shows, a canceled one leaves nothing, and undoing the latest finished one gives back the picture from just before it was applied.
14. My choice of cell type, among those that own their data and can be copied, never stops my program's release.

## Other rules that a user would notice
- The pencil removes every corner of its path, even one that was meant, such as a rectangle's. Two lines make a sharp one.
- Trembles and retracing go by the cells that the pointer was in, before corners are removed, and before clipping, wrapping and mirroring. Another sample in the same cell isn't a step.
- A mirror's axis is always the middle of the grid. Only what lands on the grid is mirrored, and wrapping comes before mirroring.
- A tap draws one cell with the pencil, the line or the ellipse, and a stroke with no samples changes nothing.
- A snapped line may end off the grid, so its last visible step can be short. On a grid of 8 by 3, Shift moves an end from (7,2) to (8,2).
- When two snapped ends are equally near, the line prefers the number of steps that the pointer asks for. Of two lengths with the same number of steps, it takes the shorter.
- A cell that's exactly between two of a line's steps goes to the later one, so a line may differ if it's dragged from its other end.
- An ellipse that's one or two cells thick fills its box. A flat one's tips are two cells thick if its short side is even, so a box of 9 by 4 has a block of 2 by 2 cells at each end.
- A circle that's dragged along one row lies below it, and one that's dragged along one column lies to its right. An ellipse from the center always has odd sizes, since its center is a cell.
- Changes come in no particular order, and a cell that already had the ink's value is one too.
- A stroke or a fill can still be used after `finish` or `cancel`. Those calls then get a copy, and it goes on as if its preview were still painted.
- Pressing or releasing Alt is a change of keys even while Shift is down, so a fill finds its area again from the cell under the pointer. That only shows with a tolerance: on 10, 11, 12, a fill that began on 10 and has moved to 11 then gains 12.
