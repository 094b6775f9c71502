# Notes

## Open questions about the spec
- **Do lines always snap?** The spec doesn't say what the modifier keys do. Here a line ends under the pointer, with steps as even as they can be, and Shift moves its end so that they're all the same length.
- **Where is the mirror's axis?** Here it's always the middle of the grid.
- **Is a cell that already had the ink's value a change?** Here it is, since a cell value can be of any type, even one that can't be compared.

## Rules that must always hold
1. My freehand stroke has no gaps, however fast I move, and even after corners are removed.
2. My freehand stroke never turns through an L-shaped corner.
3. A cell that's taken back gets its earlier value again, and no other part of my stroke is lost with it.
4. A mirrored drawing is exactly symmetric, on odd and even grids, and nothing lands outside the grid.
5. The finished change is what the preview showed, and has each cell at most once.
6. A line's steps differ by at most one cell, and a snapped line's are all the same.
7. An ellipse is closed, fills its box, and looks the same from each side.
