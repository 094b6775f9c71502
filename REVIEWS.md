# Reviews

## 2027-01-09, at abc682b (shading with two inks)
**No bug found.**

### What I tried
All of it went through a program that imports the package.
- 40,000 random strokes and fills on grids of up to 9 by 9, with every mirror and wrap, optional cells with `none` as an ink, tolerances, small limits, and samples on edges, out of reach or not numbers. Paints, previews, inks, changes and cancels all agreed. The pencil's and the fill's cells matched a separate model.
- Every ellipse up to 130 by 130, for doubled cells and for turning it on its side, and every flick out and back of 2 to 40 cells.
- Pencil strokes of a million samples (1.4 s at most), 100,000 samples within the largest fill (0.4 s), and circles across the default margin.
- `stet prove --thorough` and a run with 15 more cell types, one importer's release, and the README's three examples.
- 14 slips put into a copy, in the inks, the earlier values and the fill. `stet prove` refused each one.

### For the owner to decide
NOTES.md or README.md gives the rule behind each of these, so none counts as a bug.
1. **A mirror across an even size breaks the checkerboard.** This is the open question in NOTES.md. On a grid 6 wide, a mirrored line along the top row is `abaaba`, where the ticket's x + y gives `ababab`. If the mirror is then turned off, the next row is `bababa`, so the right half has stripes. With wrapping, like inks also meet at the seam, which the ticket allows only for odd sizes. It affects the usual icon sizes, such as 16 and 32.
2. **A mirrored fill paints over outlines in the other half.** On 8 by 4 with `mirror_x` and a wall down column 4, a tap at (0,0) covers all 32 cells, the wall included.
3. **A refused fill sample keeps the last area.** On `##.......` with a limit of 4, a drag from (0,0) to (6,0) fails with `TooLarge`. `finish` then changes the two `#` cells, which the pointer has left.
4. **A blank 1,920 by 1,080 picture is over the default limit, and each refusal searches again.** A drag of 60 samples took 5 s and covered nothing.
5. **The pencil can lose a cell that was meant, or keep a stray one.** (0,0), (4,3), (2,1) loses (4,3), and leaves two Ls. (0,0), (2,0), (2,1), (2,0), (1,0), (2,0), (4,0) draws (2,1) in place of (2,0).
6. **Wild samples cost a pencil memory, even on a small grid.** On 32 by 32 with the default margin, 100 samples that alternate between x = -65,000 and 65,000 took 200 MB.

Also, README.md says that cells can hold "any type that can be copied", but a borrowed type such as `Str` doesn't compile. The error says to use `Text`.
