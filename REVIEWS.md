# Reviews

## 2027-01-09, at abc682b (shading with two inks)
**No bug found.**

### What I tried
All of it went through a program that imports the package.
- 40,000 random strokes and fills on grids of up to 9 by 9, with every mirror and wrap, optional cells with `none` as an ink, tolerances, small limits, and samples on edges, out of reach or not numbers. Paints, previews, inks, changes and cancels all agreed. The pencil's and the fill's cells matched a separate model.
- Every ellipse up to 130 by 130, for doubled cells and for turning it on its side, and every flick out and back of 2 to 40 cells.
- Pencil strokes of a million samples (1.4 s at most), 100,000 samples within the largest fill (0.4 s), and circles across the default margin.
- `stet prove --thorough` and a run with 15 more cell types, one importer's release, and the README's three examples.
- 14 slips put into a copy, in the inks, the earlier values and the fill. `stet prove` refused each one.

### For the owner to decide
NOTES.md or README.md gives the rule behind each of these, so none counts as a bug.
1. **A mirror across an even size breaks the checkerboard.** This is the open question in NOTES.md. On a grid 6 wide, a mirrored line along the top row is `abaaba`, where the ticket's x + y gives `ababab`. If the mirror is then turned off, the next row is `bababa`, so the right half has stripes. With wrapping, like inks also meet at the seam, which the ticket allows only for odd sizes. It affects the usual icon sizes, such as 16 and 32.
2. **A mirrored fill paints over outlines in the other half.** On 8 by 4 with `mirror_x` and a wall down column 4, a tap at (0,0) covers all 32 cells, the wall included.
3. **A refused fill sample keeps the last area.** On `##.......` with a limit of 4, a drag from (0,0) to (6,0) fails with `TooLarge`. `finish` then changes the two `#` cells, which the pointer has left.
4. **A blank 1,920 by 1,080 picture is over the default limit, and each refusal searches again.** A drag of 60 samples took 5 s and covered nothing.
5. **The pencil can lose a cell that was meant, or keep a stray one.** (0,0), (4,3), (2,1) loses (4,3), and leaves two Ls. (0,0), (2,0), (2,1), (2,0), (1,0), (2,0), (4,0) draws (2,1) in place of (2,0).
6. **Wild samples cost a pencil memory, even on a small grid.** On 32 by 32 with the default margin, 100 samples that alternate between x = -65,000 and 65,000 took 200 MB.

Also, README.md says that cells can hold "any type that can be copied", but a borrowed type such as `Str` doesn't compile. The error says to use `Text`.

## 2027-01-09, at d9f0950 (a second look at the same code)
**One bug found.**

### Bug: a flick out and straight back can lose its far cell
- **Input.** A pencil on a plain grid of 8 by 8, with samples at the positions (0.5, 0.5), (3.5, 1.5), (2.75, 1.25) and (0.5, 0.5). All four are exactly on one line.
- **Right answer.** The cells (0,0), (1,0), (2,1) and (3,1), which is what it draws without the third sample. Rule 9 in NOTES.md says that a stroke which flicks out two or more cells, and straight back, draws just the line between.
- **What it did.** It drew (0,0), (1,0), (1,1) and (2,1). The far cell is missing, and the line has doubled corners.

  ```text
  right   drawn
  ##..    ##..
  ..##    .##.
  ```
- **How often.** I drew random straight flicks of more than 5 cells on 32 by 32, with no shake. With one move out and two back, 109 of 1,000 lost the far cell. With three out and four back, 200 did. None did where the way back had the same samples as the way out, but an editor can't choose where its samples fall.
- **The documents disagree here.** README.md's rules for the walk and for trembles give the answer that was drawn. Commit 4d59729 meant rule 9 for just two moves, but the rule doesn't say so. The exception that the owner accepted is for a return that stops partway, and this one goes all the way. If the owner accepts this too, it's rule 9 that's wrong.

### What I tried
All of it went through programs that import the package, and found nothing else.
- Pointer movement that isn't in the middles of cells: 11,000 straight strokes and their returns at different speeds, and 1,200 freehand circles, which all closed.
- Every line up to 64 cells each way, with and without Shift. Each snapped end was as near as a plain search could find, and ties broke alike in all eight directions.
- 5,344 ellipses, with flat ones up to 394 cells long. Each was in one piece, and had one inside if it was at least 3 cells thick.
- Other targets: a web page that keeps a stroke and a fill in its state, through to its release, and 6,008 strokes and fills as JavaScript, Wasm and native code. Those gave the same paints and changes, even on the largest grid.
- An editor on 4,096 by 4,096 with both mirrors (under 3 ms a sample on average), fills of mazes and combs on 1,024 by 1,024 (0.2 s), small areas after a large one, lines of 500,000 cells, and cells of 10 KB each.
- A grid and an undo list saved as JSON and read back, a refused first sample, positions a hair off the grid, `ink_at` far outside it, and the package's own `stet release`.

### For the owner to decide
NOTES.md or README.md gives the rule behind each of these, so none counts as a bug.
1. **Going back over a slanted pencil line doubles its corners, even with a perfectly steady hand.** A slow stroke from (0.5, 0.5) to (5.5, 4.5) has 6 cells and no L. Going on back through the very same samples makes it a staircase of 10. Of 1,000 random slow strokes, none had an L on the way out, and 915 had one after the return.
2. **Two strokes at once can leave ink that was canceled.** On `.....`, with the paints applied, one finger draws `a` from (0,0) to (3,0) and another draws `b` from (4,0) to (1,0). Canceling the first and then the second leaves `.aaa.`. README.md doesn't warn that nothing else may change the picture during a stroke.
3. **Dragging a fill with Shift across shading searches the whole grid at each cell.** On a checkerboard of 1,024 by 1,024, 30 samples along a row took 7 s. On 256 by 256 they took 0.2 s.
