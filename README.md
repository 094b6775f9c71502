# pixeltools
This Stet package turns pointer movement into tidy cells on a coarse grid, for programs such as icon editors, cross-stitch charts and tile maps. It has a pencil that takes back doubled corners and trembles, lines with even steps, balanced ellipses and a fill. Each can be mirrored, wrapped around the edges or shaded in two inks. You keep the picture, and the package tells you which cells to paint.

## Drawing a stroke
Add the package to your project with `stet add PATH/TO/THIS/FOLDER local/pixeltools`. Then make a `Stroke` when the pointer goes down, `add` each sample of its position, and `finish` the stroke when it comes up.

```stet
import local/pixeltools { Grid, Sample, Stroke }

fn main() {
  var picture = List.filled(3, List.filled(8, Char('.')))
  var stroke = Stroke<Char>.new(Grid { width: 8, height: 3, mirror_x: true }, :pencil, '#')

  // Right and then down. The corner at (2, 0) is shown, and then taken back.
  for (x, y) in [(0.5, 0.5), (2.5, 0.5), (2.5, 2.5)] {
    paints = stroke.add(Sample { x, y }, cell => picture[cell.y][cell.x])
    for paint in paints { picture[paint.cell.y][paint.cell.x] = paint.value }
  }

  changes = stroke.finish()  // Keep these for undo, if you have one stroke at a time.
  for row in picture { Console.print(row.map(c => "{c}").join("")) }
  Console.print("{changes.size} cells changed")
}
```
```text
##....##
..#..#..
..#..#..
8 cells changed
```

- `Stroke<T>.new(grid, tool, ink)` begins a stroke with the `:pencil`, the `:line` or the `:ellipse`.
- `add(sample, value_at)` returns a `Paint { cell, value }` for each cell whose preview changed. `value_at` reads a cell of your picture, and what it gives as a cell becomes covered is that cell's *earlier value*.
- `preview()` returns the cells that are covered so far, and `ink_at(cell)` returns the ink of one.
- `finish()` returns a `Change { cell, before, after }` for each covered cell.
- `cancel()` returns the paints that erase the preview.

You can apply the paints straight to your picture, as above. Or you can leave the picture alone, draw the preview over it, and apply the changes at the end.

**A stroke or a fill gives back the earlier values that it read, whatever has been painted since.** So only apply its paints, or undo with a change's `before`, if nothing else changes your picture while it's under way. Otherwise, as with a second finger or an undo in the middle of a stroke, you can bring back ink that was canceled or wipe out ink that was kept. [Several strokes at once](#several-strokes-at-once) shows what to do then.

[demo/main.stet](demo/main.stet) is a longer example, with every tool, shading and undo. Run it with `stet run demo/main.stet`.

## What's proved
These hold for every grid, for strokes of any length, and with one ink or two.
- **Every preview** is inside the grid, has each cell once, and is exactly symmetric for odd and even sizes, whatever code makes or changes the stroke or the fill. A cell has the same ink as its mirror images.
- **The paints** of an `add` put ink on the cells that it gains and earlier values on those that it takes back, each once, and do nothing else. `cancel` restores each covered cell once. A finished change has just the preview's cells, each once, with its earlier value and the ink that it showed.
- **A sample** is placed, accepted or refused as [described below](#samples-and-grids), and a refused one changes nothing.
- **A pencil** covers just where one path lands on the grid. The path has no gaps or L-shaped corners, and runs from the first sample to the latest, by [the rules for tidying](#how-the-pencil-tidies-a-stroke). It has only cells that the pointer walked through, and passes through or beside each of them, unless the pointer stepped out to that one and straight back.
- **A line** covers just where one line lands, with the ends that [its keys](#lines-and-ellipses) ask for. It has no gaps or spare cells, stays within a cell of the true line, and has steps that differ by at most one cell.
- **An ellipse** covers just where one outline lands, in the box that its keys ask for. The outline has a cell in each of the box's rows and columns, and is symmetric both ways. Before clipping and wrapping it's closed, so no route across the edges of cells leads from outside to its middle. It has only outermost cells of the filled ellipse, which is the cells whose middles are in the true one, with the box's middle rows and columns.
- **A fill** covers just [its area](#filling-an-area) and that area's mirror images, and is too large exactly when its limit says so. With no key down, the area never gets out of a closed outline of cells that don't match, even one with diagonal steps.
- **Each cell's ink** follows [the rules for shading](#shading-with-two-inks), and no sample changes it. After `new`, every cell has the one ink.

The proofs cover calls that return, and take it that the functions you pass only read. They were checked for the cell types of this project's own programs, and yours doesn't have to prove them again. Indexes and arithmetic are checked at run time where they aren't proved, so an overflow would panic, and never draw a wrong cell.

## What's only tested
- Tests say which of a line's steps are the longer ones, which of two equally near ends it snaps to, and which side a circle takes when it's dragged along one row or column.
- An ellipse has no doubled cells except at the tips of a thin one, and turning its box on its side turns it. Both are tried on boxes of up to 40 cells each way.
- `value_at` is only asked about cells of the grid. A fill reads nothing while the pointer stays in its area. Otherwise, without Shift, it reads only the area and the cells around it, up to the limit.
- A picture that gets each paint ends up the same as one that gets the finished change, and two inks cover the very cells that one would.
- The way to run several strokes at once is tried on generated mixes of three fingers, a fill and undo.
- A pencil's memory is measured on scribbles of up to a million samples, and on moves across the default margin, on and off the grid, wrapped or not.
- A program that imports the package passes `stet prove` with eleven cell types, and a borrowed or `unique` one is refused.
- Tests check the default limit, and what an `OutOfReach` or a `TooLarge` holds and says.
- Calls return on strokes across the default margin, on short ones in the far corners of the largest grid, and on fills up to the default limit. No test draws right across that grid, which would take some 40 GB.

## Samples and grids
A `Sample { x, y, shift, alt }` is measured in cells, so divide screen positions by your zoom. (0.5, 0.5) is the middle of the top left cell, and a cell includes its left and top edges. When a key goes down or up, add the same position again.

| Field of `Grid` | Meaning |
|-|-|
| `width`, `height` | These are its size in cells, from 1 to 2^28. |
| `mirror_x`, `mirror_y` | The left and right halves, or the top and bottom ones, mirror each other. |
| `wrap_x`, `wrap_y` | What leaves at one side comes back at the other, and isn't clipped. Pass the pointer's real position, and don't wrap it yourself. |
| `margin` | A sample may be this far outside the grid, which is 65,536 cells unless you set it. A sample takes time and memory in proportion to the length that it draws, so this keeps a wild one from stalling you. |

`add` fails with `OutOfReach` if a sample is beyond the margin or isn't a number, and a stroke refuses no other. A stroke or a fill can go on after any refusal.

## Lines and ellipses
A line runs from the first sample to the latest. Shift moves its end to the nearest cell that makes all its steps equal, and it ignores Alt.

An ellipse fills the box between the first sample and the latest. Shift makes a circle, in the smallest square that holds the pointer. Alt centers it on the first sample, by extending the box as far again on the other side.

## How the pencil tidies a stroke
The pencil ignores both keys. From each sample to the next, it takes the pointer to *walk* cell by cell, within half a cell of the straight line. Where that passes exactly between two cells, it takes the lower or the right one, so the way back has the same cells.
- A step into a touching cell, straight or diagonal, and then straight back is a *tremble*. At once, the stroke is as it was before that step, even if the step displaced a corner.
- If the very next step goes on backward, into the cell that the pointer had come from (trembles left out), it's *retracing*. The last step out and back then counts after all, so the far cell is kept for good.
- Corners are removed from the steps that remain. So the path's last two cells and their images can be taken back, but no older one.
- A cell that the rest of the stroke covers, directly or through a mirror or a wrap, stays. So cells can still form an L where the path meets itself or its images.
- One move out, of two or more cells, and one move back to the first cell, draw just the line between.

The cells that a pointer passes can't show what it meant, so the pencil has these limits.
- A one-cell spur goes, even at the stroke's start or end.
- The pencil doesn't allow for shake within a cell, so a pointer that circles among three or four cells, or goes back two, can still leave an L. A tremble to one side and then one backward count as retracing, so the first stray cell stays.
- Any return other than that one move back can lose the far cell, even one that goes all the way. (0,0), (3,1), (0,0) keeps (3,1), but (0,0), (3,1), (2,1), (0,0) loses it.
- Going back over a slanted stroke usually doubles its corners, even with a steady hand.

A pencil's memory goes with the cells that it covers, and with its longest single move, which takes about 32 bytes a cell, even off the grid. It doesn't grow with the number of samples, or with how far the pointer has traveled in all. On 32 by 32, a program that makes 1,000 moves right across the default margin takes about 5 MB.

## Filling an area
A `Fill` has the same calls as a `Stroke`. Its `add` also takes a function that says whether a cell's value matches that of the *seed*, which is the cell under the pointer, after wrapping.

```stet
import local/pixeltools { Fill, Grid, Sample }

fn main() {
  var picture = [".#####.", "#.....#", "#.....#", ".#####."].map(row => row.char_list())
  var fill = Fill<Char>.new(Grid { width: 7, height: 4 }, 'o')

  tap = Sample { x: 3.5, y: 1.5 }
  paints = fill.add(tap, cell => picture[cell.y][cell.x], (value, seed) => value == seed)
  for paint in paints { picture[paint.cell.y][paint.cell.x] = paint.value }

  changes = fill.finish()
  for row in picture { Console.print(row.map(c => "{c}").join("")) }
  Console.print("{changes.size} cells changed")
}
```
```text
.#####.
#ooooo#
#ooooo#
.#####.
10 cells changed
```

With no key down, the *area* is the seed and every matching cell that it reaches through shared edges, even across a wrap. With Alt, it spreads through corners too, so it can take a whole outline. With Shift, whether or not Alt is down, it has every matching cell of the grid.
- A cell is always compared with the seed, so a tolerance doesn't creep along a gradient. Both values are from your picture as it was before the fill, whether or not you apply the paints. If something else paints meanwhile, the fill only sees that in cells that it doesn't cover, when it next looks for an area.
- The area is found without the mirrors. Its images are then covered whatever they hold, so they can cover an outline if your picture isn't symmetric.
- Each sample's area replaces the last. But nothing changes while the seed stays in the area (not counting its images) and the keys are the same.
- Beyond an edge that doesn't wrap there's no seed, so the fill covers nothing, and is never too large.

`Fill<T>.new(grid, ink, limit)` takes a limit, which is 1,048,576 cells if you leave it out. `add` fails with `TooLarge` if the area has more cells than that before mirroring, or if Shift would have to search a grid that has. So a limit of 0 refuses every seed.

Without Shift, time and memory go with the area, and not the grid. An area at the default limit takes about 0.4 s and 200 MB, and about four times that with both mirrors. A refusal isn't remembered, so each sample in an area that's too large searches up to the limit again.

## Shading with two inks
To alternate two inks, begin with `Stroke<T>.checkered(grid, tool, ink, second_ink)` or `Fill<T>.checkered(grid, ink, second_ink, limit)` in place of `new`. The limit is optional here too.

```stet
import local/pixeltools { Fill, Grid, Sample }

fn main() {
  picture = [".#####.", "#.....#", "#.....#", "#.....#", ".#####."].map(row => row.char_list())
  var fill = Fill<Char>.checkered(Grid { width: 7, height: 5 }, 'a', 'b')

  tap = Sample { x: 3.5, y: 2.5 }
  _ = fill.add(tap, cell => picture[cell.y][cell.x], (value, seed) => value == seed)

  // This leaves the picture alone, and draws the preview over it.
  var screen = copy picture
  for cell in fill.preview() { screen[cell.y][cell.x] = fill.ink_at(cell) }
  for row in screen { Console.print(row.map(c => "{c}").join("")) }
}
```
```text
.#####.
#ababa#
#babab#
#ababa#
.#####.
```

- A cell gets the first ink if its x + y is even, and the second if that's odd. It goes by its own place on the grid, after wrapping, so like inks meet at the seam of a grid that wraps at an odd size.
- Where a mirror runs across an even size, the right or bottom half takes the inks of the other half, and like inks meet at the axis. A mirrored row of 6 is `abaaba`.
- Strokes and fills with the same two inks line up, as long as their grids have the same size and mirrors. On an even size, shading that's drawn with a mirror on and with it off doesn't line up past the axis.
- The inks may be the same, and are never compared. If your cells are optional, either may be `none`.

## Several strokes at once
Keep the previews out of your picture, and draw them over it. Use neither the paints nor `cancel`, and for undo, save what each cell holds just as you apply a change. Then a canceled stroke leaves nothing, and undoing the latest finished one gives back the picture from just before it was applied. The same goes for fills. This example is [demo/fingers.stet](demo/fingers.stet).

```stet
import local/pixeltools { Change, Grid, Paint, Sample, Stroke }

type Canvas {
  picture: List<List<Char>>,                // Only finished changes go in here.
  strokes: Map<Int, Stroke<Char>> = Map(),  // One for each finger that's down.
  history: List<List<Paint<Char>>> = [],    // The paints that undo each finished change.
}

fn Canvas.move(edit self, finger: Int, sample: Sample) {
  _ = @strokes[finger].add(sample, cell => @picture[cell.y][cell.x])
}

// The stroke has painted nothing, so it's just dropped.
fn Canvas.cancel(edit self, finger: Int) { _ = @strokes.swap_remove(finger) }

fn Canvas.finish(edit self, finger: Int) {
  if @strokes.swap_remove(finger) is some(stroke) { @apply(stroke.finish()) }
}

// Undo needs what each cell holds now, and a change's `before` may be older than that.
fn Canvas.apply(edit self, changes: [Change<Char>]) {
  @history.push(changes.map(Change { cell, .. } => Paint { cell, value: @picture[cell.y][cell.x] }))
  for change in changes { @picture[change.cell.y][change.cell.x] = change.after }
}

fn Canvas.undo(edit self) {
  paints = @history.pop() else return
  for paint in paints { @picture[paint.cell.y][paint.cell.x] = paint.value }
}

fn Canvas.screen(self) -> Text {
  var screen = copy @picture
  for _, stroke in @strokes {
    for cell in stroke.preview() { screen[cell.y][cell.x] = stroke.ink_at(cell) }
  }

  screen.map(row => row.map(c => "{c}").join("")).join("\n")
}

fn main() {
  var canvas = Canvas { picture: [".....".char_list()] }
  for finger, (ink, from, to) in [('a', 0.5, 3.5), ('b', 4.5, 1.5), ('c', 2.5, 2.5)] {
    canvas.strokes[finger] = Stroke.new(Grid { width: 5, height: 1 }, :pencil, ink)
    for x in [from, to] { canvas.move(finger, Sample { x, y: 0.5 }) }
  }

  Console.print("{canvas.screen()} with three fingers down")
  canvas.cancel(2)
  canvas.finish(0)
  canvas.finish(1)
  Console.print("{canvas.screen()} with c canceled, and a and b finished")
  canvas.undo()
  Console.print("{canvas.screen()} with b undone")
}
```
```text
abcbb with three fingers down
abbbb with c canceled, and a and b finished
aaaa. with b undone
```

## Cell types
Cells can hold any type that owns its data and can be copied (`Owned + Copy`), such as numbers, `Bool`, `Char` and `Text`, and optionals, lists, records and variants of those. They can't hold a borrow (`Str`, `[T]` or `read T`), even in a field, or a `unique` type. Use `Text` for `Str`, and `List<T>` for `[T]`.
