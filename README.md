# pixeltools
A Stet package that turns pointer movement into tidy cells on a coarse grid, for icon editors, cross-stitch charts and tile maps. It has a pencil that takes back doubled corners and trembles, lines with even steps, balanced ellipses and a fill, with optional mirroring, wraparound and shading in two inks. You keep the picture, and choose the type of its cells.

Cells can hold any type that owns its data and can be copied (`Owned + Copy`), such as numbers, `Bool`, `Char` and `Text`, and optionals, lists, records and variants of those. They can't hold a borrow (`Str`, `[T]` or `read T`), even in a field, or a `unique` type. Use `Text` for `Str`, and `List<T>` for `[T]`.

## Using it
Add it to your project with `stet add PATH/TO/THIS/FOLDER local/pixeltools`. Then make a `Stroke` when the pointer goes down, `add` each sample, and `finish` it when the pointer comes up.

```stet
import local/pixeltools { Grid, Sample, Stroke }

fn main() {
  var picture = List.filled(3, List.filled(8, Char('.')))
  var stroke = Stroke<Char>.new(Grid { width: 8, height: 3, mirror_x: true }, :pencil, '#')

  // Right and then down. The corner at (2, 0) is shown, and then taken back.
  for (x, y) in [(0.5, 0.5), (2.5, 0.5), (2.5, 2.5)] {
    paints = stroke.add(Sample { x, y }, cell => picture[cell.y][cell.x])
    for paint in paints { picture[paint.cell.y][paint.cell.x] = paint.value }
  }

  changes = stroke.finish()  // Keep these for undo, if you have one stroke at a time.
  for row in picture { Console.print(row.map(c => "{c}").join("")) }
  Console.print("{changes.size} cells changed")
}
```
```text
##....##
..#..#..
..#..#..
8 cells changed
```
[demo/main.stet](demo/main.stet) is a longer example, with all three tools, the fill, shading and undo. Build it with `stet build demo/main.stet -o tmp/demo`, and run `tmp/demo`.

| Call | What it does |
|-|-|
| `Stroke<T>.new(grid, tool, ink)` | Begins a stroke that will put `ink` in cells. |
| `Stroke<T>.checkered(grid, tool, ink, second_ink)` | Begins one that will put [two inks](#shading-with-two-inks) in cells, as a checkerboard. |
| `add(sample, value_at)` | Follows the pointer, and returns a `Paint { cell, value }` for each cell whose preview changed. `value_at` reads a cell of your picture. |
| `preview()` | Returns all the cells that are covered so far. |
| `ink_at(cell)` | Returns the ink that a cell of the preview has. |
| `finish()` | Returns a `Change { cell, before, after }` for each covered cell. |
| `cancel()` | Returns the paints that erase the preview. |

You can apply the paints straight to your picture, as above. Or leave the picture alone, draw `preview()` over it with `ink_at`, and apply the changes at the end.

**A stroke or a fill gives back the earlier values that it read, whatever has been painted since.** So only apply its paints, or undo with a change's `before`, if nothing else changes your picture while it's under way. Otherwise, as with a second finger or an undo in the middle of a stroke, you can bring back ink that was canceled or wipe out ink that was kept. [Several strokes at once](#several-strokes-at-once) shows what to do then.

A `Sample { x, y, shift, alt }` is measured in cells, so divide screen positions by your zoom. (0.5, 0.5) is the middle of the top left cell. When a key goes down or up, add the same position again.

| Tool | Draws | With `shift` | With `alt` |
|-|-|-|-|
| `:pencil` | A path through the samples, without trembles or L-shaped corners | | |
| `:line` | From the first sample to the latest, in steps that differ by at most one cell | Moves the end to the nearest cell that makes all the steps equal | |
| `:ellipse` | The outline that fills the box between the first sample and the latest | Makes a circle | Centers it on the first sample |

| Field of `Grid` | Meaning |
|-|-|
| `width`, `height` | Its size in cells, from 1 to 2^28. |
| `mirror_x`, `mirror_y` | The left and right halves, or the top and bottom ones, mirror each other. |
| `wrap_x`, `wrap_y` | What leaves at one side comes back at the other. Otherwise it's clipped. Pass the pointer's real position, and don't wrap it yourself. |
| `margin` | How far outside the grid a sample may be: 65,536 cells unless you set it. A sample takes time and memory in proportion to the length that it draws, so this keeps a wild one from stalling you. |

`add` fails with `OutOfReach` for a sample that's beyond the margin or isn't a number. The stroke is unchanged, and can go on.

A pencil's memory goes with the cells that it covers, and with its longest single move, which takes about 32 bytes a cell, even off the grid. It doesn't grow with the number of samples, or with how far the pointer has traveled in all. On 32 by 32, a program that gives it 1,000 moves right across the default margin takes about 5 MB.

## Filling an area
A `Fill` is used like a `Stroke`, and has the same `preview`, `ink_at`, `finish` and `cancel`. Its `add` also takes a function that says whether a cell's value matches the seed's.

```stet
import local/pixeltools { Fill, Grid, Sample }

fn main() {
  var picture = [".#####.", "#.....#", "#.....#", ".#####."].map(row => row.char_list())
  var fill = Fill<Char>.new(Grid { width: 7, height: 4 }, 'o')

  tap = Sample { x: 3.5, y: 1.5 }
  paints = fill.add(tap, cell => picture[cell.y][cell.x], (value, seed) => value == seed)
  for paint in paints { picture[paint.cell.y][paint.cell.x] = paint.value }

  changes = fill.finish()
  for row in picture { Console.print(row.map(c => "{c}").join("")) }
  Console.print("{changes.size} cells changed")
}
```
```text
.#####.
#ooooo#
#ooooo#
.#####.
10 cells changed
```
The *seed* is the cell under the pointer, after wrapping. Beyond an edge that doesn't wrap there's none, and the fill covers nothing.

| Keys | The area is the seed, and |
|-|-|
| None | The matching cells that it reaches through shared edges, across the grid's edges where they wrap |
| `alt` | Those that it reaches through corners too, such as a whole outline |
| `shift`, with or without `alt` | Every matching cell of the grid |

- A cell is always compared with the seed, so a tolerance doesn't creep along a gradient. Both values are from your picture as it was before the fill, whether or not you apply the paints. If something else paints meanwhile, the fill only sees that in cells that it doesn't cover, when it next looks for an area.
- The area is found without the mirrors. Its images are then covered too, whatever they hold.
- Each sample's area replaces the last. But while the seed stays in the area (not counting its images) and the keys are the same, nothing changes and your picture isn't read.

`Fill<T>.new(grid, ink, limit)` takes a limit, which is 1,048,576 cells if you leave it out. `add` fails with `TooLarge` if the area has more cells than that before mirroring, or if Shift would have to search a grid that has. It fails with `OutOfReach` as a stroke does. Either way the fill is unchanged, and can go on.

Without Shift, time and memory go with the area, and not the grid. An area at the default limit takes about 0.4 s and 200 MB, and about four times that with both mirrors. A refusal isn't remembered, so each sample in an area that's too large searches up to the limit again.

## Shading with two inks
To alternate two inks, begin with `Stroke<T>.checkered(grid, tool, ink, second_ink)` or `Fill<T>.checkered(grid, ink, second_ink, limit)` in place of `new`. The limit is optional here too. The same cells are covered, and each paint and change has its cell's own ink.

```stet
import local/pixeltools { Fill, Grid, Sample }

fn main() {
  picture = [".#####.", "#.....#", "#.....#", "#.....#", ".#####."].map(row => row.char_list())
  var fill = Fill<Char>.checkered(Grid { width: 7, height: 5 }, 'a', 'b')

  tap = Sample { x: 3.5, y: 2.5 }
  _ = fill.add(tap, cell => picture[cell.y][cell.x], (value, seed) => value == seed)

  // This leaves the picture alone, and draws the preview over it.
  var screen = copy picture
  for cell in fill.preview() { screen[cell.y][cell.x] = fill.ink_at(cell) }
  for row in screen { Console.print(row.map(c => "{c}").join("")) }
}
```
```text
.#####.
#ababa#
#babab#
#ababa#
.#####.
```
- A cell gets the first ink if its x + y is even, and the second if that's odd. It goes by its own place on the grid, after wrapping, so separate strokes line up. If a grid wraps at an odd size, like inks meet at its seam.
- A mirrored drawing stays exactly symmetric. So where a mirror runs across an even size, the right or bottom half takes the inks of the left or top one, and like inks meet at the axis. A mirrored row of 6 is `abaaba`.
- The inks may be the same, and are never compared. If your cells are optional, either may be `none`.

## Several strokes at once
Keep the previews out of your picture, and draw them over it. Use neither the paints nor `cancel`, and for undo, save what each cell holds just as you apply a change. Then a canceled stroke leaves nothing, and undoing the latest finished one gives back the picture from just before it was applied. The same goes for fills.

```stet
import local/pixeltools { Change, Grid, Paint, Sample, Stroke }

type Canvas {
  picture: List<List<Char>>,                // Only finished changes go in here.
  strokes: Map<Int, Stroke<Char>> = Map(),  // One for each finger that's down.
  history: List<List<Paint<Char>>> = [],    // The paints that undo each finished change.
}

fn Canvas.move(edit self, finger: Int, sample: Sample) {
  _ = @strokes[finger].add(sample, cell => @picture[cell.y][cell.x])
}

// The stroke has painted nothing, so it's just dropped.
fn Canvas.cancel(edit self, finger: Int) { _ = @strokes.swap_remove(finger) }

fn Canvas.finish(edit self, finger: Int) {
  if @strokes.swap_remove(finger) is some(stroke) { @apply(stroke.finish()) }
}

// Undo needs what each cell holds now, and a change's `before` may be older than that.
fn Canvas.apply(edit self, changes: [Change<Char>]) {
  @history.push(changes.map(Change { cell, .. } => Paint { cell, value: @picture[cell.y][cell.x] }))
  for change in changes { @picture[change.cell.y][change.cell.x] = change.after }
}

fn Canvas.undo(edit self) {
  paints = @history.pop() else return
  for paint in paints { @picture[paint.cell.y][paint.cell.x] = paint.value }
}

fn Canvas.screen(self) -> Text {
  var screen = copy @picture
  for _, stroke in @strokes {
    for cell in stroke.preview() { screen[cell.y][cell.x] = stroke.ink_at(cell) }
  }

  screen.map(row => row.map(c => "{c}").join("")).join("\n")
}

fn main() {
  var canvas = Canvas { picture: [".....".char_list()] }
  for finger, (ink, from, to) in [('a', 0.5, 3.5), ('b', 4.5, 1.5), ('c', 2.5, 2.5)] {
    canvas.strokes[finger] = Stroke.new(Grid { width: 5, height: 1 }, :pencil, ink)
    for x in [from, to] { canvas.move(finger, Sample { x, y: 0.5 }) }
  }

  Console.print("{canvas.screen()} with three fingers down")
  canvas.cancel(2)
  canvas.finish(0)
  canvas.finish(1)
  Console.print("{canvas.screen()} with c canceled, and a and b finished")
  canvas.undo()
  Console.print("{canvas.screen()} with b undone")
}
```
```text
abcbb with three fingers down
abbbb with c canceled, and a and b finished
aaaa. with b undone
```

## How the pencil tidies a stroke
It follows the pointer cell by cell, including the cells that join distant samples.
- A step into a touching cell, straight or diagonal, and then straight back is a *tremble*. At once, the stroke is as it was before that step. The stray cell gets its earlier value, and a corner that it displaced comes back.
- If the very next step goes on backward, into the cell that the pointer had come from (trembles left out), it's *retracing*. The last step out and back then counts after all, so the far cell is kept.
- Corners are removed from the steps that remain. So the two latest cells can both be taken back, but no older one.
- A cell that the rest of the stroke covers, directly or through a mirror or a wrap, stays.

A stroke of one move out, of two or more cells, and one move back to its first cell, draws just the line between.

The cells that a pointer passes can't show what it meant, so the pencil has these limits.
- A one-cell spur goes, even at the stroke's start or end.
- A pointer that circles among three or four cells, or goes back two, can still leave an L. A tremble to one side and then one backward count as retracing, so the first stray cell stays.
- Any return other than that one move back can lose the far cell, even one that goes all the way. (0,0), (3,1), (0,0) keeps (3,1), but (0,0), (3,1), (2,1), (0,0) loses it.
- Going back over a slanted stroke usually doubles its corners, even with a steady hand.

## What's proved
These hold for every grid, and for strokes of any length.

**Samples**
- A sample is in the cell that holds its position, and a cell has its left and top edges.
- A sample is refused as out of reach only if it's beyond the margin or isn't a number, and always then. That's the only way that a `Stroke` refuses one. A refused sample changes nothing.

**The pencil**
- From each sample to the next, the pointer's *walk* goes cell by cell, within half a cell of the straight line. Where that passes exactly between two cells, the walk takes the lower or the right one, so it has the same cells in both directions.
- The preview is exactly the cells where one path lands, after clipping, wrapping and mirroring. That path is the walk with its trembles and then its corners left out, by the rules above. [drawing/tidying.stet](drawing/tidying.stet) states them for the proof.
- The path has no gaps, never turns through an L-shaped corner, and runs from the first sample's cell to the latest one's. Cells can still form an L where it meets itself or its images.
- It has only cells of the walk. It passes through or beside each of them, unless the pointer just stepped out to that one and straight back.
- A tremble anywhere in a walk leaves the path as a steady hand would draw it, unless its step out began a retracing or the next step is backward. Two steps onward and two back keep the far cell for good.
- After one move out, of two or more cells, and one move back to the first cell, the path has just the cells of the walk out.
- Only the path's last two cells and their images are ever taken back.

**Lines**
- The preview is exactly where one line from the first sample lands. It has no gaps or spare cells, stays within a cell of the true line, and has steps that differ by at most one cell.
- It ends under the pointer. With Shift, its steps are all equal, and no end that allows equal steps is nearer to the pointer's cell.

**Ellipses**
- The preview is exactly where one outline lands. Its box runs from the first sample to the latest. Shift makes that the smallest square that holds the pointer, and Alt extends it as far again on the other side of the first sample.
- The outline stays in its box, has a cell in each of its rows and columns, and is symmetric both ways.
- It's closed: before clipping and wrapping, a flood fill that crosses only the edges of cells can't get from outside the box to its middle.
- It's round: it has only outermost cells of the filled ellipse. That's the cells whose middles are in the true one, with the box's middle rows and columns.

**Fills**
- The area is just what the table above says, for the picture as it was before the fill. Without Shift, each of its cells is connected to the seed through matching cells, and no matching neighbor is left out.
- With no key down, the area never gets out of a closed outline of cells that don't match, even one with diagonal steps.
- The preview is exactly the area and its mirror images. Outlines don't stop the images, so they can cover one if your picture isn't symmetric.
- A sample with no seed covers nothing, and one in the area with the same keys changes nothing.
- Any other sample that's in reach is refused if its area, or with Shift the grid, has more cells than the limit, and only then.

**Inks**
- A cell has the first ink if its x + y is even, and the second if that's odd. The exception is a mirror across an even width or height, where the right or bottom half takes the inks of the other half.
- Every cell has the same ink as its mirror images.
- Strokes and fills with the same two inks line up, as long as their grids have the same size and mirrors.
- `ink_at`, the paints and the finished change agree on a cell's ink, and no sample changes it. After `new`, every cell has the one ink.
- The other rules in this section hold with one ink or two.

**Every tool, and the fill**
- The preview is inside the grid, has each cell once, and is exactly symmetric in each mirror, for odd and even sizes. That holds whatever code makes or changes a stroke, since only [drawing/cover.stet](drawing/cover.stet) can change its cells, and all code there has to prove it.
- Each `add` paints each cell that it gains with that cell's ink, and the earlier value on those that it takes back. It paints each once, and nothing else. `cancel` restores each covered cell once.
- A finished change has just the cells of the preview, each once, with its earlier value and its ink.

The proofs cover calls that return. They were checked with Int and the demo's threads as the cell type, and take it that `value_at` and `matches` only read. Your program doesn't have to prove them again for its own cell type. A cell's earlier value is what `value_at` gave when the cell became covered.

## What's only tested
- How ties are broken: where two snapped ends are equally near, and which side a circle takes when it's dragged along one row or column.
- Which of a line's steps are the longer ones, within the limits above.
- That an ellipse has no doubled cells except at the tips of a thin one, and that turning its box on its side turns it. Both are tried on boxes of up to 40 cells each way.
- That `value_at` is only asked about cells of the grid, and that a picture which gets each paint ends up the same as one that gets the finished change.
- That cancel and undo are right with [several strokes at once](#several-strokes-at-once). That example is [demo/fingers.stet](demo/fingers.stet), and it's tried on generated mixes of three fingers, a fill and undo.
- That a stroke with two inks covers the very cells that it would with one, even where the proofs leave a choice.
- That a pencil's memory doesn't grow as the pointer travels. It's measured on scribbles of up to a million samples, and on moves across the default margin, on and off the grid, wrapped or not.
- That a fill reads nothing while the pointer stays in its area, and otherwise, without Shift, only the area and the cells around it, stopping at the limit.
- That a program which imports the package passes `stet prove`, with eleven cell types, and that a borrowed or `unique` one is refused.
- What an `OutOfReach` or a `TooLarge` holds and says, and the default limit.
- That calls return, on strokes across the default margin, on short ones in the far corners of the largest grid, and on fills up to the default limit. No test draws right across that grid, which would take some 40 GB.

Indexes and arithmetic are checked at run time where they aren't proved, so an overflow would panic, and never draw a wrong cell.
