// What's true of every stroke: its samples and refusals, canceling, finishing and cell types.

import pixeltools { Cell, Change, Grid, OutOfReach, Sample, Stroke, Tool }
import ./checkerboard_model { checkerboard }
import ./generated { Move, Setup, all_cells }
import ./samples { over }
import ./sheet { Sheet, drawn }

const small = Grid { width: 4, height: 3 }

test "a position just left of the grid isn't in its first column" {
  expect drawn(small, :pencil, [Sample { x: -0.25, y: 0.5 }]) == "....\n....\n...."
  expect drawn(small, :pencil, [Sample { x: 3.99, y: 0.0 }]) == "...#\n....\n...."
}

test "canceling restores the picture" {
  var sheet = Sheet { grid: small }
  _ = sheet.drag(:pencil, 'o', [over(0, 1), over(3, 1)])
  stroke = sheet.drag(:pencil, '#', [over(0, 0), over(2, 2), over(2, 0)])
  sheet.paint(stroke.cancel())
  expect sheet.picture() == "....\noooo\n...."
}

test "a sample that's out of reach is refused, and the stroke goes on" {
  var stroke = Stroke<F64>.new(Grid { ..small, margin: 2 }, :pencil, 1.0)
  _ = stroke.add(Sample { x: -2.0, y: 0.0 }, _ => 0.0)
  wild = each(-2.01, 6.0, 1e300, F64.infinity(), 0.0 / 0.0)
  expect stroke.add(Sample { x: wild, y: 0.0 }, _ => 0.0) fails OutOfReach { margin: 2, .. }
  expect stroke.add(Sample { x: 0.0, y: wild }, _ => 0.0) fails OutOfReach { margin: 2, .. }
  _ = stroke.add(Sample { x: 5.99, y: 0.0 }, _ => 0.0)
  expect stroke.preview() == [0, 1, 2, 3].map(x => Cell { x, y: 0 })
}

expect "{OutOfReach { x: 9.5, y: 0.0, margin: 2 }}"
  == "(9.5, 0) isn't within the grid's margin of 2 cells"

expect Stroke<Text>.new(small, :pencil, "red").finish().is_empty()

test "cells can hold owned text" {
  picture: List<Text> = ["blank", "blank", "blank"]
  var stroke = Stroke<Text>.new(Grid { width: 3, height: 1 }, :pencil, "red")
  for x in 0..2 { _ = stroke.add(over(x, 0), cell => picture[cell.x]) }
  expect stroke.finish()
    == [0, 1].map(x => Change<Text> { cell: Cell { x, y: 0 }, before: "blank", after: "red" })
}

test "paints, the preview and the changes all agree" (setup: Setup, tool: Tool, moves: List<Move>) {
  grid = setup.grid()
  is_checkered = each(false, true)
  inks = checkerboard<Text>(grid, "ink", if is_checkered { "second" } else { "ink" })
  original = Map.of(all_cells(grid), cell => (cell, "{cell.x},{cell.y}"))
  var picture = copy original, stroke = Stroke<Text>.new(grid, tool, "ink")
  if is_checkered { stroke = Stroke<Text>.checkered(grid, tool, "ink", "second") }
  for move in moves {
    paints = stroke.add(move.sample(), cell => picture[cell])
    expect Set.of(paints.map(paint => paint.cell)).size == paints.size
    for paint in paints { picture[paint.cell] = paint.value }

    preview = stroke.preview()
    for cell, value in picture {
      expect value == if preview.has(cell) { inks[cell] } else { original[cell] }
      expect stroke.ink_at(cell) == inks[cell]
    }
  }

  // This would fail for a cell that came twice, as it would have the ink by then.
  var replayed = copy original
  for change in stroke.finish() {
    expect replayed[change.cell] == change.before
    replayed[change.cell] = change.after
  }

  expect replayed == picture
}
