// What's true of every stroke: its samples and refusals, canceling, finishing and cell types.

import pixeltools { Cell, Change, Grid, OutOfReach, Paint, Sample, Stroke, Tool }
import ./checkerboard_model { checkerboard }
import ./generated { Move, Setup, all_cells }
import ./samples { over, with_alt, with_both_keys }
import ./sheet { Sheet, drawn }

const small = Grid { width: 4, height: 3 }

test "a position just left of the grid isn't in its first column" {
  expect drawn(small, :pencil, [Sample { x: -0.25, y: 0.5 }]) == "....\n....\n...."
  expect drawn(small, :pencil, [Sample { x: 3.99, y: 0.0 }]) == "...#\n....\n...."
}

test "canceling restores the picture" {
  var sheet = Sheet { grid: small }
  _ = sheet.drag(:pencil, 'o', [over(0, 1), over(3, 1)])
  stroke = sheet.drag(:pencil, '#', [over(0, 0), over(2, 2), over(2, 0)])
  sheet.paint(stroke.cancel())
  expect sheet.picture() == "....\noooo\n...."
}

test "a sample that's out of reach is refused, and the stroke goes on" {
  var stroke = Stroke<F64>.new(Grid { ..small, margin: 2 }, :pencil, 1.0)
  _ = stroke.add(Sample { x: -2.0, y: 0.0 }, _ => 0.0)
  wild = each(-2.01, 6.0, 1e300, F64.infinity(), 0.0 / 0.0)
  expect stroke.add(Sample { x: wild, y: 0.0 }, _ => 0.0) fails OutOfReach { margin: 2, .. }
  expect stroke.add(Sample { x: 0.0, y: wild }, _ => 0.0) fails OutOfReach { margin: 2, .. }
  _ = stroke.add(Sample { x: 5.99, y: 0.0 }, _ => 0.0)
  expect stroke.preview() == [0, 1, 2, 3].map(x => Cell { x, y: 0 })
}

test "a refused sample isn't a line's start" {
  var stroke = Stroke<Int>.new(Grid { width: 7, height: 2 }, :line, 1)
  for wild in [Sample { x: 0.0 / 0.0, y: 0.5 }, over(-70_000, 0)] {
    expect stroke.add(wild, _ => 0) fails OutOfReach { .. }
  }

  for sample in [over(1, 1), over(4, 1)] { _ = stroke.add(sample, _ => 0) }
  expect stroke.preview().sorted_by(cell => cell.x) == [1, 2, 3, 4].map(x => Cell { x, y: 1 })
}

test "wrapping doesn't extend the margin" {
  var sheet = Sheet { grid: Grid { width: 4, height: 1, wrap_x: true, margin: 0 } }
  var stroke = sheet.drag(:pencil, '#', [over(2, 0)])
  expect sheet.follow(edit stroke, over(4, 0)) fails OutOfReach { .. }
  _ = sheet.follow(edit stroke, over(3, 0))
  expect sheet.picture() == "..##"
}

expect "{OutOfReach { x: 9.5, y: 0.0, margin: 2 }}"
  == "(9.5, 0) isn't within the grid's margin of 2 cells"

expect Stroke<Text>.new(small, :pencil, "red").finish().is_empty()

test "a stroke goes on after it's finished" {
  var sheet = Sheet { grid: Grid { width: 5, height: 1 } }
  var stroke = sheet.drag(:pencil, 'a', [over(0, 0), over(1, 0)])
  expect stroke.finish().size == 2
  expect sheet.follow(edit stroke, over(3, 0)).sorted_by(paint => paint.cell.x)
    == [2, 3].map(x => Paint<Char> { cell: Cell { x, y: 0 }, value: 'a' })
  expect stroke.finish().sorted_by(change => change.cell.x)
    == [0, 1, 2, 3].map(x => Change<Char> { cell: Cell { x, y: 0 }, before: '.', after: 'a' })
}

test "the pencil ignores both keys, and the line ignores Alt" {
  grid = Grid { width: 7, height: 2 }
  both = [with_both_keys(0, 0), with_both_keys(6, 1)]
  expect drawn(grid, :pencil, both) == "###....\n...####"
  expect drawn(grid, :line, [with_alt(0, 0), with_alt(6, 1)]) == "###....\n...####"
  expect drawn(grid, :line, both) == "###....\n...###."
}

test "cells can hold owned text" {
  picture: List<Text> = ["blank", "blank", "blank"]
  var stroke = Stroke<Text>.new(Grid { width: 3, height: 1 }, :pencil, "red")
  for x in 0..2 { _ = stroke.add(over(x, 0), cell => picture[cell.x]) }
  expect stroke.finish()
    == [0, 1].map(x => Change<Text> { cell: Cell { x, y: 0 }, before: "blank", after: "red" })
}

test "paints, the preview and the changes all agree" (setup: Setup, tool: Tool, moves: List<Move>) {
  grid = setup.grid()
  is_checkered = each(false, true)
  inks = checkerboard<Text>(grid, "ink", if is_checkered { "second" } else { "ink" })
  original = Map.of(all_cells(grid), cell => (cell, "{cell.x},{cell.y}"))
  var picture = copy original, stroke = Stroke<Text>.new(grid, tool, "ink")
  if is_checkered { stroke = Stroke<Text>.checkered(grid, tool, "ink", "second") }
  for move in moves {
    paints = stroke.add(move.sample(), cell => picture[cell])
    expect Set.of(paints.map(paint => paint.cell)).size == paints.size
    for paint in paints { picture[paint.cell] = paint.value }

    preview = stroke.preview()
    for cell, value in picture {
      expect value == if preview.has(cell) { inks[cell] } else { original[cell] }
      expect stroke.ink_at(cell) == inks[cell]
    }
  }

  // This would fail for a cell that came twice, as it would have the ink by then.
  var replayed = copy original
  for change in stroke.finish() {
    expect replayed[change.cell] == change.before
    replayed[change.cell] = change.after
  }

  expect replayed == picture
}
