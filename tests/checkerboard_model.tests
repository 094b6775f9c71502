// Generated strokes in one ink or two, compared with a plain model of the checkerboard.

import pixeltools { Cell, Grid, Stroke, Tool }
import ./generated { Move, Setup, all_cells }

// Lays out a checkerboard by x + y. On an even size, a mirror's second half copies its first.
pub fn checkerboard<T: Owned + Copy>(grid: Grid, ink: T, second_ink: T) -> Map<Cell, T> {
  var board = Map<Cell, T>()
  for cell in all_cells(grid) {
    left = Cell { x: grid.width - 1 - cell.x, y: cell.y }
    above = Cell { x: cell.x, y: grid.height - 1 - cell.y }
    board[cell] = if grid.mirror_x and grid.width % 2 == 0 and left.x < cell.x {
      board[left]
    } else if grid.mirror_y and grid.height % 2 == 0 and above.y < cell.y {
      board[above]
    } else if (cell.x + cell.y) % 2 == 0 {
      ink
    } else {
      second_ink
    }
  }

  board
}

test "paints, the preview and the changes all agree" (setup: Setup, tool: Tool, moves: List<Move>) {
  grid = setup.grid()
  is_checkered = each(false, true)
  inks = checkerboard<Text>(grid, "ink", if is_checkered { "second" } else { "ink" })
  original = Map.of(all_cells(grid), cell => (cell, "{cell.x},{cell.y}"))
  var picture = copy original, stroke = Stroke<Text>.new(grid, tool, "ink")
  if is_checkered { stroke = Stroke<Text>.checkered(grid, tool, "ink", "second") }
  for move in moves {
    paints = stroke.add(move.sample(), cell => picture[cell])
    expect Set.of(paints.map(paint => paint.cell)).size == paints.size
    for paint in paints { picture[paint.cell] = paint.value }

    preview = stroke.preview()
    for cell, value in picture {
      expect value == if preview.has(cell) { inks[cell] } else { original[cell] }
      expect stroke.ink_at(cell) == inks[cell]
    }
  }

  // This would fail for a cell that came twice, as it would have the ink by then.
  var replayed = copy original
  for change in stroke.finish() {
    expect replayed[change.cell] == change.before
    replayed[change.cell] = change.after
  }

  expect replayed == picture
}

test "a second ink doesn't change which cells a stroke covers" (
  setup: Setup,
  tool: Tool,
  moves: List<Move>,
) {
  var plain = Stroke<Int>.new(setup.grid(), tool, 1)
  var checkered = Stroke<Int>.checkered(setup.grid(), tool, 1, 2)
  for move in moves {
    expect checkered.add(move.sample(), _ => 0).map(paint => paint.cell)
      == plain.add(move.sample(), _ => 0).map(paint => paint.cell)
    expect checkered.preview() == plain.preview()
  }
}
