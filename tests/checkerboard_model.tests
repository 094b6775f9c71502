// A plain model of the checkerboard, which generated strokes and fills are compared with.

import pixeltools { Cell, Grid }
import ./generated { all_cells }

// Lays out a checkerboard by x + y. On an even size, a mirror's second half copies its first.
pub fn checkerboard<T: Owned + Copy>(grid: Grid, ink: T, second_ink: T) -> Map<Cell, T> {
  var board = Map<Cell, T>()
  for cell in all_cells(grid) {
    left = Cell { x: grid.width - 1 - cell.x, y: cell.y }
    above = Cell { x: cell.x, y: grid.height - 1 - cell.y }
    board[cell] = if grid.mirror_x and grid.width % 2 == 0 and left.x < cell.x {
      board[left]
    } else if grid.mirror_y and grid.height % 2 == 0 and above.y < cell.y {
      board[above]
    } else if (cell.x + cell.y) % 2 == 0 {
      ink
    } else {
      second_ink
    }
  }

  board
}
