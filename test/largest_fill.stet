// Runs the most that the default limit allows through a built program: an area of 1,048,576 cells
// on the largest grid, with three mirror images, which the next sample takes back.

import pixeltools { Cell, Fill, Grid, Sample }

// The top left of the grid has two squares of 1,024 by 1,024, side by side.
fn value_at(cell: Cell) -> Int {
  if cell.y < 1024 { cell.x / 1024 } else { -1 }
}

const grid = Grid { width: 1 << 28, height: 1 << 28, mirror_x: true, mirror_y: true }

// Checks a fill whose inks should be 9 and, on half of its cells, `second_ink`.
fn is_right(take fill: Fill<Int>, second_ink: Int) -> Bool {
  first = fill.add(Sample { x: 0.5, y: 0.5, alt: true }, value_at, (a, b) => a == b).size
  second = fill.add(Sample { x: 1024.5, y: 0.5 }, value_at, (a, b) => a == b).size
  changes = fill.finish()
  Console.print("{first} and {second} paints, and {changes.size} changes")

  (first, second, changes.size) == (4 << 20, 8 << 20, 4 << 20)
    and changes.all(change => change.before == value_at(change.cell))
    and changes.all(change => change.after == if is_even(change.cell) { 9 } else { second_ink })
}

// Whether a cell, or its image in the top left quarter, has an even x + y.
fn is_even(cell: Cell) -> Bool {
  (min(cell.x, grid.width - 1 - cell.x) + min(cell.y, grid.height - 1 - cell.y)) % 2 == 0
}

fn main() -> u8 {
  if is_right(Fill.new(grid, 9), 9) and is_right(Fill.checkered(grid, 9, 8), 8) { 0 } else { 1 }
}
