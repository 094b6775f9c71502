// The grid that's drawn on, and how points land on its cells.

import ./point { Point }

// This keeps the widest ellipse that a stroke can ask for within 128-bit arithmetic.
const max_span = 1 << 28

pub type Side = Int where 1 <= it <= max_span
pub type Margin = Int where 0 <= it <= max_span

// A cell of a grid, counted from 0 at the top left.
pub data Cell { x: Int, y: Int }

pub data Grid {
  width: Side,
  height: Side,
  mirror_x: Bool = false,  // The left and right halves mirror each other.
  mirror_y: Bool = false,  // The top and bottom halves mirror each other.
  wrap_x: Bool = false,    // What leaves at the left or right comes back at the other side.
  wrap_y: Bool = false,    // What leaves at the top or bottom comes back at the other side.

  // How many cells outside the grid a sample may be. A sample takes time and memory in proportion
  // to its distance, so this keeps a wild one from stalling the caller.
  margin: Margin = 65_536,
}

// Returns the point that holds a position, or none if it's beyond the margin or isn't a number.
pub fn point_at(grid: Grid, x: F64, y: F64) -> Point? {
  claim (result is not none) == is_in_reach(grid, x, y)
  claim if result is some(point) { holds(point, x, y) }

  Point {
    x: try coordinate(x, grid.width, grid.margin),
    y: try coordinate(y, grid.height, grid.margin),
  }
}

// Rounds down without `floor`, of which the prover can't tell that it keeps a whole number.
fn coordinate(position: F64, size: Side, margin: Margin) -> Int? {
  if not (F64(-margin) <= position < F64(size + margin)) { return none }
  whole = try position.to_int()
  if F64(whole) > position { whole - 1 } else { whole }
}

// Whether a position is on the grid or in its margin. One that isn't a number is in neither.
pub spec fn is_in_reach(grid: Grid, x: F64, y: F64) -> Bool {
  F64(-grid.margin) <= x < F64(grid.width + grid.margin)
    and F64(-grid.margin) <= y < F64(grid.height + grid.margin)
}

// A point's square has its left and top edges, but not its right and bottom ones.
pub spec fn holds(point: Point, x: F64, y: F64) -> Bool {
  F64(point.x) <= x < F64(point.x + 1) and F64(point.y) <= y < F64(point.y + 1)
}

// Returns the cell that a point wraps to, or none if it's beyond an edge that doesn't wrap.
pub fn cell_under(grid: Grid, point: Point) -> Cell? {
  spec unmirrored = Grid { ..grid, mirror_x: false, mirror_y: false }
  claim every cell: Cell { (result == cell) == lands_on(unmirrored, point, cell) }

  x = if grid.wrap_x { point.x.floor_mod(grid.width) } else { point.x }
  y = if grid.wrap_y { point.y.floor_mod(grid.height) } else { point.y }
  if 0 <= x < grid.width and 0 <= y < grid.height { Cell { x, y } } else { none }
}

// Returns the cells that some points land on, with their mirror images.
pub fn cells_under(grid: Grid, points: [Point]) -> Set<Cell> {
  claim every cell: Cell {
    result.has(cell) == any point in points { lands_on(grid, point, cell) }
  }

  var cells = Set<Cell>()
  for done, point in points {
    invariant every cell: Cell {
      cells.has(cell) == any earlier in points[..done] { lands_on(grid, earlier, cell) }
    }

    Cell { x, y } = cell_under(grid, point) else continue
    mirrored_x = if grid.mirror_x { grid.width - 1 - x } else { x }
    mirrored_y = if grid.mirror_y { grid.height - 1 - y } else { y }
    cells.add(Cell { x, y })
    cells.add(Cell { x: mirrored_x, y })
    cells.add(Cell { x, y: mirrored_y })
    cells.add(Cell { x: mirrored_x, y: mirrored_y })
  }

  cells
}

// Returns the points that land on just some cells of a grid, and on their mirror images.
pub fn points_of(cells: Set<Cell>) -> List<Point> {
  claim every grid: Grid, cell: Cell {
    if every other in cells { is_on(grid, other) } {
      (any point in result { lands_on(grid, point, cell) })
        == any other in cells { is_or_mirrors(grid, cell, other) }
    }
  }

  cells.map(cell => Point { x: cell.x, y: cell.y })
}

// Whether a cell gets the first of a checkerboard's two inks, as it does if its x + y is even. A
// cell past a mirror's axis goes by its image, or a drawing of an even size couldn't be symmetric.
pub fn gets_first_ink(grid: Grid, cell: Cell) -> Bool {
  is_even_before_mirror(cell.x, grid.width, grid.mirror_x)
    == is_even_before_mirror(cell.y, grid.height, grid.mirror_y)
}

fn is_even_before_mirror(index: Int, size: Side, mirrors: Bool) -> Bool {
  home = if mirrors and index >= size / 2 { size - 1 - index } else { index }
  home % 2 == 0
}

pub spec fn is_on(grid: Grid, cell: Cell) -> Bool {
  0 <= cell.x < grid.width and 0 <= cell.y < grid.height
}

// Whether one of a grid's mirrors takes a cell to another.
pub spec fn are_images(grid: Grid, a: Cell, b: Cell) -> Bool {
  (grid.mirror_x and a.x + b.x == grid.width - 1 and a.y == b.y)
    or (grid.mirror_y and a.y + b.y == grid.height - 1 and a.x == b.x)
}

// Whether a cell is another, or its image in one or both of a grid's mirrors.
pub spec fn is_or_mirrors(grid: Grid, cell: Cell, other: Cell) -> Bool {
  (cell.x == other.x or (grid.mirror_x and cell.x + other.x == grid.width - 1))
    and (cell.y == other.y or (grid.mirror_y and cell.y + other.y == grid.height - 1))
}

// Whether a cell is in the right or bottom half of a grid that's mirrored across an even size.
pub spec fn is_past_even_mirror(grid: Grid, cell: Cell) -> Bool {
  (grid.mirror_x and grid.width % 2 == 0 and 2 * cell.x >= grid.width)
    or (grid.mirror_y and grid.height % 2 == 0 and 2 * cell.y >= grid.height)
}

pub spec fn lands_on(grid: Grid, point: Point, cell: Cell) -> Bool {
  lands_at(point.x, cell.x, grid.width, grid.wrap_x, grid.mirror_x)
    and lands_at(point.y, cell.y, grid.height, grid.wrap_y, grid.mirror_y)
}

spec fn lands_at(position: Int, index: Int, size: Side, wraps: Bool, mirrors: Bool) -> Bool {
  home = if wraps { position.floor_mod(size) } else { position }
  0 <= index < size and (index == home or (mirrors and index + home == size - 1))
}
