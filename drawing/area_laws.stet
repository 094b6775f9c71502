// What follows from the definition of an area. Nothing here runs.

part of area

// Through edges alone, an area never gets out of an outline that's closed around its seed.
pub proof fn never_leaks(
  area: Set<Cell>,
  grid: Grid,
  seed: Cell,
  is_match: fn(Cell) -> Bool,
  inside: Set<Cell>,
  outline: Set<Cell>,
) {
  require is_area(area, grid, seed, :edges, is_match)
  require inside.has(seed), encloses(outline, inside, grid)
  require every cell in outline { not is_match(cell) }
  claim inside.has_all(area)

  prove every i in 0..area.size { inside.has(area.keys()[i]) } by {
    stays_inside(area.keys(), i, grid, seed, is_match, inside, outline)
  }
}

proof fn stays_inside(
  cells: [Cell],
  i: Int,
  grid: Grid,
  seed: Cell,
  is_match: fn(Cell) -> Bool,
  inside: Set<Cell>,
  outline: Set<Cell>,
) {
  require 0 <= i < cells.size, is_connected(cells, grid, seed, :edges, is_match)
  require inside.has(seed), encloses(outline, inside, grid)
  require every cell in outline { not is_match(cell) }
  decreases i
  claim inside.has(cells[i])

  prove every j in 0..i { inside.has(cells[j]) } by {
    stays_inside(cells, j, grid, seed, is_match, inside, outline)
  }
}

// Whether each step left, right, up or down from inside stays there, meets the outline or falls off
// the grid. Diagonal steps aren't tried, so the outline may have those.
spec fn encloses(outline: Set<Cell>, inside: Set<Cell>, grid: Grid) -> Bool {
  every cell in inside {
    every next: Cell {
      if is_on(grid, next) and is_one_step(cell, next, grid) {
        inside.has(next) or outline.has(next)
      }
    }
  }
}

spec fn is_one_step(a: Cell, b: Cell, grid: Grid) -> Bool {
  (across, down) = ((a.x - b.x).abs(), (a.y - b.y).abs())
  across + down == 1
    or (grid.wrap_x and across == grid.width - 1 and down == 0)
    or (grid.wrap_y and down == grid.height - 1 and across == 0)
}
