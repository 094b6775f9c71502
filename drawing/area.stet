// Finds the area that a fill covers, before mirroring.

part area_laws

import ./grid { Cell, Grid, cell_under, is_on }
import ./keys { Keys }
import ./point { Point }

// How an area spreads from its seed: through edges, through corners too, or to the whole grid.
pub type Spread = edges | corners | everywhere

pub fn spread_of(keys: Keys) -> Spread {
  claim (result is :everywhere) == keys.shift
  claim (result is :edges) == not (keys.shift or keys.alt)

  if keys.shift { :everywhere } else if keys.alt { :corners } else { :edges }
}

// Returns the seed and the matching cells that it spreads to. Returns none if there are more than
// `limit` of them, or if it would have to search everywhere on a grid that has more.
pub fn area_of(
  grid: Grid,
  seed: Cell,
  spread: Spread,
  limit: Size,
  is_match: fn(Cell) -> Bool,
) -> Set<Cell>? {
  claim if is_on(grid, seed) and result is some(area) {
    is_area(area, grid, seed, spread, is_match) and is_within(limit, area, grid, spread)
  }

  claim if is_on(grid, seed) and result is none {
    is_too_large(limit, grid, seed, spread, is_match)
  }

  if spread is :everywhere {
    return if grid.width * grid.height > limit { none } else { all_matching(grid, seed, is_match) }
  }

  area = flood(grid, seed, spread, limit, is_match)
  if area.size > limit { none } else { area }
}

fn all_matching(grid: Grid, seed: Cell, is_match: fn(Cell) -> Bool) -> Set<Cell> {
  claim is_area(result, grid, seed, :everywhere, is_match)

  var area = Set.of([seed])
  for y in 0..grid.height {
    // The rows above have been searched.
    invariant every cell: Cell {
      area.has(cell) == (cell == seed or (is_on(grid, cell) and cell.y < y and is_match(cell)))
    }

    for x in 0..grid.width {
      invariant every cell: Cell {
        area.has(cell)
          == (cell == seed
            or (is_on(grid, cell)
              and (cell.y < y or (cell.y == y and cell.x < x))
              and is_match(cell)))
      }

      if is_match(Cell { x, y }) { area.add(Cell { x, y }) }
    }
  }

  area
}

// Spreads from neighbor to neighbor, and gives up once it has more than `limit` cells. A set keeps
// its order, so the area is also the queue of cells to spread from.
fn flood(
  grid: Grid,
  seed: Cell,
  spread: Spread,
  limit: Size,
  is_match: fn(Cell) -> Bool,
) -> Set<Cell> {
  claim if is_on(grid, seed) { is_connected(result.keys(), grid, seed, spread, is_match) }
  claim if is_on(grid, seed) and result.size <= limit {
    has_no_holes(result.keys(), result, grid, spread, is_match)
  }

  var area = Set.of([seed]), done = 0
  while done < area.size and area.size <= limit {
    invariant 0 <= done <= area.size
    invariant if is_on(grid, seed) { is_connected(area.keys(), grid, seed, spread, is_match) }
    invariant if is_on(grid, seed) {
      has_no_holes(area.keys()[..done], area, grid, spread, is_match)
    }

    add_matching(edit area, neighbors(grid, area.key_at(done), spread), is_match)
    done += 1
  }

  area
}

fn add_matching(edit area: Set<Cell>, cells: [Cell], is_match: fn(Cell) -> Bool) {
  spec before = (old area).keys()
  claim before.is_prefix_of(area.keys())
  claim every cell in area.keys()[before.size..] { cells.has(cell) and is_match(cell) }
  claim every cell in cells {
    if is_match(cell) { area.has(cell) }
  }

  for cell in cells {
    if not area.has(cell) and is_match(cell) { area.add(cell) }
  }
}

fn neighbors(grid: Grid, cell: Cell, spread: Spread) -> List<Cell> {
  claim if is_on(grid, cell) {
    every other in result { are_neighbors(cell, other, grid, spread) }
  }

  claim every other: Cell {
    if other != cell and are_neighbors(cell, other, grid, spread) { result.has(other) }
  }

  steps = [(1, 0), (0, 1), (-1, 0), (0, -1), (1, 1), (-1, 1), (-1, -1), (1, -1)]
  allowed = if spread is :corners { steps[..] } else { steps[..4] }  // The rest are diagonal.
  allowed.filter_map(((dx, dy)) => cell_under(grid, Point { x: cell.x + dx, y: cell.y + dy }))
}

// Whether some cells are a seed's area. Unless that spreads everywhere, it's what can be reached
// from the seed: all of it is connected to the seed, and there's nothing more to add.
pub spec fn is_area(
  area: Set<Cell>,
  grid: Grid,
  seed: Cell,
  spread: Spread,
  is_match: fn(Cell) -> Bool,
) -> Bool {
  if spread is :everywhere {
    every cell: Cell {
      area.has(cell) == (cell == seed or (is_on(grid, cell) and is_match(cell)))
    }
  } else {
    is_connected(area.keys(), grid, seed, spread, is_match)
      and has_no_holes(area.keys(), area, grid, spread, is_match)
  }
}

pub spec fn is_within(limit: Int, area: Set<Cell>, grid: Grid, spread: Spread) -> Bool {
  (if spread is :everywhere { grid.width * grid.height } else { area.size }) <= limit
}

// An area is too large if some part of it is, so the rest needn't be found.
pub spec fn is_too_large(
  limit: Int,
  grid: Grid,
  seed: Cell,
  spread: Spread,
  is_match: fn(Cell) -> Bool,
) -> Bool {
  if spread is :everywhere { return grid.width * grid.height > limit }
  any cells: Set<Cell> {
    cells.size > limit and is_connected(cells.keys(), grid, seed, spread, is_match)
  }
}

// Whether some cells begin with the seed, and each later one matches and is next to an earlier one.
spec fn is_connected(
  cells: [Cell],
  grid: Grid,
  seed: Cell,
  spread: Spread,
  is_match: fn(Cell) -> Bool,
) -> Bool {
  cells.first() == seed and every i in 1..cells.size {
    (any j in 0..i { are_neighbors(cells[j], cells[i], grid, spread) }) and is_match(cells[i])
  }
}

// Whether an area has every matching neighbor of some cells.
spec fn has_no_holes(
  cells: [Cell],
  area: Set<Cell>,
  grid: Grid,
  spread: Spread,
  is_match: fn(Cell) -> Bool,
) -> Bool {
  every cell in cells {
    every next: Cell {
      if are_neighbors(cell, next, grid, spread) and is_match(next) { area.has(next) }
    }
  }
}

// Whether two cells of a grid share an edge, or a corner if that counts.
spec fn are_neighbors(a: Cell, b: Cell, grid: Grid, spread: Spread) -> Bool {
  is_on(grid, a)
    and is_on(grid, b)
    and are_close(a.x, b.x, grid.width, grid.wrap_x)
    and are_close(a.y, b.y, grid.height, grid.wrap_y)
    and (spread is :corners or a.x == b.x or a.y == b.y)
}

spec fn are_close(a: Int, b: Int, size: Int, wraps: Bool) -> Bool {
  (a - b).abs() <= 1 or (wraps and (a - b).abs() == size - 1)
}
