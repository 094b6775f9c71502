// Finds the area that a fill covers, before mirroring.

import ./grid { Cell, Grid, cell_under, is_on }
import ./point { Point }

// How an area spreads from its seed: through edges, through corners too, or to the whole grid.
pub type Spread = edges | corners | everywhere

// Returns the seed and the matching cells that it spreads to. Returns none if there are more than
// `limit` of them, or if it would have to search everywhere on a grid that has more.
pub fn area_of(
  grid: Grid,
  seed: Cell,
  spread: Spread,
  limit: Size,
  is_match: fn(Cell) -> Bool,
) -> Set<Cell>? {
  if spread is :everywhere {
    return if grid.width * grid.height > limit { none } else { all_matching(grid, seed, is_match) }
  }

  area = flood(grid, seed, spread, limit, is_match)
  if area.size > limit { none } else { area }
}

fn all_matching(grid: Grid, seed: Cell, is_match: fn(Cell) -> Bool) -> Set<Cell> {
  var area = Set.of([seed])
  for y in 0..grid.height {
    for x in 0..grid.width {
      if is_match(Cell { x, y }) { area.add(Cell { x, y }) }
    }
  }

  area
}

// Spreads from neighbor to neighbor, and gives up once it has more than `limit` cells. A set keeps
// its order, so the area is also the queue of cells to spread from.
fn flood(
  grid: Grid,
  seed: Cell,
  spread: Spread,
  limit: Size,
  is_match: fn(Cell) -> Bool,
) -> Set<Cell> {
  var area = Set.of([seed]), done = 0
  while done < area.size and area.size <= limit {
    for next in neighbors(grid, area.key_at(done), spread) {
      if not area.has(next) and is_match(next) { area.add(next) }
    }

    done += 1
  }

  area
}

fn neighbors(grid: Grid, cell: Cell, spread: Spread) -> List<Cell> {
  steps = [(1, 0), (0, 1), (-1, 0), (0, -1), (1, 1), (-1, 1), (-1, -1), (1, -1)]
  steps[..if spread is :corners { 8 } else { 4 }].filter_map(((dx, dy)) => cell_under(grid, Point {
    x: cell.x + dx,
    y: cell.y + dy,
  }))
}
