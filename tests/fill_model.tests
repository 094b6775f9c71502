// Generated fills, compared with a plain search for their areas.

import pixeltools { Cell, Change, Fill, Grid, Paint, TooLarge }
import ./checkerboard_model { checkerboard }
import ./generated { Setup, all_cells, reaches }
import ./samples { over }

type Shade = Int where 0 <= it <= 3
type Tolerance = Int where -1 <= it <= 1  // At -1, nothing matches, not even the seed.
type Limit = Int where 0 <= it <= 60
type Near = Int where -1 <= it <= 7

data Pour { x: Near, y: Near, shift: Bool, alt: Bool }

// Whether one step takes a cell to another, as the grid wraps.
fn is_next_to(grid: Grid, a: Cell, b: Cell, is_diagonal_allowed: Bool) -> Bool {
  [-1, 0, 1].any(dx => [-1, 0, 1].any(dy => {
    (dx == 0 or dy == 0 or is_diagonal_allowed)
      and reaches(a.x + dx, b.x, grid.width, grid.wrap_x, false)
      and reaches(a.y + dy, b.y, grid.height, grid.wrap_y, false)
  }))
}

// Looks through the whole grid for one more cell, until there's none.
fn plain_area(grid: Grid, seed: Cell, pour: Pour, is_match: fn(Cell) -> Bool) -> List<Cell> {
  var area: List<Cell> = [seed]
  loop {
    more = all_cells(grid).filter(cell => {
      not area.has(cell)
        and is_match(cell)
        and (pour.shift or area.any(inside => is_next_to(grid, inside, cell, pour.alt)))
    })

    if more.is_empty() { return area }
    area.append(more)
  }
}

fn with_images(grid: Grid, area: [Cell]) -> Set<Cell> {
  Set.of(all_cells(grid).filter(cell => area.any(inside => {
    reaches(inside.x, cell.x, grid.width, false, grid.mirror_x)
      and reaches(inside.y, cell.y, grid.height, false, grid.mirror_y)
  })))
}

test "a fill covers the area that a plain search finds, whether or not it's painted as it goes" (
  setup: Setup,
  shades: [Shade; 49],
  ink: Shade,
  second_ink: Shade?,
  tolerance: Tolerance,
  limit: Limit,
  pours: List<Pour>,
) {
  grid = setup.grid()
  is_painted = each(false, true)
  original = Map.of(all_cells(grid), cell => (cell, Int(shades[cell.y * 7 + cell.x])))
  var fill = Fill<Int>.new(grid, ink, limit), picture = copy original
  if second_ink is some(second) { fill = Fill<Int>.checkered(grid, ink, second, limit) }
  inks = checkerboard<Int>(grid, ink, second_ink else ink)
  var area = List<Cell>(), keys = (false, false)
  for pour in pours {
    seed = all_cells(grid).first_where(cell => {
      reaches(pour.x, cell.x, grid.width, grid.wrap_x, false)
        and reaches(pour.y, cell.y, grid.height, grid.wrap_y, false)
    })

    var next = List<Cell>(), is_too_large = false, may_read = false
    if seed is some(start) and area.has(start) and keys == (pour.shift, pour.alt) {
      next = area
    } else if seed is some(start) {
      next =
        plain_area(grid, start, pour, cell => (original[cell] - original[start]).abs() <= tolerance)
      is_too_large = next.size > limit or (pour.shift and original.size > limit)
      may_read = true
    }

    // Only cells of the grid may be read, and not those that might show the preview.
    covered = with_images(grid, area)
    paints: List<Paint<Int>>? = fill.add(
      over(pour.x, pour.y, pour.shift, pour.alt),
      cell => {
        expect may_read and original.has(cell) and not covered.has(cell)
        if is_painted { picture[cell] } else { original[cell] }
      },
      (value, seed_value) => (value - seed_value).abs() <= tolerance,
    ) catch TooLarge {
      none
    }

    expect (paints is none) == is_too_large
    if paints is some(painted) {
      for paint in painted { picture[paint.cell] = paint.value }
      (area, keys) = (next, (pour.shift, pour.alt))
    }

    expected = with_images(grid, area)
    expect Set.of(fill.preview()) == expected and fill.preview().size == expected.size
    expect picture.all(
      (cell, value) => value == if expected.has(cell) { inks[cell] } else { original[cell] }
    )
    expect inks.all((cell, value) => fill.ink_at(cell) == value)
  }

  expect fill.finish()
    == fill.preview().map(cell => Change<Int> { cell, before: original[cell], after: inks[cell] })
  for paint in fill.cancel() { picture[paint.cell] = paint.value }
  expect picture == original
}
