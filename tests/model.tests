// Generated strokes, compared with plain versions that share no code with the package.

import pixeltools { Cell, Change, Fill, Grid, Paint, Sample, Stroke, Tool, TooLarge }
import ./samples { along, over }
import ./sheet { Sheet, drawn }

// Grids are small, so that strokes often cross themselves, their images and the edges.
type Small = Int where 1 <= it <= 7
type Position = Int where -8 <= it <= 14
type Nudge = Int where -1 <= it <= 1

data Setup { width: Small, height: Small, mirrors: (Bool, Bool), wraps: (Bool, Bool) }
data Move { x: Position, y: Position, shift: Bool, alt: Bool }

fn Setup.grid(self) -> Grid {
  Grid {
    width: @width,
    height: @height,
    mirror_x: @mirrors.0,
    mirror_y: @mirrors.1,
    wrap_x: @wraps.0,
    wrap_y: @wraps.1,
  }
}

fn Move.sample(self) -> Sample { over(@x, @y, @shift, @alt) }

fn all_cells(grid: Grid) -> List<Cell> {
  List.filled_by(grid.width * grid.height, i => Cell { x: i % grid.width, y: i / grid.width })
}

// Whether a position reaches an index along one axis, directly or in the mirror.
fn reaches(position: Int, index: Int, size: Int, wraps: Bool, mirrors: Bool) -> Bool {
  [index, if mirrors { size - 1 - index } else { index }].any(target => if wraps {
    (position - target) % size == 0
  } else {
    position == target
  })
}

fn distance(a: (Int, Int), b: (Int, Int)) -> (Int, Int) { ((a.0 - b.0).abs(), (a.1 - b.1).abs()) }

// Leaves out each step that's followed by one straight back, unless the one after that goes on
// backward. Each point has to touch the one before it.
fn without_trembles(path: [(Int, Int)]) -> List<(Int, Int)> {
  var points: List<(Int, Int)> = [path[0]], i = 1
  while i < path.size {
    here = points[points.size - 1]
    if path.get(i + 1) == here {
      is_retracing = points.size >= 2 and path.get(i + 2) == points[points.size - 2]
      if is_retracing { points.extend([path[i], here]) }
      i += 2
    } else {
      points.push(path[i])
      i += 1
    }
  }

  points
}

fn without_corners(path: [(Int, Int)]) -> List<(Int, Int)> {
  var points = List<(Int, Int)>()
  for point in path {
    points.push(point)
    if points.last_items(3) is [before, middle, after] and distance(before, after) == (1, 1) {
      if [(1, 0), (0, 1)].has(distance(before, middle)) { points.remove(points.size - 2) }
    }
  }

  points
}

// What a pencil should show once the pointer has stepped through some points.
fn penciled(grid: Grid, path: [(Int, Int)]) -> Text {
  var steps = copy path
  steps.dedup()
  kept = without_corners(without_trembles(steps))

  var expected = Sheet { grid }
  for cell in all_cells(grid) {
    for (x, y) in kept {
      is_in_column = reaches(x, cell.x, grid.width, grid.wrap_x, grid.mirror_x)
      is_in_row = reaches(y, cell.y, grid.height, grid.wrap_y, grid.mirror_y)
      if is_in_column and is_in_row { expected.cells[cell] = '#' }
    }
  }

  expected.picture()
}

test "a slow pencil draws its path without the trembles and corners" (
  setup: Setup,
  nudges: List<(Nudge, Nudge)>,
) {
  grid = setup.grid()
  var path: List<(Int, Int)> = [(1, 1)]
  for (dx, dy) in nudges {
    (x, y) = path[path.size - 1]
    path.push((x + dx, y + dy))
  }

  expect drawn(grid, :pencil, along(path)) == penciled(grid, path)
}

// Generated paths seldom step back several times in a row, but these do it in every way.
test "every short scribble among six cells is drawn without its trembles and corners" {
  grid = Grid { width: 3, height: 2 }
  var paths: List<List<(Int, Int)>> = [[(0, 0)], [(1, 0)]]
  while paths.pop() is some(path) {
    expect drawn(grid, :pencil, along(path)) == penciled(grid, path)
    if path.size == 7 { continue }
    for cell in all_cells(grid) {
      (dx, dy) = distance(path[path.size - 1], (cell.x, cell.y))
      if max(dx, dy) == 1 { paths.push(path + [(cell.x, cell.y)]) }
    }
  }
}

// Where a hand strays to while it rests on a cell, and where it then means to go.
data Stride { strays: List<(Nudge, Nudge)>, onward: (Nudge, Nudge) }

test "a trembling hand draws what a steady one does" (setup: Setup, strides: List<Stride>) {
  var steady: List<Sample> = [over(1, 1)], shaky: List<Sample> = [over(1, 1)]
  var here = (1, 1), came_from: (Int, Int)? = none
  for stride in strides {
    next = (here.0 + stride.onward.0, here.1 + stride.onward.1)
    if next == here or next == came_from { continue }  // A steady hand keeps going.

    for i, (dx, dy) in stride.strays {
      stray = (here.0 + dx, here.1 + dy)
      if i > 0 and stray == came_from { continue }  // After a tremble, that would be retracing.
      shaky.extend([over(stray.0, stray.1), over(here.0, here.1)])
    }

    expect drawn(setup.grid(), :pencil, shaky) == drawn(setup.grid(), :pencil, steady)
    steady.push(over(next.0, next.1))
    shaky.push(over(next.0, next.1))
    came_from = here
    here = next
  }

  expect drawn(setup.grid(), :pencil, shaky) == drawn(setup.grid(), :pencil, steady)
}

test "a shape depends only on its first and last samples" (
  setup: Setup,
  first: Move,
  between: List<Move>,
  last: Move,
) {
  tool = each(Tool.line, Tool.ellipse)
  wandering = [first.sample()] + between.map(move => move.sample()) + [last.sample()]
  direct = [first.sample(), last.sample()]
  expect drawn(setup.grid(), tool, wandering) == drawn(setup.grid(), tool, direct)
}

// Lays out a checkerboard by x + y. On an even size, a mirror's second half copies its first.
fn checkerboard<T: Owned + Copy>(grid: Grid, ink: T, second_ink: T) -> Map<Cell, T> {
  var board = Map<Cell, T>()
  for cell in all_cells(grid) {
    left = Cell { x: grid.width - 1 - cell.x, y: cell.y }
    above = Cell { x: cell.x, y: grid.height - 1 - cell.y }
    board[cell] = if grid.mirror_x and grid.width % 2 == 0 and left.x < cell.x {
      board[left]
    } else if grid.mirror_y and grid.height % 2 == 0 and above.y < cell.y {
      board[above]
    } else if (cell.x + cell.y) % 2 == 0 {
      ink
    } else {
      second_ink
    }
  }

  board
}

test "paints, the preview and the changes all agree" (setup: Setup, tool: Tool, moves: List<Move>) {
  grid = setup.grid()
  is_checkered = each(false, true)
  inks = checkerboard<Text>(grid, "ink", if is_checkered { "second" } else { "ink" })
  original = Map.of(all_cells(grid), cell => (cell, "{cell.x},{cell.y}"))
  var picture = copy original, stroke = Stroke<Text>.new(grid, tool, "ink")
  if is_checkered { stroke = Stroke<Text>.checkered(grid, tool, "ink", "second") }
  for move in moves {
    paints = stroke.add(move.sample(), cell => picture[cell])
    expect Set.of(paints.map(paint => paint.cell)).size == paints.size
    for paint in paints { picture[paint.cell] = paint.value }

    preview = stroke.preview()
    for cell, value in picture {
      expect value == if preview.has(cell) { inks[cell] } else { original[cell] }
      expect stroke.ink_at(cell) == inks[cell]
    }
  }

  // This would fail for a cell that came twice, as it would have the ink by then.
  var replayed = copy original
  for change in stroke.finish() {
    expect replayed[change.cell] == change.before
    replayed[change.cell] = change.after
  }

  expect replayed == picture
}

test "a second ink doesn't change which cells a stroke covers" (
  setup: Setup,
  tool: Tool,
  moves: List<Move>,
) {
  var plain = Stroke<Int>.new(setup.grid(), tool, 1)
  var checkered = Stroke<Int>.checkered(setup.grid(), tool, 1, 2)
  for move in moves {
    expect checkered.add(move.sample(), _ => 0).map(paint => paint.cell)
      == plain.add(move.sample(), _ => 0).map(paint => paint.cell)
    expect checkered.preview() == plain.preview()
  }
}

type Shade = Int where 0 <= it <= 3
type Tolerance = Int where -1 <= it <= 1  // At -1, nothing matches, not even the seed.
type Limit = Int where 0 <= it <= 60
type Near = Int where -1 <= it <= 7

data Pour { x: Near, y: Near, shift: Bool, alt: Bool }

// Whether one step takes a cell to another, as the grid wraps.
fn is_next_to(grid: Grid, a: Cell, b: Cell, is_diagonal_allowed: Bool) -> Bool {
  [-1, 0, 1].any(dx => [-1, 0, 1].any(dy => {
    (dx == 0 or dy == 0 or is_diagonal_allowed)
      and reaches(a.x + dx, b.x, grid.width, grid.wrap_x, false)
      and reaches(a.y + dy, b.y, grid.height, grid.wrap_y, false)
  }))
}

// Looks through the whole grid for one more cell, until there's none.
fn plain_area(grid: Grid, seed: Cell, pour: Pour, is_match: fn(Cell) -> Bool) -> List<Cell> {
  var area: List<Cell> = [seed]
  loop {
    more = all_cells(grid).filter(cell => {
      not area.has(cell)
        and is_match(cell)
        and (pour.shift or area.any(inside => is_next_to(grid, inside, cell, pour.alt)))
    })

    if more.is_empty() { return area }
    area.append(more)
  }
}

fn with_images(grid: Grid, area: [Cell]) -> Set<Cell> {
  Set.of(all_cells(grid).filter(cell => area.any(inside => {
    reaches(inside.x, cell.x, grid.width, false, grid.mirror_x)
      and reaches(inside.y, cell.y, grid.height, false, grid.mirror_y)
  })))
}

test "a fill covers the area that a plain search finds, whether or not it's painted as it goes" (
  setup: Setup,
  shades: [Shade; 49],
  ink: Shade,
  second_ink: Shade?,
  tolerance: Tolerance,
  limit: Limit,
  pours: List<Pour>,
) {
  grid = setup.grid()
  is_painted = each(false, true)
  original = Map.of(all_cells(grid), cell => (cell, Int(shades[cell.y * 7 + cell.x])))
  var fill = Fill<Int>.new(grid, ink, limit), picture = copy original
  if second_ink is some(second) { fill = Fill<Int>.checkered(grid, ink, second, limit) }
  inks = checkerboard<Int>(grid, ink, second_ink else ink)
  var area = List<Cell>(), keys = (false, false)
  for pour in pours {
    seed = all_cells(grid).first_where(cell => {
      reaches(pour.x, cell.x, grid.width, grid.wrap_x, false)
        and reaches(pour.y, cell.y, grid.height, grid.wrap_y, false)
    })

    var next = List<Cell>(), is_too_large = false, may_read = false
    if seed is some(start) and area.has(start) and keys == (pour.shift, pour.alt) {
      next = area
    } else if seed is some(start) {
      next =
        plain_area(grid, start, pour, cell => (original[cell] - original[start]).abs() <= tolerance)
      is_too_large = next.size > limit or (pour.shift and original.size > limit)
      may_read = true
    }

    // Only cells of the grid may be read, and not those that might show the preview.
    covered = with_images(grid, area)
    paints: List<Paint<Int>>? = fill.add(
      over(pour.x, pour.y, pour.shift, pour.alt),
      cell => {
        expect may_read and original.has(cell) and not covered.has(cell)
        if is_painted { picture[cell] } else { original[cell] }
      },
      (value, seed_value) => (value - seed_value).abs() <= tolerance,
    ) catch TooLarge {
      none
    }

    expect (paints is none) == is_too_large
    if paints is some(painted) {
      for paint in painted { picture[paint.cell] = paint.value }
      (area, keys) = (next, (pour.shift, pour.alt))
    }

    expected = with_images(grid, area)
    expect Set.of(fill.preview()) == expected and fill.preview().size == expected.size
    expect picture.all(
      (cell, value) => value == if expected.has(cell) { inks[cell] } else { original[cell] }
    )
    expect inks.all((cell, value) => fill.ink_at(cell) == value)
  }

  expect fill.finish()
    == fill.preview().map(cell => Change<Int> { cell, before: original[cell], after: inks[cell] })
  for paint in fill.cancel() { picture[paint.cell] = paint.value }
  expect picture == original
}
