// Generated strokes, compared with plain versions that share no code with the package.

import pixeltools { Cell, Grid, Sample, Stroke, Tool }
import ./sheet { Sheet, drawn, over }

// Grids are small, so that strokes often cross themselves, their images and the edges.
type Small = Int where 1 <= it <= 7
type Position = Int where -8 <= it <= 14
type Nudge = Int where -1 <= it <= 1

data Setup { width: Small, height: Small, mirrors: (Bool, Bool), wraps: (Bool, Bool) }
data Move { x: Position, y: Position, shift: Bool, alt: Bool }

fn Setup.grid(self) -> Grid {
  Grid {
    width: @width,
    height: @height,
    mirror_x: @mirrors.0,
    mirror_y: @mirrors.1,
    wrap_x: @wraps.0,
    wrap_y: @wraps.1,
  }
}

fn Move.sample(self) -> Sample { Sample { ..over(@x, @y), shift: @shift, alt: @alt } }

fn all_cells(grid: Grid) -> List<Cell> {
  List.filled_by(grid.width * grid.height, i => Cell { x: i % grid.width, y: i / grid.width })
}

// Whether a position reaches an index along one axis, directly or in the mirror.
fn reaches(position: Int, index: Int, size: Int, wraps: Bool, mirrors: Bool) -> Bool {
  [index, if mirrors { size - 1 - index } else { index }].any(target => if wraps {
    (position - target) % size == 0
  } else {
    position == target
  })
}

fn distance(a: (Int, Int), b: (Int, Int)) -> (Int, Int) { ((a.0 - b.0).abs(), (a.1 - b.1).abs()) }

// Joins nothing, so each point has to be next to the one before it. A move back onto one of the
// last two points only counts if the path needs it to reach its next point.
fn without_corners(path: [(Int, Int)]) -> List<(Int, Int)> {
  var points: List<(Int, Int)> = [path[0]]
  for i, point in path {
    if points.last_items(2).has(point) { continue }
    (dx, dy) = distance(points[points.size - 1], point)
    if max(dx, dy) > 1 { points.push(path[i - 1]) }
    points.push(point)
    if points.last_items(3) is [before, _, after] and distance(before, after) == (1, 1) {
      points.remove(points.size - 2)
    }
  }

  points
}

test "a slow pencil draws its path without the corners" (
  setup: Setup,
  nudges: List<(Nudge, Nudge)>,
) {
  grid = setup.grid()
  var path: List<(Int, Int)> = [(1, 1)]
  for (dx, dy) in nudges {
    (x, y) = path[path.size - 1]
    path.push((x + dx, y + dy))
  }

  kept = without_corners(path)
  var expected = Sheet { grid }
  for cell in all_cells(grid) {
    for (x, y) in kept {
      is_in_column = reaches(x, cell.x, grid.width, grid.wrap_x, grid.mirror_x)
      is_in_row = reaches(y, cell.y, grid.height, grid.wrap_y, grid.mirror_y)
      if is_in_column and is_in_row { expected.cells[cell] = '#' }
    }
  }

  expect drawn(grid, :pencil, path.map(((x, y)) => over(x, y))) == expected.picture()
}

test "a shape depends only on its first and last samples" (
  setup: Setup,
  first: Move,
  between: List<Move>,
  last: Move,
) {
  tool = each(Tool.line, Tool.ellipse)
  wandering = [first.sample()] + between.map(move => move.sample()) + [last.sample()]
  direct = [first.sample(), last.sample()]
  expect drawn(setup.grid(), tool, wandering) == drawn(setup.grid(), tool, direct)
}

test "paints, the preview and the changes all agree" (setup: Setup, tool: Tool, moves: List<Move>) {
  grid = setup.grid()
  original = Map.of(all_cells(grid), cell => (cell, "{cell.x},{cell.y}"))
  var picture = copy original, stroke = Stroke<Text>.new(grid, tool, "ink")
  for move in moves {
    paints = stroke.add(move.sample(), cell => picture[cell])
    expect Set.of(paints.map(paint => paint.cell)).size == paints.size
    for paint in paints { picture[paint.cell] = paint.value }

    preview = stroke.preview()
    for cell, value in picture {
      expect value == if preview.has(cell) { "ink" } else { original[cell] }
    }
  }

  // This would fail for a cell that came twice, as it would have the ink by then.
  var replayed = copy original
  for change in stroke.finish() {
    expect replayed[change.cell] == change.before
    replayed[change.cell] = change.after
  }

  expect replayed == picture
}
