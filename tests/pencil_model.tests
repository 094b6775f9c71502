// Generated pencil strokes, compared with a plain model of trembles and corners.

import pixeltools { Grid, Sample }
import ./generated { Setup, all_cells, reaches }
import ./samples { along, over }
import ./sheet { Sheet, drawn }

type Nudge = Int where -1 <= it <= 1

fn distance(a: (Int, Int), b: (Int, Int)) -> (Int, Int) { ((a.0 - b.0).abs(), (a.1 - b.1).abs()) }

// Leaves out each step that's followed by one straight back, unless the one after that goes on
// backward. Each point has to touch the one before it.
fn without_trembles(path: [(Int, Int)]) -> List<(Int, Int)> {
  var points: List<(Int, Int)> = [path[0]], i = 1
  while i < path.size {
    here = points[points.size - 1]
    if path.get(i + 1) == here {
      is_retracing = points.size >= 2 and path.get(i + 2) == points[points.size - 2]
      if is_retracing { points.extend([path[i], here]) }
      i += 2
    } else {
      points.push(path[i])
      i += 1
    }
  }

  points
}

fn without_corners(path: [(Int, Int)]) -> List<(Int, Int)> {
  var points = List<(Int, Int)>()
  for point in path {
    points.push(point)
    if points.last_items(3) is [before, middle, after] and distance(before, after) == (1, 1) {
      if [(1, 0), (0, 1)].has(distance(before, middle)) { points.remove(points.size - 2) }
    }
  }

  points
}

// What a pencil should show once the pointer has stepped through some points.
fn penciled(grid: Grid, path: [(Int, Int)]) -> Text {
  var steps = copy path
  steps.dedup()
  kept = without_corners(without_trembles(steps))

  var expected = Sheet { grid }
  for cell in all_cells(grid) {
    for (x, y) in kept {
      is_in_column = reaches(x, cell.x, grid.width, grid.wrap_x, grid.mirror_x)
      is_in_row = reaches(y, cell.y, grid.height, grid.wrap_y, grid.mirror_y)
      if is_in_column and is_in_row { expected.cells[cell] = '#' }
    }
  }

  expected.picture()
}

test "a slow pencil draws its path without the trembles and corners" (
  setup: Setup,
  nudges: List<(Nudge, Nudge)>,
) {
  grid = setup.grid()
  var path: List<(Int, Int)> = [(1, 1)]
  for (dx, dy) in nudges {
    (x, y) = path[path.size - 1]
    path.push((x + dx, y + dy))
  }

  expect drawn(grid, :pencil, along(path)) == penciled(grid, path)
}

// Generated paths seldom step back several times in a row, but these do it in every way.
test "every short scribble among six cells is drawn without its trembles and corners" {
  grid = Grid { width: 3, height: 2 }
  var paths: List<List<(Int, Int)>> = [[(0, 0)], [(1, 0)]]
  while paths.pop() is some(path) {
    expect drawn(grid, :pencil, along(path)) == penciled(grid, path)
    if path.size == 7 { continue }
    for cell in all_cells(grid) {
      (dx, dy) = distance(path[path.size - 1], (cell.x, cell.y))
      if max(dx, dy) == 1 { paths.push(path + [(cell.x, cell.y)]) }
    }
  }
}

// Where a hand strays to while it rests on a cell, and where it then means to go.
data Stride { strays: List<(Nudge, Nudge)>, onward: (Nudge, Nudge) }

test "a trembling hand draws what a steady one does" (setup: Setup, strides: List<Stride>) {
  var steady: List<Sample> = [over(1, 1)], shaky: List<Sample> = [over(1, 1)]
  var here = (1, 1), came_from: (Int, Int)? = none
  for stride in strides {
    next = (here.0 + stride.onward.0, here.1 + stride.onward.1)
    if next == here or next == came_from { continue }  // A steady hand keeps going.

    for i, (dx, dy) in stride.strays {
      stray = (here.0 + dx, here.1 + dy)
      if i > 0 and stray == came_from { continue }  // After a tremble, that would be retracing.
      shaky.extend([over(stray.0, stray.1), over(here.0, here.1)])
    }

    expect drawn(setup.grid(), :pencil, shaky) == drawn(setup.grid(), :pencil, steady)
    steady.push(over(next.0, next.1))
    shaky.push(over(next.0, next.1))
    came_from = here
    here = next
  }

  expect drawn(setup.grid(), :pencil, shaky) == drawn(setup.grid(), :pencil, steady)
}
