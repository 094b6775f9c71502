// A step out and straight back leaves no trace, unless the pointer goes on backward.

import pixeltools { Cell, Grid, Paint }
import ./samples { along, over }
import ./sheet { Sheet, changed }

const plain = Grid { width: 6, height: 4 }

test "a tremble just after a corner doesn't bring the corner back for good" {
  expect changed(plain, :pencil, along([(0, 0), (1, 0), (1, 1), (1, 0), (1, 1), (2, 1), (3, 1)]))
    == Set.of([(0, 0), (1, 1), (2, 1), (3, 1)])
}

test "a tremble leaves no dent in a straight line" {
  expect changed(plain, :pencil, along([(0, 0), (1, 0), (1, 1), (1, 0), (2, 0), (3, 0)]))
    == Set.of([(0, 0), (1, 0), (2, 0), (3, 0)])
}

test "the step back restores the stray cell, and the corner that it displaced" {
  var sheet = Sheet { grid: plain }
  _ = sheet.drag(:pencil, 'o', [over(1, 1)])
  var stroke = sheet.drag(:pencil, '#', [over(0, 0), over(1, 0), over(1, 1)])
  expect stroke.add(over(1, 0), cell => sheet.get(cell)) == [
    Paint<Char> { cell: Cell { x: 1, y: 1 }, value: 'o' },
    Paint<Char> { cell: Cell { x: 1, y: 0 }, value: '#' },
  ]
}

test "an overshoot before a turn goes, and so does the corner" {
  expect changed(plain, :pencil, along([(0, 0), (2, 0), (1, 0), (1, 2)]))
    == Set.of([(0, 0), (1, 1), (1, 2)])
}

test "a spur at the start goes" {
  expect changed(plain, :pencil, along([(1, 0), (0, 0), (1, 0), (1, 2)]))
    == Set.of([(1, 0), (1, 1), (1, 2)])
}

test "a spur at the end goes, but retracing keeps the far cell" {
  expect changed(plain, :pencil, along([(0, 0), (3, 0), (2, 0)]))
    == Set.of([(0, 0), (1, 0), (2, 0)])
  expect changed(plain, :pencil, along([(0, 0), (3, 0), (2, 0), (1, 0)]))
    == Set.of([(0, 0), (1, 0), (2, 0), (3, 0)])
}

// Mending the dent would take back a cell that has settled, which is never done.
test "a tremble to one side and then backward begins a retracing, and leaves a dent" {
  expect changed(plain, :pencil, along([(0, 0), (2, 0), (2, 1), (2, 0), (1, 0), (2, 0), (4, 0)]))
    == Set.of([(0, 0), (1, 0), (2, 1), (3, 0), (4, 0)])
}

test "a diagonal tremble goes" {
  expect changed(plain, :pencil, along([(0, 0), (1, 1), (2, 2), (1, 1), (2, 1), (3, 1)]))
    == Set.of([(0, 0), (1, 1), (2, 1), (3, 1)])
}

test "a tremble onto a mirrored and wrapped image leaves no hole in it" {
  path = [(0, 0), (0, 1), (-1, 1), (0, 1), (1, 1), (0, 1), (0, 2)]
  expect changed(Grid { ..plain, mirror_x: true, wrap_x: true }, :pencil, along(path))
    == Set.of([(0, 0), (0, 1), (0, 2), (5, 0), (5, 1), (5, 2)])
}

test "a tremble onto an older part of the stroke leaves no hole in it" {
  expect changed(plain, :pencil, along([(0, 0), (3, 0), (1, 2), (1, 1), (1, 0), (1, 1), (0, 1)]))
    == Set.of([(0, 0), (1, 0), (2, 0), (3, 0), (2, 1), (1, 2), (0, 1)])
}

// The line between these two passes exactly between (2, 1) and (2, 2).
test "going out and back in two fast moves keeps the far cell, and doubles no corner" {
  expect changed(plain, :pencil, along([(0, 0), (4, 3), (0, 0)]))
    == Set.of([(0, 0), (1, 1), (2, 2), (3, 2), (4, 3)])
}

test "a fast return along any line draws just that line" {
  grid = Grid { width: 25, height: 25 }
  for x in 0..25 {
    for y in 0..25 {
      if max((x - 12).abs(), (y - 12).abs()) < 2 { continue }  // That's a tremble.
      out = changed(grid, :pencil, along([(12, 12), (x, y)]))
      expect changed(grid, :pencil, along([(12, 12), (x, y), (12, 12)])) == out
      expect changed(grid, :pencil, along([(12, 12), (x, y), (12, 12), (x, y)])) == out
    }
  }
}

const square = Grid { width: 8, height: 8 }

// The way out passes through (1, 0), and the way back from (2, 1) passes through (1, 1).
test "a flick keeps its far cell if it comes back in one move, but can lose it in two" {
  expect changed(square, :pencil, along([(0, 0), (3, 1), (0, 0)]))
    == Set.of([(0, 0), (1, 0), (2, 1), (3, 1)])
  expect changed(square, :pencil, along([(0, 0), (3, 1), (2, 1), (0, 0)]))
    == Set.of([(0, 0), (1, 0), (1, 1), (2, 1)])
}

test "going slowly back over a slanted stroke doubles its corners" {
  out = [(0, 0), (1, 0), (1, 1), (2, 1), (2, 2), (3, 2)]
  expect changed(square, :pencil, along(out)) == Set.of([(0, 0), (1, 1), (2, 2), (3, 2)])
  expect changed(square, :pencil, along(out + [(2, 2), (2, 1), (1, 1), (1, 0), (0, 0)]))
    == Set.of(out)
}
