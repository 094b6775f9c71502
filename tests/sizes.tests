// The proofs cover calls that return. These show that calls do, on long strokes and huge grids.

import pixeltools { Cell, Fill, Grid, Tool, TooLarge }
import ./samples { over, with_both_keys, with_shift }
import ./sheet { Sheet, changed }

const largest = 1 << 28

test "a stroke in the furthest corners of the largest margin wraps to the same cells" {
  grid = Grid { width: largest, height: largest, wrap_x: true, wrap_y: true, margin: largest }
  (tool, shift, alt) = (each(Tool.all), each(false, true), each(false, true))
  (x, y) = (each(-largest, largest), each(-largest, largest))
  for (start, end) in [
    ((0, 0), (11, 4)),
    ((largest - 1, largest - 1), (largest - 5, largest - 12)),
  ] {
    near = [over(start.0, start.1), over(end.0, end.1, shift, alt)]
    far = [over(start.0 + x, start.1 + y), over(end.0 + x, end.1 + y, shift, alt)]
    expect changed(grid, tool, near).size >= 11
    expect changed(grid, tool, far) == changed(grid, tool, near)
  }
}

// A centered circle this wide would overflow, if its arithmetic had only 64 bits.
test "each tool can be dragged right across the default margin" {
  set_time_limit(120s)
  grid = Grid { width: 4, height: 3, wrap_x: true, wrap_y: true }
  end = with_both_keys(65_539, 40_000)
  expect changed(grid, each(Tool.all), [over(-65_536, -65_536), end]).size == 12
}

fn is_equal(value: Char, seed: Char) -> Bool { value == seed }

test "a fill on the largest grid reads only its area and the cells around it, up to the limit" {
  set_time_limit(120s)
  grid = Grid { width: largest, height: largest }
  sheet = Sheet.of(grid, ".#####.\n#.....#\n#.....#\n#.....#\n.#####.")
  var fill = Fill<Char>.new(grid, 'o'), reads = 0
  _ = fill.add(over(3, 2), cell => {
    reads += 1
    sheet.get(cell)
  }, is_equal)

  expect fill.preview().size == 15 and reads < 7 * 15

  reads = 0
  expect fill.add(over(100, 100), cell => {
    reads += 1
    sheet.get(cell)
  }, is_equal) fails TooLarge { limit: 1_048_576 }

  expect reads < 1_048_576 + 100

  everywhere = with_shift(3, 2)
  expect fill.add(everywhere, _ => panic("read"), is_equal) fails TooLarge { .. }
  expect fill.finish().size == 15
}

test "a fill spreads around the corners of the largest grid" {
  grid = Grid { width: largest, height: largest, wrap_x: true, wrap_y: true, margin: largest }
  ends = [0, largest - 1]
  var fill = Fill<Char>.new(grid, 'o')
  sample = over(each(-largest, 2 * largest - 1), -1)
  _ = fill.add(
    sample,
    cell => if ends.has(cell.x) and ends.has(cell.y) { '#' } else { '.' },
    is_equal,
  )
  expect Set.of(fill.preview()) == Set.of(ends.flat_map(x => ends.map(y => Cell { x, y })))
}

test "a tap covers a blank grid of 1,024 by 1,024, but not one cell more" {
  set_time_limit(120s)
  tap = over(500, 500, shift: each(false, true))
  var fill = Fill<Char>.new(Grid { width: 1024, height: 1024 }, 'o')
  expect fill.add(tap, _ => '.', is_equal).size == 1_048_576
  expect fill.finish().size == 1_048_576

  var longer = Fill<Char>.new(Grid { width: 1_048_577, height: 1, wrap_y: true }, 'o')
  expect longer.add(tap, _ => '.', is_equal) fails TooLarge { .. }
}

test "a pencil that has come a long way still takes back its trembles and corners" {
  set_time_limit(120s)
  wild = List.filled_by(100, i => over(if i % 2 == 0 { 65_000 } else { -65_000 }, 0))
  ending = [over(-1, 2), over(1, 2), over(1, 3), over(1, 2), over(1, 3), over(3, 3)]
  row = List.filled_by(32, x => (x, 0))
  expect changed(Grid { width: 32, height: 32 }, :pencil, wild + ending)
    == Set.of(row + [(0, 2), (1, 3), (2, 3), (3, 3)])
}
