// The proofs cover calls that return. These show that calls do, on long strokes and huge grids.

import pixeltools { Cell, Grid, Sample, Stroke, Tool }
import ./sheet { over }

const largest = 1 << 28

fn covered(grid: Grid, tool: Tool, samples: [Sample]) -> Set<Cell> {
  var stroke = Stroke<Int>.new(grid, tool, 1)
  for sample in samples { _ = stroke.add(sample, _ => 0) }
  Set.of(stroke.finish().map(change => change.cell))
}

test "a stroke in the furthest corners of the largest margin wraps to the same cells" {
  grid = Grid { width: largest, height: largest, wrap_x: true, wrap_y: true, margin: largest }
  (tool, shift, alt) = (each(Tool.all), each(false, true), each(false, true))
  (x, y) = (each(-largest, largest), each(-largest, largest))
  for (start, end) in [
    ((0, 0), (11, 4)),
    ((largest - 1, largest - 1), (largest - 5, largest - 12)),
  ] {
    near = [over(start.0, start.1), Sample { ..over(end.0, end.1), shift, alt }]
    far = [over(start.0 + x, start.1 + y), Sample { ..over(end.0 + x, end.1 + y), shift, alt }]
    expect covered(grid, tool, near).size >= 11
    expect covered(grid, tool, far) == covered(grid, tool, near)
  }
}

// A centered circle this wide would overflow, if its arithmetic had only 64 bits.
test "each tool can be dragged right across the default margin" {
  set_time_limit(120s)
  grid = Grid { width: 4, height: 3, wrap_x: true, wrap_y: true }
  end = Sample { ..over(65_539, 40_000), shift: true, alt: true }
  expect covered(grid, each(Tool.all), [over(-65_536, -65_536), end]).size == 12
}
