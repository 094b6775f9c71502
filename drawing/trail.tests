import ./pictures { Near, at, picture }

fn through(points: [Point]) -> List<Point> {
  var trail = Trail.new(points[0]), settled = List<Point>()
  for point in points { trail.extend(point, edit settled) }
  settled + trail.draft()
}

expect through([at(1, 1), at(1, 1)]) == [at(1, 1)]

test "a slow diagonal loses its doubled corners" {
  stairs = [at(0, 0), at(1, 0), at(1, 1), at(2, 1), at(2, 2)]
  expect through(stairs) == [at(0, 0), at(1, 1), at(2, 2)]
}

test "turning back isn't a corner" {
  there_and_back = [at(-1, 0), at(0, 0), at(1, 0), at(0, 0), at(-1, 0)]
  expect through(there_and_back) == there_and_back
}

test "one step back undoes the step out, and at the start there's nothing to retrace" {
  expect through([at(0, 0), at(1, 0), at(0, 0)]) == [at(0, 0)]
  expect through([at(0, 0), at(1, 0), at(0, 0), at(-1, 0)]) == [at(0, 0), at(-1, 0)]
}

test "only the last of several trembles counts when the pointer retraces" {
  trembling = [at(0, 0), at(1, 0), at(2, 1), at(1, 0), at(2, 0), at(1, 0), at(0, 0)]
  expect picture(through(trembling)) == "###"
}

test "a tremble after retracing doesn't lose the far cell" {
  expect picture(through([at(0, 0), at(3, 0), at(1, 0), at(2, 0)])) == "####"
}

// The way out passes through (2, 2), and the way back ends at (2, 1).
test "a fast return through other cells isn't retracing" {
  expect picture(through([at(0, 0), at(4, 3), at(2, 1)])) == """
    #...
    .##.
    ..##
    """
}

test "a corner between two fast moves is removed too" {
  expect picture(through([at(0, 0), at(4, 0), at(4, 3)])) == """
    ####.
    ....#
    ....#
    ....#
    """
}

fn passes_by(points: [Point], cell: Point) -> Bool {
  points.any(point => (point.x - cell.x).abs() + (point.y - cell.y).abs() <= 1)
}

test "a trail stays within a cell of the pointer, or of where it trembled from" (
  first: (Near, Near),
  rest: List<(Near, Near)>,
) {
  samples = [at(first.0, first.1)] + rest.map(((x, y)) => at(x, y))
  var cells: List<Point> = [samples[0]]
  for sample in samples { cells.extend(lines.join(cells[cells.size - 1], sample)[1..]) }

  points = through(samples)
  expect points == through(cells)
  for i, cell in cells {
    is_out_and_back = i > 0 and cells.get(i + 1) == cells[i - 1]
    expect passes_by(points, cell) or (is_out_and_back and passes_by(points, cells[i - 1]))
  }
}

fn has_a_fixed_size<T: Plain>(_: T) -> Bool { true }

// This only builds while a trail owns no memory, so that no stroke can make it grow.
expect has_a_fixed_size(Trail.new(at(0, 0)))
