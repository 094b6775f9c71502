import ./pictures { Near, at, picture }

expect join(at(3, -2), at(3, -2)) == [at(3, -2)]
expect join(at(0, 0), at(-2, 2)) == [at(0, 0), at(-1, 1), at(-2, 2)]

test "joins along one slope meet in a whole step" {
  expect picture(join(at(0, 0), at(6, 2)) + join(at(6, 2), at(12, 4))) == """
    ##...........
    ..###........
    .....###.....
    ........###..
    ...........##
    """
}

test "a join that passes exactly between two cells takes the lower or the right one" {
  (x, y) = (each(-1, 1), each(-1, 1))
  expect join(at(0, 0), at(2 * x, y))[1] == at(x, max(y, 0))
  expect join(at(0, 0), at(x, 2 * y))[1] == at(max(x, 0), y)
}

test "a join stays within half a cell of the true line" (x: Near, y: Near, dx: Near, dy: Near) {
  points = join(at(x, y), at(x + dx, y + dy))
  length = max(dx.abs(), dy.abs())
  expect points.size == length + 1
  expect points.all(point => 2 * ((point.x - x) * dy - (point.y - y) * dx).abs() <= length)
}

// The pointer can cross the largest grid and both of its margins.
test "the longest join doesn't overflow" {
  length = 3 * (1 << 28)
  expect partway(0, length, length, length) == length and partway(length, 0, length, length) == 0
}

// The lengths of a line's steps, in order.
fn steps_of(line: [Point]) -> List<Int> {
  end = line[line.size - 1]
  is_steep = (end.y - line[0].y).abs() > (end.x - line[0].x).abs()
  var steps: List<Int> = [1]
  for i in 1..line.size {
    is_same_step = if is_steep { line[i].x == line[i - 1].x } else { line[i].y == line[i - 1].y }
    if is_same_step { steps[steps.size - 1] += 1 } else { steps.push(1) }
  }

  steps
}

fn unevenness(line: [Point]) -> Int {
  steps = steps_of(line).sorted()
  steps[steps.size - 1] - steps[0]
}

expect steps_of(even_line(at(0, 0), at(8, 2))) == [3, 3, 3]
expect steps_of(even_line(at(0, 0), at(-2, 9))) == [3, 4, 3]
expect even_line(at(5, 5), at(5, 5)) == [at(5, 5)]

test snapped_end {
  at(0, 0), at(0, 0)   => at(0, 0)
  at(0, 0), at(-9, 0)  => at(-9, 0)
  at(0, 0), at(6, 1)   => at(5, 1)
  at(0, 0), at(9, 8)   => at(8, 8)
  at(0, 0), at(3, -13) => at(2, -14)
}

test "steps differ by at most a cell, and not at all when they're snapped" {
  start = at(3, -2)
  for x in -40..=40 {
    for y in -40..=40 {
      expect unevenness(even_line(start, at(x, y))) <= 1
      expect unevenness(even_line(start, snapped_end(start, at(x, y)))) == 0
    }
  }
}

test "a snapped line ends as near to the pointer as equal steps allow" {
  var ends = List<Point>()
  for steps in 1..=30 {
    for run in 1..=30 / steps {
      ends.extend([at(steps * run - 1, steps - 1), at(steps - 1, steps * run - 1)])
    }
  }

  for x in 0..=20 {
    for y in 0..=20 {
      snapped = snapped_end(at(0, 0), at(x, y))
      nearest = ends.map(end => (end.x - x).pow(2) + (end.y - y).pow(2)).min()
      expect nearest == (snapped.x - x).pow(2) + (snapped.y - y).pow(2)
    }
  }
}
