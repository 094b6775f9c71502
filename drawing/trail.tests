import ./pictures { Near, at, picture }

fn through(points: [Point]) -> List<Point> {
  var trail = Trail.new(points[0])
  for point in points { trail.extend(point) }
  trail.points
}

expect through([at(1, 1), at(1, 1)]) == [at(1, 1)]

test "a slow diagonal loses its doubled corners" {
  stairs = [at(0, 0), at(1, 0), at(1, 1), at(2, 1), at(2, 2)]
  expect through(stairs) == [at(0, 0), at(1, 1), at(2, 2)]
}

test "turning back isn't a corner" {
  there_and_back = [at(0, 0), at(1, 0), at(0, 0), at(-1, 0)]
  expect through(there_and_back) == there_and_back
}

test "one step back changes nothing" {
  expect through([at(0, 0), at(1, 0), at(0, 0)]) == [at(0, 0), at(1, 0)]
}

test "a corner between two fast moves is removed too" {
  expect picture(through([at(0, 0), at(4, 0), at(4, 3)])) == """
    ####.
    ....#
    ....#
    ....#
    """
}

test "a trail stays within a cell of each sample" (first: (Near, Near), rest: List<(Near, Near)>) {
  samples = [at(first.0, first.1)] + rest.map(((x, y)) => at(x, y))
  points = through(samples)
  for sample in samples {
    expect points.any(point => (point.x - sample.x).abs() + (point.y - sample.y).abs() <= 1)
  }
}
