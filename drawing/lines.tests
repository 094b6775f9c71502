import ./pictures { Near, at, picture }

expect join(at(3, -2), at(3, -2)) == [at(3, -2)]
expect join(at(0, 0), at(-2, 2)) == [at(0, 0), at(-1, 1), at(-2, 2)]

test "joins along one slope meet in a whole step" {
  expect picture(join(at(0, 0), at(6, 2)) + join(at(6, 2), at(12, 4))) == """
    ##...........
    ..###........
    .....###.....
    ........###..
    ...........##
    """
}

test "a join stays within half a cell of the true line" (x: Near, y: Near, dx: Near, dy: Near) {
  points = join(at(x, y), at(x + dx, y + dy))
  length = max(dx.abs(), dy.abs())
  expect points.size == length + 1
  expect points.all(point => 2 * ((point.x - x) * dy - (point.y - y) * dx).abs() <= length)
}
