// Straight lines between points.

import ./point { Point, has_no_gaps }

// Returns the points that are nearest to the true line, with both of its ends. Its first and last
// steps are about half as long as the others, so that two joins in a row meet in a whole step.
pub fn join(from: Point, to: Point) -> List<Point> {
  claim result.first() == from and result.last() == to
  claim has_no_gaps(result)

  if from == to { return [from] }
  (along, across) = extents(from, to)
  List.filled_by(along + 1, i => toward(from, to, i, (2 * i * across + along) / (2 * along)))
}

// Returns the distances between two points on the line's longer axis, and on its shorter one.
fn extents(from: Point, to: Point) -> (Int, Int) {
  dx = (to.x - from.x).abs()
  dy = (to.y - from.y).abs()
  (max(dx, dy), min(dx, dy))
}

// Moves in the direction of `to`, by `along` on the line's longer axis and `across` on the other.
fn toward(from: Point, to: Point, along: Int, across: Int) -> Point {
  is_steep = (to.y - from.y).abs() > (to.x - from.x).abs()
  (dx, dy) = if is_steep { (across, along) } else { (along, across) }
  Point {
    x: if to.x < from.x { from.x - dx } else { from.x + dx },
    y: if to.y < from.y { from.y - dy } else { from.y + dy },
  }
}
