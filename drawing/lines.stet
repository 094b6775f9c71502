// Straight lines between points.

import ./point { Point, has_no_gaps }

// Returns the points that are nearest to the true line, with both of its ends. Its first and last
// steps are about half as long as the others, so that two joins in a row meet in a whole step.
pub fn join(from: Point, to: Point) -> List<Point> {
  claim result.first() == from and result.last() == to
  claim has_no_gaps(result)

  if from == to { return [from] }
  (along, across) = extents(from, to)
  List.filled_by(along + 1, i => toward(from, to, i, (2 * i * across + along) / (2 * along)))
}

// Returns a line whose steps, including its first and last, differ in length by at most one cell.
pub fn even_line(from: Point, to: Point) -> List<Point> {
  claim result.first() == from and result.last() == to
  claim has_no_gaps(result)

  (along, across) = extents(from, to)
  length = along + 1
  steps = across + 1

  // The line is cut into equal steps, and each cell goes to the one that its middle is in.
  List.filled_by(length, i => toward(from, to, i, (2 * i + 1) * steps / (2 * length)))
}

// Returns the point nearest to `to` at which an even line's steps all have the same length.
pub fn snapped_end(from: Point, to: Point) -> Point {
  (along, across) = extents(from, to)
  length = along + 1

  // The pointer's own count of steps wins a tie, or the line would flicker as it's dragged along.
  var best = across + 1
  for steps in 1..=length {
    if miss(length, across + 1, steps) < miss(length, across + 1, best) { best = steps }
  }

  toward(from, to, nearest_multiple(length, best) - 1, best - 1)
}

// The square of the distance by which a line's end moves, if it's snapped to a count of steps.
fn miss(length: Int, wanted_steps: Int, steps: Int) -> Int {
  (nearest_multiple(length, steps) - length).pow(2) + (steps - wanted_steps).pow(2)
}

// A tie goes to the smaller multiple, so that a line doesn't run ahead of the pointer.
fn nearest_multiple(n: Int, of: Int) -> Int { (n + (of - 1) / 2) / of * of }

// Returns the distances between two points on the line's longer axis, and on its shorter one.
fn extents(from: Point, to: Point) -> (Int, Int) {
  dx = (to.x - from.x).abs()
  dy = (to.y - from.y).abs()
  (max(dx, dy), min(dx, dy))
}

// Moves in the direction of `to`, by `along` on the line's longer axis and `across` on the other.
fn toward(from: Point, to: Point, along: Int, across: Int) -> Point {
  is_steep = (to.y - from.y).abs() > (to.x - from.x).abs()
  (dx, dy) = if is_steep { (across, along) } else { (along, across) }
  Point {
    x: if to.x < from.x { from.x - dx } else { from.x + dx },
    y: if to.y < from.y { from.y - dy } else { from.y + dy },
  }
}
