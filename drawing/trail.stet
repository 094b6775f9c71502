// A freehand path that takes back its L-shaped corners as it grows.

import ./lines
import ./point { Point, has_no_gaps }

// Only the tip can still be taken back. Removing a corner leaves a diagonal step, and that can't
// be an arm of another corner.
pub type Trail { pub readonly points: List<Point>, pub readonly pointer: Point }
  claim @points.size >= 1 and has_no_gaps(@points)
  claim every i in 2..@points.size { not is_l_shaped(@points[i - 2], @points[i - 1], @points[i]) }
  claim @points.last() == @pointer

pub fn Trail.new(start: Point) -> Trail {
  claim result.points == [start] and result.pointer == start

  Trail { points: [start], pointer: start }
}

pub fn Trail.tip(self) -> Point { @points[@points.size - 1] }

// Follows the pointer in a straight line.
pub fn Trail.extend(edit self, to: Point) {
  claim @pointer == to and @points[0] == old @points[0]
  claim continues(old @points, @points)

  path = lines.join(@pointer, to)
  for i in 1..path.size {
    invariant @pointer == path[i - 1] and @points[0] == old @points[0]

    // One step back is held until the pointer goes somewhere new. Otherwise a hand that trembled
    // across a cell's edge would settle the tip, and it could no longer be removed as a corner.
    next = path[i]
    is_new = next != @tip() and @points.get(@points.size - 2) != next
    if is_new {
      is_beside_tip = (next.x - @tip().x).abs() <= 1 and (next.y - @tip().y).abs() <= 1
      if not is_beside_tip { @points.push(@pointer) }
      step(edit @points, next)
    }

    @pointer = next
  }
}

// Adds a point that's next to the tip. It takes the tip's place if that would be a corner.
fn step(edit points: List<Point>, next: Point) {
  size = points.size
  if size >= 2 and is_corner(points[size - 2], points[size - 1], next) {
    points[size - 1] = next
  } else {
    points.push(next)
  }
}

fn is_corner(before: Point, middle: Point, after: Point) -> Bool {
  is_diagonal = before.x != after.x and before.y != after.y
  is_diagonal and is_in_line(before, middle) and is_in_line(middle, after)
}

fn is_in_line(a: Point, b: Point) -> Bool { a.x == b.x or a.y == b.y }

// Whether a path through three points goes one cell sideways and one up or down, in either order.
spec fn is_l_shaped(a: Point, b: Point, c: Point) -> Bool {
  (a.x - c.x).abs() == 1
    and (a.y - c.y).abs() == 1
    and ((b.x == a.x and b.y == c.y) or (b.x == c.x and b.y == a.y))
}

// Whether a later path has kept all of an earlier one, except perhaps its tip.
pub spec fn continues(earlier: [Point], later: [Point]) -> Bool {
  later.size >= earlier.size and every i in 0..earlier.size - 1 { later[i] == earlier[i] }
}
