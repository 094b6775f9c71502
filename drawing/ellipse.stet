// Ellipses that are one cell thick and balanced.

import ./point { Point }
import ./trail { Trail }

// Returns the outline of the ellipse that fills the box between two opposite corners. A point on
// one of its axes is listed more than once.
pub fn outline(a: Point, b: Point) -> List<Point> {
  claim every point in result {
    result.has(Point { x: a.x + b.x - point.x, y: point.y })
      and result.has(Point { x: point.x, y: a.y + b.y - point.y })
  }

  // It reaches the sides of its box.
  claim result.any(point => point.x == min(a.x, b.x))
  claim result.any(point => point.y == min(a.y, b.y))

  (left, right) = (min(a.x, b.x), max(a.x, b.x))
  (top, bottom) = (min(a.y, b.y), max(a.y, b.y))
  quarter(right - left + 1, bottom - top + 1).flat_map(inset => [
    Point { x: left + inset.x, y: top + inset.y },
    Point { x: right - inset.x, y: top + inset.y },
    Point { x: left + inset.x, y: bottom - inset.y },
    Point { x: right - inset.x, y: bottom - inset.y },
  ])
}

// Walks from the middle of a box's top side to the middle of its left side, along the outermost
// cells that are inside the ellipse. The trail takes the doubled corners out.
fn quarter(width: Int, height: Int) -> List<Point> {
  require width >= 1 and height >= 1
  claim result.size >= 1 and result[0].y == 0 and result.any(point => point.x == 0)

  middle = Point { x: (width - 1) / 2, y: (height - 1) / 2 }
  var trail = Trail.new(Point { x: middle.x, y: 0 })
  for y in 0..middle.y + 1 {
    invariant trail.kept[0].y == 0 and trail.pointer().x >= 0

    above = trail.pointer().x
    var x = above

    // The middle row is always full, or a thin ellipse would stop short of its box.
    while x > 0 and (y == middle.y or is_inside(x - 1, y, width, height)) { x -= 1 }

    if y > 0 and x < above { trail.extend(Point { x: above - 1, y }) }
    trail.extend(Point { x, y })
  }

  trail.points()
}

// Whether the middle of a cell is in the ellipse that touches the outer edges of a box. Distances
// are doubled, so that they're whole numbers for both odd and even sizes.
fn is_inside(x: Int, y: Int, width: Int, height: Int) -> Bool {
  across = i128(width - 1 - 2 * x) * height
  down = i128(height - 1 - 2 * y) * width
  area = i128(width) * height
  across * across + down * down <= area * area
}
