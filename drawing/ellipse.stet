// Ellipses that are one cell thick and balanced.

part ellipse_lemmas

import ./point { Point, has_no_gaps, is_in_box, touches }
import ./tidying
import ./trail { Trail, walks_on }

// Returns the outline of the ellipse that fills the box between two opposite corners. A point on
// one of its axes is listed more than once.
pub fn outline(a: Point, b: Point) -> List<Point> {
  claim is_ellipse(result, a, b)

  (left, right) = (min(a.x, b.x), max(a.x, b.x))
  (top, bottom) = (min(a.y, b.y), max(a.y, b.y))
  arc = quarter(right - left + 1, bottom - top + 1)
  points = arc.flat_map(inset => [
    Point { x: left + inset.x, y: top + inset.y },
    Point { x: right - inset.x, y: top + inset.y },
    Point { x: left + inset.x, y: bottom - inset.y },
    Point { x: right - inset.x, y: bottom - inset.y },
  ])

  prove unfolds(arc, points, a, b)
  proof unfolded_is_on_rim(arc, points, a, b)
  proof unfolded_is_balanced(arc, points, a, b)
  proof unfolded_spans(arc, points, a, b)
  proof unfolded_is_closed(arc, points, a, b)
  points
}

// Walks from the middle of a box's top side to the middle of its left side, along the outermost
// cells that are inside the ellipse. The trail takes the doubled corners out.
fn quarter(width: Int, height: Int) -> List<Point> {
  require width >= 1 and height >= 1
  claim is_arc(result, width, height)

  middle = Point { x: (width - 1) / 2, y: (height - 1) / 2 }
  var trail = Trail.new(Point { x: middle.x, y: 0 }), settled = List<Point>()
  for y in 0..middle.y + 1 {
    invariant settled == trail.settled()
    invariant trail.walk[0] == Point { x: middle.x, y: 0 } and all_on_arc(trail.walk, width, height)
    invariant trail.pointer().y == max(y - 1, 0) and is_on_arc(trail.pointer(), width, height)

    // The row above stopped at its first filled cell, so what's left of that is outside.
    invariant y == 0 or not is_filled(trail.pointer().x - 1, y - 1, width, height)

    above = trail.pointer().x
    var x = above
    proof is_filled_inward(x, trail.pointer().y, x, y, width, height)

    // The middle row is always full, or a thin ellipse would stop short of its box.
    while x > 0 and (y == middle.y or is_inside(x - 1, y, width, height)) { x -= 1 }

    proof row_is_on_arc(x, above, y, width, height)
    if y > 0 and x < above {
      spec before = trail.walk
      trail.extend(Point { x: above - 1, y }, edit settled)
      proof walk_stays_on_arc(before, trail.walk, trail.pointer(), width, height)
    }

    trail.extend(Point { x, y }, edit settled)
  }

  proof tidying.draws_only_where_it_went(trail.walk)
  prove settled + trail.draft() == trail.path()
  settled + trail.draft()
}

// Whether the middle of a cell is in the ellipse that touches the outer edges of a box. Distances
// are doubled, so that they're whole numbers for both odd and even sizes.
fn is_inside(x: Int, y: Int, width: Int, height: Int) -> Bool {
  claim result == is_in_ellipse(width - 1 - 2 * x, height - 1 - 2 * y, width, height)

  across = i128(width - 1 - 2 * x) * height
  down = i128(height - 1 - 2 * y) * width
  area = i128(width) * height
  across * across + down * down <= area * area
}

pub spec fn is_ellipse(points: [Point], a: Point, b: Point) -> Bool {
  (every point in points { is_in_box(point, a, b) and is_on_rim(point, a, b) })
    and is_balanced(points, a, b)
    and spans(points, a, b)
    and is_closed(points, a, b)
}

// Whether some points look the same from each side of a box, and reach its sides.
spec fn is_balanced(points: [Point], a: Point, b: Point) -> Bool {
  (every point in points { has_images(points, point, a, b) })
    and (any point in points { point.x == min(a.x, b.x) })
    and any point in points { point.y == min(a.y, b.y) }
}

spec fn has_images(points: [Point], point: Point, a: Point, b: Point) -> Bool {
  (any other in points { point.x + other.x == a.x + b.x and point.y == other.y })
    and any other in points { point.y + other.y == a.y + b.y and point.x == other.x }
}

// Whether some points are in every column and row of a box. A thin ellipse has nothing inside its
// tips, so it could have gaps there and still be closed.
spec fn spans(points: [Point], a: Point, b: Point) -> Bool {
  (every x in min(a.x, b.x)..=max(a.x, b.x) {
    any point in points { point.x == x }
  })
    and every y in min(a.y, b.y)..=max(a.y, b.y) {
      any point in points { point.y == y }
    }
}

// Whether a flood fill that starts outside a box can't get past some points to the box's middle.
spec fn is_closed(points: [Point], a: Point, b: Point) -> Bool {
  every route: List<Point> {
    if is_way_in(route, a, b) {
      any point in route { points.has(point) }
    }
  }
}

// Whether a route goes across the edges of cells, from outside a box to its middle.
spec fn is_way_in(route: [Point], a: Point, b: Point) -> Bool {
  if route.size == 0 { return false }
  end = route[route.size - 1]
  not is_in_box(route[0], a, b)
    and (every i in 1..route.size { shares_an_edge(route[i - 1], route[i]) })
    and (2 * end.x - a.x - b.x).abs() <= 1
    and (2 * end.y - a.y - b.y).abs() <= 1
}

spec fn shares_an_edge(a: Point, b: Point) -> Bool { (a.x - b.x).abs() + (a.y - b.y).abs() == 1 }

// Whether a point is one of the outermost of the filled ellipse between two corners.
spec fn is_on_rim(point: Point, a: Point, b: Point) -> Bool {
  (width, height) = ((a.x - b.x).abs() + 1, (a.y - b.y).abs() + 1)
  is_outermost((2 * point.x - a.x - b.x).abs(), (2 * point.y - a.y - b.y).abs(), width, height)
}

// From here on, dx and dy are how far a cell's middle is from the box's, in half cells.
spec fn is_outermost(dx: Int, dy: Int, width: Int, height: Int) -> Bool {
  is_in_disk(dx, dy, width, height)
    and not (is_in_disk(dx + 2, dy, width, height) and is_in_disk(dx, dy + 2, width, height))
}

// A filled ellipse has the cells inside the true one, and its box's middle rows and columns.
spec fn is_in_disk(dx: Int, dy: Int, width: Int, height: Int) -> Bool {
  dx < width and dy < height and (dx <= 1 or dy <= 1 or is_in_ellipse(dx, dy, width, height))
}

// This is (dx / width)² + (dy / height)² <= 1, without its fractions.
spec fn is_in_ellipse(dx: Int, dy: Int, width: Int, height: Int) -> Bool {
  opaque

  (dx * height) * (dx * height) + (dy * width) * (dy * width) <= (width * height) * (width * height)
}
