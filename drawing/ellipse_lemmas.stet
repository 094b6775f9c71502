// Why an ellipse keeps its claims. Here x and y count inward from the nearest sides of the box.

part of ellipse

spec fn is_filled(x: Int, y: Int, width: Int, height: Int) -> Bool {
  is_in_disk(width - 1 - 2 * x, height - 1 - 2 * y, width, height)
}

spec fn is_in_quarter(x: Int, y: Int, width: Int, height: Int) -> Bool {
  x <= (width - 1) / 2 and y <= (height - 1) / 2
}

spec fn is_on_arc(point: Point, width: Int, height: Int) -> Bool {
  is_in_quarter(point.x, point.y, width, height)
    and is_outermost(width - 1 - 2 * point.x, height - 1 - 2 * point.y, width, height)
}

spec fn all_on_arc(points: [Point], width: Int, height: Int) -> Bool {
  every point in points { is_on_arc(point, width, height) }
}

// Whether a path follows the rim from the middle of the top side to the middle of the left one.
spec fn is_arc(path: [Point], width: Int, height: Int) -> Bool {
  path.size >= 1
    and path[0].x == (width - 1) / 2
    and path[0].y == 0
    and path[path.size - 1].x == 0
    and path[path.size - 1].y == (height - 1) / 2
    and has_no_gaps(path)
    and all_on_arc(path, width, height)
}

proof fn square_grows(a: Int, b: Int, scale: Int) {
  require 0 <= a <= b, scale >= 0
  claim (a * scale) * (a * scale) <= (b * scale) * (b * scale)
}

proof fn is_filled_inward(x: Int, y: Int, inner_x: Int, inner_y: Int, width: Int, height: Int) {
  require width >= 1, height >= 1, x <= inner_x, y <= inner_y
  require is_in_quarter(inner_x, inner_y, width, height)
  claim if is_filled(x, y, width, height) { is_filled(inner_x, inner_y, width, height) }

  square_grows(width - 1 - 2 * inner_x, width - 1 - 2 * x, height)
  square_grows(height - 1 - 2 * inner_y, height - 1 - 2 * y, width)
}

// A row's part of the arc runs from its first filled cell to just short of the row above's.
proof fn row_is_on_arc(x: Int, above: Int, y: Int, width: Int, height: Int) {
  require width >= 1, height >= 1, x <= above, is_in_quarter(above, y, width, height)
  require is_filled(x, y, width, height) and not is_filled(x - 1, y, width, height)
  require y == 0 or not is_filled(above - 1, y - 1, width, height)
  claim every point: Point {
    if point.y == y and x <= point.x <= (if y > 0 and x < above { above - 1 } else { above }) {
      is_on_arc(point, width, height)
    }
  } by {
    is_filled_inward(x, y, point.x, y, width, height)
    if point.x < above {
      is_filled_inward(point.x, y - 1, above - 1, y - 1, width, height)
    }
  }
}

proof fn walk_stays_on_arc(earlier: [Point], later: [Point], to: Point, width: Int, height: Int) {
  require walks_on(earlier, later, to), all_on_arc(earlier, width, height)

  spec from = earlier[earlier.size - 1]

  require is_on_arc(to, width, height)
  require touches(from, to) or every point: Point {
    if is_in_box(point, from, to) { is_on_arc(point, width, height) }
  }

  claim all_on_arc(later, width, height) and later[0] == earlier[0]
}

// Whether a cell is on an arc, or further in than it.
spec fn is_walled_in(arc: [Point], x: Int, y: Int) -> Bool {
  any point in arc { point.x <= x and point.y <= y }
}

proof fn misses_no_row_or_column(path: [Point], x: Int, y: Int) {
  require path.size >= 1, has_no_gaps(path)

  spec last = path[path.size - 1]
  claim if last.x <= x <= path[0].x {
    any point in path { point.x == x }
  }

  claim if path[0].y <= y <= last.y {
    any point in path { point.y == y }
  }

  if path.size > 1 { misses_no_row_or_column(path[..path.size - 1], x, y) }
}

// The arc has a point in this cell's row. That one can't be further in than the cell, or another
// point of the arc would lie diagonally outside it. The same goes for the column.
proof fn wall_has_no_holes(arc: [Point], x: Int, y: Int, width: Int, height: Int) {
  require width >= 1, height >= 1, is_arc(arc, width, height)
  require is_in_quarter(x, y, width, height), is_walled_in(arc, x, y)
  claim (any point in arc { point.x == x and point.y == y })
    or (is_walled_in(arc, x - 1, y) and is_walled_in(arc, x, y - 1))

  misses_no_row_or_column(arc, x, y)
  outer = arc.first_where(point => point.x <= x and point.y <= y) else return
  in_row = arc.first_where(point => point.y == y) else return
  in_column = arc.first_where(point => point.x == x) else return
  none_is_diagonally_outside(outer, in_row, width, height)
  none_is_diagonally_outside(outer, in_column, width, height)
}

proof fn none_is_diagonally_outside(outer: Point, inner: Point, width: Int, height: Int) {
  require width >= 1, height >= 1, is_on_arc(outer, width, height), is_on_arc(inner, width, height)
  claim not (outer.x < inner.x and outer.y < inner.y)

  if outer.x < inner.x and outer.y < inner.y {
    is_filled_inward(outer.x, outer.y, inner.x - 1, inner.y, width, height)
    is_filled_inward(outer.x, outer.y, inner.x, inner.y - 1, width, height)
  }
}

// How far a position is from the nearer of two sides. It's negative outside them.
spec fn depth(position: Int, side: Int, other_side: Int) -> Int {
  min(position - min(side, other_side), max(side, other_side) - position)
}

spec fn is_on_image(arc: [Point], point: Point, a: Point, b: Point) -> Bool {
  any inset in arc {
    inset.x == depth(point.x, a.x, b.x) and inset.y == depth(point.y, a.y, b.y)
  }
}

// Whether some points are just the four images of the arc of a box.
spec fn unfolds(arc: [Point], points: [Point], a: Point, b: Point) -> Bool {
  is_arc(arc, (a.x - b.x).abs() + 1, (a.y - b.y).abs() + 1)
    and every point: Point { points.has(point) == is_on_image(arc, point, a, b) }
}

proof fn unfolded_is_on_rim(arc: [Point], points: [Point], a: Point, b: Point) {
  require unfolds(arc, points, a, b)
  claim every point in points { is_in_box(point, a, b) and is_on_rim(point, a, b) }
}

proof fn unfolded_is_balanced(arc: [Point], points: [Point], a: Point, b: Point) {
  require unfolds(arc, points, a, b)
  claim is_balanced(points, a, b)

  prove every point in points { has_images(points, point, a, b) } by {
    prove points.has(Point { x: a.x + b.x - point.x, y: point.y })
    prove points.has(Point { x: point.x, y: a.y + b.y - point.y })
  }

  (left, top) = (min(a.x, b.x), min(a.y, b.y))
  prove points.has(Point { x: left + arc[0].x, y: top })
  prove points.has(Point { x: left, y: top + arc[arc.size - 1].y })
}

proof fn unfolded_has_column(arc: [Point], points: [Point], a: Point, b: Point, x: Int) {
  require unfolds(arc, points, a, b), min(a.x, b.x) <= x <= max(a.x, b.x)
  claim any point in points { point.x == x }

  misses_no_row_or_column(arc, depth(x, a.x, b.x), 0)
  inset = arc.first_where(point => point.x == depth(x, a.x, b.x)) else return
  prove points.has(Point { x, y: min(a.y, b.y) + inset.y })
}

proof fn unfolded_has_row(arc: [Point], points: [Point], a: Point, b: Point, y: Int) {
  require unfolds(arc, points, a, b), min(a.y, b.y) <= y <= max(a.y, b.y)
  claim any point in points { point.y == y }

  misses_no_row_or_column(arc, 0, depth(y, a.y, b.y))
  inset = arc.first_where(point => point.y == depth(y, a.y, b.y)) else return
  prove points.has(Point { x: min(a.x, b.x) + inset.x, y })
}

proof fn unfolded_spans(arc: [Point], points: [Point], a: Point, b: Point) {
  require unfolds(arc, points, a, b)
  claim spans(points, a, b)

  prove every x in min(a.x, b.x)..=max(a.x, b.x) {
    any point in points { point.x == x }
  } by {
    unfolded_has_column(arc, points, a, b, x)
  }

  prove every y in min(a.y, b.y)..=max(a.y, b.y) {
    any point in points { point.y == y }
  } by {
    unfolded_has_row(arc, points, a, b, y)
  }
}

spec fn is_enclosed(arc: [Point], point: Point, a: Point, b: Point) -> Bool {
  is_walled_in(arc, depth(point.x, a.x, b.x), depth(point.y, a.y, b.y))
}

proof fn step_in_meets_the_wall(
  arc: [Point],
  points: [Point],
  a: Point,
  b: Point,
  from: Point,
  to: Point,
) {
  require unfolds(arc, points, a, b), shares_an_edge(from, to), is_enclosed(arc, to, a, b)
  claim points.has(to) or is_enclosed(arc, from, a, b)

  (width, height) = ((a.x - b.x).abs() + 1, (a.y - b.y).abs() + 1)
  wall_has_no_holes(arc, depth(to.x, a.x, b.x), depth(to.y, a.y, b.y), width, height)
}

proof fn way_in_meets_the_wall(
  arc: [Point],
  points: [Point],
  a: Point,
  b: Point,
  route: [Point],
  at: Int,
) {
  require unfolds(arc, points, a, b), is_way_in(route, a, b)
  require 0 <= at < route.size, is_enclosed(arc, route[at], a, b)
  claim any point in route { points.has(point) }
  decreases at

  if at == 0 or points.has(route[at]) { return }
  step_in_meets_the_wall(arc, points, a, b, route[at - 1], route[at])
  way_in_meets_the_wall(arc, points, a, b, route, at - 1)
}

proof fn unfolded_is_closed(arc: [Point], points: [Point], a: Point, b: Point) {
  require unfolds(arc, points, a, b)
  claim is_closed(points, a, b)

  prove every route: List<Point> {
    if is_way_in(route, a, b) {
      any point in route { points.has(point) }
    }
  } by {
    way_in_meets_the_wall(arc, points, a, b, route, route.size - 1)
  }
}
