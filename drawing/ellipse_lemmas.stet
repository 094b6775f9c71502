// Why an ellipse keeps its claims. Here x and y count inward from the nearest sides of the box.

part of ellipse

spec fn is_filled(x: Int, y: Int, width: Int, height: Int) -> Bool {
  is_in_disk(width - 1 - 2 * x, height - 1 - 2 * y, width, height)
}

spec fn is_in_quarter(x: Int, y: Int, width: Int, height: Int) -> Bool {
  x <= (width - 1) / 2 and y <= (height - 1) / 2
}

spec fn is_on_arc(point: Point, width: Int, height: Int) -> Bool {
  is_in_quarter(point.x, point.y, width, height)
    and is_outermost(width - 1 - 2 * point.x, height - 1 - 2 * point.y, width, height)
}

spec fn all_on_arc(points: [Point], width: Int, height: Int) -> Bool {
  every point in points { is_on_arc(point, width, height) }
}

// Whether a path follows the rim from the middle of the top side to the middle of the left one.
spec fn is_arc(path: [Point], width: Int, height: Int) -> Bool {
  path.size >= 1
    and path[0].x == (width - 1) / 2
    and path[0].y == 0
    and path[path.size - 1].x == 0
    and path[path.size - 1].y == (height - 1) / 2
    and has_no_gaps(path)
    and all_on_arc(path, width, height)
}

proof fn square_grows(a: Int, b: Int, scale: Int) {
  require 0 <= a <= b, scale >= 0
  claim (a * scale) * (a * scale) <= (b * scale) * (b * scale)

  mul_nonnegative(a, scale)
  mul_monotonic(a, b, scale)
  mul_monotonic(a * scale, b * scale, a * scale)
  mul_monotonic(a * scale, b * scale, b * scale)
}

proof fn is_filled_inward(x: Int, y: Int, inner_x: Int, inner_y: Int, width: Int, height: Int) {
  require width >= 1, height >= 1, x <= inner_x, y <= inner_y
  require is_in_quarter(inner_x, inner_y, width, height)
  claim if is_filled(x, y, width, height) { is_filled(inner_x, inner_y, width, height) }

  square_grows(width - 1 - 2 * inner_x, width - 1 - 2 * x, height)
  square_grows(height - 1 - 2 * inner_y, height - 1 - 2 * y, width)
}

// A row's part of the arc runs from its first filled cell to just short of the row above's.
proof fn row_is_on_arc(x: Int, above: Int, y: Int, width: Int, height: Int) {
  require width >= 1, height >= 1, x <= above, is_in_quarter(above, y, width, height)
  require is_filled(x, y, width, height) and not is_filled(x - 1, y, width, height)
  require y == 0 or not is_filled(above - 1, y - 1, width, height)
  claim every point: Point {
    if point.y == y and x <= point.x <= (if y > 0 and x < above { above - 1 } else { above }) {
      is_on_arc(point, width, height)
    }
  } by {
    is_filled_inward(x, y, point.x, y, width, height)
    if point.x < above {
      is_filled_inward(point.x, y - 1, above - 1, y - 1, width, height)
    }
  }
}

proof fn walk_stays_on_arc(earlier: [Point], later: [Point], to: Point, width: Int, height: Int) {
  require walks_on(earlier, later, to), all_on_arc(earlier, width, height)

  spec from = earlier[earlier.size - 1]

  require is_on_arc(to, width, height)
  require touches(from, to) or every point: Point {
    if is_in_box(point, from, to) { is_on_arc(point, width, height) }
  }

  claim all_on_arc(later, width, height) and later[0] == earlier[0]

  prove every i in earlier.size..later.size {
    later[i] == later[earlier.size - 1..][i - earlier.size + 1]
  }
}
