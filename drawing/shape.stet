// A line or an ellipse that's dragged out from a stroke's first sample.

import ./ellipse
import ./keys { Keys }
import ./lines
import ./point { Point, is_in_box }

pub type Kind = line | ellipse

pub type Shape {
  pub readonly kind: Kind,
  pub readonly start: Point?,                   // Where the first sample was.
  pub readonly points: ProofOnly<List<Point>>,  // What the latest one drew.
}

pub fn Shape.new(kind: Kind) -> Shape { Shape { kind, start: none, points: proof_only([]) } }

// Returns the whole shape for a new position of the pointer, to replace the last one. This and
// `line_points` are inline, since their calls would add to the cost of a short line.
pub inline fn Shape.drag_to(edit self, pointer: Point, keys: Keys) -> List<Point> {
  claim is_dragged(old self, self, pointer, keys)
  claim result == @points

  start = @start else pointer
  @start = start
  points = match @kind {
    :line => line_points(start, pointer, keys)
    :ellipse => ellipse_points(start, pointer, keys)
  }

  @points = proof_only(points)
  points
}

inline fn line_points(start: Point, pointer: Point, keys: Keys) -> List<Point> {
  claim is_dragged_line(result, start, pointer, keys)

  lines.even_line(start, if keys.shift { lines.snapped_end(start, pointer) } else { pointer })
}

fn ellipse_points(start: Point, pointer: Point, keys: Keys) -> List<Point> {
  claim is_dragged_ellipse(result, start, pointer, keys)

  corner = if keys.shift { square_corner(start, pointer) } else { pointer }
  opposite = Point { x: 2 * start.x - corner.x, y: 2 * start.y - corner.y }
  ellipse.outline(if keys.alt { opposite } else { start }, corner)
}

// Returns the far corner of the smallest square from `start` that reaches the pointer.
fn square_corner(start: Point, pointer: Point) -> Point {
  side = max((pointer.x - start.x).abs(), (pointer.y - start.y).abs())
  Point {
    x: if pointer.x < start.x { start.x - side } else { start.x + side },
    y: if pointer.y < start.y { start.y - side } else { start.y + side },
  }
}

// Whether a shape goes from its first sample to the pointer, as the latest keys say.
pub spec fn is_dragged(before: Shape, after: Shape, pointer: Point, keys: Keys) -> Bool {
  start = before.start else pointer
  after.kind == before.kind and after.start == start and match after.kind {
    :line => is_dragged_line(after.points, start, pointer, keys)
    :ellipse => is_dragged_ellipse(after.points, start, pointer, keys)
  }
}

// A line ends under the pointer, or with Shift, at the nearest point that makes its steps equal.
spec fn is_dragged_line(line: [Point], start: Point, pointer: Point, keys: Keys) -> Bool {
  end = line.last() else return false
  lines.is_even_line(line, start, end)
    and if keys.shift { lines.is_nearest_snap(end, start, pointer) } else { end == pointer }
}

// An ellipse's box goes from the start to the pointer. Shift grows it to the smallest square that
// still holds the pointer, and Alt extends it as far again on the other side of the start.
spec fn is_dragged_ellipse(points: [Point], start: Point, pointer: Point, keys: Keys) -> Bool {
  any near: Point, far: Point {
    ellipse.is_ellipse(points, near, far)
      and (if keys.shift { is_smallest_square(start, far, pointer) } else { far == pointer })
      and if keys.alt { is_halfway(start, near, far) } else { near == start }
  }
}

spec fn is_smallest_square(start: Point, far: Point, pointer: Point) -> Bool {
  (far.x - start.x).abs() == (far.y - start.y).abs()
    and is_in_box(pointer, start, far)
    and (pointer.x == far.x or pointer.y == far.y)
}

spec fn is_halfway(middle: Point, a: Point, b: Point) -> Bool {
  a.x + b.x == 2 * middle.x and a.y + b.y == 2 * middle.y
}
