// A freehand path that leaves out trembles and L-shaped corners as it grows.

part trail_laws

import ./lines
import ./point { Point, has_no_gaps, touches }

// The pointer's latest step isn't kept until the next one shows that it was meant, so a tremble
// has nothing to undo. Of the kept points, only the tip can still be taken back. Removing a corner
// leaves a diagonal step, and that can't be an arm of another corner.
pub type Trail {
  pub readonly kept: List<Point>,
  came_from: Point?,  // Where the step to the tip began, even if that was removed as a corner.
  latest: Move,
}
  claim @kept.size >= 1 and has_no_gaps(@kept) and has_no_corners(@kept)
  claim match @latest {
    :start => @came_from is none
    :step(point) | :tremble(point) => touches(@tip(), point) and point != @came_from
  }

// What the pointer did last: nothing yet, a step from the tip to a point, or that and back again.
type Move = start | step(Point) | tremble(Point)

pub fn Trail.new(start: Point) -> Trail {
  claim result.points() == [start] and result.pointer() == start

  Trail { kept: [start], came_from: none, latest: :start }
}

fn Trail.tip(self) -> Point { @kept[@kept.size - 1] }

pub fn Trail.pointer(self) -> Point {
  if @latest is :step(point) { point } else { @tip() }
}

// The path as it stands.
pub fn Trail.points(self) -> List<Point> {
  claim has_no_gaps(result) and has_no_corners(result)
  claim result.last() == @pointer()

  @settled() + @draft()
}

// The start of the path, which stays whatever the pointer does next.
pub fn Trail.settled(self) -> [Point] { @kept[..@kept.size - 1] }

// The rest of the path, which is one or two points that can still be taken back.
pub fn Trail.draft(self) -> List<Point> {
  claim 1 <= result.size <= 2

  :step(point) = @latest else return [@tip()]
  if turns_at_tip(@kept, point) { [point] } else { [@tip(), point] }
}

// Follows the pointer in a straight line.
pub fn Trail.extend(edit self, to: Point) {
  claim @pointer() == to
  claim continues(old @kept, @kept) and @kept[0] == old @kept[0]

  path = lines.join(@pointer(), to)
  for i in 1..path.size {
    invariant @pointer() == path[i - 1]

    @step(path[i])
  }
}

fn Trail.step(edit self, next: Point) {
  proved require touches(@pointer(), next)

  match @latest {
    :step(stray) if next == @tip() => {
      @latest = :tremble(stray)
      return
    }

    :step(point) => {
      @came_from = @tip()
      keep(edit @kept, point)
    }

    // The pointer is retracing, so its step out and back counts after all.
    :tremble(far) if next == @came_from => {
      here = @tip()
      @came_from = far
      keep(edit @kept, far)
      keep(edit @kept, here)
    }

    :start | :tremble(_) => {}
  }

  @latest = :step(next)
}

// Adds a point that's next to the tip. It takes the tip's place if that would be a corner.
fn keep(edit points: List<Point>, next: Point) {
  if turns_at_tip(points, next) { points[points.size - 1] = next } else { points.push(next) }
}

fn turns_at_tip(points: [Point], next: Point) -> Bool {
  points.size >= 2 and is_corner(points[points.size - 2], points[points.size - 1], next)
}

fn is_corner(before: Point, middle: Point, after: Point) -> Bool {
  is_diagonal = before.x != after.x and before.y != after.y
  is_diagonal and is_in_line(before, middle) and is_in_line(middle, after)
}

fn is_in_line(a: Point, b: Point) -> Bool { a.x == b.x or a.y == b.y }

spec fn has_no_corners(path: [Point]) -> Bool {
  every i in 2..path.size { not is_l_shaped(path[i - 2], path[i - 1], path[i]) }
}

// Whether a path through three points goes one cell sideways and one up or down, in either order.
spec fn is_l_shaped(a: Point, b: Point, c: Point) -> Bool {
  (a.x - c.x).abs() == 1
    and (a.y - c.y).abs() == 1
    and ((b.x == a.x and b.y == c.y) or (b.x == c.x and b.y == a.y))
}

// Whether a later path has kept all of an earlier one, except perhaps its tip.
pub spec fn continues(earlier: [Point], later: [Point]) -> Bool {
  later.size >= earlier.size and every i in 0..earlier.size - 1 { later[i] == earlier[i] }
}
