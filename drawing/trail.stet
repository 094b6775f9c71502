// A freehand path that leaves out trembles and L-shaped corners as it grows.

part trail_laws

import ./lines
import ./point { Point, has_no_gaps, touches }
import ./tidying { Progress, is_l_shaped, next_to_last, progress, tidied, without_corners }

// The pointer's latest step isn't kept until the next one shows that it was meant, so a tremble
// has nothing to undo. Of the kept points, only the tip can still be taken back. Removing a corner
// leaves a diagonal step, and that can't be an arm of another corner.
pub type Trail {
  pub readonly kept: List<Point>,
  came_from: Point?,  // Where the step to the tip began, even if that was removed as a corner.
  latest: Move,
  pub readonly walk: ProofOnly<List<Point>>,  // Every point that the pointer has stepped through.
}
  claim @kept.size >= 1 and has_no_gaps(@kept) and has_no_corners(@kept)
  claim match @latest {
    :start => @came_from is none
    :step(point) | :tremble(point) => touches(@tip(), point) and point != @came_from
  }
  claim @walk.last() == (if @latest is :step(point) { point } else { @tip() })
  claim is_at(progress(@walk), @kept, @came_from, @latest)

// What the pointer did last: nothing yet, a step from the tip to a point, or that and back again.
type Move = start | step(Point) | tremble(Point)

pub fn Trail.new(start: Point) -> Trail {
  claim result.points() == [start] and result.pointer() == start
  claim result.walk == [start]

  Trail { kept: [start], came_from: none, latest: :start, walk: proof_only([start]) }
}

fn Trail.tip(self) -> Point { @kept[@kept.size - 1] }

pub fn Trail.pointer(self) -> Point {
  if @latest is :step(point) { point } else { @tip() }
}

// The path as it stands.
pub fn Trail.points(self) -> List<Point> {
  claim has_no_gaps(result) and has_no_corners(result)
  claim result.last() == @pointer()
  claim result == tidied(@walk)

  proof @is_tidied()
  @settled() + @draft()
}

pub proof fn Trail.is_tidied(self) {
  claim @settled() + @draft() == tidied(@walk)

  tidying.progress_at_the_end(@walk)
}

// The start of the path, which stays whatever the pointer does next.
pub fn Trail.settled(self) -> [Point] { @kept[..@kept.size - 1] }

// The rest of the path, which is one or two points that can still be taken back.
pub fn Trail.draft(self) -> List<Point> {
  claim 1 <= result.size <= 2

  :step(point) = @latest else return [@tip()]
  if turns_at_tip(@kept, point) { [point] } else { [@tip(), point] }
}

// Follows the pointer in a straight line.
pub fn Trail.extend(edit self, to: Point) {
  claim @pointer() == to
  claim continues(old @kept, @kept) and @kept[0] == old @kept[0]
  claim walks_on(old @walk, @walk, to)

  path = lines.join(@pointer(), to)
  for i in 1..path.size {
    invariant @pointer() == path[i - 1]
    invariant continues(old @kept, @kept) and @kept[0] == old @kept[0]

    // Each point of the join is a step of its own, as if the pointer had moved slowly.
    invariant @walk == old @walk + path[1..i]

    @step(path[i])
  }
}

fn Trail.step(edit self, next: Point) {
  proved require touches(@pointer(), next)
  claim @walk == old @walk + [next]

  spec meant = progress(@walk).meant
  proof tidying.one_more_step(@walk, next)
  match @latest {
    :step(stray) if next == @tip() => {
      @latest = :tremble(stray)
      @walk = proof_only(@walk + [next])
      return
    }

    :step(point) => {
      @came_from = @tip()
      keep(edit @kept, point)
      proof tidying.one_more(meant, point)
    }

    // The pointer is retracing, so its step out and back counts after all.
    :tremble(far) if next == @came_from => {
      here = @tip()
      @came_from = far
      keep(edit @kept, far)
      keep(edit @kept, here)
      proof tidying.one_more(meant, far)
      proof tidying.one_more(meant + [far], here)
      prove meant + [far] + [here] == meant + progress(@walk).undecided
    }

    :start | :tremble(_) => {}
  }

  @latest = :step(next)
  @walk = proof_only(@walk + [next])
}

// Adds a point that's next to the tip. It takes the tip's place if that would be a corner.
fn keep(edit points: List<Point>, next: Point) {
  if turns_at_tip(points, next) { points[points.size - 1] = next } else { points.push(next) }
}

fn turns_at_tip(points: [Point], next: Point) -> Bool {
  points.size >= 2 and is_corner(points[points.size - 2], points[points.size - 1], next)
}

fn is_corner(before: Point, middle: Point, after: Point) -> Bool {
  is_diagonal = before.x != after.x and before.y != after.y
  is_diagonal and is_in_line(before, middle) and is_in_line(middle, after)
}

fn is_in_line(a: Point, b: Point) -> Bool { a.x == b.x or a.y == b.y }

spec fn has_no_corners(path: [Point]) -> Bool {
  every i in 2..path.size { not is_l_shaped(path[i - 2], path[i - 1], path[i]) }
}

// Whether a trail's fields stand for a walk's progress.
spec fn is_at(now: Progress, kept: [Point], came_from: Point?, latest: Move) -> Bool {
  kept == without_corners(now.meant)
    and kept.last() == now.meant.last()
    and came_from == next_to_last(now.meant)
    and match latest {
      :start => now.undecided.size == 0
      :step(point) => now.undecided == [point]
      :tremble(point) => now.undecided.size == 2 and now.undecided[0] == point
    }
}

// Whether a later walk is an earlier one, followed by a straight line to a point.
pub spec fn walks_on(earlier: [Point], later: [Point], to: Point) -> Bool {
  from = earlier.last() else return false
  earlier.is_prefix_of(later) and lines.is_join(later[earlier.size - 1..], from, to)
}

// Whether a later path has kept all of an earlier one, except perhaps its tip.
pub spec fn continues(earlier: [Point], later: [Point]) -> Bool {
  later.size >= earlier.size and every i in 0..earlier.size - 1 { later[i] == earlier[i] }
}
