// A freehand path that leaves out trembles and L-shaped corners as it grows.

part trail_laws

import ./lines
import ./point { Point, has_no_gaps, touches }
import ./tidying { Progress, is_l_shaped, next_to_last, progress, tidied, without_corners }

// The pointer's latest step isn't kept until the next one shows that it was meant, so a tremble
// has nothing to undo. Points are handed to the caller as they settle, so a trail has a fixed size.
pub type Trail {
  kept: Kept,
  came_from: Point?,  // Where the step to the tip began, even if that was removed as a corner.
  latest: Move,
  pub readonly walk: ProofOnly<List<Point>>,  // Every point that the pointer has stepped through.
}
  claim has_no_gaps(@kept.points) and has_no_corners(@kept.points)
  claim match @latest {
    :start => @came_from is none
    :step(point) | :tremble(point) => touches(@tip(), point) and point != @came_from
  }
  claim @walk.last() == (if @latest is :step(point) { point } else { @tip() })
  claim is_at(progress(@walk), @kept.points, @came_from, @latest)

// The points that are kept, of which only the last two are stored. Only the tip can still be taken
// back. Removing a corner leaves a diagonal step, and that can't be an arm of another corner.
type Kept { before_tip: Point?, tip: Point, points: ProofOnly<List<Point>> }
  claim @points.last() == @tip and next_to_last(@points) == @before_tip

// What the pointer did last: nothing yet, a step from the tip to a point, or that and back again.
type Move = start | step(Point) | tremble(Point)

pub fn Trail.new(start: Point) -> Trail {
  claim result.points() == [start] and result.pointer() == start
  claim result.walk == [start]

  kept = Kept { before_tip: none, tip: start, points: proof_only([start]) }
  Trail { kept, came_from: none, latest: :start, walk: proof_only([start]) }
}

fn Trail.tip(self) -> Point { @kept.tip }

pub fn Trail.pointer(self) -> Point {
  if @latest is :step(point) { point } else { @tip() }
}

// The path as it stands.
pub spec fn Trail.points(self) -> [Point] {
  claim has_no_gaps(result) and has_no_corners(result)
  claim result.last() == @pointer()
  claim result == tidied(@walk)

  proof @is_tidied()

  @settled() + @draft()
}

pub proof fn Trail.is_tidied(self) {
  claim @settled() + @draft() == tidied(@walk)

  tidying.progress_at_the_end(@walk)
}

// The start of the path, which stays whatever the pointer does next.
pub spec fn Trail.settled(self) -> [Point] { @kept.points[..@kept.points.size - 1] }

// The rest of the path, which is one or two points that can still be taken back.
pub fn Trail.draft(self) -> List<Point> {
  claim 1 <= result.size <= 2

  :step(point) = @latest else return [@tip()]
  if @kept.turns_at_tip(point) { [point] } else { [@tip(), point] }
}

// Follows the pointer in a straight line, and adds the points that settle on the way to `settling`.
pub fn Trail.extend(edit self, to: Point, edit settling: List<Point>) {
  claim @pointer() == to
  claim grow_alike((old self).settled(), @settled(), old settling, settling)
  claim @kept.points[0] == old @kept.points[0]
  claim walks_on(old @walk, @walk, to)

  path = lines.join(@pointer(), to)
  for i in 1..path.size {
    invariant @pointer() == path[i - 1]
    invariant grow_alike((old self).settled(), @settled(), old settling, settling)
    invariant @kept.points[0] == old @kept.points[0]

    // Each point of the join is a step of its own, as if the pointer had moved slowly.
    invariant @walk == old @walk + path[1..i]

    @step(path[i], edit settling)
  }
}

fn Trail.step(edit self, next: Point, edit settling: List<Point>) {
  proved require touches(@pointer(), next)
  claim @walk == old @walk + [next]

  spec meant = progress(@walk).meant
  proof tidying.one_more_step(@walk, next)
  match @latest {
    :step(stray) if next == @tip() => {
      @latest = :tremble(stray)
      @walk = proof_only(@walk + [next])
      return
    }

    :step(point) => {
      @came_from = @tip()
      @kept.add(point, edit settling)
      proof tidying.one_more(meant, point)
    }

    // The pointer is retracing, so its step out and back counts after all.
    :tremble(far) if next == @came_from => {
      here = @tip()
      @came_from = far
      @kept.add(far, edit settling)
      @kept.add(here, edit settling)
      proof tidying.one_more(meant, far)
      proof tidying.one_more(meant + [far], here)
      prove meant + [far] + [here] == meant + progress(@walk).undecided
    }

    :start | :tremble(_) => {}
  }

  @latest = :step(next)
  @walk = proof_only(@walk + [next])
}

// Adds a point that's next to the tip. It takes the tip's place if that would be a corner, and
// otherwise the tip settles.
fn Kept.add(edit self, next: Point, edit settling: List<Point>) {
  if @turns_at_tip(next) {
    @points = proof_only(@points[..@points.size - 1] + [next])
  } else {
    settling.push(@tip)
    @before_tip = @tip
    @points = proof_only(@points + [next])
  }

  @tip = next
}

fn Kept.turns_at_tip(self, next: Point) -> Bool {
  @before_tip is some(before) and is_corner(before, @tip, next)
}

fn is_corner(before: Point, middle: Point, after: Point) -> Bool {
  is_diagonal = before.x != after.x and before.y != after.y
  is_diagonal and is_in_line(before, middle) and is_in_line(middle, after)
}

fn is_in_line(a: Point, b: Point) -> Bool { a.x == b.x or a.y == b.y }

spec fn has_no_corners(path: [Point]) -> Bool {
  every i in 2..path.size { not is_l_shaped(path[i - 2], path[i - 1], path[i]) }
}

// Whether a trail's fields stand for a walk's progress.
spec fn is_at(now: Progress, kept: [Point], came_from: Point?, latest: Move) -> Bool {
  kept == without_corners(now.meant)
    and kept.last() == now.meant.last()
    and came_from == next_to_last(now.meant)
    and match latest {
      :start => now.undecided.size == 0
      :step(point) => now.undecided == [point]
      :tremble(point) => now.undecided.size == 2 and now.undecided[0] == point
    }
}

// Whether a later walk is an earlier one, followed by a straight line to a point.
pub spec fn walks_on(earlier: [Point], later: [Point], to: Point) -> Bool {
  from = earlier.last() else return false
  earlier.is_prefix_of(later) and lines.is_join(later[earlier.size - 1..], from, to)
}

// Whether a path and a list have both kept all that they had, and gained the same points.
pub spec fn grow_alike(
  path: [Point],
  later_path: [Point],
  list: [Point],
  later_list: [Point],
) -> Bool {
  list.is_prefix_of(later_list) and later_path == path + later_list[list.size..]
}
