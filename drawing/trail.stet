// A freehand path that leaves out trembles and L-shaped corners as it grows.
//
// The path is its settled points, which stay whatever the pointer does next, and then a draft of
// one or two that can still be taken back. Points go to the caller's `output` as they settle, so a
// trail has a fixed size, and only proofs see the whole path.

part trail_laws

import ./lines
import ./point { Point, has_no_gaps, touches }
import ./tidying { Progress, is_l_shaped, next_to_last, progress, tidied, without_corners }

// The pointer's latest step doesn't move the tip until the next one shows that it was meant, so a
// tremble has nothing to undo.
pub type Trail {
  tip: Tip,
  came_from: Point?,  // Where the step to the tip began, even if that was removed as a corner.
  latest: Move,
  pub readonly walk: ProofOnly<List<Point>>,  // Every point that the pointer has stepped through.
}
  claim has_no_gaps(path_to(@tip)) and has_no_corners(path_to(@tip))
  claim match @latest {
    :start => @came_from is none
    :step(point) | :tremble(point) => touches(@tip.point, point) and point != @came_from
  }
  claim @walk.last() == (if @latest is :step(point) { point } else { @tip.point })
  claim is_at(progress(@walk), @tip, @came_from, @latest)

// Where the steps that were meant have got to. All that's behind it has settled, since removing a
// corner leaves a diagonal step, and that can't be an arm of another corner.
type Tip { point: Point, last_settled: Point?, settled: ProofOnly<List<Point>> }
  claim @settled.last() == @last_settled

// What the pointer did last: nothing yet, a step from the tip to a point, or that and back again.
type Move = start | step(Point) | tremble(Point)

pub fn Trail.new(start: Point) -> Trail {
  claim result.path() == [start] and result.pointer() == start
  claim result.walk == [start]

  tip = Tip { point: start, last_settled: none, settled: proof_only([]) }
  Trail { tip, came_from: none, latest: :start, walk: proof_only([start]) }
}

pub fn Trail.pointer(self) -> Point {
  if @latest is :step(point) { point } else { @tip.point }
}

// The whole path as it stands.
pub spec fn Trail.path(self) -> [Point] {
  claim has_no_gaps(result) and has_no_corners(result)
  claim result.last() == @pointer()
  claim result == tidied(@walk)

  proof tidying.progress_at_the_end(@walk)

  @settled() + @draft()
}

pub spec fn Trail.settled(self) -> [Point] { @tip.settled }

pub fn Trail.draft(self) -> List<Point> {
  claim 1 <= result.size <= 2

  :step(point) = @latest else return [@tip.point]
  if @tip.would_turn(point) { [point] } else { [@tip.point, point] }
}

// Follows the pointer in a straight line, and adds the points that settle on the way to `output`.
pub fn Trail.extend(edit self, to: Point, edit output: List<Point>) {
  spec before = (old self).settled()
  claim @pointer() == to
  claim before.is_prefix_of(@settled()) and output == old output + @settled()[before.size..]
  claim path_to(@tip)[0] == path_to(old @tip)[0]
  claim walks_on(old @walk, @walk, to)

  line = lines.join(@pointer(), to)
  for i in 1..line.size {
    // The pointer is at the point before this one, so the two touch, as `step` requires.
    invariant @pointer() == line[i - 1]
    invariant before.is_prefix_of(@settled()) and output == old output + @settled()[before.size..]
    invariant path_to(@tip)[0] == path_to(old @tip)[0]

    // Each point of the join is a step of its own, as if the pointer had moved slowly.
    invariant @walk == old @walk + line[1..i]

    @step(line[i], edit output)
  }
}

fn Trail.step(edit self, next: Point, edit output: List<Point>) {
  proved require touches(@pointer(), next)
  claim @walk == old @walk + [next]

  spec meant = progress(@walk).meant
  proof tidying.trembles_after_a_step(@walk, next)
  match @latest {
    :step(stray) if next == @tip.point => {
      @latest = :tremble(stray)
      @walk = proof_only(@walk + [next])
      return
    }

    :step(point) => {
      @came_from = @tip.point
      @tip.advance(point, edit output)
      proof tidying.corners_after_a_step(meant, point)
    }

    // The pointer is retracing, so its step out and back counts after all.
    :tremble(far) if next == @came_from => {
      here = @tip.point
      @came_from = far
      @tip.advance(far, edit output)
      @tip.advance(here, edit output)
      proof tidying.corners_after_a_step(meant, far)
      proof tidying.corners_after_a_step(meant + [far], here)
      prove meant + [far] + [here] == meant + progress(@walk).undecided
    }

    :start | :tremble(_) => {}
  }

  @latest = :step(next)
  @walk = proof_only(@walk + [next])
}

// Moves on to a point that touches this one. This one is dropped if it would be a corner, and
// otherwise it settles.
fn Tip.advance(edit self, next: Point, edit output: List<Point>) {
  if not @would_turn(next) {
    output.push(@point)
    @last_settled = @point
    @settled = proof_only(@settled + [@point])
  }

  @point = next
}

fn Tip.would_turn(self, next: Point) -> Bool {
  @last_settled is some(before) and is_corner(before, @point, next)
}

fn is_corner(before: Point, middle: Point, after: Point) -> Bool {
  is_diagonal = before.x != after.x and before.y != after.y
  is_diagonal and is_in_line(before, middle) and is_in_line(middle, after)
}

fn is_in_line(a: Point, b: Point) -> Bool { a.x == b.x or a.y == b.y }

// The path as far as its tip, which leaves out the pointer's latest step.
spec fn path_to(tip: Tip) -> [Point] { tip.settled + [tip.point] }

spec fn has_no_corners(path: [Point]) -> Bool {
  every i in 2..path.size { not is_l_shaped(path[i - 2], path[i - 1], path[i]) }
}

// Whether a trail's fields stand for a walk's progress.
spec fn is_at(now: Progress, tip: Tip, came_from: Point?, latest: Move) -> Bool {
  path_to(tip) == without_corners(now.meant)
    and tip.point == now.meant.last()
    and came_from == next_to_last(now.meant)
    and match latest {
      :start => now.undecided.size == 0
      :step(point) => now.undecided == [point]
      :tremble(point) => now.undecided.size == 2 and now.undecided[0] == point
    }
}

// Whether a later walk is an earlier one, followed by a straight line to a point.
pub spec fn walks_on(earlier: [Point], later: [Point], to: Point) -> Bool {
  from = earlier.last() else return false
  earlier.is_prefix_of(later) and lines.is_join(later[earlier.size - 1..], from, to)
}
