// What a pencil keeps from one sample to the next.

import ./point { Point }
import ./trail { Trail, walks_on }

pub type Pencil {
  pub readonly trail: Trail?,  // There's none until the first sample.

  // The points that the latest move settled. It's a field, and not the result of `move_to`, for
  // speed: every move reuses the one list, where each would otherwise allocate its own.
  pub readonly newly_settled: List<Point>,
}

pub fn Pencil.new() -> Pencil { Pencil { trail: none, newly_settled: [] } }

// Follows the pointer, and returns the new draft.
pub fn Pencil.move_to(edit self, to: Point) -> List<Point> {
  claim follows(old self, self, to)
  claim @settled() == (old self).settled() + @newly_settled
  claim result == @draft()

  var trail = @trail.take() else Trail.new(to)
  @newly_settled.clear()
  trail.extend(to, edit @newly_settled)
  @trail = trail
  trail.draft()
}

pub spec fn Pencil.settled(self) -> [Point] {
  if @trail is some(trail) { trail.settled() } else { [] }
}

pub spec fn Pencil.draft(self) -> [Point] {
  if @trail is some(trail) { trail.draft() } else { [] }
}

// Whether a pencil has kept up with the pointer: its walk has begun at a point, or gone on to it in
// a straight line.
pub spec fn follows(before: Pencil, after: Pencil, to: Point) -> Bool {
  trail = after.trail else return false
  trail.pointer() == to and match before.trail {
    some(earlier) => walks_on(earlier.walk, trail.walk, to)
    none => trail.walk == [to]
  }
}
