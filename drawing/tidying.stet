// What a pencil should draw, given the whole of the pointer's walk. Only claims use this. A Trail
// works the same path out a step at a time, and mustn't share any of these definitions.

part tidying_laws

import ./lines
import ./point { Point, steps_between }

// The path for a walk, which is each point that the pointer stepped through, in order.
pub spec fn tidied(walk: [Point]) -> [Point] { without_corners(without_trembles(walk)) }

pub spec fn without_trembles(walk: [Point]) -> [Point] {
  if walk.size == 0 { [] } else { with_meant_steps(walk[..1], walk[1..]) }
}

// Goes on from a path. A step that's followed by one straight back is left out with it, unless the
// step after those goes on backward.
pub spec fn with_meant_steps(path: [Point], steps: [Point]) -> [Point] {
  decreases steps.size

  if steps.size == 0 { return path }
  is_out_and_back = steps.size >= 2 and steps[1] == path.last()
  if not is_out_and_back { return with_meant_steps(path + [steps[0]], steps[1..]) }

  is_retracing = steps.size >= 3 and steps[2] == next_to_last(path)
  with_meant_steps(if is_retracing { path + steps[..2] } else { path }, steps[2..])
}

// Goes along a path, and drops the middle one whenever the latest three points form an L.
pub spec fn without_corners(path: [Point]) -> [Point] {
  last = path.last() else return []
  kept = without_corners(path[..path.size - 1])
  is_corner = kept.size >= 2 and is_l_shaped(kept[kept.size - 2], kept[kept.size - 1], last)
  (if is_corner { kept[..kept.size - 1] } else { kept }) + [last]
}

// Whether a path through three points goes one cell sideways and one up or down, in either order.
pub spec fn is_l_shaped(a: Point, b: Point, c: Point) -> Bool {
  (a.x - c.x).abs() == 1
    and (a.y - c.y).abs() == 1
    and ((b.x == a.x and b.y == c.y) or (b.x == c.x and b.y == a.y))
}

pub spec fn next_to_last(path: [Point]) -> Point? {
  if path.size >= 2 { path[path.size - 2] } else { none }
}

// The rest of this file restates `without_trembles` with no looking ahead, as a Trail needs it.

// A walk so far: the path that's known to be meant, and the steps that later ones will decide.
// Those are a step out, or a step out and back.
pub spec data Progress { meant: List<Point>, undecided: List<Point> }

pub spec fn progress(walk: [Point]) -> Progress {
  claim if walk.size >= 1 { result.meant.size >= 1 and result.undecided.size <= 2 }
  claim if result.undecided.size == 2 { result.undecided[1] == result.meant.last() }

  if walk.size <= 1 { return Progress { meant: walk, undecided: [] } }
  advanced(progress(walk[..walk.size - 1]), walk[walk.size - 1])
}

pub spec fn advanced(before: Progress, next: Point) -> Progress {
  (meant, undecided) = (before.meant, before.undecided)
  if undecided.size == 1 and next == meant.last() {
    return Progress { meant, undecided: undecided + [next] }
  }

  was_tremble = undecided.size == 2 and next != next_to_last(meant)
  Progress { meant: if was_tremble { meant } else { meant + undecided }, undecided: [next] }
}

// Nothing but its progress matters to how a walk goes on.
pub proof fn progress_sums_up(walk: [Point], later: [Point]) {
  require walk.size >= 1

  spec now = progress(walk)
  claim without_trembles(walk + later) == with_meant_steps(now.meant, now.undecided + later)

  decreases walk.size

  if walk.size == 1 { return }

  (earlier, next) = (walk[..walk.size - 1], walk[walk.size - 1])
  progress_sums_up(earlier, [next] + later)
  prove earlier + ([next] + later) == walk + later
}

// When a walk stops, a last step out counts, and a last step out and back doesn't.
pub proof fn progress_at_the_end(walk: [Point]) {
  require walk.size >= 1

  spec now = progress(walk)
  claim without_trembles(walk)
    == if now.undecided.size == 1 { now.meant + now.undecided } else { now.meant }

  progress_sums_up(walk, [])
}

pub proof fn trembles_after_a_step(walk: [Point], next: Point) {
  require walk.size >= 1
  claim progress(walk + [next]) == advanced(progress(walk), next)
}

pub proof fn corners_after_a_step(path: [Point], next: Point) {
  spec kept = without_corners(path)
  spec is_corner = kept.size >= 2 and is_l_shaped(kept[kept.size - 2], kept[kept.size - 1], next)
  claim without_corners(path + [next])
    == (if is_corner { kept[..kept.size - 1] } else { kept }) + [next]
}
