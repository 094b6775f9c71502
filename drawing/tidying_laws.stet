// What the rules for tidying mean for a whole stroke.

part of tidying

// A tremble anywhere in a stroke changes nothing that's drawn, unless it's part of a retracing.
pub proof fn tremble_changes_nothing(before: [Point], stray: Point, after: [Point]) {
  require before.size >= 1

  spec here = before[before.size - 1]
  spec behind = next_to_last(without_trembles(before))
  spec has_just_trembled = progress(before).undecided.size == 2

  require not (has_just_trembled and stray == behind)
  require after.size == 0 or after[0] != behind

  claim tidied(before + [stray, here] + after) == tidied(before + after)

  shaky = before + [stray, here]
  trembles_after_a_step(before, stray)
  trembles_after_a_step(before + [stray], here)
  prove before + [stray] + [here] == shaky
  progress_at_the_end(before)
  progress_at_the_end(shaky)
  progress_keeps_up(before)
  if after.size == 0 { return }

  trembles_after_a_step(before, after[0])
  trembles_after_a_step(shaky, after[0])

  // One step later, the two walks have made the same progress, so they go on alike.
  prove progress(shaky + [after[0]]) == progress(before + [after[0]])
  progress_sums_up(before + [after[0]], after[1..])
  progress_sums_up(shaky + [after[0]], after[1..])
  prove before + [after[0]] + after[1..] == before + after
  prove shaky + [after[0]] + after[1..] == shaky + after
}

// A pencil never draws where the pointer hasn't been, and its path runs from end to end of the
// walk.
pub proof fn draws_only_where_it_went(walk: [Point]) {
  require walk.size >= 1
  claim every point in tidied(walk) { walk.has(point) }
  claim tidied(walk).first() == walk.first() and tidied(walk).last() == walk.last()

  progress_keeps_up(walk)
  progress_at_the_end(walk)
  progress_is_from_the_walk(walk)
  corners_leave_a_neighbor(without_trembles(walk))
}

// No part of a stroke is lost. The path passes through or beside each point of the walk, or else
// the pointer only stepped out to that point and back, from one that the path does pass.
pub proof fn loses_no_part_of_the_walk(walk: [Point]) {
  require walk.size >= 1
  claim every i in 0..walk.size {
    passes(tidied(walk), walk[i]) or (is_spur(walk, i) and passes(tidied(walk), walk[i - 1]))
  }

  progress_at_the_end(walk)
  only_spurs_are_left_out(walk)
  corners_leave_a_neighbor(without_trembles(walk))
}

// One move out, of two or more cells, and one move back to the start draw just the line between.
pub proof fn flick_draws_just_its_line(out: [Point], back: [Point], start: Point, far: Point) {
  require lines.is_join(out, start, far), lines.is_join(back, far, start)
  require steps_between(start, far) >= 2

  spec walk = out + back[1..]
  claim every point: Point { tidied(walk).has(point) == out.has(point) }

  turn = out.size - 1
  lines.joins_match(out, back, start, far)
  lines.join_moves_away(out, start, far)

  // Each step leads further from the start, or after the turn, nearer. So there's just the one
  // spur, and no L.
  prove every i in 0..walk.size { steps_between(start, walk[i]) == turn - (turn - i).abs() }
  retracing_is_kept(walk, 1)
  keeps_all_without_an_l(walk)
}

// Nothing is left out of a walk that only ever steps straight back as it's retracing.
proof fn retracing_is_kept(walk: [Point], at: Int) {
  require 1 <= at <= walk.size
  require every i in 0..walk.size {
    if is_spur(walk, i) { 2 <= i < walk.size - 2 and walk[i - 2] == walk[i + 2] }
  }

  claim with_meant_steps(walk[..at], walk[at..]) == walk

  decreases walk.size - at

  if at == walk.size { return }
  if is_spur(walk, at) { retracing_is_kept(walk, at + 2) } else { retracing_is_kept(walk, at + 1) }
}

proof fn keeps_all_without_an_l(path: [Point]) {
  require every i in 2..path.size { not is_l_shaped(path[i - 2], path[i - 1], path[i]) }
  claim without_corners(path) == path

  if path.size > 0 { keeps_all_without_an_l(path[..path.size - 1]) }
}

// Whether a path has a point, or one that shares an edge with it.
spec fn passes(path: [Point], point: Point) -> Bool {
  any other in path { (other.x - point.x).abs() + (other.y - point.y).abs() <= 1 }
}

spec fn is_spur(walk: [Point], at: Int) -> Bool {
  1 <= at < walk.size - 1 and walk[at - 1] == walk[at + 1]
}

proof fn progress_keeps_up(walk: [Point]) {
  require walk.size >= 1

  spec now = progress(walk)
  claim now.meant[0] == walk[0]
  claim if walk.size == 1 {
    now.undecided.size == 0 and now.meant == walk
  } else {
    now.undecided.last() == walk.last()
  }

  claim if now.undecided.size >= 1 { now.undecided[0] != next_to_last(now.meant) }

  if walk.size > 1 { progress_keeps_up(walk[..walk.size - 1]) }
}

proof fn progress_is_from_the_walk(walk: [Point]) {
  claim every point in progress(walk).meant { walk.has(point) }
  claim every point in progress(walk).undecided { walk.has(point) }

  if walk.size > 1 { progress_is_from_the_walk(walk[..walk.size - 1]) }
}

proof fn only_spurs_are_left_out(walk: [Point]) {
  require walk.size >= 1

  spec now = progress(walk)
  spec decided = walk.size - now.undecided.size
  claim decided >= 1 and walk[decided..] == now.undecided and walk[decided - 1] == now.meant.last()
  claim every i in 0..decided {
    now.meant.has(walk[i]) or (is_spur(walk, i) and now.meant.has(walk[i - 1]))
  }

  if walk.size > 1 { only_spurs_are_left_out(walk[..walk.size - 1]) }
}

// A corner is beside the point before it, and by then that one can't be removed.
proof fn corners_leave_a_neighbor(path: [Point]) {
  require path.size >= 1

  spec kept = without_corners(path)
  claim kept.first() == path.first() and kept.last() == path.last()
  claim every point in kept { path.has(point) }
  claim every point in path { point == path.last() or passes(kept[..kept.size - 1], point) }

  if path.size > 1 { corners_leave_a_neighbor(path[..path.size - 1]) }
}
