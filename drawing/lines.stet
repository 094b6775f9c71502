// Straight lines between points.

part lines_lemmas

import ./point { Point, has_no_gaps, is_in_box, steps_between, touches }

// Returns the points that are nearest to the true line, with both of its ends. Its first and last
// steps are about half as long as the others, so that two joins in a row meet in a whole step.
pub fn join(from: Point, to: Point) -> List<Point> {
  claim is_join(result, from, to)

  if from == to { return [from] }
  (along, _) = extents(from, to)
  line = List.filled_by(along + 1, i => Point {
    x: partway(from.x, to.x, i, along),
    y: partway(from.y, to.y, i, along),
  })

  proof sampled_is_straight(line, from, to)
  line
}

// Rounds a position that's some of the way from `start` to `end`. A tie goes to the larger one, as
// a sample on a cell's edge does, so the direction makes no difference.
fn partway(start: Int, end: Int, done: Int, total: Int) -> Int {
  require total >= 1
  claim holds_partway(result, start, end, done, total)

  start + (2 * done * (end - start) + total).floor_div(2 * total)
}

// A pointer that goes straight back passes through the cells that it came by, so it's retracing.
pub proof fn join_is_the_same_both_ways(a: Point, b: Point) {
  claim join(b, a) == join(a, b).reversed()

  joins_match(join(a, b), join(b, a), a, b)
}

// Returns a line whose steps, including its first and last, differ in length by at most one cell.
pub fn even_line(from: Point, to: Point) -> List<Point> {
  claim is_even_line(result, from, to)

  (along, across) = extents(from, to)
  length = along + 1
  steps = across + 1

  // The line is cut into equal steps, and each cell goes to the one that its middle is in.
  line = List.filled_by(length, i => toward(from, to, i, (2 * i + 1) * steps / (2 * length)))
  proof cut_is_straight(line, from, to)
  proof cut_is_even(line, from, to)
  line
}

// Returns the point nearest to `to` at which an even line's steps all have the same length.
pub fn snapped_end(from: Point, to: Point) -> Point {
  claim is_nearest_snap(result, from, to)

  (along, across) = extents(from, to)
  length = along + 1

  // The pointer's own count of steps wins a tie, or the line would flicker as it's dragged along.
  var best = across + 1
  for steps in 1..length + 1 {
    invariant 1 <= best <= length
    invariant every tried in 1..steps {
      exact_miss(length, across + 1, best) <= exact_miss(length, across + 1, tried)
    }

    if miss(length, across + 1, steps) < miss(length, across + 1, best) { best = steps }
  }

  end = toward(from, to, nearest_multiple(length, best) - 1, best - 1)
  proof snap_is_nearest(end, from, to, best)
  end
}

// The square of the distance by which a line's end moves, if it's snapped to a count of steps.
fn miss(length: Int, wanted_steps: Int, steps: Int) -> Int {
  proved require steps >= 1
  claim result == exact_miss(length, wanted_steps, steps)

  (nearest_multiple(length, steps) - length).pow(2) + (steps - wanted_steps).pow(2)
}

// A tie goes to the smaller multiple, so that a line doesn't run ahead of the pointer.
fn nearest_multiple(n: Int, of: Int) -> Int { (n + (of - 1) / 2) / of * of }

// Returns the distances between two points on the line's longer axis, and on its shorter one.
fn extents(from: Point, to: Point) -> (Int, Int) {
  dx = (to.x - from.x).abs()
  dy = (to.y - from.y).abs()
  (max(dx, dy), min(dx, dy))
}

// Moves in the direction of `to`, by `along` on the line's longer axis and `across` on the other.
fn toward(from: Point, to: Point, along: Int, across: Int) -> Point {
  is_steep = (to.y - from.y).abs() > (to.x - from.x).abs()
  (dx, dy) = if is_steep { (across, along) } else { (along, across) }
  Point {
    x: if to.x < from.x { from.x - dx } else { from.x + dx },
    y: if to.y < from.y { from.y - dy } else { from.y + dy },
  }
}

pub spec fn is_join(line: [Point], from: Point, to: Point) -> Bool {
  connects(line, from, to)
    and is_straight(line, from, to, half_cells: 1)
    and (from == to or is_sampled(line, from, to))
}

// Whether a line has the points that a pointer is in, at even intervals along the true line.
spec fn is_sampled(line: [Point], from: Point, to: Point) -> Bool {
  every i in 0..line.size {
    holds_partway(line[i].x, from.x, to.x, i, line.size - 1)
      and holds_partway(line[i].y, from.y, to.y, i, line.size - 1)
  }
}

// This is index - 1/2 <= start + (end - start) * done / total < index + 1/2, without its fractions.
spec fn holds_partway(index: Int, start: Int, end: Int, done: Int, total: Int) -> Bool {
  -total <= 2 * ((end - start) * done - (index - start) * total) < total
}

pub spec fn is_even_line(line: [Point], from: Point, to: Point) -> Bool {
  connects(line, from, to)
    and is_straight(line, from, to, half_cells: 2)
    and steps_differ_by_at_most(line, if allows_equal_steps(from, to) { 0 } else { 1 })
}

// Whether a line runs from one point to another with no gaps, no spare points and no overshoot.
spec fn connects(line: [Point], from: Point, to: Point) -> Bool {
  line.first() == from
    and line.last() == to
    and has_no_gaps(line)
    and line.size == cell_count(from, to)
    and every point in line { is_in_box(point, from, to) }
}

// Whether a line stays within some half cells of the true one.
spec fn is_straight(line: [Point], from: Point, to: Point, half_cells: Int) -> Bool {
  every point in line {
    2 * drift(point, from, to) <= half_cells * (cell_count(from, to) - 1)
  }
}

// How far a point is from the true line on the shorter axis, times the distance on the longer one.
spec fn drift(point: Point, from: Point, to: Point) -> Int {
  ((point.x - from.x) * (to.y - from.y) - (point.y - from.y) * (to.x - from.x)).abs()
}

// A line's steps are its rows if it's shallow, and its columns if it's steep. The others hold one
// point each.
spec fn steps_differ_by_at_most(line: [Point], limit: Int) -> Bool {
  every a in line {
    every b in line {
      row_size(line, a.y) - row_size(line, b.y) <= limit
        and column_size(line, a.x) - column_size(line, b.x) <= limit
    }
  }
}

spec fn row_size(line: [Point], y: Int) -> Int { line.count(point => point.y == y) }

spec fn column_size(line: [Point], x: Int) -> Int { line.count(point => point.x == x) }

// Whether the cells of a line between two points can be shared equally among its steps.
pub spec fn allows_equal_steps(from: Point, to: Point) -> Bool {
  cell_count(from, to) % step_count(from, to) == 0
}

// Whether a line to `end` has equal steps, and no other such end is nearer to the pointer.
pub spec fn is_nearest_snap(end: Point, from: Point, pointer: Point) -> Bool {
  allows_equal_steps(from, end) and every other: Point {
    if allows_equal_steps(from, other) {
      square_distance(end, pointer) <= square_distance(other, pointer)
    }
  }
}

spec fn square_distance(a: Point, b: Point) -> Int { square(a.x - b.x) + square(a.y - b.y) }

spec fn square(n: Int) -> Int { n * n }

spec fn cell_count(from: Point, to: Point) -> Int {
  max((to.x - from.x).abs(), (to.y - from.y).abs()) + 1
}

spec fn step_count(from: Point, to: Point) -> Int {
  min((to.x - from.x).abs(), (to.y - from.y).abs()) + 1
}
