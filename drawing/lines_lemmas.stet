// Why lines keep their claims.

part of lines

// The step that the cell at an index goes to, when a line is cut into equal steps.
spec fn step_at(index: Int, length: Int, steps: Int) -> Int {
  require length >= 1

  (2 * index + 1) * steps / (2 * length)
}

// The index of a step's first cell.
spec fn step_start(step: Int, length: Int, steps: Int) -> Int {
  require steps >= 1

  (2 * step * length + steps - 1) / (2 * steps)
}

proof fn is_before_step(index: Int, step: Int, length: Int, steps: Int) {
  require index >= 0, step >= 0, 1 <= steps <= length
  claim (step_at(index, length, steps) < step) == (index < step_start(step, length, steps))
}

// Whether a step's size is a line's length over its count of steps, rounded one way or the other.
spec fn is_fair_share(size: Int, length: Int, steps: Int) -> Bool {
  require steps >= 1

  size == length / steps or (size == length / steps + 1 and length % steps != 0)
}

proof fn step_is_fair(step: Int, length: Int, steps: Int) {
  require 0 <= step < steps <= length

  spec start = step_start(step, length, steps)
  spec end = step_start(step + 1, length, steps)
  claim 0 <= start <= end <= length
  claim is_fair_share(end - start, length, steps)
}

proof fn count_run(line: [Point], is_in_run: fn(Point) -> Bool, start: Int, end: Int) {
  require 0 <= start <= end <= line.size
  require every i in 0..line.size { is_in_run(line[i]) == (start <= i < end) }
  claim line.count(is_in_run) == end - start
}

spec fn is_steep(from: Point, to: Point) -> Bool { (to.y - from.y).abs() > (to.x - from.x).abs() }

// Whether a point is as far from `from`, in the direction of `to`, as `toward` would put it.
spec fn is_moved(point: Point, from: Point, to: Point, along: Int, across: Int) -> Bool {
  dx = if to.x < from.x { from.x - point.x } else { point.x - from.x }
  dy = if to.y < from.y { from.y - point.y } else { point.y - from.y }
  if is_steep(from, to) { dy == along and dx == across } else { dx == along and dy == across }
}

// Whether a line goes a cell at a time on its longer axis, and by `step_at` on the other.
spec fn is_cut(line: [Point], from: Point, to: Point) -> Bool {
  line.size == cell_count(from, to) and every i in 0..line.size {
    is_moved(line[i], from, to, i, step_at(i, line.size, step_count(from, to)))
  }
}

spec fn is_in_fair_step(line: [Point], from: Point, to: Point, point: Point) -> Bool {
  (row, column) = (row_size(line, point.y), column_size(line, point.x))
  (step, other) = if is_steep(from, to) { (column, row) } else { (row, column) }
  other == 1 and is_fair_share(step, line.size, step_count(from, to))
}

proof fn count_step(line: [Point], from: Point, to: Point, at: Int) {
  require is_cut(line, from, to), 0 <= at < line.size
  claim is_in_fair_step(line, from, to, line[at])

  steps = step_count(from, to)
  step = step_at(at, line.size, steps)
  start = step_start(step, line.size, steps)
  end = step_start(step + 1, line.size, steps)
  step_is_fair(step, line.size, steps)
  prove every i in 0..line.size {
    (step_at(i, line.size, steps) == step) == (start <= i < end)
  } by {
    // A cell is in a step if it isn't before that one, but is before the next.
    is_before_step(i, step, line.size, steps)
    is_before_step(i, step + 1, line.size, steps)  // This is the next.
  }

  (x, y) = (line[at].x, line[at].y)
  if is_steep(from, to) {
    count_run(line, point => point.x == x, start, end)
  } else {
    count_run(line, point => point.y == y, start, end)
  }
}

proof fn cut_is_even(line: [Point], from: Point, to: Point) {
  require is_cut(line, from, to)
  claim steps_differ_by_at_most(line, if allows_equal_steps(from, to) { 0 } else { 1 })

  prove every i in 0..line.size { is_in_fair_step(line, from, to, line[i]) } by {
    count_step(line, from, to, i)
  }
}

proof fn drift_of_move(point: Point, from: Point, to: Point, along: Int, across: Int) {
  require is_moved(point, from, to, along, across)
  claim drift(point, from, to)
    == (along * (step_count(from, to) - 1) - across * (cell_count(from, to) - 1)).abs()
}

proof fn cut_drifts_little(index: Int, length: Int, steps: Int) {
  require 0 <= index < length, 1 <= steps <= length
  claim (index * (steps - 1) - step_at(index, length, steps) * (length - 1)).abs() <= length - 1

  step = step_at(index, length, steps)
  rest = (2 * index + 1) * steps - 2 * length * step
  mul_monotonic(rest, 2 * length, length - 1)
}

proof fn cut_is_straight(line: [Point], from: Point, to: Point) {
  require is_cut(line, from, to)
  claim connects(line, from, to) and is_straight(line, from, to, 2)

  steps = step_count(from, to)
  prove step_at(0, line.size, steps) == 0 and step_at(line.size - 1, line.size, steps) == steps - 1
  prove every i in 0..line.size { 0 <= step_at(i, line.size, steps) < steps }
  prove every i in 1..line.size {
    0 <= step_at(i, line.size, steps) - step_at(i - 1, line.size, steps) <= 1
  }

  prove every i in 0..line.size { drift(line[i], from, to) <= line.size - 1 } by {
    drift_of_move(line[i], from, to, i, step_at(i, line.size, step_count(from, to)))
    cut_drifts_little(i, line.size, step_count(from, to))
  }
}

// On the longer axis a join moves one cell at a time, and on the other it doesn't overshoot.
proof fn partway_is_between(index: Int, start: Int, end: Int, done: Int, total: Int) {
  require 0 <= done <= total, (end - start).abs() <= total
  require holds_partway(index, start, end, done, total)
  claim min(start, end) <= index <= max(start, end)
  claim if done == 0 { index == start }
  claim if done == total { index == end }
  claim if end - start == total { index == start + done }
  claim if start - end == total { index == start - done }
}

proof fn partway_moves_little(index: Int, next: Int, start: Int, end: Int, done: Int, total: Int) {
  require (end - start).abs() <= total
  require holds_partway(index, start, end, done, total)
  require holds_partway(next, start, end, done + 1, total)
  claim -1 <= next - index <= 1
}

proof fn partway_is_the_same_back(index: Int, back: Int, a: Int, b: Int, done: Int, total: Int) {
  require holds_partway(index, a, b, done, total), holds_partway(back, b, a, total - done, total)
  claim back == index
}

proof fn sampled_is_straight(line: [Point], from: Point, to: Point) {
  require from != to, line.size == cell_count(from, to), is_sampled(line, from, to)
  claim is_join(line, from, to)

  total = line.size - 1
  prove every i in 0..line.size {
    is_in_box(line[i], from, to)
      and 2 * drift(line[i], from, to) <= total
      and max((line[i].x - from.x).abs(), (line[i].y - from.y).abs()) == i
      and (i > 0 or line[i] == from)
      and (i < total or line[i] == to)
  } by {
    partway_is_between(line[i].x, from.x, to.x, i, total)
    partway_is_between(line[i].y, from.y, to.y, i, total)
  }

  prove every i in 1..line.size { touches(line[i - 1], line[i]) } by {
    partway_moves_little(line[i - 1].x, line[i].x, from.x, to.x, i - 1, total)
    partway_moves_little(line[i - 1].y, line[i].y, from.y, to.y, i - 1, total)
  }
}

pub proof fn join_moves_away(line: [Point], from: Point, to: Point) {
  require is_join(line, from, to), from != to
  claim every i in 0..line.size { steps_between(from, line[i]) == i } by {
    partway_is_between(line[i].x, from.x, to.x, i, line.size - 1)
    partway_is_between(line[i].y, from.y, to.y, i, line.size - 1)
  }
}

pub proof fn joins_match(out: [Point], back: [Point], a: Point, b: Point) {
  require is_join(out, a, b), is_join(back, b, a)
  claim back == out.reversed()

  if a == b { return }
  total = out.size - 1
  prove every i in 0..out.size { back[total - i] == out[i] } by {
    partway_is_the_same_back(out[i].x, back[total - i].x, a.x, b.x, i, total)
    partway_is_the_same_back(out[i].y, back[total - i].y, a.y, b.y, i, total)
  }
}

spec fn snapped_length(length: Int, steps: Int) -> Int {
  require steps >= 1

  (length + (steps - 1) / 2) / steps * steps
}

spec fn exact_miss(length: Int, wanted_steps: Int, steps: Int) -> Int {
  require steps >= 1

  square(snapped_length(length, steps) - length) + square(steps - wanted_steps)
}

proof fn square_grows(a: Int, b: Int) {
  require a.abs() <= b.abs()
  claim 0 <= square(a) <= square(b)
}

proof fn squares_match(a: Int, b: Int) {
  require a == b or a == -b
  claim square(a) == square(b)
}

proof fn snapped_length_is_a_multiple(length: Int, steps: Int) {
  require 1 <= steps <= length
  claim snapped_length(length, steps) >= steps and snapped_length(length, steps) % steps == 0
}

proof fn snapped_length_is_nearest(length: Int, steps: Int, other: Int) {
  require steps >= 1, length >= 1, other >= 0, other % steps == 0
  claim square(snapped_length(length, steps) - length) <= square(other - length)

  snapped = snapped_length(length, steps)
  square_grows(snapped - length, other - length)
}

// Pairing the longer sides with each other is never worse than pairing each with a shorter one.
proof fn sorted_pairs_are_nearer(a: Int, b: Int, c: Int, d: Int) {
  claim square(max(a, b) - max(c, d)) + square(min(a, b) - min(c, d))
    <= square(a - c) + square(b - d)
}

// An end in another direction is no nearer than its reflection in the pointer's own direction.
proof fn reflection_is_nearer(other: Point, from: Point, to: Point) {
  claim square(cell_count(from, other) - cell_count(from, to))
      + square(step_count(from, other) - step_count(from, to))
    <= square_distance(other, to)

  (other_x, other_y) = ((other.x - from.x).abs(), (other.y - from.y).abs())
  (to_x, to_y) = ((to.x - from.x).abs(), (to.y - from.y).abs())
  square_grows(other_x - to_x, other.x - to.x)
  square_grows(other_y - to_y, other.y - to.y)
  sorted_pairs_are_nearer(other_x, other_y, to_x, to_y)
}

// An end with more steps than the pointer has cells is no nearer than the plain diagonal.
proof fn some_count_is_as_near(other: Point, from: Point, to: Point) {
  require allows_equal_steps(from, other)

  spec length = cell_count(from, to)
  spec wanted = step_count(from, to)
  claim exact_miss(length, wanted, min(step_count(from, other), length))
    <= square_distance(other, to)

  reflection_is_nearer(other, from, to)
  if step_count(from, other) <= length {
    snapped_length_is_nearest(length, step_count(from, other), cell_count(from, other))
  } else {
    index_splits(1, (length - 1) / 2, length)
    square_grows(0, cell_count(from, other) - length)
    square_grows(length - wanted, step_count(from, other) - wanted)
  }
}

proof fn snap_is_nearest(end: Point, from: Point, to: Point, best: Int) {
  spec length = cell_count(from, to)
  spec wanted = step_count(from, to)

  require 1 <= best <= length
  require every tried in 1..length + 1 {
    exact_miss(length, wanted, best) <= exact_miss(length, wanted, tried)
  }

  require is_moved(end, from, to, snapped_length(length, best) - 1, best - 1)

  claim is_nearest_snap(end, from, to)

  snapped_length_is_a_multiple(length, best)
  prove square_distance(end, to) == exact_miss(length, wanted, best) by {
    (along, across) = (snapped_length(length, best) - length, best - wanted)

    // The end has moved along each axis by one of those, in one direction or the other.
    if is_steep(from, to) {
      squares_match(end.y - to.y, along)
      squares_match(end.x - to.x, across)
    } else {
      squares_match(end.x - to.x, along)
      squares_match(end.y - to.y, across)
    }
  }

  prove every other: Point {
    if allows_equal_steps(from, other) { square_distance(end, to) <= square_distance(other, to) }
  } by {
    some_count_is_as_near(other, from, to)
  }
}
