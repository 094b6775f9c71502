// Why lines keep their claims.

part of lines

// The step that the cell at an index goes to, when a line is cut into equal steps.
spec fn step_at(index: Int, length: Int, steps: Int) -> Int {
  require length >= 1

  (2 * index + 1) * steps / (2 * length)
}

// The index of a step's first cell.
spec fn step_start(step: Int, length: Int, steps: Int) -> Int {
  require steps >= 1

  (2 * step * length + steps - 1) / (2 * steps)
}

proof fn is_before_step(index: Int, step: Int, length: Int, steps: Int) {
  require index >= 0, step >= 0, 1 <= steps <= length
  claim (step_at(index, length, steps) < step) == (index < step_start(step, length, steps))

  quotient_bound((2 * index + 1) * steps, 2 * length, step)
  quotient_bound(2 * step * length + steps - 1, 2 * steps, index + 1)
}

// Whether a step's size is a line's length over its count of steps, rounded one way or the other.
spec fn is_fair_share(size: Int, length: Int, steps: Int) -> Bool {
  require steps >= 1

  size == length / steps or (size == length / steps + 1 and length % steps != 0)
}

proof fn step_is_fair(step: Int, length: Int, steps: Int) {
  require 0 <= step < steps <= length

  spec start = step_start(step, length, steps)
  spec end = step_start(step + 1, length, steps)
  claim 0 <= start <= end <= length
  claim is_fair_share(end - start, length, steps)

  prove length - steps < (end - start) * steps < length + steps
  quotient_bound(2 * (step + 1) * length + steps - 1, 2 * steps, length + 1)
}

proof fn count_run(line: [Point], is_in_run: fn(Point) -> Bool, start: Int, end: Int) {
  require 0 <= start <= end <= line.size
  require every i in 0..line.size { is_in_run(line[i]) == (start <= i < end) }
  claim line.count(is_in_run) == end - start

  prove line[..start].count(is_in_run) == 0
  prove line[start..end].count(is_in_run) == end - start
  prove line[end..].count(is_in_run) == 0
}

spec fn is_steep(from: Point, to: Point) -> Bool { (to.y - from.y).abs() > (to.x - from.x).abs() }

// Whether a point is as far from `from`, in the direction of `to`, as `toward` would put it.
spec fn is_moved(point: Point, from: Point, to: Point, along: Int, across: Int) -> Bool {
  dx = if to.x < from.x { from.x - point.x } else { point.x - from.x }
  dy = if to.y < from.y { from.y - point.y } else { point.y - from.y }
  if is_steep(from, to) { dy == along and dx == across } else { dx == along and dy == across }
}

// Whether a line goes a cell at a time on its longer axis, and by `step_at` on the other.
spec fn is_cut(line: [Point], from: Point, to: Point) -> Bool {
  line.size == cell_count(from, to) and every i in 0..line.size {
    is_moved(line[i], from, to, i, step_at(i, line.size, step_count(from, to)))
  }
}

spec fn is_in_fair_step(line: [Point], from: Point, to: Point, point: Point) -> Bool {
  (row, column) = (row_size(line, point.y), column_size(line, point.x))
  (step, other) = if is_steep(from, to) { (column, row) } else { (row, column) }
  other == 1 and is_fair_share(step, line.size, step_count(from, to))
}

proof fn count_step(line: [Point], from: Point, to: Point, at: Int) {
  require is_cut(line, from, to), 0 <= at < line.size
  claim is_in_fair_step(line, from, to, line[at])

  steps = step_count(from, to)
  step = step_at(at, line.size, steps)
  start = step_start(step, line.size, steps)
  end = step_start(step + 1, line.size, steps)
  prove 0 <= step < steps
  step_is_fair(step, line.size, steps)
  prove every i in 0..line.size {
    (step_at(i, line.size, steps) == step) == (start <= i < end)
  } by {
    is_before_step(i, step, line.size, steps)
    is_before_step(i, step + 1, line.size, steps)
  }

  (x, y) = (line[at].x, line[at].y)
  if is_steep(from, to) {
    count_run(line, point => point.y == y, at, at + 1)
    count_run(line, point => point.x == x, start, end)
  } else {
    count_run(line, point => point.x == x, at, at + 1)
    count_run(line, point => point.y == y, start, end)
  }
}

proof fn cut_is_even(line: [Point], from: Point, to: Point) {
  require is_cut(line, from, to)
  claim steps_differ_by_at_most(line, if allows_equal_steps(from, to) { 0 } else { 1 })

  prove every i in 0..line.size { is_in_fair_step(line, from, to, line[i]) } by {
    count_step(line, from, to, i)
  }
}
