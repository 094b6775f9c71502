import ./pictures { Near, at, picture }

fn sized(width: Int, height: Int) -> List<Point> { outline(at(0, 0), at(width - 1, height - 1)) }

expect picture(sized(1, 1)) == "#"
expect picture(sized(4, 1)) == "####"
expect picture(sized(2, 3)) == "##\n##\n##"
expect picture(sized(3, 3)) == ".#.\n#.#\n.#."
expect picture(sized(4, 4)) == ".##.\n#..#\n#..#\n.##."

expect picture(sized(9, 4)) == "..#####..\n##.....##\n##.....##\n..#####.."

expect picture(sized(13, 9)) == """
  ....#####....
  ..##.....##..
  .#.........#.
  #...........#
  #...........#
  #...........#
  .#.........#.
  ..##.....##..
  ....#####....
  """

// Returns the cells of a box that paint would reach if it were poured outside the outline.
fn flooded(points: Set<Point>, width: Int, height: Int) -> Set<Point> {
  var wet = Set.of([at(-1, -1)]), pending: List<Point> = [at(-1, -1)]
  while pending.pop() is some(p) {
    for next in [at(p.x - 1, p.y), at(p.x + 1, p.y), at(p.x, p.y - 1), at(p.x, p.y + 1)] {
      is_near = -1 <= next.x <= width and -1 <= next.y <= height
      if is_near and not points.has(next) and wet.add(next) { pending.push(next) }
    }
  }

  wet
}

test "an ellipse fills its box, and holds paint" {
  (width, height) = (each(1..=20), each(1..=20))
  points = Set.of(sized(width, height))
  expect Set.of(points.map(p => p.x)) == Set.of(List.filled_by(width, x => x))
  expect Set.of(points.map(p => p.y)) == Set.of(List.filled_by(height, y => y))
  expect not flooded(points, width, height).has(at(width / 2, height / 2))
}

test "turning the box on its side turns the ellipse" {
  for width in 1..=40 {
    for height in width..=40 {
      expect Set.of(sized(width, height).map(p => at(p.y, p.x))) == Set.of(sized(height, width))
    }
  }
}

test "the only doubled cells are at a thin ellipse's tips, where its two sides meet" {
  for width in 1..=40 {
    for height in 1..=width {
      points = Set.of(sized(width, height))
      for p in points {
        has_beside = points.has(at(p.x - 1, p.y)) or points.has(at(p.x + 1, p.y))
        for y in [p.y - 1, p.y + 1] {
          if has_beside and points.has(at(p.x, y)) { expect p.y + y == height - 1 }
        }
      }
    }
  }
}

test "a circle stays within a cell of the true one" {
  size = each(1, 2, 7, 30, 101, 1000)
  radius = F64(size) / 2.0
  for p in sized(size, size) {
    distance = ((F64(p.x) + 0.5 - radius).powi(2) + (F64(p.y) + 0.5 - radius).powi(2)).sqrt()
    expect radius - 1.0 <= distance <= radius
  }
}

test "it doesn't matter which corner is dragged" (x: Near, y: Near, other_x: Near, other_y: Near) {
  points = outline(at(x, y), at(other_x, other_y))
  expect points == outline(at(other_x, other_y), at(x, y))
  expect points == outline(at(x, other_y), at(other_x, y))
}

// The pointer can cross a grid and both of its margins, and Alt doubles that.
test "the largest box doesn't overflow" {
  size = 2 * 3 * (1 << 28)
  expect not is_inside(0, 0, size, size) and is_inside(0, size / 2, size, size)
}
