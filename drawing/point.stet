// A square of the endless plane that the pointer moves on. Shapes are worked out there, and only
// then clipped, wrapped and mirrored onto the grid.
pub data Point { x: Int, y: Int }

// Whether two different points share an edge or a corner.
pub spec fn touches(a: Point, b: Point) -> Bool {
  a != b and -1 <= a.x - b.x <= 1 and -1 <= a.y - b.y <= 1
}

// How many steps, straight or diagonal, it takes to get from one point to another.
pub spec fn steps_between(a: Point, b: Point) -> Int { max((a.x - b.x).abs(), (a.y - b.y).abs()) }

pub spec fn has_no_gaps(path: [Point]) -> Bool {
  every i in 1..path.size { touches(path[i - 1], path[i]) }
}

// Whether a point is in the box that has two others at opposite corners.
pub spec fn is_in_box(point: Point, a: Point, b: Point) -> Bool {
  min(a.x, b.x) <= point.x <= max(a.x, b.x) and min(a.y, b.y) <= point.y <= max(a.y, b.y)
}
