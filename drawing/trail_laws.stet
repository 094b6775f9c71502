// Rules about several steps of a trail. Each is proved to return true, and nothing calls them.

part of trail

// A step out and straight back leaves the path as it was. Unless the pointer then goes backward,
// one more step leaves the whole trail as a steady hand would, so nothing later differs either.
pub fn tremble_leaves_no_trace(trail: Trail, stray: Point, next: Point) -> Bool {
  spec is_retracing = trail.latest is :tremble(_) and stray == trail.behind()

  proved require touches(trail.pointer(), stray) and touches(trail.pointer(), next)
  proved require not is_retracing
  claim result

  var steady = copy trail, shaky = copy trail
  var steady_settled = List<Point>(), shaky_settled = List<Point>()
  shaky.step(stray, edit shaky_settled)
  shaky.step(trail.pointer(), edit shaky_settled)
  if shaky_settled + shaky.draft() != steady.draft() { return false }
  if next == trail.behind() { return true }

  steady.step(next, edit steady_settled)
  shaky.step(next, edit shaky_settled)
  shaky_settled == steady_settled
    and shaky.tip.last_settled == steady.tip.last_settled
    and shaky.tip.point == steady.tip.point
    and shaky.came_from == steady.came_from
    and shaky.latest == steady.latest
}

// Two steps out and two back settle the far point, so it stays whatever the pointer does next.
pub fn retracing_keeps_the_far_point(trail: Trail, near: Point, far: Point) -> Bool {
  proved require touches(trail.pointer(), near) and touches(near, far)
  proved require near != trail.behind() and far != trail.pointer()
  claim result

  var retraced = copy trail, settled = List<Point>()
  retraced.step(near, edit settled)
  retraced.step(far, edit settled)
  retraced.step(near, edit settled)
  retraced.step(trail.pointer(), edit settled)
  settled.last() == far
}

// Where the pointer came from, with trembles left out.
fn Trail.behind(self) -> Point? {
  if @latest is :step(_) { @tip.point } else { @came_from }
}
