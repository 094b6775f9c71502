// Turns pointer movement into tidy cells on a coarse grid.
//
// Make a Stroke or a Fill when the pointer goes down, add each sample to it, and finish it when the
// pointer comes up. The caller keeps the picture, and its cells may hold values of any type that
// owns its data and can be copied.

pub module

part drawing/fill

import ./drawing/area { Spread, area_of, is_area, is_too_large, is_within, spread_of }
import ./drawing/ellipse
import ./drawing/grid as grids {
  cell_under, holds, is_in_reach, is_on, is_or_mirrors, lands_on, point_at, points_of,
}
import ./drawing/keys { Keys }
import ./drawing/lines
import ./drawing/overlay as overlays {
  Overlay, erases, finishes, is_ink_at, is_preview, moves_on, remembers, shows,
}
import ./drawing/point { Point, is_in_box }
import ./drawing/tidying { tidied }
import ./drawing/trail { Trail, walks_on }

// `Grid { width, height }`, with optional mirror_x, mirror_y, wrap_x, wrap_y and margin.
pub type Grid = grids.Grid
pub type Side = grids.Side
pub type Margin = grids.Margin

// `Cell { x, y }`, counted from 0 at the top left.
pub type Cell = grids.Cell

// `Paint { cell, value }` says to show a value in a cell.
pub type Paint<T: Owned + Copy> = overlays.Paint<T>

// `Change { cell, before, after }` is what a finished stroke does to one cell.
pub type Change<T: Owned + Copy> = overlays.Change<T>

pub type Tool = pencil | line | ellipse

// Where the pointer is, in cells from the grid's top left corner. So (0.5, 0.5) is the middle of
// the first cell.
pub data Sample {
  x: F64,
  y: F64,
  shift: Bool = false,  // Evens a line's steps, makes an ellipse a circle, and fills every match.
  alt: Bool = false,    // Draws an ellipse from its center, and spreads a fill through corners.
}

fn Sample.keys(self) -> Keys {
  claim result.shift == @shift and result.alt == @alt

  Keys { shift: @shift, alt: @alt }
}

// A sample wasn't a number, or was further outside the grid than the grid's margin allows.
pub data OutOfReach { x: F64, y: F64, margin: Int }

OutOfReach is Shown {
  fn text(self) -> Text {
    "({@x}, {@y}) isn't within the grid's margin of {@margin} cells"
  }
}

fn Sample.point_in_reach(self, grid: Grid) -> Point fails OutOfReach {
  point_at(grid, @x, @y) else fail OutOfReach { x: @x, y: @y, margin: grid.margin }
}

// One use of a tool, from when the pointer goes down until it comes up.
pub type Stroke<T: Owned + Copy> {
  tool: Tool,
  overlay: Overlay<T>,
  start: Point? = none,                            // Where the first sample was.
  trail: Trail? = none,                            // Where a pencil has got to.
  settling: List<Point> = [],                      // Room for the points that one move settles.
  shape: ProofOnly<List<Point>> = proof_only([]),  // The latest line or ellipse.
}
  // A plain claim on a generic type would have to be proved again by each importer, for its own
  // cell type, and could stop its release. So it's the overlay's Cover that claims to be on the
  // grid and symmetric, which holds whatever code makes or changes a stroke.
  claim every pub method {
    if (old self).is_valid() { @is_valid() }
  }

// Whether a stroke covers just the cells where its pencil's trail, or its latest shape, lands.
// Every stroke does, since it starts that way and its methods keep it so.
spec fn Stroke.is_valid(self) -> Bool {
  if @tool is not :pencil { return shows(@overlay, [], @shape) }
  trail = @trail else return shows(@overlay, [], [])
  shows(@overlay, trail.settled(), trail.draft())
}

// Begins a stroke that will put `ink` in cells. It covers nothing until it has a sample.
pub fn Stroke.new(grid: Grid, tool: Tool, take ink: T) -> Stroke<T> {
  claim result.overlay.cover.cells.is_empty()
  claim every cell: Cell { identical(result.ink_at(cell), old ink) }
  claim result.overlay.grid() == grid and result.tool == tool
  claim result.start is none and result.trail is none
  claim result.is_valid()

  Stroke.checkered(grid, tool, ink, ink)
}

// Begins a stroke that will put two inks in cells, as a checkerboard. See `ink_at`.
//
// The second ink isn't an optional argument of `new`, since for cells that are optional
// themselves, an ink of `none` would be taken for no second ink.
pub fn Stroke.checkered(grid: Grid, tool: Tool, take ink: T, take second_ink: T) -> Stroke<T> {
  claim result.overlay.cover.cells.is_empty()
  claim identical(result.overlay.inks, (old ink, old second_ink))
  claim result.overlay.grid() == grid and result.tool == tool
  claim result.start is none and result.trail is none
  claim result.is_valid()

  Stroke { tool, overlay: Overlay.new(grid, (ink, second_ink)) }
}

// Follows the pointer, and returns the cells whose preview has changed: ink for those that are
// newly covered, and the earlier value for those that are taken back.
//
// `value_at` reads the caller's picture. It's only asked about a cell that isn't covered yet, so
// the preview may be painted straight into that picture. A refused sample changes nothing.
pub fn Stroke.add(edit self, sample: Sample, value_at: fn(Cell) -> T) -> List<Paint<T>>
    fails OutOfReach {
  claim (fails OutOfReach) == not is_in_reach(@overlay.grid(), sample.x, sample.y)
  claim if fails { identical(self, old self) }
  claim if succeeds { moves_on(old @overlay, @overlay, result) }
  claim remembers(old @overlay, @overlay, value_at)
  claim @tool == old @tool

  // A pencil keeps up with the pointer.
  claim if succeeds and @tool is :pencil {
    @trail is some(trail) and holds(trail.pointer(), sample.x, sample.y)
  }

  spec pointer = point_at((old @overlay).grid(), sample.x, sample.y)
  claim if succeeds {
    pointer is some(latest) and holds(latest, sample.x, sample.y)
  }

  // A pencil walks straight from the sample before to this one.
  claim if @tool is :pencil and pointer is some(latest) { follows(old @trail, @trail, latest) }

  // A shape goes from the first sample to this one, as this one's keys say.
  claim if succeeds { @start == ((old @start) else pointer) }
  claim if @tool is :line and @start is some(first) and pointer is some(latest) {
    is_dragged_line(@shape, first, latest, sample)
  }

  claim if @tool is :ellipse and @start is some(first) and pointer is some(latest) {
    is_dragged_ellipse(@shape, first, latest, sample)
  }

  point = sample.point_in_reach(@overlay.grid())
  start = @start else point
  @start = start
  match @tool {
    :pencil => @draw_freehand(point, value_at)
    :line => @draw_shape(line_points(start, point, sample), value_at)
    :ellipse => @draw_shape(ellipse_points(start, point, sample), value_at)
  }
}

fn line_points(start: Point, pointer: Point, keys: Sample) -> List<Point> {
  claim is_dragged_line(result, start, pointer, keys)

  lines.even_line(start, if keys.shift { lines.snapped_end(start, pointer) } else { pointer })
}

fn ellipse_points(start: Point, pointer: Point, keys: Sample) -> List<Point> {
  claim is_dragged_ellipse(result, start, pointer, keys)

  corner = if keys.shift { square_corner(start, pointer) } else { pointer }
  opposite = Point { x: 2 * start.x - corner.x, y: 2 * start.y - corner.y }
  ellipse.outline(if keys.alt { opposite } else { start }, corner)
}

// Returns the far corner of the smallest square from `start` that reaches the pointer.
fn square_corner(start: Point, pointer: Point) -> Point {
  side = max((pointer.x - start.x).abs(), (pointer.y - start.y).abs())
  Point {
    x: if pointer.x < start.x { start.x - side } else { start.x + side },
    y: if pointer.y < start.y { start.y - side } else { start.y + side },
  }
}

// Nothing of a shape is settled, since the next sample replaces all of it.
fn Stroke.draw_shape(edit self, points: [Point], value_at: fn(Cell) -> T) -> List<Paint<T>> {
  claim if @tool is not :pencil and (old self).is_valid() { @is_valid() }
  claim @shape == points
  claim moves_on(old @overlay, @overlay, result)
  claim remembers(old @overlay, @overlay, value_at)

  @shape = proof_only(points)
  @overlay.update([], points, value_at)
}

fn Stroke.draw_freehand(edit self, to: Point, value_at: fn(Cell) -> T) -> List<Paint<T>> {
  claim if @tool is :pencil and (old self).is_valid() { @is_valid() }
  claim @trail?.pointer() == to and follows(old @trail, @trail, to)
  claim moves_on(old @overlay, @overlay, result)
  claim remembers(old @overlay, @overlay, value_at)

  var trail = @trail.take() else Trail.new(to)
  @settling.clear()
  trail.extend(to, edit @settling)
  paints = @overlay.update(@settling, trail.draft(), value_at)
  @trail = trail
  paints
}

// Returns every cell that the stroke covers so far, each once.
pub fn Stroke.preview(self) -> List<Cell> {
  claim is_preview(result, @overlay)

  // A pencil shows the pointer's whole walk, with only its trembles and corners left out.
  claim if @is_valid() and @tool is :pencil and @trail is some(trail) {
    every cell: Cell {
      result.has(cell) == any point in tidied(trail.walk) { lands_on(@overlay.grid(), point, cell) }
    }
  }

  // Any other tool shows its latest shape.
  claim if @is_valid() and @tool is not :pencil {
    every cell: Cell {
      result.has(cell) == any point in @shape { lands_on(@overlay.grid(), point, cell) }
    }
  }

  proof {
    if @trail is some(trail) { trail.is_tidied() }
  }

  @overlay.preview()
}

// Returns the ink that a cell of the grid has while it's covered: the first if its x + y is even,
// and the second if that's odd. A cell past a mirror's axis has its image's ink.
pub fn Stroke.ink_at(self, cell: Cell) -> T {
  claim is_ink_at(result, @overlay, cell)

  @overlay.ink_at(cell)
}

// Ends the stroke, and returns one change for each cell of its preview.
pub fn Stroke.finish(take self) -> List<Change<T>> {
  claim finishes(result, (old self).preview(), old @overlay)

  @overlay.changes()
}

// Abandons the stroke, and returns the paints that erase its preview.
pub fn Stroke.cancel(take self) -> List<Paint<T>> {
  claim erases(result, old @overlay)

  @overlay.erasure()
}

// Whether a pencil's walk has begun at a point, or gone on to it in a straight line.
spec fn follows(before: Trail?, after: Trail?, to: Point) -> Bool {
  trail = after else return false
  if before is some(earlier) { walks_on(earlier.walk, trail.walk, to) } else { trail.walk == [to] }
}

// A line ends under the pointer, or with Shift, at the nearest point that makes its steps equal.
spec fn is_dragged_line(line: [Point], start: Point, pointer: Point, keys: Sample) -> Bool {
  end = line.last() else return false
  lines.is_even_line(line, start, end)
    and if keys.shift { lines.is_nearest_snap(end, start, pointer) } else { end == pointer }
}

// An ellipse's box goes from the start to the pointer. Shift grows it to the smallest square that
// still holds the pointer, and Alt extends it as far again on the other side of the start.
spec fn is_dragged_ellipse(points: [Point], start: Point, pointer: Point, keys: Sample) -> Bool {
  any near: Point, far: Point {
    ellipse.is_ellipse(points, near, far)
      and (if keys.shift { is_smallest_square(start, far, pointer) } else { far == pointer })
      and if keys.alt { is_halfway(start, near, far) } else { near == start }
  }
}

spec fn is_smallest_square(start: Point, far: Point, pointer: Point) -> Bool {
  (far.x - start.x).abs() == (far.y - start.y).abs()
    and is_in_box(pointer, start, far)
    and (pointer.x == far.x or pointer.y == far.y)
}

spec fn is_halfway(middle: Point, a: Point, b: Point) -> Bool {
  a.x + b.x == 2 * middle.x and a.y + b.y == 2 * middle.y
}
