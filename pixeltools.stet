// Turns pointer movement into tidy cells on a coarse grid.
//
// Make a Stroke when the pointer goes down, add each sample to it, and finish it when the pointer
// comes up. The caller keeps the picture, and its cells may hold values of any type.

pub module

import ./drawing/ellipse
import ./drawing/grid as grids { cells_under, point_at }
import ./drawing/lines
import ./drawing/overlay as overlays { Overlay }
import ./drawing/point { Point }
import ./drawing/trail { Trail }

pub type Margin = grids.Margin

pub type Side = grids.Side

pub type Grid = grids.Grid
pub type Cell = grids.Cell
pub type Paint<T: Owned + Copy> = overlays.Paint<T>
pub type Change<T: Owned + Copy> = overlays.Change<T>

pub type Tool = pencil | line | ellipse

// Where the pointer is, in cells from the grid's top left corner. So (0.5, 0.5) is the middle of
// the first cell.
pub data Sample {
  x: F64,
  y: F64,
  shift: Bool = false,  // Snaps a line to steps of one length, and an ellipse to a circle.
  alt: Bool = false,    // Draws an ellipse from its center, and not from a corner of its box.
}

// A sample wasn't a number, or was further outside the grid than the grid's margin allows.
pub data OutOfReach { x: F64, y: F64, margin: Int }

OutOfReach is Shown {
  fn text(self) -> Text {
    "({@x}, {@y}) isn't within the grid's margin of {@margin} cells"
  }
}

// One use of a tool, from when the pointer goes down until it comes up.
pub type Stroke<T: Owned + Copy> {
  grid: Grid,
  tool: Tool,
  overlay: Overlay<T>,
  start: Point? = none,  // Where the first sample was.
  trail: Trail? = none,  // Where a pencil has been.
}

// Begins a stroke that will put `ink` in cells. It covers nothing until it has a sample.
pub fn Stroke.new(grid: Grid, tool: Tool, take ink: T) -> Stroke<T> {
  Stroke { grid, tool, overlay: Overlay.new(ink) }
}

// Follows the pointer, and returns the cells whose preview has changed: ink for those that are
// newly covered, and the earlier value for those that are taken back.
//
// `value_at` reads the caller's picture. It's only asked about a cell that isn't covered yet, so
// the preview may be painted straight into that picture. A refused sample changes nothing.
pub fn Stroke.add(edit self, sample: Sample, value_at: fn(Cell) -> T) -> List<Paint<T>>
    fails OutOfReach {
  point = point_at(@grid, sample.x, sample.y)
    else fail OutOfReach { x: sample.x, y: sample.y, margin: @grid.margin }

  start = @start else point
  @start = start
  match @tool {
    :pencil => @draw_freehand(point, value_at)
    :line => @draw_shape(line_points(start, point, sample), value_at)
    :ellipse => @draw_shape(ellipse_points(start, point, sample), value_at)
  }
}

fn line_points(start: Point, pointer: Point, keys: Sample) -> List<Point> {
  lines.even_line(start, if keys.shift { lines.snapped_end(start, pointer) } else { pointer })
}

fn ellipse_points(start: Point, pointer: Point, keys: Sample) -> List<Point> {
  corner = if keys.shift { square_corner(start, pointer) } else { pointer }
  opposite = Point { x: 2 * start.x - corner.x, y: 2 * start.y - corner.y }
  ellipse.outline(if keys.alt { opposite } else { start }, corner)
}

// Returns the far corner of the smallest square from `start` that reaches the pointer.
fn square_corner(start: Point, pointer: Point) -> Point {
  side = max((pointer.x - start.x).abs(), (pointer.y - start.y).abs())
  Point {
    x: if pointer.x < start.x { start.x - side } else { start.x + side },
    y: if pointer.y < start.y { start.y - side } else { start.y + side },
  }
}

// Nothing of a shape is settled, since the next sample replaces all of it.
fn Stroke.draw_shape(edit self, points: [Point], value_at: fn(Cell) -> T) -> List<Paint<T>> {
  @overlay.update(Set(), cells_under(@grid, points), value_at)
}

fn Stroke.draw_freehand(edit self, to: Point, value_at: fn(Cell) -> T) -> List<Paint<T>> {
  var trail = @trail.take() else Trail.new(to)
  old_tip = trail.points.size - 1
  trail.extend(to)
  settled = cells_under(@grid, trail.points[old_tip..trail.points.size - 1])
  @trail = trail
  @overlay.update(settled, cells_under(@grid, [to]), value_at)
}

// Returns every cell that the stroke covers so far, each once.
pub fn Stroke.preview(self) -> List<Cell> { @overlay.earlier.keys() }

// Ends the stroke, and returns one change for each cell of its preview.
pub fn Stroke.finish(take self) -> List<Change<T>> { @overlay.changes() }

// Abandons the stroke, and returns the paints that erase its preview.
pub fn Stroke.cancel(take self) -> List<Paint<T>> {
  @overlay.earlier.map((cell, value) => Paint { cell, value })
}
