// Turns pointer movement into tidy cells on a coarse grid. The caller keeps the picture, and its
// cells may hold values of any type that owns its data and can be copied.
//
// A Stroke (stroke.stet) is one use of the pencil, the line or the ellipse, and a Fill (fill.stet)
// is one use of the fill tool. This file has the types that they share, and both have these calls:
//
//   new, checkered   Begin with one ink or two, when the pointer goes down.
//   add              Follow the pointer to a Sample, and get a Paint for each cell that changed.
//   preview, ink_at  See the cells that are covered so far, and their inks.
//   finish           Get a Change for each covered cell, when the pointer comes up.
//   cancel           Get the paints that erase the preview.

pub module

part fill, stroke

import ./drawing/grid as grids
import ./drawing/keys { Keys }
import ./drawing/overlay as overlays
import ./drawing/point { Point }

// `Grid { width, height }`, with optional mirror_x, mirror_y, wrap_x, wrap_y and margin.
pub type Grid = grids.Grid
pub type Side = grids.Side
pub type Margin = grids.Margin

// `Cell { x, y }`, counted from 0 at the top left.
pub type Cell = grids.Cell

// `Paint { cell, value }` says to show a value in a cell.
pub type Paint<T: Owned + Copy> = overlays.Paint<T>

// `Change { cell, before, after }` is what a finished stroke does to one cell.
pub type Change<T: Owned + Copy> = overlays.Change<T>

// Where the pointer is, in cells from the grid's top left corner. So (0.5, 0.5) is the middle of
// the first cell.
pub data Sample {
  x: F64,
  y: F64,
  shift: Bool = false,  // Evens a line's steps, makes an ellipse a circle, and fills every match.
  alt: Bool = false,    // Draws an ellipse from its center, and spreads a fill through corners.
}

fn Sample.keys(self) -> Keys {
  claim result.shift == @shift and result.alt == @alt

  Keys { shift: @shift, alt: @alt }
}

// A sample wasn't a number, or was further outside the grid than the grid's margin allows.
pub data OutOfReach { x: F64, y: F64, margin: Int }

OutOfReach is Shown {
  fn text(self) -> Text {
    "({@x}, {@y}) isn't within the grid's margin of {@margin} cells"
  }
}

fn Sample.point_in_reach(self, grid: Grid) -> Point fails OutOfReach {
  grids.point_at(grid, @x, @y) else fail OutOfReach { x: @x, y: @y, margin: grid.margin }
}
