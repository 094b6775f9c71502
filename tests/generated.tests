// The grids and moves that tests generate, and what the models share. No model may use the
// package's own code.

import pixeltools { Cell, Grid, Sample }
import ./samples { over }

// Grids are small, so that strokes often cross themselves, their images and the edges.
pub type Small = Int where 1 <= it <= 7
pub type Position = Int where -8 <= it <= 14

pub data Setup { width: Small, height: Small, mirrors: (Bool, Bool), wraps: (Bool, Bool) }
pub data Move { x: Position, y: Position, shift: Bool, alt: Bool }

pub fn Setup.grid(self) -> Grid {
  Grid {
    width: @width,
    height: @height,
    mirror_x: @mirrors.0,
    mirror_y: @mirrors.1,
    wrap_x: @wraps.0,
    wrap_y: @wraps.1,
  }
}

pub fn Move.sample(self) -> Sample { over(@x, @y, @shift, @alt) }

pub fn all_cells(grid: Grid) -> List<Cell> {
  List.filled_by(grid.width * grid.height, i => Cell { x: i % grid.width, y: i / grid.width })
}

// Whether a position reaches an index along one axis, directly or in the mirror.
pub fn reaches(position: Int, index: Int, size: Int, wraps: Bool, mirrors: Bool) -> Bool {
  [index, if mirrors { size - 1 - index } else { index }].any(target => if wraps {
    (position - target) % size == 0
  } else {
    position == target
  })
}
