// The cells that a stroke or a fill covers, which are always on its grid and symmetric.

import ./grid { Cell, Grid, are_images, cells_under, is_on, lands_on }
import ./lockstep { Edits, are_edits }
import ./point { Point }

// A covered cell is either settled, and stays to the end, or in the draft, which each update
// replaces. So a cell that's reached twice, by a crossing, a mirror or a wrap, isn't lost when one
// of those visits is taken back.
//
// Any code that makes or changes a cover has to prove its claims. It mustn't hold cell values, and
// lockstep.stet says why.
pub type Cover { pub readonly grid: Grid, pub readonly cells: Set<Cell>, draft: Set<Cell> }
  claim every cell in @cells { is_on(@grid, cell) }
  claim is_symmetric(@grid, @cells) and is_symmetric(@grid, @draft)
  claim every cell in @draft { @cells.has(cell) }

pub fn Cover.new(grid: Grid) -> Cover { Cover { grid, cells: Set(), draft: Set() } }

pub fn Cover.is_settled(self, cell: Cell) -> Bool { @cells.has(cell) and not @draft.has(cell) }

// Settles the cells where some points land, and replaces the draft with those where others do.
// Returns the edits, for the overlay to make to its earlier values too.
pub fn Cover.update(edit self, settled: [Point], draft: [Point]) -> Edits {
  claim @grid == old @grid
  claim every cell: Cell {
    @is_settled(cell)
      == ((old self).is_settled(cell) or any point in settled { lands_on(@grid, point, cell) })
  }

  claim every cell: Cell {
    @cells.has(cell) == (@is_settled(cell) or any point in draft { lands_on(@grid, point, cell) })
  }

  claim are_edits(result, old @cells, @cells)

  settled_cells = cells_under(@grid, settled)
  draft_cells = cells_under(@grid, draft)
  next_draft = draft_cells.filter(cell => not settled_cells.has(cell) and not @is_settled(cell))
  edits = lockstep.edit_cells(edit @cells, @draft, settled_cells.union(draft_cells))
  @draft = next_draft
  edits
}

pub spec fn is_symmetric(grid: Grid, cells: Set<Cell>) -> Bool {
  every cell: Cell, image: Cell {
    if are_images(grid, cell, image) { cells.has(cell) == cells.has(image) }
  }
}
