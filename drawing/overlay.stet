// What a stroke or a fill lays over the picture: its inks, its cells and their earlier values.

import ./cover { Cover }
import ./grid { Cell, Grid, are_images, gets_first_ink, is_on, is_past_even_mirror, lands_on }
import ./lockstep
import ./point { Point }

// Tells the caller to show a value in a cell.
pub data Paint<T: Owned + Copy> { cell: Cell, value: T }

// What a finished stroke does to one cell.
pub data Change<T: Owned + Copy> { cell: Cell, before: T, after: T }

// Only the cover says which cells there are, so no overlay can be off its grid or out of symmetry.
pub type Overlay<T: Owned + Copy> {
  pub readonly inks: (T, T),  // They alternate as a checkerboard, and may be the same.
  pub readonly cover: Cover,
  values: List<T>,  // The earlier value of each of the cover's cells. See lockstep.stet.
} where values.size == cover.cells.size

pub fn Overlay.new(grid: Grid, take inks: (T, T)) -> Overlay<T> {
  Overlay { inks, cover: Cover.new(grid), values: [] }
}

pub fn Overlay.grid(self) -> Grid { @cover.grid }

pub fn Overlay.ink_at(self, cell: Cell) -> T {
  // A cell goes by its x + y, unless that would break the symmetry.
  claim if is_on(@grid(), cell) and not is_past_even_mirror(@grid(), cell) {
    identical(result, if (cell.x + cell.y) % 2 == 0 { @inks.0 } else { @inks.1 })
  }

  if gets_first_ink(@grid(), cell) { @inks.0 } else { @inks.1 }
}

pub fn Overlay.covers(self, cell: Cell) -> Bool { @cover.cells.has(cell) }

pub fn Overlay.is_settled(self, cell: Cell) -> Bool { @cover.is_settled(cell) }

// Returns the value that a cell had before, or none if it isn't covered.
pub fn Overlay.earlier(self, cell: Cell) -> T? { @values[try @cover.cells.position(cell)] }

// Settles where some points land, and replaces the draft. Returns what has to be repainted.
pub fn Overlay.update(
  edit self,
  settled: [Point],
  draft: [Point],
  value_at: fn(Cell) -> T,
) -> List<Paint<T>> {
  spec grid = (old self).grid()
  claim every cell: Cell {
    @is_settled(cell)
      == ((old self).is_settled(cell) or any point in settled { lands_on(grid, point, cell) })
  }

  claim every cell: Cell {
    @covers(cell) == (@is_settled(cell) or any point in draft { lands_on(grid, point, cell) })
  }

  claim @grid() == grid
  claim remembers(old self, self, value_at)
  claim repaints(result, old self, @cover.cells)

  edits = @cover.update(settled, draft)
  removed = lockstep.edit_values(edit @values, edits, value_at)
  restored = List.filled_by(removed.size, i => Paint { cell: edits.dropped[i], value: removed[i] })
  restored + edits.added.map(cell => Paint { cell, value: @ink_at(cell) })
}

pub fn Overlay.preview(self) -> List<Cell> { @cover.cells.keys() }

pub fn Overlay.changes(self) -> List<Change<T>> {
  List.filled_by(@values.size, at => {
    cell = @cover.cells.key_at(at)
    Change { cell, before: @values[at], after: @ink_at(cell) }
  })
}

// Returns the paints that give every covered cell its earlier value.
pub fn Overlay.erasure(self) -> List<Paint<T>> {
  claim erases(result, self)

  List.filled_by(@values.size, at => Paint { cell: @cover.cells.key_at(at), value: @values[at] })
}

// The rest of this file words the rules that Stroke and Fill both claim of their methods.

// A cell's earlier value is read when it becomes covered, and kept for as long as it stays so.
pub spec fn remembers<T: Owned + Copy>(
  before: Overlay<T>,
  after: Overlay<T>,
  value_at: fn(Cell) -> T,
) -> Bool {
  every cell in after.cover.cells {
    identical(after.earlier(cell), some(before.earlier(cell) else value_at(cell)))
  }
}

// Whether the paints are those that take a picture from one set of covered cells to the next: its
// own ink for each that's gained, the earlier value for each that's lost, each once, and nothing
// else.
pub spec fn repaints<T: Owned + Copy>(
  paints: [Paint<T>],
  before: Overlay<T>,
  after: Set<Cell>,
) -> Bool {
  paints.all_distinct(paint => paint.cell)
    and (every paint in paints {
      identical(paint.value, before.earlier(paint.cell) else before.ink_at(paint.cell))
    })
    and every cell: Cell {
      (any paint in paints { paint.cell == cell }) == (before.covers(cell) != after.has(cell))
    }
}

// Whether an overlay has kept its grid, inks and settled cells, and some paints show what changed.
pub spec fn moves_on<T: Owned + Copy>(
  before: Overlay<T>,
  after: Overlay<T>,
  paints: [Paint<T>],
) -> Bool {
  after.grid() == before.grid()
    and identical(after.inks, before.inks)
    and repaints(paints, before, after.cover.cells)
    and every cell: Cell {
      if before.is_settled(cell) { after.is_settled(cell) }
    }
}

// Whether an overlay covers just the cells that a path lands on, with only its first part settled.
pub spec fn shows<T: Owned + Copy>(overlay: Overlay<T>, settled: [Point], draft: [Point]) -> Bool {
  grid = overlay.grid()
  every cell: Cell {
    overlay.is_settled(cell) == (any point in settled { lands_on(grid, point, cell) })
      and overlay.covers(cell)
        == (overlay.is_settled(cell) or any point in draft { lands_on(grid, point, cell) })
  }
}

// Whether some cells are just those that an overlay covers, each once, and are inside its grid and
// exactly symmetric.
pub spec fn is_preview<T: Owned + Copy>(cells: [Cell], overlay: Overlay<T>) -> Bool {
  (every cell: Cell { cells.has(cell) == overlay.covers(cell) })
    and cells.all_distinct(cell => cell)
    and (every cell in cells { is_on(overlay.grid(), cell) })
    and every cell: Cell, image: Cell {
      if are_images(overlay.grid(), cell, image) { cells.has(cell) == cells.has(image) }
    }
}

// Whether an ink is the one that an overlay paints on a cell, and on that cell's mirror images.
pub spec fn is_ink_at<T: Owned + Copy>(ink: T, overlay: Overlay<T>, cell: Cell) -> Bool {
  identical(ink, overlay.ink_at(cell)) and every image: Cell {
    if are_images(overlay.grid(), cell, image) { identical(ink, overlay.ink_at(image)) }
  }
}

// Whether some changes take each cell of a preview, once, from its earlier value to its ink.
pub spec fn finishes<T: Owned + Copy>(
  changes: [Change<T>],
  preview: [Cell],
  overlay: Overlay<T>,
) -> Bool {
  changes.map(change => change.cell) == preview
    and changes.all_distinct(change => change.cell)
    and every change in changes {
      identical(some(change.before), overlay.earlier(change.cell))
        and identical(change.after, overlay.ink_at(change.cell))
    }
}

// Whether some paints give every covered cell its earlier value, each once, and do nothing else.
pub spec fn erases<T: Owned + Copy>(paints: [Paint<T>], overlay: Overlay<T>) -> Bool {
  repaints(paints, overlay, Set())
}
