// The cells that a stroke covers, which are always on its grid and symmetric.

import ./grid { Cell, Grid, are_images, cells_under, is_on, lands_on }
import ./point { Point }

// A covered cell is either settled, and stays to the end of the stroke, or in the draft, which each
// update replaces. So a cell that's reached twice, by a crossing, a mirror or a wrap, isn't lost
// when one of those visits is taken back.
//
// Any code that makes or changes a cover has to prove its claims. Keep cell values out of it, since
// each importer would have to prove a generic type's claims again, for its own cell type.
pub type Cover { pub readonly grid: Grid, pub readonly cells: Set<Cell>, draft: Set<Cell> }
  claim every cell in @cells { is_on(@grid, cell) }
  claim is_symmetric(@grid, @cells) and is_symmetric(@grid, @draft)
  claim every cell in @draft { @cells.has(cell) }

// What an update did to a cover's cells, so that a list that's kept in their order can do the same.
// It swap-removed each dropped cell from its position, in turn, and then pushed the added ones.
pub data Edits { dropped: List<Cell>, positions: List<Int>, added: List<Cell> }

pub fn Cover.new(grid: Grid) -> Cover { Cover { grid, cells: Set(), draft: Set() } }

pub fn Cover.is_settled(self, cell: Cell) -> Bool { @cells.has(cell) and not @draft.has(cell) }

// Settles the cells where some points land, and replaces the draft with those where others do.
pub fn Cover.update(edit self, settled: [Point], draft: [Point]) -> Edits {
  claim @grid == old @grid
  claim every cell: Cell {
    @is_settled(cell)
      == ((old self).is_settled(cell) or any point in settled { lands_on(@grid, point, cell) })
  }

  claim every cell: Cell {
    @cells.has(cell) == (@is_settled(cell) or any point in draft { lands_on(@grid, point, cell) })
  }

  claim are_edits(result, old @cells, @cells)

  settling = cells_under(@grid, settled)
  drafted = cells_under(@grid, draft)
  next_draft = drafted.filter(cell => not settling.has(cell) and not @is_settled(cell))
  edits = replace_cells(edit @cells, @draft, settling.union(drafted))
  @draft = next_draft
  edits
}

fn replace_cells(edit cells: Set<Cell>, draft: Set<Cell>, wanted: Set<Cell>) -> Edits {
  claim every cell: Cell {
    cells.has(cell) == (wanted.has(cell) or ((old cells).has(cell) and not draft.has(cell)))
  }

  claim are_edits(result, old cells, cells)

  dropped = draft.difference(wanted).into_list()
  added = wanted.keys().filter(cell => not cells.has(cell))

  prove every cell: Cell {
    dropped.has(cell) == (draft.has(cell) and not wanted.has(cell))
  }

  positions = remove_each(edit cells, dropped)
  add_each(edit cells, added)
  Edits { dropped, positions, added }
}

// Returns the position that each cell had when its turn came.
fn remove_each(edit cells: Set<Cell>, dropped: [Cell]) -> List<Int> {
  spec before = (old cells).keys()
  claim every cell: Cell {
    cells.has(cell) == ((old cells).has(cell) and not dropped.has(cell))
  }

  claim are_removed(before, result, dropped, cells.keys())

  var positions = List<Int>()
  for gone in dropped {
    positions.push(cells.position(gone) else panic("a draft's cells are covered"))
    cells.swap_remove(gone)
  }

  positions
}

fn add_each(edit cells: Set<Cell>, added: [Cell]) {
  claim every cell: Cell {
    cells.has(cell) == ((old cells).has(cell) or added.has(cell))
  }

  claim if added.all_distinct(cell => cell)
      and (every cell in added { not (old cells).has(cell) }) {
    cells.keys() == (old cells).keys() + added
  }

  for cell in added { cells.add(cell) }
}

pub spec fn is_symmetric(grid: Grid, cells: Set<Cell>) -> Bool {
  every cell: Cell, image: Cell {
    if are_images(grid, cell, image) { cells.has(cell) == cells.has(image) }
  }
}

pub spec fn are_edits(edits: Edits, before: Set<Cell>, after: Set<Cell>) -> Bool {
  kept = after.size - edits.added.size
  kept >= 0
    and are_removed(before.keys(), edits.positions, edits.dropped, after.keys()[..kept])
    and after.keys()[kept..] == edits.added
    and edits.dropped.all_distinct(cell => cell)
    and every cell: Cell {
      edits.dropped.has(cell) == (before.has(cell) and not after.has(cell))
        and edits.added.has(cell) == (after.has(cell) and not before.has(cell))
    }
}

// Whether swap-removing at some positions, in turn, takes some items from a list and leaves others.
pub spec fn are_removed<T: Exact>(items: [T], positions: [Int], removed: [T], left: [T]) -> Bool {
  removed.size == positions.size
    and left.size + positions.size == items.size
    and (every turn in 0..positions.size {
      identical(
        items.get(origin(items.size, positions[..turn], positions[turn])),
        removed.get(turn),
      )
    })
    and every at in 0..left.size {
      identical(items.get(origin(items.size, positions, at)), left.get(at))
    }
}

// Where the item that's at a position began, in a list of some size that's had some swap-removals.
pub spec fn origin(size: Int, positions: [Int], at: Int) -> Int {
  gap = positions.last() else return at
  origin(size, positions[..positions.size - 1], if at == gap { size - positions.size } else { at })
}
