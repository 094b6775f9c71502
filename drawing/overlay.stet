// The cells that a stroke covers, and the values that they had before.

import ./grid { Cell }

// Tells the caller to show a value in a cell.
pub data Paint<T: Owned + Copy> { cell: Cell, value: T }

// What a finished stroke does to one cell.
pub data Change<T: Owned + Copy> { cell: Cell, before: T, after: T }

// A covered cell is either settled, and stays to the end of the stroke, or in the draft, which each
// update replaces. So a cell that's reached twice, by a crossing, a mirror or a wrap, isn't lost
// when one of those visits is taken back.
pub type Overlay<T: Owned + Copy> {
  pub readonly ink: T,
  pub readonly earlier: Map<Cell, T>,
  draft: Set<Cell>,
}

pub fn Overlay.new(take ink: T) -> Overlay<T> { Overlay { ink, earlier: Map(), draft: Set() } }

pub fn Overlay.covers(self, cell: Cell) -> Bool { @earlier.has(cell) }

pub fn Overlay.is_settled(self, cell: Cell) -> Bool { @covers(cell) and not @draft.has(cell) }

// Settles some more cells and replaces the draft. Returns what has to be repainted.
pub fn Overlay.update(
  edit self,
  settled: Set<Cell>,
  draft: Set<Cell>,
  value_at: fn(Cell) -> T,
) -> List<Paint<T>> {
  claim every cell: Cell {
    @is_settled(cell) == ((old self).is_settled(cell) or settled.has(cell))
  }

  claim every cell: Cell { @covers(cell) == (@is_settled(cell) or draft.has(cell)) }
  claim every cell in @draft { @covers(cell) }

  // A cell's earlier value is read when it becomes covered, and kept for as long as it stays so.
  claim every cell, value in @earlier {
    identical(value, (old @earlier).get(cell) else value_at(cell))
  }

  claim repaints(result, old @earlier, @earlier, @ink)

  next_draft = draft.filter(cell => not settled.has(cell) and not @is_settled(cell))
  wanted = settled.union(draft)
  dropped = @draft.difference(wanted).into_list()
  added = wanted.filter(cell => not @covers(cell)).into_list()

  prove every cell: Cell {
    dropped.has(cell) == (@draft.has(cell) and not wanted.has(cell))
  }

  prove every cell: Cell { added.has(cell) == (wanted.has(cell) and not @covers(cell)) }

  restored = dropped.map(cell => Paint { cell, value: @earlier[cell] })
  prove every cell in dropped { @covers(cell) }
  forget(edit @earlier, dropped)
  remember(edit @earlier, added, value_at)
  @draft = next_draft
  restored + added.map(cell => Paint { cell, value: @ink })
}

fn forget<T: Owned + Copy>(edit values: Map<Cell, T>, cells: [Cell]) {
  claim every cell: Cell {
    values.has(cell) == ((old values).has(cell) and not cells.has(cell))
  }

  claim every cell, value in values { identical(value, (old values)[cell]) }

  for gone in cells { values.swap_remove(gone) }
}

fn remember<T: Owned + Copy>(edit values: Map<Cell, T>, cells: [Cell], value_at: fn(Cell) -> T) {
  claim every cell: Cell {
    values.has(cell) == ((old values).has(cell) or cells.has(cell))
  }

  claim every cell, value in values {
    identical(value, if cells.has(cell) { value_at(cell) } else { (old values)[cell] })
  }

  for done, added in cells {
    invariant every cell: Cell {
      values.has(cell) == ((old values).has(cell) or cells[..done].has(cell))
    }

    invariant every cell, value in values {
      identical(value, if cells[..done].has(cell) { value_at(cell) } else { (old values)[cell] })
    }

    values[added] = value_at(added)
  }
}

pub fn Overlay.changes(self) -> List<Change<T>> {
  @earlier.map((cell, before) => Change { cell, before, after: @ink })
}

// Whether the paints are those that take a picture from one set of covered cells to the next: ink
// for each cell that's gained, the earlier value for each that's lost, each once, and nothing else.
pub spec fn repaints<T: Owned + Copy>(
  paints: [Paint<T>],
  before: Map<Cell, T>,
  after: Map<Cell, T>,
  ink: T,
) -> Bool {
  paints.all_distinct(paint => paint.cell)
    and (every paint in paints { identical(paint.value, before.get(paint.cell) else ink) })
    and every cell: Cell {
      (any paint in paints { paint.cell == cell }) == (before.has(cell) != after.has(cell))
    }
}
