// Keeps a list of values in step with a set of cells, so that each cell's value is at the cell's
// own position. That's how an overlay keeps the earlier values of its cover's cells.
//
// One Map from cells to values would be plainer. But the cover claims that its cells are on the
// grid and symmetric, and if it held values it would be generic, so each importer would have to
// prove that again for its own cell type. A Map beside the cover would store and hash every cell
// twice.
//
// A Set keeps its order just as a List does: `swap_remove` moves the last item into the gap, and a
// new item goes at the end. So `edit_cells` notes the positions that it removes cells from, and
// `edit_values` removes from the same ones, in the same order.
//
//                     cells      values
//   At first          a b c d    A B C D
//   Drop a, from 0    d b c      D B C
//   Drop d, from 0    c b        C B
//   Add e             c b e      C B E

import ./grid { Cell }

// What `edit_cells` did to a set.
pub type Edits {
  pub readonly dropped: List<Cell>,
  pub readonly added: List<Cell>,
  positions: List<Int>,  // Where each dropped cell was when its turn came.
}

// Replaces some of a set's cells with the wanted ones. A cell that's among both stays where it is.
pub fn edit_cells(edit cells: Set<Cell>, replaced: Set<Cell>, wanted: Set<Cell>) -> Edits {
  claim every cell: Cell {
    cells.has(cell) == (wanted.has(cell) or ((old cells).has(cell) and not replaced.has(cell)))
  }

  claim are_edits(result, old cells, cells)

  dropped = replaced.difference(wanted).into_list()
  added = wanted.keys().filter(cell => not cells.has(cell))

  prove every cell: Cell {
    dropped.has(cell) == (replaced.has(cell) and not wanted.has(cell))
  }

  positions = drop_cells(edit cells, dropped)
  add_cells(edit cells, added)
  Edits { dropped, added, positions }
}

// Makes the same edits to the set's values. Returns those of the dropped cells, in their order.
pub fn edit_values<T: Owned + Copy>(
  edit values: List<T>,
  edits: Edits,
  value_at: fn(Cell) -> T,
) -> List<T> {
  // A cell that stays keeps its value, and one that's added gets the one that's read for it.
  claim every before: Set<Cell>, after: Set<Cell> {
    if are_edits(edits, before, after) and before.size == (old values).size {
      every cell in after {
        identical(
          value_of(cell, after, values),
          some(value_of(cell, before, old values) else value_at(cell)),
        )
      }
    }
  }

  removed = drop_values(edit values, edits.positions)
  values.append(edits.added.map(value_at))
  removed
}

fn drop_cells(edit cells: Set<Cell>, dropped: [Cell]) -> List<Int> {
  spec before = (old cells).keys()
  claim every cell: Cell {
    cells.has(cell) == ((old cells).has(cell) and not dropped.has(cell))
  }

  claim are_removed(before, result, dropped, cells.keys())

  var positions = List<Int>()
  for gone in dropped {
    positions.push(cells.position(gone) else panic("a replaced cell is in the set"))
    cells.swap_remove(gone)
  }

  positions
}

// This makes the same claim as `drop_cells`, and that's what proves that the two stay in step.
fn drop_values<T: Owned + Copy>(edit values: List<T>, positions: [Int]) -> List<T> {
  claim are_removed(old values, positions, result, values)

  var removed = List<T>()
  for at in positions { removed.push(values.swap_remove(at)) }

  removed
}

fn add_cells(edit cells: Set<Cell>, added: [Cell]) {
  claim every cell: Cell {
    cells.has(cell) == ((old cells).has(cell) or added.has(cell))
  }

  claim if added.all_distinct(cell => cell)
      and (every cell in added { not (old cells).has(cell) }) {
    cells.keys() == (old cells).keys() + added
  }

  for cell in added { cells.add(cell) }
}

spec fn value_of<T: Owned + Copy>(cell: Cell, cells: Set<Cell>, values: [T]) -> T? {
  values.get(try cells.position(cell))
}

// Whether some edits take one set to another, in its order, by dropping cells and then adding.
pub spec fn are_edits(edits: Edits, before: Set<Cell>, after: Set<Cell>) -> Bool {
  kept = after.size - edits.added.size
  kept >= 0
    and are_removed(before.keys(), edits.positions, edits.dropped, after.keys()[..kept])
    and after.keys()[kept..] == edits.added
    and edits.dropped.all_distinct(cell => cell)
    and every cell: Cell {
      edits.dropped.has(cell) == (before.has(cell) and not after.has(cell))
        and edits.added.has(cell) == (after.has(cell) and not before.has(cell))
    }
}

// Whether swap-removing at some positions, in turn, takes some items from a list and leaves others.
spec fn are_removed<T: Exact>(items: [T], positions: [Int], removed: [T], left: [T]) -> Bool {
  removed.size == positions.size
    and left.size + positions.size == items.size
    and (every turn in 0..positions.size {
      identical(
        items.get(origin(items.size, positions[..turn], positions[turn])),
        removed.get(turn),
      )
    })
    and every at in 0..left.size {
      identical(items.get(origin(items.size, positions, at)), left.get(at))
    }
}

// Where the item that's at a position began, in a list of some size that's had some swap-removals.
spec fn origin(size: Int, positions: [Int], at: Int) -> Int {
  gap = positions.last() else return at
  origin(size, positions[..positions.size - 1], if at == gap { size - positions.size } else { at })
}
