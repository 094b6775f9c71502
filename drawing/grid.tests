import ./pictures { at }

fn landing(grid: Grid, x: Int, y: Int) -> List<(Int, Int)> {
  cells_under(grid, [at(x, y)]).map(cell => (cell.x, cell.y)).sorted()
}

test landing {
  Grid { width: 4, height: 3 }, 3, 2                               => [(3, 2)]
  Grid { width: 4, height: 3 }, 4, 2                               => []
  Grid { width: 4, height: 3, mirror_x: true }, -1, 0              => []
  Grid { width: 4, height: 3, mirror_x: true }, 1, 0               => [(1, 0), (2, 0)]
  Grid { width: 5, height: 3, mirror_x: true }, 2, 0               => [(2, 0)]
  Grid { width: 5, height: 3, mirror_y: true }, 1, 0               => [(1, 0), (1, 2)]
  Grid { width: 4, height: 3, wrap_x: true }, -9, 0                => [(3, 0)]
  Grid { width: 4, height: 3, wrap_x: true }, 0, 3                 => []
  Grid { width: 4, height: 3, wrap_y: true }, 0, 3                 => [(0, 0)]
  Grid { width: 4, height: 3, wrap_x: true, mirror_x: true }, 4, 1 => [(0, 1), (3, 1)]
}

test "two mirrors make four images, and fewer on an axis" {
  grid = Grid { width: 5, height: 4, mirror_x: true, mirror_y: true }
  expect landing(grid, 1, 0) == [(1, 0), (1, 3), (3, 0), (3, 3)]
  expect landing(grid, 2, 1) == [(2, 1), (2, 2)]
}

test "a cell has its left and top edges, and reach ends at the margin's" {
  grid = Grid { width: each(4, max_span), height: 3, margin: each(0, 2, max_span) }
  x = each(-grid.margin - 1, -grid.margin, -1, 0, 1, grid.width + grid.margin - 1)
  is_near = x >= -grid.margin
  position = F64(x) + each(0.0, 1e-7, 0.5, 1.0 - 1e-7)
  expect point_at(grid, position, 2.0) == if is_near { at(x, 2) } else { none }
  expect point_at(grid, F64(grid.width + grid.margin), 2.0) is none
  expect point_at(grid, 0.0, F64(3 + grid.margin)) is none
}

expect point_at(Grid { width: 4, height: 3 }, -0.0, -1e-300) == at(0, -1)

// Shows the first ink as a, and the second as b, with a space between rows.
fn board(grid: Grid) -> Text {
  rows = List.filled_by(grid.height, y => {
    List.filled_by(grid.width, x => if gets_first_ink(grid, Cell { x, y }) { "a" } else { "b" })
  })

  rows.map(row => row.join("")).join(" ")
}

test board {
  Grid { width: 4, height: 2 }                                 => "abab baba"
  Grid { width: 3, height: 3, wrap_x: true, wrap_y: true }     => "aba bab aba"
  Grid { width: 1, height: 1, mirror_x: true, mirror_y: true } => "a"
  Grid { width: 5, height: 3, mirror_x: true, mirror_y: true } => "ababa babab ababa"
  Grid { width: 4, height: 3, mirror_y: true }                 => "abab baba abab"
  Grid { width: 2, height: 1, mirror_x: true }                 => "aa"
  Grid { width: 6, height: 2, mirror_x: true }                 => "abaaba babbab"
  Grid { width: 2, height: 4, mirror_y: true }                 => "ab ba ba ab"
  Grid { width: 4, height: 4, mirror_x: true, mirror_y: true } => "abba baab baab abba"
}

test "asking about a cell far off the grid doesn't overflow" {
  grid = Grid { width: 5, height: 3, mirror_x: each(false, true), mirror_y: each(false, true) }
  ends = [Int.min_value(), Int.max_value()]
  (x, y) = (each(ends), each(ends))
  expect gets_first_ink(grid, Cell { x, y }) == (x == y)
}
