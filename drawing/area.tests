// Marks the area that spreads from the top left cell through the dots of a picture.
fn marked(rows: [Str], spread: Spread, wraps: Bool = false, limit: Size = 99) -> Text? {
  grid = Grid { width: rows[0].size, height: rows.size, wrap_x: wraps, wrap_y: wraps }
  seed = Cell { x: 0, y: 0 }
  area = try area_of(grid, seed, spread, limit, cell => rows[cell.y][cell.x] == '.')
  List
    .filled_by(grid.height, y => {
      List.filled_by(grid.width, x => if area.has(Cell { x, y }) { "o" } else { "-" }).join("")
    })
    .join(" ")
}

test "an area spreads through edges, through corners too, or everywhere" {
  rows = ["..##.", "##.##", "####."]
  expect marked(rows, :edges) == "oo--- ----- -----"
  expect marked(rows, :corners) == "oo--- --o-- -----"
  expect marked(rows, :everywhere) == "oo--o --o-- ----o"
}

test "an area spreads across the edges that wrap, and across the corner between them" {
  expect marked([".#.", "###", ".##"], :edges, wraps: true) == "o-o --- o--"
  expect marked([".##", "###", "##."], :edges, wraps: true) == "o-- --- ---"
  expect marked([".##", "###", "##."], :corners, wraps: true) == "o-- --- --o"
  expect marked(["."], each(Spread.all), wraps: true) == "o"
}

test "the seed is in its area, and spreads, even if it doesn't match" {
  expect marked(["#.#"], each(Spread.all)) == "oo-"
}

test "an area may have as many cells as the limit, and so may a grid that's searched everywhere" {
  spread = each(Spread.edges, Spread.corners)
  expect marked(["...#"], spread, limit: 3) == "ooo-"
  expect marked(["...#"], spread, limit: each(0..3)) is none
  expect marked(["...#"], :everywhere, limit: 4) == "ooo-"
  expect marked(["...#"], :everywhere, limit: 3) is none
}
