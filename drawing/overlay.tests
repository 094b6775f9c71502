import ./pictures { at }

const row = Grid { width: 5, height: 1 }
const a = Cell { x: 0, y: 0 }
const b = Cell { x: 1, y: 0 }

fn paper(cell: Cell) -> Text { "paper {cell.x}" }

test "a draft that's replaced gets its earlier values back" {
  var overlay = Overlay<Text>.new(row, ("ink", "ink"))
  expect overlay.update([], [at(0, 0)], paper) == [Paint { cell: a, value: "ink" }]
  expect overlay.update([], [at(1, 0)], paper)
    == [Paint { cell: a, value: "paper 0" }, Paint { cell: b, value: "ink" }]
  expect overlay.changes() == [Change { cell: b, before: "paper 1", after: "ink" }]
}

test "a settled cell outlasts a draft that passes over it" {
  var overlay = Overlay<Text>.new(row, ("ink", "ink"))
  _ = overlay.update([at(0, 0)], [], paper)
  expect overlay.update([], [at(0, 0)], _ => "ink").is_empty()
  expect overlay.update([], [], _ => "ink").is_empty()
  expect overlay.changes() == [Change { cell: a, before: "paper 0", after: "ink" }]
}

// Dropping the first cell moves the last one into its place, and that's then dropped from there.
test "each cell keeps its own earlier value when others are dropped around it" {
  var overlay = Overlay<Text>.new(row, ("ink", "ink"))
  _ = overlay.update([], [0, 1, 2, 3, 4].map(x => at(x, 0)), paper)
  expect overlay.update([], [at(1, 0), at(3, 0)], _ => "ink").map(paint => paint.value)
    == ["paper 0", "paper 2", "paper 4"]
  expect overlay.earlier(Cell { x: 3, y: 0 }) == "paper 3" and overlay.earlier(b) == "paper 1"
  expect overlay.earlier(a) is none
}
