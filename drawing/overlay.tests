const a = Cell { x: 0, y: 0 }
const b = Cell { x: 1, y: 0 }

fn paper(cell: Cell) -> Text { "paper {cell.x}" }

test "a draft that's replaced gets its earlier values back" {
  var overlay = Overlay<Text>.new("ink")
  expect overlay.update(Set(), Set.of([a]), paper) == [Paint { cell: a, value: "ink" }]
  expect overlay.update(Set(), Set.of([b]), paper)
    == [Paint { cell: a, value: "paper 0" }, Paint { cell: b, value: "ink" }]
  expect overlay.changes() == [Change { cell: b, before: "paper 1", after: "ink" }]
}

test "a settled cell outlasts a draft that passes over it" {
  var overlay = Overlay<Text>.new("ink")
  _ = overlay.update(Set.of([a]), Set(), paper)
  expect overlay.update(Set(), Set.of([a]), _ => "ink").is_empty()
  expect overlay.update(Set(), Set(), _ => "ink").is_empty()
  expect overlay.changes() == [Change { cell: a, before: "paper 0", after: "ink" }]
}
