import pixeltools { Cell, Change, Grid, OutOfReach, Sample, Stroke }
import ./samples { over }
import ./sheet { Sheet, drawn }

const small = Grid { width: 4, height: 3 }

test "a corner is previewed, and then gets its earlier value back" {
  var sheet = Sheet { grid: small }
  _ = sheet.drag(:pencil, 'o', [over(0, 0), over(3, 0)])
  var stroke = sheet.drag(:pencil, '#', [over(0, 0), over(1, 0)])
  expect sheet.picture() == "##oo\n....\n...."

  sheet.paint(stroke.add(over(1, 1), cell => sheet.get(cell)))
  expect sheet.picture() == "#ooo\n.#..\n...."
  expect stroke.finish() == [
    Change<Char> { cell: Cell { x: 0, y: 0 }, before: 'o', after: '#' },
    Change<Char> { cell: Cell { x: 1, y: 1 }, before: '.', after: '#' },
  ]
}

test "turning a corner on an older part of the stroke leaves no hole in it" {
  samples = [over(0, 0), over(3, 0), over(1, 2), over(1, 0), over(0, 0)]
  expect drawn(small, :pencil, samples) == """
    ####
    .##.
    .#..
    """
}

test "a removed corner stays if it's the mirror image of a cell that's kept" {
  samples = [over(1, 0), over(2, 0), over(2, 1)]
  expect drawn(Grid { ..small, mirror_x: true }, :pencil, samples) == """
    .##.
    .##.
    ....
    """
}

test "a corner is removed across the seam of a wrapping grid" {
  samples = [over(2, 0), over(4, 0), over(4, 2)]
  expect drawn(Grid { ..small, wrap_x: true }, :pencil, samples) == """
    ..##
    #...
    #...
    """
}

test "a stroke that leaves the grid doesn't smear along its edge" {
  samples = [over(1, 0), over(-3, 0), over(-3, 2), over(1, 2)]
  expect drawn(small, :pencil, samples) == "##..\n....\n##.."
}

test "a position just left of the grid isn't in its first column" {
  expect drawn(small, :pencil, [Sample { x: -0.25, y: 0.5 }]) == "....\n....\n...."
  expect drawn(small, :pencil, [Sample { x: 3.99, y: 0.0 }]) == "...#\n....\n...."
}

test "canceling restores the picture" {
  var sheet = Sheet { grid: small }
  _ = sheet.drag(:pencil, 'o', [over(0, 1), over(3, 1)])
  stroke = sheet.drag(:pencil, '#', [over(0, 0), over(2, 2), over(2, 0)])
  sheet.paint(stroke.cancel())
  expect sheet.picture() == "....\noooo\n...."
}

test "a sample that's out of reach is refused, and the stroke goes on" {
  var stroke = Stroke<F64>.new(Grid { ..small, margin: 2 }, :pencil, 1.0)
  _ = stroke.add(Sample { x: -2.0, y: 0.0 }, _ => 0.0)
  wild = each(-2.01, 6.0, 1e300, F64.infinity(), 0.0 / 0.0)
  expect stroke.add(Sample { x: wild, y: 0.0 }, _ => 0.0) fails OutOfReach { margin: 2, .. }
  expect stroke.add(Sample { x: 0.0, y: wild }, _ => 0.0) fails OutOfReach { margin: 2, .. }
  _ = stroke.add(Sample { x: 5.99, y: 0.0 }, _ => 0.0)
  expect stroke.preview() == [0, 1, 2, 3].map(x => Cell { x, y: 0 })
}

expect "{OutOfReach { x: 9.5, y: 0.0, margin: 2 }}"
  == "(9.5, 0) isn't within the grid's margin of 2 cells"

expect Stroke<Text>.new(small, :pencil, "red").finish().is_empty()

test "cells can hold owned text" {
  picture: List<Text> = ["blank", "blank", "blank"]
  var stroke = Stroke<Text>.new(Grid { width: 3, height: 1 }, :pencil, "red")
  for x in 0..2 { _ = stroke.add(over(x, 0), cell => picture[cell.x]) }
  expect stroke.finish()
    == [0, 1].map(x => Change<Text> { cell: Cell { x, y: 0 }, before: "blank", after: "red" })
}

test "a hand that trembles across a cell's edge doesn't keep the corner" {
  trembling = [over(0, 0), over(1, 0), over(0, 0), over(1, 0), over(0, 0)][..each(2..=5)]
  expect drawn(small, :pencil, trembling + [over(1, 1)]) == "#...\n.#..\n...."
}
