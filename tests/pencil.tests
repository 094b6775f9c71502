import pixeltools { Cell, Change, Grid }
import ./samples { over }
import ./sheet { Sheet, drawn }

const small = Grid { width: 4, height: 3 }

test "a corner is previewed, and then gets its earlier value back" {
  var sheet = Sheet { grid: small }
  _ = sheet.drag(:pencil, 'o', [over(0, 0), over(3, 0)])
  var stroke = sheet.drag(:pencil, '#', [over(0, 0), over(1, 0)])
  expect sheet.picture() == "##oo\n....\n...."

  sheet.paint(stroke.add(over(1, 1), cell => sheet.get(cell)))
  expect sheet.picture() == "#ooo\n.#..\n...."
  expect stroke.finish() == [
    Change<Char> { cell: Cell { x: 0, y: 0 }, before: 'o', after: '#' },
    Change<Char> { cell: Cell { x: 1, y: 1 }, before: '.', after: '#' },
  ]
}

test "turning a corner on an older part of the stroke leaves no hole in it" {
  samples = [over(0, 0), over(3, 0), over(1, 2), over(1, 0), over(0, 0)]
  expect drawn(small, :pencil, samples) == """
    ####
    .##.
    .#..
    """
}

test "a removed corner stays if it's the mirror image of a cell that's kept" {
  samples = [over(1, 0), over(2, 0), over(2, 1)]
  expect drawn(Grid { ..small, mirror_x: true }, :pencil, samples) == """
    .##.
    .##.
    ....
    """
}

test "a corner is removed across the seam of a wrapping grid" {
  samples = [over(2, 0), over(4, 0), over(4, 2)]
  expect drawn(Grid { ..small, wrap_x: true }, :pencil, samples) == """
    ..##
    #...
    #...
    """
}

test "a stroke that leaves the grid doesn't smear along its edge" {
  samples = [over(1, 0), over(-3, 0), over(-3, 2), over(1, 2)]
  expect drawn(small, :pencil, samples) == "##..\n....\n##.."
}

test "a hand that trembles across a cell's edge doesn't keep the corner" {
  trembling = [over(0, 0), over(1, 0), over(0, 0), over(1, 0), over(0, 0)][..each(2..=5)]
  expect drawn(small, :pencil, trembling + [over(1, 1)]) == "#...\n.#..\n...."
}
