import pixeltools { Cell, Change, Fill, Grid, Paint, Stroke, Tool, TooLarge }
import ./generated { Move, Setup }
import ./samples { over, with_shift }
import ./sheet { Sheet, drawn }

const box = Grid { width: 7, height: 5 }

fn paint(x: Int, y: Int, value: Char) -> Paint<Char> { Paint { cell: Cell { x, y }, value } }

test "a line's inks go by its cells, and not by where it began" {
  expect drawn(box, :line, [over(0, 0), over(4, 0)], 'a', 'b').lines()[0] == "ababa.."
  expect drawn(box, :line, [over(4, 1), over(0, 1)], 'a', 'b').lines()[1] == "babab.."
  expect drawn(box, :line, [over(0, 0), over(3, 3)], 'a', 'b')
    == "a......\n.a.....\n..a....\n...a...\n......."
}

test "a checkered pencil gives a corner its earlier value back" {
  var sheet = Sheet { grid: box }, stroke = Stroke<Char>.checkered(box, :pencil, 'a', 'b')
  expect sheet.follow(edit stroke, over(0, 0)) == [paint(0, 0, 'a')]
  expect sheet.follow(edit stroke, over(1, 0)) == [paint(1, 0, 'b')]
  expect sheet.follow(edit stroke, over(1, 1)) == [paint(1, 0, '.'), paint(1, 1, 'a')]
  expect stroke.finish().sorted_by(change => change.cell.x)
    == [0, 1].map(i => Change<Char> { cell: Cell { x: i, y: i }, before: '.', after: 'a' })
}

test "a preview that's drawn over the picture has the inks that it finishes with" {
  blank = Sheet { grid: box }
  var stroke = Stroke<Char>.checkered(box, :ellipse, 'a', 'b')
  for sample in [over(0, 0), over(6, 4)] { _ = stroke.add(sample, cell => blank.get(cell)) }

  var shown = copy blank, finished = copy blank
  for cell in stroke.preview() { shown.cells[cell] = stroke.ink_at(cell) }
  for change in stroke.finish() { finished.cells[change.cell] = change.after }
  expect shown.picture() == ".babab.\nb.....b\na.....a\nb.....b\n.babab."
  expect finished.picture() == shown.picture()

  erasure = stroke.cancel()
  expect erasure.size == 16
  expect every cell in stroke.preview() { erasure.has(Paint { cell, value: '.' }) }
}

test "inks go by a cell's place after wrapping" {
  grid = Grid { width: 5, height: 1, wrap_x: true }
  expect drawn(grid, :line, [over(3, 0), over(6, 0)], 'a', 'b') == "ab.ba"
  expect drawn(grid, :line, [over(-2, 0), over(1, 0)], 'a', 'b') == "ab.ba"
}

test "the same ink twice draws as one ink does" {
  var sheet = Sheet { grid: box }
  second_ink: Char? = each('a', none)
  stroke = sheet.drag(:line, 'a', [over(0, 0), over(4, 0)], second_ink)
  expect sheet.picture().lines()[0] == "aaaaa.."
  expect stroke.ink_at(Cell { x: 1, y: 0 }) == 'a'
}

// On an even size a checkerboard can't be symmetric, and symmetry wins.
test "a mirrored stroke's inks are symmetric, from whichever side it's drawn" {
  odd = Grid { width: 7, height: 1, mirror_x: true }
  expect drawn(odd, :line, each([over(0, 0), over(3, 0)], [over(6, 0), over(3, 0)]), 'a', 'b')
    == "abababa"
  even = Grid { width: 6, height: 1, mirror_x: true }
  expect drawn(even, :line, each([over(0, 0), over(2, 0)], [over(5, 0), over(3, 0)]), 'a', 'b')
    == "abaaba"
}

test "an ellipse's inks are symmetric where it's both wrapped and mirrored" {
  grid = Grid { width: 6, height: 3, wrap_x: true, mirror_x: true }
  expect drawn(grid, :ellipse, [over(-1, 0), over(1, 2)], 'a', 'b') == """
    a....a
    ba..ab
    a....a
    """
}

test "the second ink may be none, where cells are optional" {
  var stroke = Stroke<Int?>.checkered(box, :line, 1, none)
  for sample in [over(0, 0), over(2, 0)] { _ = stroke.add(sample, _ => 9) }
  changes = stroke.finish().sorted_by(change => change.cell.x)
  expect changes.map(change => change.after) == [1, none, 1]
}

const ellipse = ".#####.\n#.....#\n#.....#\n#.....#\n.#####."

test "a fill's inks go by its cells, and not by its seed" {
  var sheet = Sheet.of(box, ellipse), fill = Fill<Char>.checkered(box, 'a', 'b')
  _ = sheet.pour(edit fill, over(each(3, 2), 2))
  expect sheet.picture() == ".#####.\n#ababa#\n#babab#\n#ababa#\n.#####."
  expect every cell in fill.preview() { fill.ink_at(cell) == sheet.get(cell) }

  sheet.paint(fill.cancel())
  expect sheet.picture() == ellipse
}

test "a fill isn't misled by its own checkerboard, when that's painted into the picture" {
  grid = Grid { width: 4, height: 1 }
  var sheet = Sheet.of(grid, "bbbb"), fill = Fill<Char>.checkered(grid, 'a', 'b')
  _ = sheet.pour(edit fill, over(0, 0))
  expect sheet.picture() == "abab"
  expect sheet.pour(edit fill, over(3, 0)).is_empty()
  expect fill.finish().size == 4
  expect fill.finish().has(Change { cell: Cell { x: 1, y: 0 }, before: 'b', after: 'b' })
}

test "a mirrored fill's inks are symmetric" {
  grid = Grid { width: 4, height: 4, mirror_x: true, mirror_y: true }
  var sheet = Sheet { grid }, fill = Fill<Char>.checkered(grid, 'a', 'b')
  _ = sheet.pour(edit fill, over(each(0, 3), each(0, 3)))
  expect sheet.picture() == "abba\nbaab\nbaab\nabba"
}

test "a checkered fill has a limit too" {
  var sheet = Sheet.of(box, ellipse), fill = Fill<Char>.checkered(box, 'a', 'b', limit: 14)
  expect sheet.pour(edit fill, over(3, 2)) fails TooLarge { limit: 14 }

  var longer = Fill<Char>.checkered(Grid { width: 1_048_577, height: 1 }, 'a', 'b')
  everywhere = with_shift(0, 0)
  expect sheet.pour(edit longer, everywhere) fails TooLarge { limit: 1_048_576 }
}

test "a second ink doesn't change which cells a stroke covers" (
  setup: Setup,
  tool: Tool,
  moves: List<Move>,
) {
  var plain = Stroke<Int>.new(setup.grid(), tool, 1)
  var checkered = Stroke<Int>.checkered(setup.grid(), tool, 1, 2)
  for move in moves {
    expect checkered.add(move.sample(), _ => 0).map(paint => paint.cell)
      == plain.add(move.sample(), _ => 0).map(paint => paint.cell)
    expect checkered.preview() == plain.preview()
  }
}
