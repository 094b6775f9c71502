import pixeltools { Grid, Tool }
import ./generated { Move, Setup }
import ./samples { over, with_alt, with_both_keys, with_shift }
import ./sheet { Sheet, drawn }

const wide = Grid { width: 8, height: 3 }

test "a line ends under the pointer, and erases its last preview" {
  var sheet = Sheet { grid: wide }
  _ = sheet.drag(:line, 'o', [over(0, 0), over(7, 0)])
  stroke = sheet.drag(:line, '#', [over(0, 0), over(7, 0), over(1, 2), over(6, 2)])
  expect stroke.finish().size == 7
  expect sheet.picture() == """
    ##oooooo
    ..###...
    .....##.
    """
}

test "Shift snaps a line for as long as it's held" {
  snapping = [over(0, 0), with_shift(6, 2)]
  expect drawn(wide, :line, snapping) == """
    ##......
    ..##....
    ....##..
    """

  released = [over(0, 0), with_shift(6, 2), over(6, 2)]
  expect drawn(wide, :line, released) == drawn(wide, :line, [over(0, 0), over(6, 2)])
}

test "a snapped line may end off the grid, and is then clipped" {
  expect drawn(wide, :line, [over(0, 0), with_shift(7, 2)]) == """
    ###.....
    ...###..
    ......##
    """
}

test "a cell that's between two steps goes to the one nearer to the line's end" {
  expect drawn(wide, :line, [over(0, 0), over(2, 1)]) == "#.......\n.##.....\n........"
  expect drawn(wide, :line, [over(2, 1), over(0, 0)]) == "##......\n..#.....\n........"
}

test "a line that wraps onto itself changes each cell once" {
  var sheet = Sheet { grid: Grid { ..wide, wrap_x: true } }
  changes = sheet.drag(:line, '#', [over(0, 1), over(-100, 1)]).finish()
  expect changes.size == 8 and changes.all(change => change.before == '.')
}

const square = Grid { width: 5, height: 5 }
const circle = ".###.\n#...#\n#...#\n#...#\n.###."

test "an ellipse fills the box between the first sample and the last" {
  expect drawn(wide, :ellipse, [over(6, 2), over(3, -4), over(1, 0)]) == """
    ..####..
    .#....#.
    ..####..
    """
}

test "Shift makes a circle, and Alt draws from the center" {
  expect drawn(square, :ellipse, [over(4, 0), with_shift(0, 1)]) == circle
  expect drawn(square, :ellipse, [over(0, 4), with_shift(1, 0)]) == circle
  expect drawn(square, :ellipse, [over(2, 2), with_alt(0, 4)]) == circle
  both = with_both_keys(2, 0)
  expect drawn(square, :ellipse, [over(2, 2), both]) == circle
}

test "a circle that's dragged along a row lies below it, and along a column, to its right" {
  expect drawn(square, :ellipse, [over(4, 0), with_shift(0, 0)]) == circle
  expect drawn(square, :ellipse, [over(0, 4), with_shift(0, 0)]) == circle
}

test "an ellipse wraps around the corners of a tile" {
  tile = Grid { width: 6, height: 6, wrap_x: true, wrap_y: true }
  expect drawn(tile, :ellipse, [over(-2, -2), over(1, 1)]) == """
    .#..#.
    #....#
    ......
    ......
    #....#
    .#..#.
    """
}

test "a tap draws one cell, with any tool and any keys" {
  tap = over(1, 1, shift: each(false, true), alt: each(false, true))
  expect drawn(wide, each(Tool.all), [tap]) == "........\n.#......\n........"
}

test "a shape depends only on its first and last samples" (
  setup: Setup,
  first: Move,
  between: List<Move>,
  last: Move,
) {
  tool = each(Tool.line, Tool.ellipse)
  wandering = [first.sample()] + between.map(move => move.sample()) + [last.sample()]
  direct = [first.sample(), last.sample()]
  expect drawn(setup.grid(), tool, wandering) == drawn(setup.grid(), tool, direct)
}
