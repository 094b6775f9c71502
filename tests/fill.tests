import pixeltools { Cell, Change, Fill, Grid, OutOfReach, Paint, Sample, TooLarge }
import ./samples { over, with_alt, with_both_keys, with_shift }
import ./sheet { Sheet }

const box = Grid { width: 7, height: 5 }
const ellipse = ".#####.\n#.....#\n#.....#\n#.....#\n.#####."
const colored_in = ".#####.\n#ooooo#\n#ooooo#\n#ooooo#\n.#####."

// The picture after a fill with 'o' has had some samples.
fn filled(samples: [Sample], grid: Grid = box, picture: Str = ellipse) -> Text {
  var sheet = Sheet.of(grid, picture), fill = Fill<Char>.new(grid, 'o')
  for sample in samples { _ = sheet.pour(edit fill, sample) }
  sheet.picture()
}

fn change(x: Int, y: Int, before: Char, after: Char) -> Change<Char> {
  Change { cell: Cell { x, y }, before, after }
}

fn in_order(changes: [Change<Char>]) -> List<Change<Char>> {
  changes.sorted_by(change => (change.cell.y, change.cell.x))
}

test "a tap colors in an outline, and doesn't leak at its diagonal steps" {
  expect filled([over(3, 2)]) == colored_in
  expect filled([over(0, 0)]) == "o#####.\n#.....#\n#.....#\n#.....#\n.#####."

  var sheet = Sheet.of(box, ellipse), fill = Fill<Char>.new(box, 'o')
  _ = sheet.pour(edit fill, over(3, 2))
  expect in_order(fill.finish()) == List.filled_by(15, i => change(1 + i % 5, 1 + i / 5, '.', 'o'))
}

test "Alt spreads through corners, and Shift takes every match" {
  expect filled([over(3, 0)]) == ".ooooo.\n#.....#\n#.....#\n#.....#\n.#####."
  expect filled([with_alt(3, 0)]) == ellipse.replace("#", "o")
  tap = each(with_shift(0, 0), with_alt(3, 2), with_both_keys(0, 0))
  expect filled([tap]) == ellipse.replace(".", "o")
}

test "a tap beyond an edge covers nothing, unless that edge wraps" {
  expect filled([over(-1, 0)]) == ellipse
  expect filled([over(3, 2), over(-1, 0)]) == ellipse
  expect filled([over(-1, 0)], Grid { ..box, wrap_x: true })
    == "o#####o\n#.....#\n#.....#\n#.....#\n.#####."
  expect filled([over(-1, 0)], Grid { ..box, wrap_x: true, wrap_y: true })
    == "o#####o\n#.....#\n#.....#\n#.....#\no#####o"
}

test "areas go by the picture as it was, though the preview is painted into it" {
  var sheet = Sheet.of(box, ellipse), fill = Fill<Char>.new(box, '#')
  expect sheet.pour(edit fill, over(3, 2)).size == 15
  expect sheet.picture() == colored_in.replace("o", "#")
  expect fill.add(over(1, 1), _ => panic("read"), (_, _) => panic("compared")).is_empty()

  paints = sheet.pour(edit fill, over(3, 0))
  expect paints.size == 20 and paints.count(paint => paint.value == '.') == 15
  expect every x in 1..=5 { paints.has(Paint { cell: Cell { x, y: 0 }, value: '#' }) }
  expect sheet.picture() == ellipse
  expect in_order(fill.finish()) == [1, 2, 3, 4, 5].map(x => change(x, 0, '#', '#'))
}

test "a key that goes down or up finds the area again" {
  expect filled([over(3, 2), with_alt(3, 2)]) == ellipse.replace(".", "o")
  expect filled([with_shift(3, 2), over(3, 2)]) == colored_in
}

test "canceling a fill restores the picture" {
  grid = Grid { ..box, mirror_y: true }
  var sheet = Sheet.of(grid, ellipse), fill = Fill<Char>.new(grid, 'o')
  for sample in [over(3, 2), with_alt(3, 0), over(0, 0)] { _ = sheet.pour(edit fill, sample) }
  expect sheet.picture() == "o#####.\n#.....#\n#.....#\n#.....#\no#####."
  sheet.paint(fill.cancel())
  expect sheet.picture() == ellipse
}

const mirrored = Grid { width: 5, height: 1, mirror_x: true }

test "an area's mirror images are covered, whatever they hold" {
  expect filled([over(0, 0)], mirrored, ".#...") == "o#..o"

  // The first sample covers (4, 0) only as an image, so the second isn't in its area.
  var sheet = Sheet.of(mirrored, ".#..."), fill = Fill<Char>.new(mirrored, 'o')
  if each(false, true) { _ = sheet.pour(edit fill, over(0, 0)) }
  _ = sheet.pour(edit fill, over(4, 0))
  expect in_order(fill.finish())
    == [0, 1, 2, 3, 4].map(x => change(x, 0, if x == 1 { '#' } else { '.' }, 'o'))
}

const row = Grid { width: 5, height: 1 }
const ramp: List<Int> = [10, 11, 12, 13, 20]

// Returns the column and the value of each paint, where values match if they differ by at most 1.
fn on_ramp(edit fill: Fill<Int>, sample: Sample) -> List<(Int, Int)> {
  paints = fill.add(sample, cell => ramp[cell.x], (value, seed) => (value - seed).abs() <= 1)
  paints.map(paint => (paint.cell.x, paint.value)).sorted()
}

test "a tolerance is measured from the seed, which stays while the pointer is in its area" {
  var fill = Fill<Int>.new(row, 99)
  expect on_ramp(edit fill, over(0, 0)) == [(0, 99), (1, 99)]
  expect on_ramp(edit fill, over(1, 0)) == []
  expect on_ramp(edit fill, over(2, 0)) == [(0, 10), (2, 99), (3, 99)]
  expect fill.preview().map(cell => cell.x).sorted() == [1, 2, 3]
}

test "Alt is a change of keys even while Shift is down" {
  var fill = Fill<Int>.new(row, 99)
  expect on_ramp(edit fill, with_shift(0, 0)) == [(0, 99), (1, 99)]
  expect on_ramp(edit fill, with_both_keys(1, 0)) == [(2, 99)]
}

test "a refused sample isn't a change of keys, and leaving the grid forgets the seed" {
  var fill = Fill<Int>.new(row, 99, limit: 4)
  expect on_ramp(edit fill, over(0, 0)) == [(0, 99), (1, 99)]
  expect on_ramp(edit fill, with_shift(1, 0)) fails TooLarge { limit: 4 }
  expect on_ramp(edit fill, over(1, 0)) == []
  expect on_ramp(edit fill, over(-1, 0)) == [(0, 10), (1, 11)]
  expect on_ramp(edit fill, over(1, 0)) == [(0, 99), (1, 99), (2, 99)]
}

test "a limit of 0 refuses a seed, but not a sample that has none" {
  var fill = Fill<Int>.new(row, 99, limit: 0)
  expect on_ramp(edit fill, over(4, 0)) fails TooLarge { limit: 0 }
  expect on_ramp(edit fill, over(-1, 0)) == []
  expect fill.finish().is_empty()
}

test "`matches` is given a cell's value, and then the seed's" {
  var fill = Fill<Int>.new(row, 99)
  _ = fill.add(over(3, 0), cell => ramp[cell.x], (value, seed) => value >= seed)
  expect fill.preview().map(cell => cell.x).sorted() == [3, 4]
}

test "a seed that doesn't match itself covers just its own cell" {
  var fill = Fill<F64>.new(box, 1.0)
  _ = fill.add(each(over(3, 2), with_shift(3, 2)), _ => 0.0 / 0.0, (value, seed) => value == seed)
  expect fill.preview() == [Cell { x: 3, y: 2 }]
}

test "an area may have as many cells as the limit, but Shift may not search more" {
  var sheet = Sheet.of(box, ellipse), fill = Fill<Char>.new(box, 'o', limit: 15)
  _ = sheet.pour(edit fill, over(3, 2))
  expect sheet.picture() == colored_in
  expect sheet.pour(edit fill, with_shift(3, 0)) fails TooLarge { limit: 15 }

  // With no seed there's nothing to search for.
  _ = sheet.pour(edit fill, with_shift(-1, 0))
  expect sheet.picture() == ellipse
}

test "the limit doesn't count mirror images" {
  var sheet = Sheet.of(mirrored, ".#..."), fill = Fill<Char>.new(mirrored, 'o', limit: 1)
  _ = sheet.pour(edit fill, over(0, 0))
  expect sheet.picture() == "o#..o"
}

test "a refused sample leaves the fill as it was, and it can go on" {
  var sheet = Sheet.of(box, ellipse), fill = Fill<Char>.new(box, 'o', limit: 14)
  _ = sheet.pour(edit fill, over(0, 0))
  expect sheet.pour(edit fill, each(over(3, 2), with_alt(0, 0))) fails TooLarge { limit: 14 }
  expect sheet.pour(edit fill, Sample { x: each(1e9, 0.0 / 0.0), y: 0.5 }) fails OutOfReach { .. }
  expect fill.add(over(0, 0), _ => panic("read"), (_, _) => panic("compared")).is_empty()
  expect fill.finish() == [change(0, 0, '.', 'o')]

  _ = sheet.pour(edit fill, over(6, 4))
  expect fill.finish() == [change(6, 4, '.', 'o')]
}

expect "{TooLarge { limit: 14 }}" == "the fill would go over its limit of 14 cells"
expect Fill<Text>.new(box, "red").finish().is_empty()
