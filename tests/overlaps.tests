// A stroke or a fill gives back the earlier values that it read, whatever has been painted since.
// demo/fingers.tests has the way to run several at once.

import pixeltools { Fill, Grid }
import ./samples { over }
import ./sheet { Sheet }

const row = Grid { width: 5, height: 1 }

test "a stroke gives back what it read, even ink that has been canceled since" {
  var sheet = Sheet { grid: row }
  first = sheet.drag(:pencil, 'a', [over(0, 0), over(3, 0)])
  second = sheet.drag(:pencil, 'b', [over(4, 0), over(1, 0)])
  sheet.paint(first.cancel())
  expect sheet.picture() == "....b"
  sheet.paint(second.cancel())
  expect sheet.picture() == ".aaa."
}

test "a fill gives back what it read, even where a stroke has painted since" {
  var sheet = Sheet.of(row, "...#."), fill = Fill<Char>.new(row, 'o')
  _ = sheet.pour(edit fill, over(0, 0))
  _ = sheet.drag(:pencil, 'b', [over(4, 0), over(1, 0)])
  expect fill.finish().map(change => change.before) == "...".char_list()
  sheet.paint(fill.cancel())
  expect sheet.picture() == "...bb"
}
