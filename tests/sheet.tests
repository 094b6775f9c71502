// A picture of characters, which paints each preview straight into itself, as an editor might.

import pixeltools { Cell, Fill, Grid, Paint, Sample, Stroke, Tool }

pub data Sheet { grid: Grid, cells: Map<Cell, Char> = Map() }

pub fn Sheet.of(grid: Grid, picture: Str) -> Sheet {
  var sheet = Sheet { grid }
  for y, row in picture.lines() {
    for x, value in row.char_list() { sheet.cells[Cell { x, y }] = value }
  }

  sheet
}

pub fn Sheet.get(self, cell: Cell) -> Char { @cells.get(cell) else '.' }

pub fn Sheet.paint(edit self, paints: [Paint<Char>]) {
  for paint in paints { @cells[paint.cell] = paint.value }
}

// Paints a stroke in one ink or two, and returns it unfinished.
pub fn Sheet.drag(
  edit self,
  tool: Tool,
  ink: Char,
  samples: [Sample],
  second_ink: Char? = none,
) -> Stroke<Char> {
  var stroke = match second_ink {
    some(second) => Stroke<Char>.checkered(@grid, tool, ink, second)
    none => Stroke<Char>.new(@grid, tool, ink)
  }

  for sample in samples { _ = @follow(edit stroke, sample) }
  stroke
}

// Gives a stroke a sample, and returns what was painted.
pub fn Sheet.follow(edit self, edit stroke: Stroke<Char>, sample: Sample) -> List<Paint<Char>> {
  paints = stroke.add(sample, cell => @get(cell))
  @paint(paints)
  paints
}

// Gives a fill a sample, with values that match when they're equal, and returns what was painted.
pub fn Sheet.pour(edit self, edit fill: Fill<Char>, sample: Sample) -> List<Paint<Char>> {
  paints = fill.add(sample, cell => @get(cell), (value, seed) => value == seed)
  @paint(paints)
  paints
}

pub fn Sheet.picture(self) -> Text {
  var text = ""
  for y in 0..@grid.height {
    if y > 0 { text.add("\n") }
    for x in 0..@grid.width { text.push_char(@get(Cell { x, y })) }
  }

  text
}

// The picture that a stroke leaves on a blank sheet.
pub fn drawn(
  grid: Grid,
  tool: Tool,
  samples: [Sample],
  ink: Char = '#',
  second_ink: Char? = none,
) -> Text {
  var sheet = Sheet { grid }
  _ = sheet.drag(tool, ink, samples, second_ink)
  sheet.picture()
}

// The cells of a stroke's finished change, on a grid of any size.
pub fn changed(grid: Grid, tool: Tool, samples: [Sample]) -> Set<(Int, Int)> {
  var sheet = Sheet { grid }
  Set.of(sheet.drag(tool, '#', samples).finish().map(change => (change.cell.x, change.cell.y)))
}
