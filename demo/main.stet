// Draws five small cross-stitch charts from made-up pointer movement, and prints them.

import math { tau }
import pixeltools { Cell, Change, Fill, Grid, Paint, Sample, Stroke, Tool }

// The package doesn't look at cell values, so they can be of a type of our own.
table Thread | symbol: Str {
  bare       | ". "
  black      | "# "
  red        | "o "
  white      | "+ "
}

type Chart { grid: Grid, stitches: List<Thread>, history: List<List<Change<Thread>>> = [] }

fn Chart.new(grid: Grid) -> Chart {
  Chart { grid, stitches: List.filled(grid.width * grid.height, Thread.bare) }
}

fn Chart.index(self, cell: Cell) -> Int { cell.y * @grid.width + cell.x }

// An editor would do these three things as the pointer goes down, moves and comes up.
fn Chart.drag(edit self, tool: Tool, thread: Thread, samples: [Sample]) {
  var stroke = Stroke<Thread>.new(@grid, tool, thread)
  for sample in samples {
    paints = stroke.add(sample, cell => @stitches[@index(cell)])
    for paint in paints { @stitches[@index(paint.cell)] = paint.value }
  }

  @history.push(stroke.finish())
}

// A fill is used in the same way, and also asks which threads match.
fn Chart.fill(edit self, thread: Thread, samples: [Sample]) {
  @pour(Fill.new(@grid, thread), samples)
}

// Two threads that alternate give a shade between them. `Stroke.checkered` does that for any tool.
fn Chart.shade(edit self, thread: Thread, second_thread: Thread, samples: [Sample]) {
  @pour(Fill.checkered(@grid, thread, second_thread), samples)
}

fn Chart.pour(edit self, take fill: Fill<Thread>, samples: [Sample]) {
  for sample in samples {
    paints = fill.add(sample, cell => @stitches[@index(cell)], (value, seed) => value == seed)
    for paint in paints { @stitches[@index(paint.cell)] = paint.value }
  }

  @history.push(fill.finish())
}

fn Chart.undo(edit self) {
  changes = @history.pop() else return
  for change in changes { @stitches[@index(change.cell)] = change.before }
}

fn Chart.print(self, title: Str) {
  Console.print(title)
  for row in @stitches.chunks(@grid.width) {
    Console.print(row.map(thread => thread.symbol).join("").trim_end())
  }
}

fn at(x: F64, y: F64) -> Sample { Sample { x, y } }

fn face() -> Chart {
  var chart = Chart.new(Grid { width: 15, height: 15, mirror_x: true })
  chart.drag(:ellipse, :black, [at(7.5, 7.5), Sample { x: 14.5, y: 9.0, shift: true, alt: true }])
  chart.drag(:line, :black, [at(5.5, 4.5), at(5.5, 6.5)])
  chart.drag(:pencil, :red, [
    at(3.5, 9.5),
    at(4.2, 9.8),
    at(4.6, 10.4),
    at(5.3, 11.2),
    at(7.5, 11.5),
  ])

  // The mustache was a mistake.
  chart.drag(:line, :black, [at(7.5, 8.5), at(0.5, 10.5)])
  chart.undo()
  chart
}

fn gem() -> Chart {
  var chart = Chart.new(Grid { width: 20, height: 10, mirror_x: true, mirror_y: true })
  chart.drag(:line, :black, [at(0.5, 4.5), Sample { x: 10.2, y: 0.7, shift: true }])
  chart.drag(:ellipse, :red, [at(7.5, 3.5), at(12.5, 6.5)])
  chart
}

fn wave() -> Chart {
  var chart = Chart.new(Grid { width: 24, height: 7, wrap_x: true })
  samples = List.filled_by(97, i => {
    turns = F64(i) / 96.0
    at(10.5 + 24.0 * turns, 3.5 + 3.2 * (tau * turns).sin())
  })

  chart.drag(:pencil, :black, samples)
  chart
}

fn rings() -> Chart {
  var chart = Chart.new(Grid { width: 19, height: 7 })
  for left in [0.5, 12.5] {
    chart.drag(:ellipse, :black, [at(left, 0.5), at(left + 6.0, 6.5)])
  }

  // The pointer goes down between the rings, and then slides into the first.
  chart.fill(:red, [at(9.5, 3.5), at(3.5, 3.5)])
  chart.fill(:red, [Sample { x: 15.5, y: 0.5, alt: true }])
  chart
}

fn ball() -> Chart {
  var chart = Chart.new(Grid { width: 11, height: 11 })
  chart.drag(:ellipse, :black, [at(0.5, 0.5), at(10.5, 10.5)])
  chart.drag(:line, :black, [at(0.5, 5.5), at(10.5, 5.5)])
  chart.shade(:red, :white, [at(5.5, 2.5)])
  chart.shade(:red, :white, [at(4.5, 8.5)])
  chart
}

fn main() {
  face().print("A circle, one eye and half a smile, in a mirror:")
  gem().print("\nOne snapped line and an ellipse, in two mirrors:")
  wave().print("\nA freehand wave that runs off the right and comes back at the left:")
  rings().print("\nOne ring filled in, and the other's outline recolored with Alt:")
  ball().print("\nA ball that's shaded with two threads, by two fills that line up:")
}
