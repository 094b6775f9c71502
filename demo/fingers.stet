// Lets several fingers draw on one picture at once.

import pixeltools { Change, Grid, Paint, Sample, Stroke }

type Canvas {
  picture: List<List<Char>>,                // Only finished changes go in here.
  strokes: Map<Int, Stroke<Char>> = Map(),  // One for each finger that's down.
  history: List<List<Paint<Char>>> = [],    // The paints that undo each finished change.
}

fn Canvas.move(edit self, finger: Int, sample: Sample) {
  _ = @strokes[finger].add(sample, cell => @picture[cell.y][cell.x])
}

// The stroke has painted nothing, so it's just dropped.
fn Canvas.cancel(edit self, finger: Int) { _ = @strokes.swap_remove(finger) }

fn Canvas.finish(edit self, finger: Int) {
  if @strokes.swap_remove(finger) is some(stroke) { @apply(stroke.finish()) }
}

// Undo needs what each cell holds now, and a change's `before` may be older than that.
fn Canvas.apply(edit self, changes: [Change<Char>]) {
  @history.push(changes.map(Change { cell, .. } => Paint { cell, value: @picture[cell.y][cell.x] }))
  for change in changes { @picture[change.cell.y][change.cell.x] = change.after }
}

fn Canvas.undo(edit self) {
  paints = @history.pop() else return
  for paint in paints { @picture[paint.cell.y][paint.cell.x] = paint.value }
}

fn Canvas.screen(self) -> Text {
  var screen = copy @picture
  for _, stroke in @strokes {
    for cell in stroke.preview() { screen[cell.y][cell.x] = stroke.ink_at(cell) }
  }

  screen.map(row => row.map(c => "{c}").join("")).join("\n")
}

fn main() {
  var canvas = Canvas { picture: [".....".char_list()] }
  for finger, (ink, from, to) in [('a', 0.5, 3.5), ('b', 4.5, 1.5), ('c', 2.5, 2.5)] {
    canvas.strokes[finger] = Stroke.new(Grid { width: 5, height: 1 }, :pencil, ink)
    for x in [from, to] { canvas.move(finger, Sample { x, y: 0.5 }) }
  }

  Console.print("{canvas.screen()} with three fingers down")
  canvas.cancel(2)
  canvas.finish(0)
  canvas.finish(1)
  Console.print("{canvas.screen()} with c canceled, and a and b finished")
  canvas.undo()
  Console.print("{canvas.screen()} with b undone")
}
