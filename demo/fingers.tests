import pixeltools { Fill, Tool }
import /tests/samples { over }

// One finger has drawn `a` from (0, 0) to (3, 0), and another `b` from (4, 0) to (1, 0).
fn with_two_fingers_down(first_to_move: Int) -> Canvas {
  var canvas = Canvas { picture: [".....".char_list()] }
  canvas.strokes[0] = Stroke.new(Grid { width: 5, height: 1 }, :pencil, 'a')
  canvas.strokes[1] = Stroke.new(Grid { width: 5, height: 1 }, :pencil, 'b')
  for finger in [first_to_move, 1 - first_to_move] {
    for x in [[0.5, 3.5], [4.5, 1.5]][finger] { canvas.move(finger, Sample { x, y: 0.5 }) }
  }

  canvas
}

test "canceling two strokes that overlap leaves nothing, in either order" {
  var canvas = with_two_fingers_down(first_to_move: each(0, 1))
  for finger in each([0, 1], [1, 0]) { canvas.cancel(finger) }
  expect canvas.screen() == "....."
}

test "canceling a stroke takes nothing from one that has finished" {
  var canvas = with_two_fingers_down(first_to_move: each(0, 1))
  canvas.finish(0)
  canvas.cancel(1)
  expect canvas.screen() == "aaaa."
}

test "two strokes that overlap are undone in turn" {
  var canvas = with_two_fingers_down(first_to_move: each(0, 1))
  canvas.finish(0)
  canvas.finish(1)
  expect canvas.screen() == "abbbb"
  canvas.undo()
  expect canvas.screen() == "aaaa."
  canvas.undo()
  expect canvas.screen() == "....."
}

// A few fingers on a small grid, so that they often overlap.
type Finger = Int where 0 <= it <= 2
type Position = Int where 0 <= it <= 2

// A finger that isn't down yet begins a stroke with the tool. One fill can be under way too.
type Action =
  | drag(Finger, Tool, Position, Position)
  | cancel(Finger)
  | finish(Finger)
  | pour(Position, Position)
  | finish_fill
  | undo

fn with_changes(picture: Str, changes: [Change<Char>]) -> Text {
  var rows = picture.lines().map(row => row.char_list())
  for change in changes { rows[change.cell.y][change.cell.x] = change.after }
  rows.map(row => row.map(c => "{c}").join("")).join("\n")
}

// The model keeps a whole picture for each finished change, and so needs no earlier values.
test "whatever overlaps, a cancel leaves nothing, and an undo gives back the picture before" (
  mirror_x: Bool,
  actions: List<Action>,
) {
  grid = Grid { width: 3, height: 3, mirror_x }
  var versions: List<Text> = ["..#\n.#.\n..."]
  var canvas = Canvas { picture: versions[0].lines().map(row => row.char_list()) }
  var fill = Fill<Char>.new(grid, 'o')
  for action in actions {
    latest = copy versions[versions.size - 1]
    match action {
      :drag(finger, tool, x, y) => {
        _ = canvas.strokes.get_or_insert(finger, Stroke.new(grid, tool, "abc".char_list()[finger]))
        canvas.move(finger, over(x, y))
      }

      :cancel(finger) => canvas.cancel(finger)
      :finish(finger) => {
        if canvas.strokes.get(finger) is some(stroke) {
          versions.push(with_changes(latest, stroke.finish()))
        }

        canvas.finish(finger)
      }

      :pour(x, y) => {
        _ = fill.add(over(x, y), cell => canvas.picture[cell.y][cell.x], (a, b) => a == b)
      }

      :finish_fill => {
        changes = replace(edit fill, Fill.new(grid, 'o')).finish()
        versions.push(with_changes(latest, changes))
        canvas.apply(changes)
      }

      :undo => {
        versions.truncate(max(versions.size - 1, 1))
        canvas.undo()
      }
    }

    previews = canvas.strokes.values().flat_map(stroke => stroke.finish())
    expect canvas.screen() == with_changes(versions[versions.size - 1], previews)
  }

  for finger in 0..3 { canvas.cancel(finger) }
  for version in versions.reversed() {
    expect canvas.screen() == version
    canvas.undo()
  }
}
