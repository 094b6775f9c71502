// One finger has drawn `a` from (0, 0) to (3, 0), and another `b` from (4, 0) to (1, 0).
fn with_two_fingers_down(first_to_move: Int) -> Canvas {
  var canvas = Canvas { picture: [".....".char_list()] }
  canvas.strokes[0] = Stroke.new(Grid { width: 5, height: 1 }, :pencil, 'a')
  canvas.strokes[1] = Stroke.new(Grid { width: 5, height: 1 }, :pencil, 'b')
  for finger in [first_to_move, 1 - first_to_move] {
    for x in [[0.5, 3.5], [4.5, 1.5]][finger] { canvas.move(finger, Sample { x, y: 0.5 }) }
  }

  canvas
}

test "canceling two strokes that overlap leaves nothing, in either order" {
  var canvas = with_two_fingers_down(first_to_move: each(0, 1))
  for finger in each([0, 1], [1, 0]) { canvas.cancel(finger) }
  expect canvas.screen() == "....."
}

test "canceling a stroke takes nothing from one that has finished" {
  var canvas = with_two_fingers_down(first_to_move: each(0, 1))
  canvas.finish(0)
  canvas.cancel(1)
  expect canvas.screen() == "aaaa."
}

test "two strokes that overlap are undone in turn" {
  var canvas = with_two_fingers_down(first_to_move: each(0, 1))
  canvas.finish(0)
  canvas.finish(1)
  expect canvas.screen() == "abbbb"
  canvas.undo()
  expect canvas.screen() == "aaaa."
  canvas.undo()
  expect canvas.screen() == "....."
}
