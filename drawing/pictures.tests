// Helpers that let a test show the shape that it expects.

import ./point { Point }

pub type Near = Int where -12 <= it <= 12

pub fn at(x: Int, y: Int) -> Point { Point { x, y } }

// Draws the points inside the smallest box that holds them.
pub fn picture(points: [Point]) -> Text {
  xs = points.map(point => point.x)
  ys = points.map(point => point.y)
  var rows = List<Text>()
  for y in (ys.min() else 0)..=(ys.max() else 0) {
    var row = ""
    for x in (xs.min() else 0)..=(xs.max() else 0) {
      row.add(if points.has(at(x, y)) { "#" } else { "." })
    }

    rows.push(row)
  }

  rows.join("\n")
}
