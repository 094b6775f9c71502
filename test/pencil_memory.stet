// A pencil's memory mustn't grow with its samples, or with how far the pointer has traveled.

import pixeltools { Cell, Grid, Stroke }
import random
import unix
import /tests/samples { over }

const icon = Grid { width: 32, height: 32 }

// The most memory that this program has held so far.
fn peak_bytes() -> Int {
  :ok(_, _, peak) = Process.resource_usage() else panic("a process can read its own usage")
  peak
}

// Scribbles in a box for a million samples, or else for about two million cells.
fn scribble(grid: Grid, left: Int, width: Int, height: Int, edit rng: random.Rng) {
  var stroke = Stroke<Int>.new(grid, :pencil, 1)
  for _ in 0..min(1_000_000, 4_000_000 / width) {
    _ = stroke.add(over(left + rng.below(width), rng.below(height)), _ => 0)
  }
}

// A pointer may rest, tremble, retrace, circle or fly, on the grid, at its edge or far off it. None
// of that needs more than the kilobytes of the grid's cells and one move.
fn scribbles_fit() -> Bool {
  var rng = random.new(1)
  allowed = peak_bytes() + 4_000_000
  for (width, height) in [(1, 1), (2, 1), (3, 1), (3, 3), (32, 32), (1000, 1000)] {
    for left in [0, 31, -60_000] {
      for wrap_x in [false, true] {
        (wrap_y, mirror_x, mirror_y) = (rng.chance(0.5), rng.chance(0.5), rng.chance(0.5))
        grid = Grid { ..icon, wrap_x, wrap_y, mirror_x, mirror_y }
        scribble(grid, left, width, height, edit rng)
        if peak_bytes() > allowed {
          Console.print(
            "{width} by {height} at x = {left}: {peak_bytes()} > {allowed} bytes on {grid}"
          )
          return false
        }
      }
    }
  }

  true
}

fn wild_samples_fit(grid: Grid) -> Bool {
  var stroke = Stroke<Int>.new(grid, :pencil, 1)
  for i in 0..1000 {
    _ = stroke.add(over(if i % 2 == 0 { -65_000 } else { 65_000 }, 5), _ => 0)
  }

  cells = stroke.finish().map(change => change.cell).sorted_by(cell => cell.x)
  Console.print("{grid}: {cells.size} cells in {peak_bytes()} bytes")

  cells == List.filled_by(32, x => Cell { x, y: 5 }) and peak_bytes() < 50_000_000
}

fn main() -> u8 {
  // These go first, since a higher peak would hide what they take.
  if not scribbles_fit() { return 1 }
  if wild_samples_fit(icon) and wild_samples_fit(Grid { ..icon, wrap_x: true }) { 0 } else { 1 }
}
