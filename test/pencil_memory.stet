// A pencil's memory mustn't grow with its samples, or with how far the pointer has traveled.

import pixeltools { Cell, Grid, Sample, Stroke }
import unix

const icon = Grid { width: 32, height: 32 }

fn over(x: Int, y: Int) -> Sample { Sample { x: F64(x) + 0.5, y: F64(y) + 0.5 } }

// The most memory that this program has held so far.
fn peak_bytes() -> Int {
  :ok(_, _, peak) = Process.resource_usage() else panic("a process can read its own usage")
  peak
}

fn wild_samples_fit(grid: Grid) -> Bool {
  var stroke = Stroke<Int>.new(grid, :pencil, 1)
  for i in 0..1000 {
    _ = stroke.add(over(if i % 2 == 0 { -65_000 } else { 65_000 }, 5), _ => 0)
  }

  cells = stroke.finish().map(change => change.cell).sorted_by(cell => cell.x)
  Console.print("{grid}: {cells.size} cells in {peak_bytes()} bytes")

  cells == List.filled_by(32, x => Cell { x, y: 5 }) and peak_bytes() < 50_000_000
}

fn main() -> u8 {
  if wild_samples_fit(icon) and wild_samples_fit(Grid { ..icon, wrap_x: true }) { 0 } else { 1 }
}
