#!/bin/sh
# A program that imports the package has to pass `stet prove`, or it can't be released. That must
# hold for any cells that own their data and can be copied, however it reads them.
set -eu

package=$PWD
program=$(mktemp -d)
trap 'rm -rf "$program"' EXIT
cd "$program"
stet new . tool empty
stet add "$package" local/pixeltools

# Prints a whole stroke and a whole fill, and begins each with two inks, given a cell type, an ink,
# a `value_at` and perhaps a `matches`.
strokes=0
stroke() {
  strokes=$((strokes + 1))
  name=stroke$strokes
  echo "  var $name = Stroke<$1>.new(grid, :pencil, $2)"
  echo "  _ = $name.add(Sample { x: 0.5, y: 0.5 }, $3)"
  echo "  Console.print(\"{$name.preview().size} {$name.cancel().size} {$name.finish().size}\")"
  name=fill$strokes
  echo "  var $name = Fill<$1>.new(grid, $2)"
  echo "  _ = $name.add(Sample { x: 0.5, y: 0.5 }, $3, ${4:-(a, b) => a == b})"
  echo "  Console.print(\"{$name.preview().size} {$name.cancel().size} {$name.finish().size}\")"
  echo "  _ = Stroke<$1>.checkered(grid, :line, $2, $2).ink_at(Cell { x: 1, y: 0 })"
  echo "  _ = Fill<$1>.checkered(grid, $2, $2).ink_at(Cell { x: 1, y: 0 })"
}

{
  cat <<'END'
import local/pixeltools { Cell, Fill, Grid, OutOfReach, Sample, Stroke, Tool }

data Thread { name: Text, weight: F64 }
type Tile = floor | wall(Int)

// This can't be compared.
type Queue { jobs: Heap<Int> = Heap() }

// Programs list the tools and a stroke's failures, so neither list may grow.
fn tap(tool: Tool) -> Text fails OutOfReach {
  var stroke = Stroke<Int>.new(Grid { width: 1, height: 1 }, tool, 1)
  _ = stroke.add(Sample { x: 0.5, y: 0.5 }, _ => 0)
  match tool { :pencil => "pencil"; :line => "line"; :ellipse => "ellipse" }
}

fn main() {
  Console.print(tap(:line))
  grid = Grid { width: 8, height: 3, mirror_x: true }
  pixels = List.filled(3, List.filled(8, u32(0)))
  var cache = Map<Cell, Int>()
END
  stroke 'F64' '1.0' '_ => 0.0 / 0.0'
  stroke 'Bool' 'true' '_ => false'
  stroke 'u32' '1' 'cell => pixels[cell.y][cell.x]'
  stroke 'Int?' 'none' 'cell => cell.x'
  stroke 'Text' '"red"' 'cell => "{cell.x}"'
  stroke '[F32; 3]' '[1.0, 0.5, 0.0]' '_ => [0.0, 0.0, 0.0]'
  stroke 'List<Int>' '[1]' 'cell => [cell.x]'
  stroke 'Thread' 'Thread { name: "red", weight: 1.0 }' '_ => Thread { name: "", weight: 0.0 }'
  stroke 'Tile' ':wall(2)' '_ => :floor'
  stroke 'Int' '1' 'cell => cache.get_or_insert(cell, 3)'
  stroke 'Int' '1' '_ => Random.below(5)' '(_, _) => Random.below(2) == 0'
  stroke 'Queue' 'Queue {}' '_ => Queue {}' '(a, b) => a.jobs.size == b.jobs.size'
  echo '}'
} > src/main.stet

stet prove --thorough -v > verdicts.txt 2>&1 || { cat verdicts.txt; exit 1; }

# Passing for these types is luck, unless the program had nothing to prove about the modules that
# are generic over them. It only has to prove some of the trail's claims, and those have no cells.
if grep '^deps/local.pixeltools/' verdicts.txt | grep -v '/drawing/trail\.stet:'; then
  echo "An importer has to prove those claims again."
  exit 1
fi

# The README says which types don't build.
for cell in 'Str' '[Int]' 'Label' 'Ticket'; do
  cat > src/main.stet <<END
import local/pixeltools { Stroke }

data Label { name: Str }
unique type Ticket { number: Int }

fn size(stroke: Stroke<$cell>) -> Int { stroke.preview().size }

fn main() {}
END
  stet check > verdict.txt 2>&1 || true
  grep -q unmet-trait verdict.txt || { echo "$cell should be refused."; cat verdict.txt; exit 1; }
done
