#!/bin/sh
# No code may take a stroke off its grid or out of symmetry, even if it's private and isn't a
# method. This adds such functions to a copy of the package, and expects each to be refused.
set -eu

package=$PWD
scratch=$(mktemp -d)
trap 'rm -rf "$scratch"' EXIT
cd "$scratch"

# Takes a file, what `stet prove` should say, and a function called `added` to put in that file.
says() {
  cp -R "$package"/*.stet "$package/drawing" .
  echo "$3" >> "$1"
  stet prove added > verdict.txt 2>&1 || true
  grep -q "$2" verdict.txt || { echo "Expected \"$2\" of: $3"; cat verdict.txt; exit 1; }
}

# The cover's own module may write to it, but has to keep its claims.
says drawing/cover.stet 'prove: passed' \
  'fn added(edit cover: Cover) { cover.draft.clear() }'
says drawing/cover.stet 'is_on(.* is false' \
  'fn added(edit cover: Cover) { cover.cells.add(Cell { x: -1, y: 0 }) }'
says drawing/cover.stet 'is_symmetric(.* is false' \
  'fn added() -> Cover {
  grid = Grid { width: 2, height: 1, mirror_x: true }
  Cover { grid, cells: Set.of([Cell { x: 0, y: 0 }]), draft: Set() }
}'

# The modules that are generic can't write to it at all.
says drawing/overlay.stet 'private-field.*Cover' \
  'fn added(edit overlay: Overlay<Int>) { overlay.cover.cells.add(Cell { x: -1, y: 0 }) }'
says stroke.stet 'private-field.*Cover' \
  'fn added(edit stroke: Stroke<Int>, grid: Grid) { stroke.overlay.cover.grid = grid }'
says fill.stet 'private-field.*Cover' \
  'fn added(edit fill: Fill<Int>) { fill.overlay.cover.cells.swap_remove(Cell { x: 0, y: 0 }) }'
