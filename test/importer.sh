#!/bin/sh
# A program that imports the package has to pass `stet prove`, or it can't be released.
set -eu

package=$PWD
program=$(mktemp -d)
trap 'rm -rf "$program"' EXIT
cd "$program"
stet new . tool empty
stet add "$package" local/pixeltools

cat > src/main.stet <<'END'
import local/pixeltools { Grid, Sample, Stroke }

fn main() {
  var stroke = Stroke<F64>.new(Grid { width: 8, height: 3 }, :pencil, 1.0)
  _ = stroke.add(Sample { x: 0.5, y: 0.5 }, _ => 0.0 / 0.0)
  Console.print("{stroke.finish().size}")
}
END

stet prove --thorough
