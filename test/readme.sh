#!/bin/sh
# Each program in README.md has to print the text below it, in a project that imports the package.
set -eu

package=$PWD
program=$(mktemp -d)
trap 'rm -rf "$program"' EXIT
cd "$program"
stet new . tool empty
stet add "$package" local/pixeltools

awk '
  /^```stet$/ { file = "example" ++count ".code"; next }
  /^```text$/ { file = "example" count ".output"; next }
  /^```$/ { file = "" }
  file { print > file }
' "$package/README.md"

for example in example*.code; do
  cp "$example" src/main.stet
  stet run src/main.stet > printed.txt
  diff "${example%.code}.output" printed.txt
done

# The tests of several strokes at once only speak for the README while it shows the same code.
sed '1,2d; s|^import |&local/|' "$package/demo/fingers.stet" > fingers.txt
diff fingers.txt "$(grep -l 'type Canvas' example*.code)"
