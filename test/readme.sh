#!/bin/sh
# Runs each example in README.md. Each has to print just what the block of text after it shows.
set -eu
mkdir -p tmp

# Takes a language and a number from 1 up, and prints that block of README.md.
block() {
  awk -v fence='```'"$1" -v wanted="$2" '
    $0 == "```" { is_inside = 0 }
    is_inside { print }
    $0 == fence { is_inside = (++count == wanted) }
  ' README.md
}

count=$(grep -c '^```stet$' README.md)
for number in $(seq "$count"); do
  # Inside its own folder, the package has no scope.
  block stet "$number" | sed 's|^import game/pushers|import pushers|' >tmp/example.stet
  stet run tmp/example.stet >tmp/example.txt
  block text "$number" | diff - tmp/example.txt || { echo "example $number is wrong"; exit 1; }
done
