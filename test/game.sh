#!/bin/sh
# Plays the benchmark's game in a built program. The checksums are those that the first engine
# gave, which ran every block in one Grid.
set -eu
stet build bench/game.stet -o tmp/game-test >/dev/null
expect() {
  found=$(tmp/game-test 1 "$1")
  [ "$found" = "$2" ] || { echo "with a scatter of $1, expected '$2' and found '$found'"; exit 1; }
}

expect 3 "172200 blocks, checksums 494012667750 and 52959738"
expect 0 "172228 blocks, checksums 460957339171 and 49467675"
