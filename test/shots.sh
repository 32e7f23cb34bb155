#!/bin/sh
# Runs 10,000 crawlers with a million shots in a built program. They all have to keep going, and a
# typical tick has to fit in a frame.
set -eu
stet build bench/main.stet -o tmp/shots-test >/dev/null
found=$(tmp/shots-test | grep -A1 '^crawlers with a million shots: ')
echo "$found" | grep -q ': 90000 blocks, 10000 pushes and 0 jams a tick$' || { echo "$found"; exit 1; }
whole_ms=$(echo "$found" | sed -n 's/^  tick: median \([0-9]*\)[.0-9]*ms,.*/\1/p')
[ -n "$whole_ms" ] && [ "$whole_ms" -lt 16 ] || { echo "expected under 16 ms: $found"; exit 1; }
