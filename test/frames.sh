#!/bin/sh
# Runs large worlds in which nothing collides, in a built program. Every tick has to fit in a frame.
set -eu
stet build bench/frames.stet -o tmp/frames-test >/dev/null

# Takes a level, and what its ticks have to report.
expect() {
  found=$(timeout 60 tmp/frames-test "$1") || { echo "$1 failed, or took over 60 s"; exit 1; }
  slowest=${found##*slowest }
  case $found in *"$2"*) [ "${slowest% us}" -le 16000 ] ;; *) false ;; esac ||
    { echo "$1: expected '$2' with no tick over 16 ms, and found '$found'"; exit 1; }
}

expect floor "20000000 pushes and 0 jams"
expect bottom "20000000 pushes and 0 jams"
for level in plots quick restored; do
  joined=$(tmp/frames-test $level joined)
  expect $level "${joined%% *} pushes and 0 jams
$(echo "$joined" | grep '^checksum')
"
done
