#!/bin/sh
# Runs large worlds in which nothing collides, in a built program. Every tick has to fit in a frame.
set -eu
. test/figures
stet build bench/frames.stet -o tmp/frames-test >/dev/null

# Runs a level, and leaves its figures in $found.
expect_smooth() {
  found=$(timeout 60 tmp/frames-test "$1") || { echo "$1 failed, or took over 60 s"; exit 1; }
  expect_figure "$found" jams -eq 0
  expect_figure "$found" slowest_us -le 16000
}

for level in floor bottom; do
  expect_smooth $level
  expect_figure "$found" pushes -eq 20000000
done

# Joining the plots' floors mustn't change any push.
for level in plots quick restored; do
  joined=$(tmp/frames-test $level joined)
  expect_smooth $level
  for name in pushes checksum; do expect_figure "$found" $name -eq "$(figure "$joined" $name)"; done
done
