#!/bin/sh
# Runs 10,000 crawlers with a million shots in a built program. They all have to keep going, and a
# typical tick has to fit in a frame.
set -eu
. test/figures
stet build bench/main.stet -o tmp/shots-test >/dev/null
found=$(tmp/shots-test | grep '^crawlers_with_shots:')
expect_figure "$found" blocks -eq 90000
expect_figure "$found" pushes_per_tick -eq 10000
expect_figure "$found" jams_per_tick -eq 0
expect_figure "$found" median_us -lt 16000
