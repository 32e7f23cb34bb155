#!/bin/sh
# Finds the machines of the benchmark's large levels in a built program. Each takes under a second.
set -eu
stet build bench/machines.stet -o tmp/machines-test >/dev/null
expect() {
  found=$(timeout 20 tmp/machines-test 32 "$1") || { echo "$1 failed, or took over 20 s"; exit 1; }
  [ "${found%, in *}" = "$1: $2" ] || { echo "expected '$2' and found '$found'"; exit 1; }
}

expect floor "10000 machines of 90000 blocks, 10000 crawl and 0 rest"
expect wall "1 machines of 101000 blocks, 0 crawl and 1 rest"
expect surrounded "1 machines of 101000 blocks, 0 crawl and 1 rest"
expect mounted "1 machines of 202000 blocks, 0 crawl and 1 rest"
expect chained "1 machines of 103001 blocks, 0 crawl and 1 rest"
