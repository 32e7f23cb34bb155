#!/bin/sh
# Asks for fates that are a long way off, in a built program. A world that's one contraption is
# asked both ways.
set -eu
stet build bench/fates.stet -o tmp/fates-test >/dev/null

# Takes a level, a limit on ticks, the fate, and the most milliseconds for each answer.
expect() {
  found=$(timeout 30 tmp/fates-test "$1" "$2") || { echo "$1 $2 failed, or took over 30 s"; exit 1; }
  echo "$found" | while read -r _ line; do
    ms=${line##*, in }
    [ "${line%, in *}" = "$3" ] && [ "${ms% ms}" -lt "$4" ] ||
      { echo "$1 $2: expected '$3' within $4 ms, and found '$line'"; exit 1; }
  done
}

expect gate 36010 "rests(36001)" 2000
expect floor 100010 "rests(100000)" 2000
for limit in 2000000000 2147483647 9223372036854775807; do expect shedder $limit unknown 1000; done
expect doomed 9223372036854775807 "rests(1995)" 1000
expect punctual 9223372036854775807 "rests(0)" 30000
expect late 9223372036854775807 unknown 30000

# These are about memory, which the program limits.
expect shots 9999999 unknown 30000
expect shots 10000000 "rests(10000000)" 30000
expect anchor 10000000 "rests(10000000)" 30000
expect shuttles 2011945 unknown 30000
expect shuttles 2011946 "cycles(Cycle { after: 0, period: 2011946 })" 30000
