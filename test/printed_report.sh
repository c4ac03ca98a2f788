#!/bin/sh
# Runs the built program, $PROGRAM, and checks the timeline and the cartons that it prints.
set -eu

# Runs a shift of $1 fruit. Each must be listed once, in a carton of its size that has room for it.
# No node may be said to lead while it's down, or at the same moment as another takeover.
check_shift() {
  "$PROGRAM" --fruit "$@" > out
  awk -v total="$1" '
    function size_of(g) {
      return g >= 300 ? 12 : g >= 260 ? 14 : g >= 230 ? 16 : g >= 205 ? 18 : g >= 185 ? 20 : 24
    }
    function fail(why) { print why; failed = 1; exit }
    / crashes$/ { down[$3] = 1 }
    / restarts$/ { down[$3] = 0 }
    / leads, / {
      if (down[$3]) fail($1 " node " $3 " leads while it is down")
      if (takeovers_at[$1]++) fail($1 " two takeovers are shown")
    }
    /^carton/ { carton = $2; size = $4 + 0 }
    /^  #/ {
      if (NF > size) fail(carton " is overfilled")
      for (i = 1; i <= NF; i++) {
        split($i, part, ":")
        if (seen[part[1]]++) fail(part[1] " is in two cartons")
        if (size_of(part[2] + 0) != size) fail(carton " mixes sizes")
        packed++
      }
    }
    END {
      if (!failed && packed != total) { print "packed " packed " of " total; failed = 1 }
      exit failed
    }
  ' out
}

check_shift 300
check_shift 300 --lanes 255
check_shift 300 --nodes 255
check_shift 300 --crashes 1000
check_shift 2000 --nodes 5 --crashes 40 --partitions 20 --blackouts 5 --loss 25
check_shift 2000 --nodes 5 --crashes 40 --partitions 20 --blackouts 5 --loss 25 --fill-time 1
check_shift 300 --lanes 255 --fill-time 540
check_shift 300 --lanes 1 --fill-time 540

# No takeover is completed until the last partition has ended.
check_shift 300 --nodes 2 --lanes 255 --crashes 0 --partitions 600 --loss 0
check_shift 300 --nodes 2 --lanes 255 --partitions 20 --loss 30
check_shift 300 --nodes 4 --lanes 255 --partitions 2000 --loss 0
check_shift 300 --nodes 2 --partitions 20000

# The fruit is shipped, but the nodes are never all up to date at once.
check_shift 1 --nodes 255 --loss 65 --seed 11

# An eight-hour shift.
check_shift 200000 --crashes 100 --partitions 20 --blackouts 5
check_shift 200000 --crashes 100 --partitions 20 --blackouts 5 --fill-time 20
