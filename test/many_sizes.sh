#!/bin/sh
# Times the built program, $PROGRAM. However many cartons are being filled at once, a shift may take
# at most three times as long as with the usual six sizes. slow/many_sizes.sh has longer shifts.
set -eu

# Prints the processor time of one shift, in seconds.
seconds_for() {
  ("$PROGRAM" --crop crop "$@" > out && times > times)
  awk 'NR == 2 { split($1, time, /[ms]/); print 60 * time[1] + time[2] }' times
}

# Gives each of $1 sizes an equal share of the crop. A busy machine can spoil a timing, so it has
# three tries.
check_speed() {
  awk -v sizes="$1" 'BEGIN {
    width = int(65535 / sizes)
    for (n = 1; n <= sizes; n++) print n, width * (n - 1) + 1, width * n
  }' > sizes
  shift
  for try in 1 2 3; do
    usual=$(seconds_for "$@")
    many=$(seconds_for --sizes sizes "$@")
    echo "$(wc -l < sizes) sizes, $*: $many s, against $usual s"
    if awk "BEGIN { exit $many > 3 * $usual }"; then return; fi
  done
  exit 1
}

awk 'BEGIN { while (n++ < 10000) print 1 + (n * 7919) % 65535 }' > crop

# Each kind of timer, with the work in following the log, and then in replaying it after a restart.
for timer in '' '--fill-time 1' '--fill-time 540'; do
  check_speed 255 --lanes 255 --crashes 0 $timer
  check_speed 255 --lanes 255 --crashes 100 $timer
  check_speed 100 --lanes 120 --nodes 5 --blackouts 20 $timer
done
