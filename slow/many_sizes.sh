#!/bin/sh
# Times the built program, $PROGRAM, on eight-hour shifts. With many sizes, one may take at most
# three times as long as with the usual six. Run it in an empty folder.
set -eu

# Prints the processor time of one shift, in seconds.
seconds_for() {
  ("$PROGRAM" --crashes 100 "$@" > out && times > times)
  awk 'NR == 2 { split($1, time, /[ms]/); print 60 * time[1] + time[2] }' times
}

check_speed() {
  usual=$(seconds_for "$@")
  many=$(seconds_for --sizes sizes "$@")
  echo "$(wc -l < sizes) sizes, $*: $many s, against $usual s"
  awk "BEGIN { exit $many > 3 * $usual }"
}

awk 'BEGIN { for (n = 1; n <= 255; n++) print n, 257 * n - 256, 257 * n }' > sizes
awk 'BEGIN { while (n++ < 200000) print 1 + (n * 7919) % 65535 }' > crop
check_speed --crop crop --lanes 255 --fill-time 540
check_speed --crop crop --lanes 255

awk 'BEGIN { for (n = 1; n <= 100; n++) print n, 128 + 2 * n, 129 + 2 * n }' > sizes
check_speed --fruit 200000 --lanes 120 --fill-time 540
check_speed --fruit 200000 --lanes 120
