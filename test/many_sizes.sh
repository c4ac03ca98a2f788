#!/bin/sh
# Checks that the built program, $PROGRAM, stays quick however many cartons are being filled at
# once. slow/many_sizes.sh does so with eight-hour shifts.
set -eu
. "$(dirname "$0")/speed_helpers.sh"

tries=3  # These shifts are short, so a busy machine can spoil a timing.
write_crop 10000

# Each kind of timer, with the work in following the log, and then in replaying it after a restart.
# Each size has an equal share of the crop.
for timer in '' '--fill-time 1' '--fill-time 540'; do
  write_sizes 255 1 257
  check_speed --crop crop --lanes 255 --crashes 0 $timer
  check_speed --crop crop --lanes 255 --crashes 100 $timer

  write_sizes 100 1 655
  check_speed --crop crop --lanes 120 --nodes 5 --blackouts 20 $timer
done
