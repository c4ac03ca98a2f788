#!/bin/sh
# Checks that the built program, $PROGRAM, stays quick on eight-hour shifts with many sizes. It
# takes over a minute, so the gate only runs test/many_sizes.sh. Run it in an empty folder.
set -eu
. "$(dirname "$0")/../test/speed_helpers.sh"

tries=1

write_sizes 255 1 257
write_crop 200000
check_speed --crop crop --lanes 255 --crashes 100 --fill-time 540
check_speed --crop crop --lanes 255 --crashes 100

# These sizes take nearly all of a drawn crop.
write_sizes 100 130 2
check_speed --fruit 200000 --lanes 120 --crashes 100 --fill-time 540
check_speed --fruit 200000 --lanes 120 --crashes 100
