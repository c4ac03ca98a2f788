#!/bin/sh
# Runs the built program, $PROGRAM, on large files, and checks its totals against the files alone.
set -eu

# Writes a crop of $1 fruit, with weights from 1 to $2.
write_crop() {
  awk -v fruit="$1" -v most="$2" 'BEGIN { while (n++ < fruit) print 1 + (n * 7919) % most }' > crop
}

# How many cartons a size takes depends on timing, so this compares the fruit and the grams.
check_totals() {
  awk '
    FILENAME == "sizes" { counts[$1]; for (g = $2; g <= $3; g++) size_of[g] = $1; next }
    { size = $1 in size_of ? size_of[$1] : 0; fruit[size]++; grams[size] += $1 }
    END {
      for (size = 1; size <= 255; size++) {
        if (size in counts) printf "size %d: %d fruit, %.0f g\n", size, fruit[size], grams[size]
      }
      printf "rejected: %d fruit, %.0f g\nleft over: 0 fruit, 0 g\n", fruit[0], grams[0]
    }
  ' sizes crop > expected
  "$PROGRAM" --sizes sizes --crop crop --totals "$@" > out
  cut -d , -f 1,2 out | diff expected -
}

# An eight-hour shift, in which most of the fruit is rejected.
printf '48 213 269\n70 135 176\n60 177 210\n' > sizes
write_crop 200000 400
check_totals --crashes 100 --partitions 20 --blackouts 5

# Every count there is, on the longest belt and on the shortest.
awk 'BEGIN { for (n = 255; n >= 1; n--) print n, 257 * n - 250, 257 * n }' > sizes
write_crop 20000 65535
check_totals --lanes 255
write_crop 1000 65535
check_totals --lanes 1

# A crop may come from a pipe.
cat crop | "$PROGRAM" --sizes sizes --crop /dev/stdin --totals --lanes 1 | diff out -

# But one pipe can't hold both files, since reading the sizes would leave no crop.
code=0
cat sizes | "$PROGRAM" --sizes /dev/stdin --crop /dev/stdin > out 2> err || code=$?
echo "grader: --sizes and --crop can't name the same file (see --help)" | diff - err
[ "$code" = 2 ] && [ ! -s out ] || { echo "one pipe for both files gave exit code $code"; exit 1; }
