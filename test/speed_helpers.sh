# What test/many_sizes.sh and slow/many_sizes.sh share. They read it with `.`, and it has no #! line
# so that it isn't run as a test.

# A shift with many sizes may take at most this many times as long as with the usual six.
max_slowdown=3

# Writes $1 sizes to the file `sizes`. The first starts at $2 grams, and each is $3 grams wide.
write_sizes() {
  awk -v sizes="$1" -v first="$2" -v width="$3" 'BEGIN {
    for (n = 1; n <= sizes; n++) print n, first + width * (n - 1), first + width * n - 1
  }' > sizes
}

# Writes $1 fruit to the file `crop`, spread evenly over every weight that's allowed.
write_crop() {
  awk -v fruit="$1" 'BEGIN { while (n++ < fruit) print 1 + (n * 7919) % 65535 }' > crop
}

# Prints the processor time of one shift, in seconds. A busy machine changes that less than it does
# the time on the clock.
#
# The shell's `times` prints two lines, and the second begins with the user time of all the children
# that it has waited for, as in 0m1.25s. In a new subshell, this shift is the only one. `times` has
# to write to a file, since in a pipeline it would run in another subshell, which has no children.
seconds_for() {
  ("$PROGRAM" "$@" > out && times > times)
  awk 'NR == 2 { split($1, time, /[ms]/); print 60 * time[1] + time[2] }' times
}

# Times a shift with these options, with the usual sizes and then with those in `sizes`. It fails
# if the second is too slow in each of $tries tries.
check_speed() {
  for try in $(seq "$tries"); do
    usual=$(seconds_for "$@")
    many=$(seconds_for --sizes sizes "$@")
    echo "$(wc -l < sizes) sizes, $*: $many s, against $usual s"
    if awk "BEGIN { exit $many > $max_slowdown * $usual }"; then return; fi
  done
  exit 1
}
