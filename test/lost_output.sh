#!/bin/sh
# Runs the built program, $PROGRAM, with a full disk for its output.
set -eu

# Output that's lost gives exit code 3, even if the shift was abandoned too.
check_lost_output() {
  code=0
  "$PROGRAM" "$@" > /dev/full 2> err || code=$?
  echo 'grader: the output is incomplete: "standard output": the disk is full' | diff - err
  [ "$code" = 3 ] || { echo "lost output gave exit code $code"; exit 1; }
}

check_lost_output --fruit 3
check_lost_output --fruit 5000
check_lost_output --fruit 3 --loss 100
