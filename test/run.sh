#!/bin/sh
# Tests the output and exit codes of the built program, $PROGRAM. It runs in an empty folder.
set -eu

# Runs a command, saves what it prints in the files out and err, and checks its exit code.
expect_exit() {
  expected_code=$1
  shift
  code=0
  "$@" > out 2> err || code=$?
  if [ "$code" != "$expected_code" ]; then
    echo "$*: expected exit code $expected_code, but got $code: $(cat err)"
    exit 1
  fi
}

expect_text() {
  grep -qF -- "$2" "$1" || { echo "expected '$2' in $1, but got: $(cat "$1")"; exit 1; }
}

mkdir left right
expect_exit 1 "$PROGRAM" status
expect_exit 0 "$PROGRAM" pair --left-ceiling 12 --right-ceiling 8
mv right pocket
expect_exit 0 "$PROGRAM" status
expect_text out 'volume 6 of 12'
expect_text out 'right: away'
mv pocket right

# A watch sees an aid return, though its folder wasn't there at the start.
wait_for() {
  for _ in $(seq 300); do
    if grep -qF -- "$1" watched; then return; fi
    sleep 0.1
  done
  expect_text watched "$1"
}

mv right pocket
: > watched
timeout 100 "$PROGRAM" watch > watched &
watch=$!
trap 'kill $watch' EXIT
wait_for 'right: away'
expect_exit 0 "$PROGRAM" louder 20
expect_exit 1 "$PROGRAM" set --microphone front
wait_for 'volume 12 of 12'
mv pocket right
wait_for 'The right aid follows it 6 steps up, but stops at its ceiling of 8.'
wait_for 'volume 8 of 8'

# It leaves a file alone that's still being copied in, but does rebuild one that stays damaged.
mkdir spare
mv right/twoears.aid spare
expect_exit 0 "$PROGRAM" --left nowhere --right spare set --right-volume 1
wait_for 'its folder holds no aid'
(sleep 0.05; cat spare/twoears.aid) > right/twoears.aid
wait_for 'volume 1 of 8'
: > right/twoears.aid
wait_for "Rebuilt the right aid's damaged memory"

# Runs that race each other lose no step.
expect_exit 0 "$PROGRAM" set --left-ceiling 20 --right-ceiling 20 --left-volume 0 --right-volume 2
runs=
for _ in $(seq 16); do
  "$PROGRAM" louder > /dev/null &
  runs="$runs $!"
done
for run in $runs; do wait "$run"; done
expect_exit 0 "$PROGRAM" status
expect_text out 'volume 16 of 20'
expect_text out 'volume 18 of 20'

# The history stops growing.
for _ in $(seq 60); do "$PROGRAM" quieter > /dev/null; "$PROGRAM" louder > /dev/null; done
expect_exit 0 "$PROGRAM" history
test "$(wc -l < out)" = 202

# A reset works with the highest ceilings and a full history, on one aid or both.
expect_exit 0 "$PROGRAM" set --microphone back --left-volume 20 --right-volume 20
expect_exit 0 "$PROGRAM" --right nowhere reset
expect_text out 'Adjusted the left aid alone (volume from 20 to 10).'
expect_exit 0 "$PROGRAM" reset
expect_text out '(microphone from back to surround, right volume from 20 to 10).'
expect_exit 0 "$PROGRAM" reset
expect_text out 'Nothing needed changing.'

# A file whose length has gone wild doesn't take the other aid down with it. This one is sparse.
mkdir huge
truncate -s 200G huge/twoears.aid
expect_exit 0 timeout 20 "$PROGRAM" --left huge quieter
expect_text out 'Adjusted the right aid alone'
expect_text out 'left:  away'

expect_exit 2 "$PROGRAM" louder 21
expect_exit 0 "$PROGRAM" --help
expect_text out usage
