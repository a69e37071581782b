#!/bin/sh
# Has the kernel fail or kill the built program at each rename of a save, by way of strace. A save
# makes four: it stages on the left and on the right, and then commits in the same order.
set -eu

if ! strace -o /dev/null true 2> /dev/null; then
  echo "strace can't run here" > "$SKIP_FILE"
  exit 0
fi

# Prints what one aid runs with its partner away: standalone, or the microphone's direction.
alone() {
  "$PROGRAM" -q "--$2" nowhere status |
    sed -n "s/^$1: *standalone.*/standalone/p; s/^$1: .*microphone \([a-z]*\),.*/\1/p"
}

# Takes a fault, and then the exit code, each aid alone, and what both run after recovery.
try() {
  rm -rf left right
  mkdir left right
  "$PROGRAM" pair --left-ceiling 12 --right-ceiling 8 > /dev/null
  code=0
  strace -f -o /dev/null -e "inject=/^rename:$1" "$PROGRAM" set --microphone front > out 2>&1 || code=$?
  got="$code $(alone left right) $(alone right left)"
  got="$got $("$PROGRAM" -q status | sed 's/.*microphone \([a-z]*\),.*/\1/' | uniq)"
  if [ "$got" != "$2" ]; then
    echo "$1: expected '$2', but got '$got': $(cat out)"
    exit 1
  fi
}

try error=ENODEV:when=1 '1 surround surround surround'
try error=ENODEV:when=2 '1 surround surround surround'
try error=ENODEV:when=3 '0 standalone front front'
try error=ENODEV:when=4 '0 front standalone front'
try error=ENODEV:when=2+ '3 standalone surround surround'
try error=ENODEV:when=3+ '0 standalone standalone front'

try signal=KILL:when=1 '137 surround surround surround'
try signal=KILL:when=2 '137 standalone surround surround'
try signal=KILL:when=3 '137 standalone standalone front'
try signal=KILL:when=4 '137 front standalone front'

# Takes a fault, and then the exit code of `quieter 2`, and both volumes after recovery.
press() {
  rm -rf left right
  mkdir left right
  "$PROGRAM" pair --left-ceiling 12 --right-ceiling 8 > /dev/null
  code=0
  strace -f -o /dev/null -e "inject=/^rename:$1" "$PROGRAM" quieter 2 > out 2>&1 || code=$?
  got="$code$("$PROGRAM" -q status | sed 's/.*volume\( [0-9]*\) of.*/\1/' | tr -d '\n')"
  if [ "$got" != "$2" ]; then
    echo "quieter, $1: expected '$2', but got '$got': $(cat out)"
    exit 1
  fi
}

for at in 1 2 3 4; do press "error=ENOSPC:when=$at" '0 4 2'; done
press error=ENOSPC:when=1+ '3 6 4'

# A merge that's killed before either commit still leaves its reasons once in each history.
for at in 3 4; do
  "$PROGRAM" --right nowhere set --left-volume "$at" > /dev/null
  strace -f -o /dev/null -e "inject=/^rename:signal=KILL:when=$at" "$PROGRAM" status > out 2>&1 || true
  "$PROGRAM" history > out
  if [ "$(grep -c "While alone, the left aid's volume went to $at" out)" != 3 ]; then
    echo "killed at $at: expected the reason in the story and both histories, but got: $(cat out)"
    exit 1
  fi
done
