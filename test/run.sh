#!/bin/sh
# Tries the built program, $PROGRAM, on what a simulated machine can't show.
set -eu

# The first lines have to arrive long before a billion terms could be worked out.
timeout 20 "$PROGRAM" -n 1000000000 12km bathtub-diagonals | head -n 3 > out
grep -q 6527 out

# They have to arrive long before a margin with 20,000 zeros could be met, too.
timeout 20 "$PROGRAM" -w "0.$(printf '%020000d' 0)1 m" 12km pizza-crusts | head -n 3 > out
grep -q 12531 out

# Output that can't be written is an error.
if [ -w /dev/full ]; then
  for argument in 12km --units --help; do
    code=0
    "$PROGRAM" "$argument" > /dev/full 2> err || code=$?
    [ "$code" = 4 ]
    grep -q 'the output is incomplete' err
  done
fi
