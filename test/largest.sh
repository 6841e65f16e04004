#!/bin/sh
# Runs the built program, $PROGRAM, at the largest limit, which takes some 200 MB of memory.
set -eu

"$PROGRAM" 42 1e-15 --limit 11 > out
head -n 1 out | grep -qxF 'sqrt(9 - sqrt(size) / (2 + 9) * 6) = pi / 7 * 5 + 6 / 8^2' || {
  cat out
  exit 1
}
