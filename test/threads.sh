#!/bin/sh
# Checks that the built program, $PROGRAM, gives one answer for any number of real threads, on
# tables of millions of entries.
set -eu

# Checks the exit code and the first line, and that the whole output is the same however many
# threads there are.
expect_answer() {
  expected_code=$1
  expected_line=$2
  shift 2
  for cores in 1 2 3 8; do
    code=0
    STET_CORES=$cores "$PROGRAM" "$@" > "out.$cores" || code=$?
    if [ "$code" != "$expected_code" ] || [ "$(head -n 1 "out.$cores")" != "$expected_line" ]; then
      echo "$* on $cores cores: exit code $code, and output: $(cat "out.$cores")"
      exit 1
    fi
    diff out.1 "out.$cores"
  done
}

expect_answer 0 '6 / (size + 3 / 8) + 3 = pi' 42 1e-6
expect_answer 0 'sqrt(sqrt(sqrt(size / sqrt(5)) + 9)) = 1 / (pi + sqrt(6)) + sqrt(3)' 42 1e-11
expect_answer 1 'No formula with up to 9 symbols on each side holds within 1e-13.' 42 1e-13
