#!/bin/sh
# Runs the built program, $PROGRAM, on a numerologist's day of readings. The answers are those of
# the first version, which built every table whole. The last is a whole search at the largest limit.
set -eu

while read -r size tolerance limit expected; do
  expected_code=0
  if [ "$expected" = none ]; then
    expected="No formula with up to $limit symbols on each side holds within $tolerance."
    expected_code=1
  fi
  code=0
  "$PROGRAM" "$size" "$tolerance" --limit "$limit" > out || code=$?
  read -r line < out
  if [ "$code" != "$expected_code" ] || [ "$line" != "$expected" ]; then
    echo "$size $tolerance --limit $limit: exit code $code, and output: $(cat out)"
    exit 1
  fi
done << 'END'
5 1e-6 9 size - sqrt(7) = sqrt(sqrt((pi + 3)^2 - 7))
5.5 1e-6 9 4 / (size^2 - 2) + 3 = pi
6 1e-6 9 size / (8 / 7 + 9) + 1 = 5 / pi
6.5 1e-6 9 8 / (size * 9 - 2) + 3 = pi
7 1e-6 9 sqrt(sqrt(size)) = (4 - pi / 8)^2 / 8
7.5 1e-6 9 8 / (size + 7^2) + 3 = pi
8 1e-6 9 (size - sqrt(5)) / 4 = sqrt(3 * 7) - pi
8.5 1e-6 9 1 / (size / 8 + 6) + 3 = pi
9 1e-6 9 sqrt(sqrt(size)) = 2 - sqrt(6) / (pi + 6)
9.5 1e-6 9 8 / (size * 5 + 9) + 3 = pi
10 1e-6 9 4 / (size^2 - 1) + sqrt(3) = sqrt(pi)
10.5 1e-6 9 8 / (size * 5 + 4) + 3 = pi
11 1e-6 9 4^2 / (size^2 - 8) + 3 = pi
11.5 1e-6 9 8 / (size + 5 * 9) + 3 = pi
12 1e-6 9 sqrt(size + 9) = pi - sqrt(5) / 4 + 2
13 1e-6 9 2 / (size + 9 / 8) + 3 = pi
36 1e-6 9 size / (4 / sqrt(sqrt(7)) + 9) = pi
37 1e-6 9 size / (sqrt(5) + 1) / 4 = 6 - pi
38 1e-6 9 sqrt(sqrt(sqrt(size - sqrt(7 / 8)))) = pi / 2
39 1e-6 9 3 / (3 - 4 / size) = (pi + 1) / 4
40 1e-6 9 sqrt(sqrt(size) + 4 / 5^2) = 8 / pi
41 1e-6 9 2 / (size / 8 + 9) + 3 = pi
42 1e-6 9 6 / (size + 3 / 8) + 3 = pi
43 1e-6 9 9 / (8 - 5 / size) = pi - 2
44 1e-6 9 4^2 / size / 9 + sqrt(3) = sqrt(pi)
45 1e-6 9 4 / size + sqrt(sqrt(3)) = pi / sqrt(5)
46 1e-6 9 sqrt(sqrt(size) + 4 * 8) = 8 - sqrt(pi)
47 1e-6 9 sqrt(sqrt(size * sqrt(2)) + 9) = pi + 1
5 1e-9 9 3 / (4 - sqrt(6 - sqrt(size))) = sqrt(5) - sqrt(6) / pi
5.5 1e-9 9 sqrt(size / 5) + 1 / 7 = sqrt(sqrt(pi - 9 / 8))
6 1e-9 9 sqrt(4 - (7 / size / 8)^2) = sqrt(pi) + 2 / 9
6.5 1e-9 9 sqrt(size / 6 + sqrt(5) / 2) = (pi^2 + 2) / 8
7 1e-9 9 sqrt(4 - (size / 8 / 6)^2) = sqrt(pi) + 2 / 9
7.5 1e-9 9 sqrt(3 - 4 / (size^2 + 1)) = sqrt(5) / pi + 1
8 1e-9 9 sqrt(4 - (7 / size / 6)^2) = sqrt(pi) + 2 / 9
8.5 1e-9 9 sqrt(8 - 7 / size) = sqrt(sqrt(pi) - 1) + 9 / 5
9 1e-9 9 size / sqrt(8^2 + 2) = sqrt((pi^2)^2 + 2) / 9
9.5 1e-9 9 4 - sqrt(size) / 5 = (6 - sqrt(sqrt(5))) / sqrt(sqrt(pi))
10 1e-9 9 size - 1 / sqrt(8 - sqrt(8)) = sqrt(2 / sqrt(pi)) * 9
10.5 1e-9 9 size^2 / (sqrt(7) + 9^2) = sqrt(6) / (5 - pi)
11 1e-9 9 9 / sqrt(size * 6) = sqrt((pi^2)^2 + 2) / 9
11.5 1e-9 9 5 / (sqrt(size) - 5 / 9) = (pi^2 + 6) / 9
12 1e-9 9 sqrt(4 - (7 / size / 4)^2) = sqrt(pi) + 2 / 9
13 1e-9 9 sqrt((size / 6 + sqrt(5)) / 2) = (pi^2 + 2) / 8
36 1e-9 9 sqrt(4 - (7 / 8)^2 / size) = sqrt(pi) + 2 / 9
37 1e-9 9 size / sqrt(sqrt(2 + 9) * 8) = pi + 7 / sqrt(3)
38 1e-9 9 sqrt(sqrt(size) * 5 - 1 / 3) = 5 / (pi - sqrt(5))
39 1e-9 9 sqrt(size / 9 + sqrt(5) * 2) = (pi^2 + 2) / 4
40 1e-9 9 2 - sqrt(size / (7^2 + 9)) = 9 / (pi * sqrt(6))
41 1e-9 9 sqrt(4 - (7 / (size + 7))^2) = sqrt(pi) + 2 / 9
42 1e-9 9 sqrt(5) - 5 / sqrt(size) = sqrt(2 / pi) + 2 / 3
43 1e-9 9 sqrt(4 - (7 / (size + 5))^2) = sqrt(pi) + 2 / 9
44 1e-9 9 sqrt(5 - sqrt(sqrt(size) + 9)) = 2 - sqrt(3 / pi)
45 1e-9 9 6 / size^2 + 1 = sqrt(8 / (9 - pi / 3))
46 1e-9 9 sqrt(4 - (7 / (size + 2))^2) = sqrt(pi) + 2 / 9
47 1e-9 9 (9^2 / size)^2 = 3 - 3 / ((pi^2)^2 + 3)
5 1e-12 9 none
5.5 1e-12 9 none
6 1e-12 9 none
6.5 1e-12 9 none
7 1e-12 9 none
7.5 1e-12 9 none
8 1e-12 9 none
8.5 1e-12 9 none
9 1e-12 9 none
9.5 1e-12 9 none
10 1e-12 9 none
10.5 1e-12 9 none
11 1e-12 9 none
11.5 1e-12 9 none
12 1e-12 9 none
13 1e-12 9 none
36 1e-12 9 none
37 1e-12 9 none
38 1e-12 9 none
39 1e-12 9 none
40 1e-12 9 none
41 1e-12 9 none
42 1e-12 9 sqrt(sqrt(sqrt(size / sqrt(5)) + 9)) = 1 / (pi + sqrt(6)) + sqrt(3)
43 1e-12 9 none
44 1e-12 9 none
45 1e-12 9 sqrt(sqrt(size) + 5) - sqrt(2) = (1 - 3 / pi) / 6 + 2
46 1e-12 9 size / sqrt(9^2 + 1) / 5 = 9 / (9 - 4 / pi / 9)
47 1e-12 9 none
7 1e-13 10 sqrt(sqrt(sqrt(size) * 3 + 7)) + 1 = sqrt(sqrt(pi) - 1 / 4) + sqrt(3)
9.5 1e-13 10 sqrt(((8 / size)^2 + 8) / 7) = (pi / 9^2 + 1) / 9 + 1
38 1e-13 10 6 / (size / sqrt(2) - 1) + 1 = (sqrt(pi + 3) + sqrt(6)) / 4
42 1e-13 10 6 / (1 - sqrt(8 / size)) / 5 = (sqrt(3) - 6 / pi / 7)^2
44.5 1e-13 10 none
9.5 1e-9 11 size / 7 = sqrt(7 / (pi + 9) + 4^2) / 3
42 1e-15 11 sqrt(9 - sqrt(size) / (2 + 9) * 6) = pi / 7 * 5 + 6 / 8^2
END
