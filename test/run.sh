#!/bin/sh
# Runs the built program, $PROGRAM, on a very large star and on a mistake.
set -e

# Halving a quarter turn ten times gives a star of 4,096 points. Each of its chords is marked twice.
{
  echo 'tile square A, B, C, D'
  echo 'O = cross(line(A, C), line(B, D))'
  echo 'procedure halve(O, P, Q) {'
  echo '  X = cross(circle(P, O), circle(Q, O), other_than(O))'
  echo '  return cross(line(O, X), circle(O, P), nearest(P))'
  echo '}'
  echo 'N0 = B'
  for n in 1 2 3 4 5 6 7 8 9 10; do echo "N$n = halve(O, A, N$((n - 1)))"; done
  echo 'repeat 4096 around O from A to N10 { reflect across line(A, C) { mark C, N1 } }'
} > large.girih
"$PROGRAM" large.girih --size 1000 > out
grep -qx 'Segments (4096)' out
test "$(grep -c '\. Paint from' out)" = 4096
"$PROGRAM" large.girih --size 1000 --svg > out
test "$(tail -n 1 out)" = '</svg>'

# Instructions that were cut short mustn't pass for whole ones.
if [ -w /dev/full ]; then
  code=0
  "$PROGRAM" large.girih --size 1000 > /dev/full 2> err || code=$?
  test "$code" = 3
  grep -q '^girih: the output is incomplete' err
fi

printf 'tile square A, B, C, D\nmark A, C\nX = cross(circle(A, B), circle(B, A))\n' > bad.girih
code=0
"$PROGRAM" bad.girih --size 150 > out 2> err || code=$?
test "$code" = 1
test ! -s out
grep -q '^girih: bad.girih:3: ambiguous crossing' err
