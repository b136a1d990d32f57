#!/bin/sh
# Runs the built program, $PROGRAM, on very large stars and on a mistake.
set -e

# Halving a quarter turn ten times gives a star of 4,096 points. Each of its chords is marked twice.
{
  echo 'tile square A, B, C, D'
  echo 'O = cross(line(A, C), line(B, D))'
  echo 'procedure halve(O, P, Q) {'
  echo '  X = cross(circle(P, O), circle(Q, O), other_than(O))'
  echo '  return cross(line(O, X), circle(O, P), nearest(P))'
  echo '}'
  echo 'N0 = B'
  for n in 1 2 3 4 5 6 7 8 9 10; do echo "N$n = halve(O, A, N$((n - 1)))"; done
} > turns
{
  cat turns
  echo 'repeat 4096 around O from A to N10 { reflect across line(A, C) { mark C, N1 } }'
} > large.girih
"$PROGRAM" large.girih --size 1000 > out
grep -qx 'Segments (4096)' out
test "$(grep -c '\. Paint from' out)" = 4096
"$PROGRAM" large.girih --size 1000 --svg > out
test "$(tail -n 1 out)" = '</svg>'
"$PROGRAM" large.girih --size 1000 --keep-compass > out
grep -qx 'Segments (4096)' out
test "$(grep 'Draw circle' out | grep -vc 'the same opening')" = 4

# Each of 1,000 radii is measured from a circle around A. Only the first of those has another use.
{
  cat turns
  echo 'procedure advance(P, A, B, O, T) {'
  echo '  R = cross(circle(A, P), line(A, B), nearest(B))'
  echo '  return cross(circle(T, A, R), circle(O, A), right_of(T, O))'
  echo '}'
  echo 'M0 = cross(circle(A, O), circle(O, A), nearest(B))'
  for n in $(seq 1000); do echo "M$n = advance(M$((n - 1)), A, B, O, N10)"; done
  echo 'mark O, M1000'
} > chain.girih
"$PROGRAM" chain.girih --size 1000 > plain
"$PROGRAM" chain.girih --size 1000 --keep-compass > out
test "$(grep -c 'Draw circle' out)" = "$(($(grep -c 'Draw circle' plain) - 999))"

# 2,048 lines through the center make 4,096 regions, and every other one is glazed.
{
  cat turns
  echo 'X = cross(line(O, halve(O, A, N10)), line(D, cross(line(A, B), line(O, N1))))'
  echo 'repeat 4096 around O from A to N10 { mark line(O, A) }'
  echo 'repeat 2048 around O from A to N9 { glaze green at X }'
} > fan.girih
"$PROGRAM" fan.girih --size 1000 > out
grep -qx '  green: 2048 regions, area 500000.000' out
grep -qx '  bare: 2048 regions, area 500000.000' out
test "$(grep -c '\. Glaze green inside' out)" = 2048

# 256 long chords cross each other some 20,000 times.
{
  cat turns
  echo 'repeat 256 around O from A to N6 { mark C, N1 }'
  echo 'glaze white elsewhere'
} > chords.girih
"$PROGRAM" chords.girih --size 1000 > out
grep -qx '  white: [0-9]\{5\} regions, area 1000000.000' out

# Each square's corners are a quarter of the way along the last one's sides, down to 1e-26 of a side.
{
  echo 'tile square a0, b0, c0, d0'
  echo 'procedure apex(P, Q) { return cross(circle(P, Q), circle(Q, P), left_of(P, Q)) }'
  echo 'procedure half(P, Q) { return cross(line(P, Q), line(apex(P, Q), apex(Q, P))) }'
  echo 'procedure quarter(P, Q) { return half(P, half(P, Q)) }'
  for n in $(seq 255); do
    for side in 'a b' 'b c' 'c d' 'd a'; do
      from=${side% *}$((n - 1)) to=${side#* }$((n - 1))
      echo "${side% *}$n = quarter($from, $to)"
    done
  done
  echo 'mark a0, a255'
} > whirl.girih
"$PROGRAM" whirl.girih --size 1000 > out
grep -qx '  a255 (500.000, 500.000)' out

# Instructions that were cut short mustn't pass for whole ones.
if [ -w /dev/full ]; then
  code=0
  "$PROGRAM" large.girih --size 1000 > /dev/full 2> err || code=$?
  test "$code" = 3
  grep -q '^girih: the output is incomplete' err

  # The library prints the help, so its loss gets the runtime's own code.
  code=0
  "$PROGRAM" --help > /dev/full 2> err || code=$?
  test "$code" = 101
fi

printf 'tile square A, B, C, D\nmark A, C\nX = cross(circle(A, B), circle(B, A))\n' > bad.girih
code=0
"$PROGRAM" bad.girih --size 150 > out 2> err || code=$?
test "$code" = 1
test ! -s out
grep -q '^girih: bad.girih:3: ambiguous crossing' err
