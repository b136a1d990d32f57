# Reviews

## 2027-01-08, at 583edcf

One bug, which takes a circle far too small to draw. None was found in a design of ordinary scale.

### Bug: a tiny circle that misses a large one is said to touch it

Run this with `--use examples/basics.girih --size 100`:

```text
tile square A, B, C, D
procedure h2(P, Q) { return midpoint(P, midpoint(P, Q)) }
procedure h6(P, Q) { return h2(P, h2(P, h2(P, Q))) }
procedure h18(P, Q) { return h6(P, h6(P, h6(P, Q))) }
procedure h54(P, Q) { return h18(P, h18(P, h18(P, Q))) }
big = circle(A, B)
T = cross(big, line(A, C), nearest(C))
N = h54(T, h18(T, h18(T, C)))
small = circle(N, midpoint(T, N))
mark D, cross(big, small)
```

- **Right:** exit 1, with "missing crossing". `small` lies wholly outside `big`, and misses it by its own
  radius, 1.7e-28 of a side. SPEC.md says that a missing crossing stops the run. NOTES.md says that
  none is guessed (rule 3), and that positions more than about 1e-30 apart don't coincide.
- **Seen:** exit 0 with no warning, and a sheet that ends "Paint from D to T." With `cross(small, big)`,
  it stops as it should.

The order also matters for circles that do cross. Put these in place of the last three lines:

```text
small = circle(T, h54(T, C))
mark D, cross(big, small, nearest(D))
```

- **Right:** a segment from D to (70.711, 70.711), as `cross(small, big, nearest(D))` gives. The circles
  cut 2.3e-17 into each other, and NOTES.md only has the run stop below about 1e-30.
- **Seen:** exit 1, "two positions are too close to tell whether they coincide".

### For the owner to decide

- **`--keep-compass` may word a circle that sets the compass differently.** The ticket says that any
  circle without "the same opening" is worded as today. NOTES.md makes an exception, which README.md's
  section on the option doesn't give. It applied in 3% of the random designs, and the radius was always
  right. Below, "around B, with the compass opened from A to X" becomes "around B, through A", X is
  never marked, and the circle is numbered C1 in place of C2. Is the shorter sheet worth that?

  ```text
  tile square A, B, C, D
  X = cross(circle(A, B), line(A, C), nearest(C))
  mark D, cross(circle(B, A, X), line(B, D), nearest(D))
  ```
- **Areas lose their digits at small sizes,** since they have as many places as a length. The glazed
  rosette's totals have two digits at `--size 0.001`, and are all 0 at 0.000001. At 0.15 they have four.

### What was tried

- 20,000 random designs with many equal radii, nested symmetries and glazing, with and without
  `--keep-compass`. A separate checker followed the printed steps. It checked the coordinates, unused
  and repeated steps, the order, the wording, the segments, and that sampled spots are in one region.
  All agreed, but for three with near touches that were finer than the checker could see.
- Tiny circles that miss or cut a large one, from 1e-3 down to 1e-30, in both orders.
- Names that look like labels or keywords, Uzbek and Cyrillic names, mixed line ends, a design with no
  marks, overlapping marks on an edge, and clashing glazes.
- Odd, smallest and largest sizes. Files that are empty, cut short, UTF-16, linked or piped, a library
  that's given twice, and the program's own output as a design.
- Blocks and calls nested 999 to 1,001 deep. 4,096 islands take 1 s, and a chain of 4,000 reflections 3 s.
- A chain from which `--keep-compass` can leave out only one circle at a time. That's quadratic, but
  8,000 steps take only 3 s (0.1 s without the option).

## 2027-01-08, a second review, at 71ea4b1

One bug, which takes a construction that's contrived to magnify its rounding errors, and one trifle.
Again, nothing was wrong with any design of ordinary scale. The bug above wasn't tried again.

### Bug: a crossing or a region is guessed from a line through two very close points

Run this with `--use examples/basics.girih --size 100`:

```text
tile square A, B, C, D
procedure h3(P, Q) { return midpoint(P, midpoint(P, midpoint(P, Q))) }
procedure h12(P, Q) { return h3(P, h3(P, h3(P, h3(P, Q)))) }
procedure h36(P, Q) { return h12(P, h12(P, h12(P, Q))) }
procedure d(P, Q) { return cross(line(P, Q), circle(Q, P), other_than(P)) }
procedure d3(P, Q) { return d(P, d(P, d(P, Q))) }
procedure d12(P, Q) { return d3(P, d3(P, d3(P, d3(P, Q)))) }
procedure d36(P, Q) { return d12(P, d12(P, d12(P, Q))) }
O = midpoint(A, C)
P = d36(B, d36(B, h36(B, h36(B, O))))
Q = h12(O, h36(O, h36(O, C)))
mark B, cross(circle(D, A), line(A, C), left_of(P, Q))
```

P is O with its distance from B halved 72 times and doubled 72 times. So it's O again, and the program
agrees that they coincide. Q is 3.7e-26 of a side from O, toward C. The line from P to Q is the diagonal AC.

- **Right:** exit 1. The crossings are A and C, which are on that line, so neither is left of it. SPEC.md
  says that a missing crossing stops the run, and NOTES.md that none is guessed (rule 3).
- **Seen:** exit 0 with no warning, and "Paint from B to C." With `right_of`, it paints from B to A.
  With `left_of(O, Q)`, it stops with "missing crossing", as it should.

A glaze's copy is guessed in the same way. Put these in place of the last line:

```text
mark A, midpoint(C, D)
reflect across line(P, Q) { glaze green at midpoint(A, midpoint(B, C)) }
```

- **Right:** exit 1. The copy is at (25, 50), on the painted segment, and no region may be guessed
  (NOTES.md, rule 9). With `line(A, C)` as the mirror, it stops with "ambiguous region".
- **Seen:** exit 0, and "green: 2 regions, area 10000.000". The triangle at D is glazed, though no point is
  inside it. README.md says that these copies aren't checked for rounding errors, but not that a choice isn't.

### Trifle: lost help exits with 101

`tmp/main --help > /dev/full` exits with 101, where README.md gives 3 for lost output. A lost sheet gets 3.

### For the owner to decide

- **A Cyrillic name can look just like a label.** Below, `Р1` begins with a Cyrillic letter. The sheet marks
  a Latin "P1" at (50.000, 86.603) in step 8 and "Р1" at (50.000, 0.000) in step 11, and then says "Paint
  from Р1 to P3." On paper, an apprentice can only tell which is meant from the list of points.
  Should numbering skip names that look the same, as it skips those that are taken?

  ```text
  tile square A, B, C, D
  Р1 = midpoint(A, B)
  mark Р1, midpoint(C, D)
  ```
- **Uzbek's o‘ is refused in a name if it's typed with a curly quote** (U+2018), as in `o‘rta`. The message
  is "expected `=`, but found `‘`". The straight `'` and the letter `ʻ` (U+02BB) are accepted.

### What was tried

- 17,000 random glazed designs on both tiles, with chosen crossings and nested symmetries, against a separate
  model with 90 digits. 1,100 had islands, and 5,200 had to be refused. It checked the picture's segments and
  fills, the number of regions, each region's glaze, the outlines' corners and order, and the totals, and
  that glazing changes no other step. The glazing steps were checked with `--keep-compass` too. All agreed.
  The picture was read as XML, and not looked at.
- Long chains that a designer might write: 2,000 steps around a circle, a spiral of 200 triangles, 256
  parallels, and 150 whirling squares. None was stopped for its rounding errors. Squares drawn through each
  other's midpoints run 140 deep, and stop as too close to tell before 160, at about 1e-23 of a side.
- Large designs, plain, with `--keep-compass` and with `--svg`. A field of 1,024 glazed rosettes takes 6 s,
  and a file of 100,000 lines 2 s. 1,024 glazed chords make 360,000 steps, in 12 s and 1 GB.
- Blocks and calls that are both nested nearly 1,000 deep at once.
- Sizes with commas, exponents, units or other digits. Repeated and misspelled options, a folder or `-` as a
  file, a file's name that isn't UTF-8, a design and a library swapped, and a closed standard output.
