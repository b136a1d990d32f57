# Reviews

## 2027-01-08, at 583edcf

One bug, which takes a circle far too small to draw. None was found in a design of ordinary scale.

### Bug: a tiny circle that misses a large one is said to touch it

Run this with `--use examples/basics.girih --size 100`:

```text
tile square A, B, C, D
procedure h2(P, Q) { return midpoint(P, midpoint(P, Q)) }
procedure h6(P, Q) { return h2(P, h2(P, h2(P, Q))) }
procedure h18(P, Q) { return h6(P, h6(P, h6(P, Q))) }
procedure h54(P, Q) { return h18(P, h18(P, h18(P, Q))) }
big = circle(A, B)
T = cross(big, line(A, C), nearest(C))
N = h54(T, h18(T, h18(T, C)))
small = circle(N, midpoint(T, N))
mark D, cross(big, small)
```

- **Right:** exit 1, with "missing crossing". `small` lies wholly outside `big`, and misses it by its own
  radius, 1.7e-28 of a side. SPEC.md says that a missing crossing stops the run. NOTES.md says that
  none is guessed (rule 3), and that positions more than about 1e-30 apart don't coincide.
- **Seen:** exit 0 with no warning, and a sheet that ends "Paint from D to T." With `cross(small, big)`,
  it stops as it should.

The order also matters for circles that do cross. Put these in place of the last three lines:

```text
small = circle(T, h54(T, C))
mark D, cross(big, small, nearest(D))
```

- **Right:** a segment from D to (70.711, 70.711), as `cross(small, big, nearest(D))` gives. The circles
  cut 2.3e-17 into each other, and NOTES.md only has the run stop below about 1e-30.
- **Seen:** exit 1, "two positions are too close to tell whether they coincide".

### For the owner to decide

- **`--keep-compass` may word a circle that sets the compass differently.** The ticket says that any
  circle without "the same opening" is worded as today. NOTES.md makes an exception, which README.md's
  section on the option doesn't give. It applied in 3% of the random designs, and the radius was always
  right. Below, "around B, with the compass opened from A to X" becomes "around B, through A", X is
  never marked, and the circle is numbered C1 in place of C2. Is the shorter sheet worth that?

  ```text
  tile square A, B, C, D
  X = cross(circle(A, B), line(A, C), nearest(C))
  mark D, cross(circle(B, A, X), line(B, D), nearest(D))
  ```
- **Areas lose their digits at small sizes,** since they have as many places as a length. The glazed
  rosette's totals have two digits at `--size 0.001`, and are all 0 at 0.000001. At 0.15 they have four.

### What was tried

- 20,000 random designs with many equal radii, nested symmetries and glazing, with and without
  `--keep-compass`. A separate checker followed the printed steps. It checked the coordinates, unused
  and repeated steps, the order, the wording, the segments, and that sampled spots are in one region.
  All agreed, but for three with near touches that were finer than the checker could see.
- Tiny circles that miss or cut a large one, from 1e-3 down to 1e-30, in both orders.
- Names that look like labels or keywords, Uzbek and Cyrillic names, mixed line ends, a design with no
  marks, overlapping marks on an edge, and clashing glazes.
- Odd, smallest and largest sizes. Files that are empty, cut short, UTF-16, linked or piped, a library
  that's given twice, and the program's own output as a design.
- Blocks and calls nested 999 to 1,001 deep. 4,096 islands take 1 s, and a chain of 4,000 reflections 3 s.
- A chain from which `--keep-compass` can leave out only one circle at a time. That's quadratic, but
  8,000 steps take only 3 s (0.1 s without the option).
