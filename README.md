# girih

`girih` is a command for a tile workshop that lays out its patterns with a compass and a ruler. A
designer writes a construction once, in a small language of lines, circles and crossings. The command
replays it for a tile of any size, and prints a sheet with the pattern's coordinates and numbered steps
for an apprentice to follow. The last section says [what's proved and what's only tested](#whats-proved-and-whats-tested).

## Running it

This design is examples/star6.girih:

```text
# A six-pointed star.
tile hexagon A, B, C, D, E, F

O = cross(line(A, D), line(B, E))

repeat 6 around O from A to B {
  notch = cross(line(A, C), line(B, F))
  mark A, notch, B
}
```

From the project's top, build the program with the Stet toolchain, and run it for a tile with sides of
150:

    stet build
    tmp/main examples/star6.girih --size 150

It prints this sheet. Here and below, `…` stands for lines that are left out.

```text
A hexagon tile with sides of 150
Trace it on a larger sheet, with an edge at the bottom.
Coordinates are (right, up) from its bottom left corner.

Points (12)
  A (0.000, 0.000)
  …
Segments (12)
  A to P1, length 86.603
  …
Steps (35)
   1. Mark A at the tile's bottom left corner: (0.000, 0.000).
  …
  10. Draw line L3 through A and C.
  11. Draw line L4 through B and F.
  12. Mark P1 at the crossing of L3 and L4: (75.000, 43.301).
  13. Draw circle C1 around O, through P1.
  14. Draw circle C2 around B, with the compass opened from A to P1.
  15. Mark P2 at the right crossing of C1 and C2: (150.000, 86.603).
  …
  35. Paint from P6 to A.
```

- `--size` gives the tile's side, in any unit. It has to be above 0, with at most six decimal places.
  The largest size is 9223372036854.775807, and a larger one is refused with the message about decimal
  places.
- `--use` loads a file of procedures, and can be repeated. The other examples need examples/basics.girih.
- `--svg` prints a picture in place of the sheet.
- `--keep-compass` draws circles of one radius together.

For example, this draws a glazed rosette:

    tmp/main examples/glazed_rosette8.girih --use examples/basics.girih --size 150 --svg > tmp/rosette.svg

The exit code is 1 for a mistake in the construction, 2 for a bad option or a file that can't be read,
and 3 if the sheet or the picture couldn't be written in full. If the output of `--help` is lost, the
exit code is 101, and not 3.

## The language

A design begins with `tile square` or `tile hexagon`, and a name for each corner, counterclockwise
from the bottom left. There are no coordinates, so everything else is constructed from the corners.
`name = …` names a point or a curve, once and before it's used. `#` begins a comment.

A name has letters, digits, `_` and the apostrophes `'`, `‘` and `’`, and doesn't begin with a digit.
It prints as it was typed, and names with different apostrophes are different names.

What has no name is numbered P1, L1 or C1, skipping the names that are taken. A name with a Cyrillic
Р or С takes the label with the Latin P or C, though `Р1` and `P1` are still two names. No other
look-alikes are caught.

| Write | For |
|-|-|
| `line(P, Q)` | the endless line through two points |
| `circle(O, P)` | the circle around O, through P |
| `circle(O, P, Q)` | the circle around O, with the compass opened from P to Q |
| `cross(a, b)` | the one point where two curves meet |
| `cross(a, b, CHOICE)` | the one crossing that fits the choice |
| `mark P, Q, R` | painting a path through two or more points |
| `mark a` | painting a whole line |
| `glaze cobalt at P, Q` | glazing the region that holds each point |
| `glaze white elsewhere` | glazing all the other regions, which otherwise stay bare |

A choice is `nearest(P)`, `farthest(P)`, `other_than(P)`, or `left_of(P, Q)` or `right_of(P, Q)` as
seen from P facing Q. If no crossing fits, or two do, the run stops and names the line. Marks are
trimmed to the tile at the end.

**Symmetry.** These copy whatever their block marks or glazes, and can be nested. Each copy of a mark
becomes ordinary compass and ruler steps. A name that's given in a block ends with it.

- `reflect across a { … }` adds the mirror image in a line.
- `repeat 8 around O from P to Q { … }` makes 8 in all, by the turn around O that takes P to Q.
  P and Q have to be equally far from O, and exactly an eighth of a circle apart.

**Procedures** are defined outside any block. They see only their parameters and other procedures,
may mark and glaze, and may end by returning one or more results. examples/basics.girih has some to
start from.

```text
tile square A, B, C, D

procedure apexes(P, Q) {
  left = cross(circle(P, Q), circle(Q, P), left_of(P, Q))
  return left, cross(circle(P, Q), circle(Q, P), other_than(left))
}

X, Y = apexes(A, B)
mark X, Y
```

## Glazes

The painted segments divide the tile into regions. Guides divide nothing, and regions that share only
a point are separate. The glazes are white, ochre, turquoise, green, cobalt and black.

`glaze … at` may stand wherever `mark` may, before or after the marks. A point or a copy that's off
the tile is dropped, and the tile's edge counts as on it. One that's on a painted segment stops the
run as ambiguous. Two different glazes for one region stop it too. `elsewhere` is allowed once,
outside blocks and procedures.

A design that glazes gets totals before its steps, and a step for each glazed region after them. This
is examples/island.girih:

```text
# A square island on a green tile, half white and half bare. It needs basics.girih.
tile square A, B, C, D

O = cross(line(A, C), line(B, D))
P = midpoint(A, O)
Q = midpoint(B, O)
R = midpoint(C, O)
S = midpoint(D, O)
mark P, Q, R, S, P, R

glaze green at A
glaze white at midpoint(O, S)
```

Run it like this, and its sheet has the lines below:

    tmp/main examples/island.girih --use examples/basics.girih --size 100

```text
Glazes (3)
  white: 1 region, area 1250.000
  green: 1 region, area 7500.000
  bare: 1 region, area 1250.000
  …
  34. Glaze white inside P, R, S.
  35. Glaze green inside A, B, C, D; outside P, Q, R, S.
```

- `inside` gives the region's outline, and each `outside` an island in it. No outline visits a point
  twice, so an island may touch the outline or another island at one point. A stretch with the same
  region on both sides is in no outline.
- An outline lists the corners where it turns, counterclockwise from the lowest, and of those the
  leftmost. A corner has its label if a step marks it, and otherwise its coordinates.
- Steps are in the glazes' order above. Regions of one glaze, and a region's islands, go by first
  corner and then by second, each lowest first and then leftmost.
- Areas leave out islands and ignore the lines' width. Only the totals are rounded.
- The picture fills each region with its glaze or with clay, and gives the lines a dark border.

## Keeping the compass

With `--keep-compass`, once the compass is set for a circle, the later circles of that radius follow
it at once. The other steps keep their order, and circles are numbered as they're now drawn.
The six-pointed star then needs just one setting:

    tmp/main examples/star6.girih --size 150 --keep-compass

```text
  13. Draw circle C1 around O, through P1.
  14. Draw circle C2 around B, with the same opening.
  15. Draw circle C3 around C, with the same opening.
  …
  19. Mark P2 at the right crossing of C1 and C2: (150.000, 86.603).
```

- A circle is never drawn before its center is marked, and the steps that mark the center keep their
  order. So a radius may be set more than once. The 13 radii of examples/rosette12.girih take 17
  settings, in place of 44.
- A point that only gave the radius of a circle with "the same opening" is left out, with all that only
  it needed. Each sheet is numbered without gaps, so points and lines may get other numbers too, and an
  outline may give coordinates in place of a label.
- A circle that sets the compass may be opened between other points than on the plain sheet, if its own
  are left out. The radius is the same.
- The same segments are painted and the same regions glazed, in the same order. `--svg` is unchanged.
- Radii are compared by length, as finely as positions are. Two that are too close to tell stop the run.

## Very close points

Positions within about 1e-69 of a side coincide, and those more than about 1e-30 apart don't. In
between, the run stops as too close to tell. It also stops once any point's rounding error passes about
1e-69 of a side. So a line through even the closest two points is true to about 1e-39 of a radian.
If a construction has a point more than a million sides away, the limit on errors shrinks in proportion.

## What's proved, and what's tested

A workshop can rely on the rules below. A rule that's proved holds for every design, and one that's
only tested has held for every design that was tried.

These are proved of the steps that the program works out. Putting them into words is only tested.
- No step uses a point, a line or a circle that an earlier step hasn't made.
- Nothing is drawn unless a later step or a painted segment uses it.
- No shape is drawn twice, and no segment is listed twice. Judging whether two shapes coincide is only
  tested.
- With `--keep-compass`, the same segments are painted in the same order, and "the same opening" gives
  the right circle.

These are only tested.
- An apprentice who follows the steps arrives at the printed coordinates, by the same steps at every size.
- All that was marked inside the tile is painted, and nothing outside it.
- Every spot between the lines is in just one region, which is glazed once or left bare.
- The program never guesses a crossing, a region or a glaze. It's proved that it chooses a crossing only
  if that one alone fits, going by the numbers that it has worked out. But their rounding errors are
  estimated and not bounded, so for very close points, "never guesses" is tested, and not proved.

To check all this, run `stet prove --thorough` and then `stet test --thorough --scripts`.
src/tests/README.md says how the tests fit together. The rest of this page has the details.

### The proofs

The proofs are about each stage by itself. Passing one stage's results to the next, and turning the
steps into words or a picture, is only tested. No proof rules out a crash or a run that never ends.

**Proved,** of the drawing and painting steps:
- Every step and segment uses only what earlier steps made.
- Whatever a step makes is used by a later step, or is the end of a segment.
- Each step is one that the design called for, with the same tool and the same points or curves. Shapes
  that were found to coincide are merged, and count as one.
- A merged shape is drawn only once. A corner is just marked, and never constructed.
- The segments that are left after trimming and joining are all painted, and no others. No two of them
  join the same two points.

**Proved,** of the steps with `--keep-compass`:
- The same segments are painted, in the same order. Every step and segment still uses only what earlier
  steps made, nothing is made twice, and whatever is made is used.
- No step is added or changed, except that a circle may take its opening from the two points of another
  circle. It keeps its center, and its radius to within about 1e-69 of a side.
- A circle is found to have "the same opening" just when it's opened between the same two points as the
  last circle. So leaving the compass as it is gives the right circle.
- Radii are compared by the rule under Comparing, below.

That the option saves any setting is only tested: that circles are brought forward, and that a circle
of the last one's radius always gets "the same opening". So are the order of the other steps, and that
the glazing and the picture stay the same.

**Proved,** of the other stages:

| Stage | What's proved | Where the proof stops |
|-|-|-|
| Comparing | A difference below about 1e-69 is zero, one above about 1e-30 has its true sign, and one in between is refused. The first limit is at least a billion times smaller than the square of the second. | How large rounding errors get, and that the right difference is compared. |
| Crossing | Swapping two curves changes neither which crossings are found, nor whether it's too close to tell. | That those are the true crossings, and judging whether the two are the same curve. |
| Choosing | A crossing is chosen just when it alone fits, unless a comparison is too close to tell. Otherwise the refusal says whether none fits or several do. Each choice compares the right distances or sides. | Measuring those distances. |
| Drawing | The shape that the run records for a step is the corner, the line or the circle that the step describes, or a crossing of its two curves. | Working out those shapes. |
| Merging | A shape is only merged into an earlier one that it coincides with. Shapes that are kept don't coincide, if the search's index files them near each other. Segments that end at one point all get the first of those ends. | Judging whether two shapes coincide, and that the index files such shapes together. |
| Symmetry | Dropping a symmetry's repeated marks and glaze points loses none and invents none. | Making the copies. |
| Joining | Each trimmed segment lies within a joined one, and a joined one passes only where a trimmed one does, both to within 1e-69. | Measuring along a line. That no stretch gets two coats is proved only for one line's segments at a time. |
| Outlines | Each loop that a walk around a region is split into is closed, and passes no point twice. | Finding where segments meet, the walks, that no loop is missed, and which region an island is in. |
| Glazing | Each region has the glaze of every point that was found in it, or if there's none, the one for `elsewhere`. Glazing is refused just when a point is on a segment or too close to place, or a region is given two glazes. | Finding which region or segment a point is on. |
| Totals | Each glaze that's used, and bare clay, is listed once, with its regions' count and their exact area less their islands'. Before rounding, the totals add up to the area of all the regions. | Measuring an outline's area, and the totals' order. |
| Printing | Steps or a picture are printed just when the run succeeds. A run that fails doesn't exit with 0. | What's printed, and that a refused crossing fails the whole run. |

### The checks on every run

Every run checks that each point that's constructed for a copy lands where the symmetry puts it, that
each repeat closes its circle, and that each crossing that's constructed comes out the same, to about
1e-69, on a tile of another size. That estimates the rounding errors, but doesn't bound them. The
copies of a glaze's points, and the crossings of painted segments, aren't repeated in that way. The
regions' areas have to add up to the tile's, to about 1e-69.

### The tests

The table's last column is only tested. So are trimming, the language, the labels, that the steps are the
same at every size, that each spot is in just one region, and that glazing changes no other step.
- A simulated apprentice follows the printed text, and has to reach the printed coordinates. The
  picture has to show just what it drew and painted, and the steps have to be those for a size of 1.
  That's done for the examples and for generated designs, at sizes from the smallest to the largest.
- Generated designs have chosen crossings, unused constructions, nested procedures and symmetries,
  and names such as P1, L1 and a Cyrillic Р1. They have to paint just what a separate model does, and
  a bad crossing that's put into one has to stop the run at its line.
- Unused constructions, and a segment that's marked again, mustn't change the steps. The proofs alone
  would let them, since a longer way to a point is still one in which every step is used.
- A simulated glazier reads the glazing steps and totals, and checks their rules and the picture. For
  generated designs on a grid, with islands and symmetries, each region and each refusal has to match
  a model that slices the tile into strips. Without its glazing, the text has to be the plain design's.
- With `--keep-compass`, the apprentice leaves the compass as it is when told to. Its steps have to match
  a slow model's rearrangement of the plain ones, with none unused, and the glazier has to glaze the
  same regions in the same order. That's done for generated designs too.
- The apprentice, the glazier and the models see only to 1e-9 of a side, and generated designs avoid
  near misses. Those have tests of their own.
- Circles with radii down to 1e-29 have to miss, touch or cut a large one as they should, in either order.
- Two points as close as 2e-30, with rounding errors up to the limit, are used for choices, crossings,
  mirrors, marks and glazes, and up to 1e30 sides away. The outcome has to be the one at an ordinary
  scale, or the run has to stop.
- Constructions that double an angle up to 400 times have to match a model with 1,000 bits, or stop.
