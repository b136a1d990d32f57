# Notes

## Rules that must always hold
1. No step asks me to use a point, a line or a circle that I haven't drawn yet.
2. I'm never told to draw something that the painted pattern doesn't need.
3. The program never guesses which crossing, region or glaze I meant, however small a circle is or
   however close two points are. If no crossing fits, or more than one does, the run stops.
4. Swapping the two curves of a `cross` never changes whether they meet, or where.
5. No segment is listed twice, and no point, line or circle is drawn twice.
6. All that was marked inside the tile is painted, and nothing outside it.
7. If I follow the steps with a compass and a ruler, and leave the compass as it is when I'm told "the
   same opening", I draw the right circles and arrive at the listed coordinates.
8. A pattern has the same steps at every size.
9. Every spot between the lines is in exactly one region, which is glazed once or left bare. So the
   areas, before rounding, add up to the tile's.
10. Glazing adds no drawing or painting step and changes none, though it may lend a point's name.
11. With or without `--keep-compass`, I paint the same segments and glaze the same regions, in the
    same order.

## Other rules
Files and the language
- A file is UTF-8, and its lines may end with LF, CR LF or CR.
- A procedure has at least one parameter, and can't call itself. Calls nest at most 1,000 deep, and
  so do blocks, so that the stack can't overflow.
- A procedure that's never called isn't run, so only its syntax is checked. That includes an unknown
  glaze and a misplaced `elsewhere`.
- `glaze` begins a statement only where a word follows it, and is a name everywhere else.

Crossings and marks
- Curves that touch have one crossing. Curves that coincide have an ambiguous one.
- A bad crossing stops the run even if the pattern doesn't need it.
- Circles are only guides, and are never painted. Guides may leave the tile.
- A mark along an edge is kept. One that touches the tile at a single point is dropped.
- Segments that overlap in part are joined, so that no stretch gets two coats. Segments that only
  meet end to end stay separate.

The sheet
- A step is needed if a painted segment depends on it. There's no search for a shorter construction.
  If the pattern reaches a shape in two ways, the instructions give the first.
- A symmetry builds its copies only from the corners, and from what its own marks and its mirror or
  turn were constructed from. A mark in its block may serve to build other copies, even if all of its
  own miss the tile.
- The instructions keep the names that were given outside blocks and procedures, so an unused
  construction may lend its name. Only those names take a label, even if the sheet doesn't use them.
- Lengths are printed with three decimal places, or more for a size below 100.

Glazes
- A glaze's point is dropped only at the end, so one that's off the tile may have copies on it. A
  design whose points are all dropped gets its totals, and a bare tile in its picture.
- A point on the tile's edge is ambiguous where a painted segment runs along the edge or ends on it.
- An island is all that a region surrounds in one piece, however many regions that's divided into.

`--keep-compass`
- A circle that has to wait for its center follows the next circle of its radius that it can. If
  there's none, it stays in its place, and others may follow it.
- A circle that's left out brings none forward. If another then has to set the compass, and has lost
  its own two points, it takes the two that set the compass for it before. So no circle is drawn just
  to measure its radius from.
- The radii that are compared are those of all the circles that the plain steps draw, and no others.

Very close points
- README.md's two limits on positions also apply to how far two curves miss or cut each other. Within
  the smaller limit they touch, unless their crossings would be farther apart than the larger one.
- In a glazed design, those limits also apply to the painted segments' crossings, to a point and a
  segment's line, and to the heights that put regions and corners in order.
- A construction that doubles its rounding error some 160 times reaches the limit on errors.
