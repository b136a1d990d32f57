# Notes

## Rules that must always hold
1. No step asks me to use a point, a line or a circle that I haven't drawn yet.
2. I'm never told to draw something that the painted pattern doesn't need.
3. The program never guesses a crossing, however small a circle is or however close two points are.
   If there's none, or more than one fits, the run stops.
4. No segment is listed twice, and no point, line or circle is drawn twice.
5. All that was marked inside the tile is painted, and nothing outside it.
6. If I follow the steps with a compass and a ruler, I arrive at the listed coordinates.
7. A pattern has the same steps at every size.
8. Every spot between the lines is in exactly one region, which is glazed once or left bare. So the
   areas, before rounding, add up to the tile's.
9. The program never guesses which region or which glaze I meant, however close two points are.
10. Glazing adds no drawing or painting step and changes none, though it may lend a point's name.
11. When I'm told "the same opening", leaving the compass as it is gives the right circle.
12. With or without `--keep-compass`, I paint the same segments and glaze the same regions, in the
    same order.
13. Swapping the two curves of a `cross` never changes whether they meet, or where.

## Other rules
- Segments that overlap in part are joined, so that no stretch gets two coats. Segments that only
  meet end to end stay separate.
- Circles are only guides, and are never painted. Guides may leave the tile.
- Curves that touch have one crossing. Curves that coincide have an ambiguous one.
- A bad crossing stops the run even if the pattern doesn't need it, and nothing is printed. A
  procedure that's never called isn't run, so only its syntax is checked.
- A mark along an edge is kept. One that touches the tile at a single point is dropped.
- A step is needed if a painted segment depends on it. There's no search for a shorter construction.
  If the pattern reaches a shape in two ways, the instructions give the first. A corner is never
  constructed.
- A symmetry builds its copies only from the corners, and from what its own marks and its mirror or
  turn were constructed from. So an unused construction changes no step, though it may lend a name.
  A mark in its block may serve to build other copies, even if all of its own miss the tile.
- A point's rounding error stops the run even if the pattern doesn't need that point. A construction
  that doubles its error some 160 times reaches the limit.
- Curves that miss or cut each other by less than about 1e-30 stop the run too. Below about 1e-69 they
  touch, unless their crossings would be more than about 1e-30 apart.
- The instructions keep the names that were given outside blocks and procedures. Only those take a
  label, even if the sheet doesn't use them.
- A file is UTF-8, and its lines may end with LF, CR LF or CR.
- A size has at most six decimal places. Lengths are printed with three, or more for a size below 100.
- A procedure has at least one parameter, and can't call itself. Calls nest at most 1,000 deep, and
  so do blocks, so that the stack can't overflow.
- `glaze` begins a statement only where a word follows it, so it's still a name everywhere else. An
  unknown glaze or a misplaced `elsewhere` is refused even in a procedure that's never called.
- A glaze's point is dropped only at the end, so one that's off the tile may have copies on it. A
  design whose points are all dropped still gets its totals, and a bare tile in its picture.
- A point on the tile's edge is ambiguous where a painted segment runs along the edge or ends on it.
- An island is all that a region surrounds in one piece, however many regions that's divided into.
- A glazed design also stops if the painted segments' crossings, a point and a segment's line, or the
  heights that put its regions and corners in order, are between about 1e-69 and 1e-30 of a side apart.
- With `--keep-compass`, a circle that can't follow at once, for want of its center, follows the next
  circle of its radius that it can. If there's none, it stays in its place, and others may follow it.
- A circle that's left out with `--keep-compass` brings none forward. If another then has to set the
  compass, and its own two points are gone, it's opened between the two that set the compass for it
  before. So no circle is drawn just to measure its radius from.
- `--keep-compass` compares the radii of all the circles that the plain steps draw, and no others.
  With `--svg` it compares none, so it can't stop that run.
