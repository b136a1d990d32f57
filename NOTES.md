# Notes

## Open questions
- Should segments that overlap only in part be joined? The spec speaks only of a segment that's
  produced twice, so today two segments are the same only if they have the same ends after trimming.
- Are arcs ever painted? The spec marks only lines, so today circles are only guides.

## Rules that must always hold
1. No step asks me to use a point, a line or a circle that I haven't drawn yet.
2. I'm never told to draw something that the painted pattern doesn't need.
3. The program never guesses a crossing. If there's none, or more than one fits, the run stops.
4. No segment is listed twice, and no point, line or circle is drawn twice.
5. All that was marked inside the tile is painted, and nothing outside it.
6. If I follow the steps with a compass and a ruler, I arrive at the listed coordinates.
7. A pattern has the same steps at every size.
