// The coordinates and the steps that the program prints for a plain design.
import server/scenarios
import ../main { girih, sheet, tent }

test "a design becomes coordinates and numbered steps" with scenarios {
  sections = """
    Points (4)
      A (0.000, 0.000)
      B (150.000, 0.000)
      P1 (75.000, 129.904)
      P2 (63.397, 150.000)

    Segments (2)
      A to P1, length 150.000
      B to P2, length 173.205

    Steps (12)
       1. Mark A at the tile's bottom left corner: (0.000, 0.000).
       2. Mark B at the tile's bottom right corner: (150.000, 0.000).
       3. Mark C at the tile's top right corner: (150.000, 150.000).
       4. Mark D at the tile's top left corner: (0.000, 150.000).
       5. Draw circle C1 around A, through B.
       6. Draw circle C2 around B, through A.
       7. Mark P1 at the upper crossing of C1 and C2: (75.000, 129.904).
       8. Draw line L1 through B and P1.
       9. Draw line L2 through C and D.
      10. Mark P2 at the crossing of L1 and L2: (63.397, 150.000).
      11. Paint from A to P1.
      12. Paint from B to P2.
    """
  expect girih("design --size 150", tent) == sheet("square", "150", sections)
}

test "the point that follows a half turn is the one that it started from" with scenarios {
  design = """
    tile square A, B, C, D
    O = midpoint(A, C)
    mark B, next_around(O, A, C)
    """
  sections = """
    Points (2)
      A (0.000, 0.000)
      B (100.000, 0.000)

    Segments (1)
      B to A, length 100.000

    Steps (3)
      1. Mark A at the tile's bottom left corner: (0.000, 0.000).
      2. Mark B at the tile's bottom right corner: (100.000, 0.000).
      3. Paint from B to A.
    """
  expect girih("design -s 100 -u basics", design) == sheet("square", "100", sections)
}

test "marks are trimmed and joined, and a small size gets more places" with scenarios {
  design = """
    tile square A, B, C, D
    O = cross(line(A, C), line(B, D))
    X = cross(circle(A, B), line(A, C), nearest(C))
    Z = cross(circle(A, B), circle(B, A), farthest(D))
    mark A, X
    mark C, O        # overlaps the last one
    mark Z, A, B     # touches the tile at A, and then runs along its edge
    mark line(Z, O)  # is cut by two edges
    """
  sections = """
    Points (5)
      A (0.000000, 0.000000)
      B (0.150000, 0.000000)
      C (0.150000, 0.150000)
      P1 (0.075000, 0.000000)
      P2 (0.075000, 0.150000)

    Segments (3)
      A to C, length 0.212132
      A to B, length 0.150000
      P1 to P2, length 0.150000

    Steps (18)
       1. Mark A at the tile's bottom left corner: (0.000000, 0.000000).
       2. Mark B at the tile's bottom right corner: (0.150000, 0.000000).
       3. Mark C at the tile's top right corner: (0.150000, 0.150000).
       4. Mark D at the tile's top left corner: (0.000000, 0.150000).
       5. Draw line L1 through A and C.
       6. Draw line L2 through B and D.
       7. Mark O at the crossing of L1 and L2: (0.075000, 0.075000).
       8. Draw circle C1 around A, through B.
       9. Draw circle C2 around B, through A.
      10. Mark Z at the lower crossing of C1 and C2: (0.075000, -0.129904).
      11. Draw line L3 through Z and O.
      12. Draw line L4 through A and B.
      13. Mark P1 at the crossing of L3 and L4: (0.075000, 0.000000).
      14. Draw line L5 through C and D.
      15. Mark P2 at the crossing of L3 and L5: (0.075000, 0.150000).
      16. Paint from A to C.
      17. Paint from A to B.
      18. Paint from P1 to P2.
    """
  expect girih("design --size 0.15", design) == sheet("square", "0.15", sections)
}
