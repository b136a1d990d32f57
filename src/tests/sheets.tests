// The coordinates and the steps that the program prints for a plain design.
import server/scenarios
import ../main { girih, sheet, tent }

test "a design becomes coordinates and numbered steps" with scenarios {
  sections = """
    Points (4)
      A (0.000, 0.000)
      B (150.000, 0.000)
      P1 (75.000, 129.904)
      P2 (63.397, 150.000)

    Segments (2)
      A to P1, length 150.000
      B to P2, length 173.205

    Steps (12)
       1. Mark A at the tile's bottom left corner: (0.000, 0.000).
       2. Mark B at the tile's bottom right corner: (150.000, 0.000).
       3. Mark C at the tile's top right corner: (150.000, 150.000).
       4. Mark D at the tile's top left corner: (0.000, 150.000).
       5. Draw circle C1 around A, through B.
       6. Draw circle C2 around B, through A.
       7. Mark P1 at the upper crossing of C1 and C2: (75.000, 129.904).
       8. Draw line L1 through B and P1.
       9. Draw line L2 through C and D.
      10. Mark P2 at the crossing of L1 and L2: (63.397, 150.000).
      11. Paint from A to P1.
      12. Paint from B to P2.
    """
  expect girih("design --size 150", tent) == sheet("square", "150", sections)
}

test "the point that follows a half turn is the one that it started from" with scenarios {
  design = """
    tile square A, B, C, D
    O = midpoint(A, C)
    mark B, next_around(O, A, C)
    """
  sections = """
    Points (2)
      A (0.000, 0.000)
      B (100.000, 0.000)

    Segments (1)
      B to A, length 100.000

    Steps (3)
      1. Mark A at the tile's bottom left corner: (0.000, 0.000).
      2. Mark B at the tile's bottom right corner: (100.000, 0.000).
      3. Paint from B to A.
    """
  expect girih("design -s 100 -u basics", design) == sheet("square", "100", sections)
}
