// How the designer's names print, and which labels they take.
import server/scenarios
import ../main { girih, sheet }

test "a design that uses `glaze` and `white` as names has no glazing" with scenarios {
  design = `
    tile square A, B, C, D
    glaze = cross(line(A, C), line(B, D))
    white = line(A, glaze)
    mark white
    mark B, glaze
    `
  sections = """
    Points (4)
      A (0.000, 0.000)
      B (100.000, 0.000)
      C (100.000, 100.000)
      glaze (50.000, 50.000)

    Segments (2)
      A to C, length 141.421
      B to glaze, length 70.711

    Steps (9)
      1. Mark A at the tile's bottom left corner: (0.000, 0.000).
      2. Mark B at the tile's bottom right corner: (100.000, 0.000).
      3. Mark C at the tile's top right corner: (100.000, 100.000).
      4. Mark D at the tile's top left corner: (0.000, 100.000).
      5. Draw line white through A and C.
      6. Draw line L1 through B and D.
      7. Mark glaze at the crossing of white and L1: (50.000, 50.000).
      8. Paint from A to C.
      9. Paint from B to glaze.
    """
  expect girih("design -s 100", design) == sheet("square", "100", sections)
}

test "a name with a Cyrillic Р takes the label with a Latin P" with scenarios {
  design = `
    tile square A, B, C, D
    procedure midpoint(P, Q) {
      around_p = circle(P, Q)
      around_q = circle(Q, P)
      across = line(cross(around_p, around_q, left_of(P, Q)), cross(around_p, around_q, right_of(P, Q)))
      return cross(line(P, Q), across)
    }
    Р1 = midpoint(A, B)
    mark Р1, midpoint(C, D)
    `
  sections = """
    Points (2)
      Р1 (50.000, 0.000)
      P4 (50.000, 100.000)

    Segments (1)
      Р1 to P4, length 100.000

    Steps (14)
       1. Mark A at the tile's bottom left corner: (0.000, 0.000).
       2. Mark B at the tile's bottom right corner: (100.000, 0.000).
       3. Mark C at the tile's top right corner: (100.000, 100.000).
       4. Mark D at the tile's top left corner: (0.000, 100.000).
       5. Draw circle C1 around A, through B.
       6. Draw circle C2 around B, through A.
       7. Mark P2 at the upper crossing of C1 and C2: (50.000, 86.603).
       8. Mark P3 at the lower crossing of C1 and C2: (50.000, -86.603).
       9. Draw line L1 through P2 and P3.
      10. Draw line L2 through A and B.
      11. Mark Р1 at the crossing of L2 and L1: (50.000, 0.000).
      12. Draw line L3 through C and D.
      13. Mark P4 at the crossing of L3 and L1: (50.000, 100.000).
      14. Paint from Р1 to P4.
    """
  expect girih("design -s 100", design) == sheet("square", "100", sections)
}

test "a name with a Cyrillic С takes the label with a Latin C, when the compass is kept too"
    with scenarios {
  design = """
    tile square A, B, C, D
    С1 = cross(circle(A, B), line(A, C), nearest(C))
    С3 = circle(D, A)
    mark С1, cross(circle(B, A), line(B, D), nearest(D))
    """
  sections = """
    Points (2)
      С1 (70.711, 70.711)
      P1 (29.289, 70.711)

    Segments (1)
      С1 to P1, length 41.421

    Steps (11)
       1. Mark A at the tile's bottom left corner: (0.000, 0.000).
       2. Mark B at the tile's bottom right corner: (100.000, 0.000).
       3. Mark C at the tile's top right corner: (100.000, 100.000).
       4. Mark D at the tile's top left corner: (0.000, 100.000).
       5. Draw circle C2 around A, through B.
       6. Draw circle C4 around B, with the same opening.
       7. Draw line L1 through A and C.
       8. Mark С1 at the upper crossing of C2 and L1: (70.711, 70.711).
       9. Draw line L2 through B and D.
      10. Mark P1 at the upper crossing of C4 and L2: (29.289, 70.711).
      11. Paint from С1 to P1.
    """
  expect girih("design -s 100 --keep-compass", design) == sheet("square", "100", sections)
}

test "Uzbek names print with the apostrophes that they were typed with" with scenarios {
  design = """
    tile square A, B, C, D
    o‘rta = cross(line(A, C), line(B, D))
    yo‘l = line(A, B)
    ma’no = cross(circle(A, o‘rta), yo‘l, nearest(B))
    mark o‘rta, ma’no
    """
  sections = """
    Points (2)
      o‘rta (50.000, 50.000)
      ma’no (70.711, 0.000)

    Segments (1)
      o‘rta to ma’no, length 54.120

    Steps (11)
       1. Mark A at the tile's bottom left corner: (0.000, 0.000).
       2. Mark B at the tile's bottom right corner: (100.000, 0.000).
       3. Mark C at the tile's top right corner: (100.000, 100.000).
       4. Mark D at the tile's top left corner: (0.000, 100.000).
       5. Draw line L1 through A and C.
       6. Draw line L2 through B and D.
       7. Mark o‘rta at the crossing of L1 and L2: (50.000, 50.000).
       8. Draw line yo‘l through A and B.
       9. Draw circle C1 around A, through o‘rta.
      10. Mark ma’no at the right crossing of C1 and yo‘l: (70.711, 0.000).
      11. Paint from o‘rta to ma’no.
    """
  expect girih("design -s 100", design) == sheet("square", "100", sections)
}
