// What --keep-compass changes, and what it doesn't.
import server/scenarios { CommandResult }
import ../main { girih, sheet, stopped, tent }
import ./helpers/deep_calls { halved }

const rosette12: Str = embed "../../examples/rosette12.girih"

test "--keep-compass says when the opening is the same, and changes no picture" with scenarios {
  stdout = girih("design -s 150", tent).stdout.replace("B, through A.", "B, with the same opening.")
  expect girih("design -s 150 --keep-compass", tent) == CommandResult { stdout }

  picture = girih("design -s 150 -u basics --svg", rosette12).stdout
  expect girih("design -s 150 -u basics --svg --keep-compass", rosette12)
    == CommandResult { stdout: picture }
}

test "circles of one radius are drawn together, but only with --keep-compass" with scenarios {
  design = `
    tile square A, B, C, D
    X = cross(circle(A, B), line(A, C), nearest(C))
    O = cross(line(A, C), line(B, D))
    S = cross(circle(A, O), line(A, B), nearest(B))
    Y = cross(circle(B, A), line(B, D), nearest(D))
    T = cross(circle(B, O), line(A, B), nearest(A))
    mark S, X, Y, T
    `
  sections = """
    Points (4)
      X (70.711, 70.711)
      S (70.711, 0.000)
      Y (29.289, 70.711)
      T (29.289, 0.000)

    Segments (3)
      S to X, length 70.711
      X to Y, length 41.421
      Y to T, length 70.711

    Steps (19)
       1. Mark A at the tile's bottom left corner: (0.000, 0.000).
       2. Mark B at the tile's bottom right corner: (100.000, 0.000).
       3. Mark C at the tile's top right corner: (100.000, 100.000).
       4. Mark D at the tile's top left corner: (0.000, 100.000).
       5. Draw circle C1 around A, through B.
       6. Draw circle C2 around B, with the same opening.
       7. Draw line L1 through A and C.
       8. Mark X at the upper crossing of C1 and L1: (70.711, 70.711).
       9. Draw line L2 through B and D.
      10. Mark O at the crossing of L1 and L2: (50.000, 50.000).
      11. Draw circle C3 around A, through O.
      12. Draw circle C4 around B, with the same opening.
      13. Draw line L3 through A and B.
      14. Mark S at the right crossing of C3 and L3: (70.711, 0.000).
      15. Mark Y at the upper crossing of C2 and L2: (29.289, 70.711).
      16. Mark T at the left crossing of C4 and L3: (29.289, 0.000).
      17. Paint from S to X.
      18. Paint from X to Y.
      19. Paint from Y to T.
    """
  expect girih("design -s 100 --keep-compass", design) == sheet("square", "100", sections)

  plain = """
    Points (4)
      X (70.711, 70.711)
      S (70.711, 0.000)
      Y (29.289, 70.711)
      T (29.289, 0.000)

    Segments (3)
      S to X, length 70.711
      X to Y, length 41.421
      Y to T, length 70.711

    Steps (19)
       1. Mark A at the tile's bottom left corner: (0.000, 0.000).
       2. Mark B at the tile's bottom right corner: (100.000, 0.000).
       3. Mark C at the tile's top right corner: (100.000, 100.000).
       4. Mark D at the tile's top left corner: (0.000, 100.000).
       5. Draw circle C1 around A, through B.
       6. Draw line L1 through A and C.
       7. Mark X at the upper crossing of C1 and L1: (70.711, 70.711).
       8. Draw line L2 through B and D.
       9. Mark O at the crossing of L1 and L2: (50.000, 50.000).
      10. Draw circle C2 around A, through O.
      11. Draw line L3 through A and B.
      12. Mark S at the right crossing of C2 and L3: (70.711, 0.000).
      13. Draw circle C3 around B, through A.
      14. Mark Y at the upper crossing of C3 and L2: (29.289, 70.711).
      15. Draw circle C4 around B, through O.
      16. Mark T at the left crossing of C4 and L3: (29.289, 0.000).
      17. Paint from S to X.
      18. Paint from X to Y.
      19. Paint from Y to T.
    """
  expect girih("design -s 100", design) == sheet("square", "100", plain)
}

test "gathered circles keep their names, and numbers skip those that are taken" with scenarios {
  design = `
    tile square A, B, C, D
    C2 = cross(line(A, C), line(B, D))
    spare = circle(B, A)
    S = cross(circle(A, C2), line(A, B), nearest(B))
    wide = circle(C, D)
    X = cross(wide, line(A, C), nearest(A))
    Y = cross(circle(D, A, B), line(B, D), nearest(B))
    mark X, S, Y
    `
  sections = """
    Points (3)
      S (106.066, 0.000)
      X (43.934, 43.934)
      Y (106.066, 43.934)

    Segments (2)
      X to S, length 76.096
      S to Y, length 43.934

    Steps (16)
       1. Mark A at the tile's bottom left corner: (0.000, 0.000).
       2. Mark B at the tile's bottom right corner: (150.000, 0.000).
       3. Mark C at the tile's top right corner: (150.000, 150.000).
       4. Mark D at the tile's top left corner: (0.000, 150.000).
       5. Draw line L1 through A and C.
       6. Draw line L2 through B and D.
       7. Mark C2 at the crossing of L1 and L2: (75.000, 75.000).
       8. Draw circle C1 around A, through C2.
       9. Draw line L3 through A and B.
      10. Mark S at the right crossing of C1 and L3: (106.066, 0.000).
      11. Draw circle wide around C, through D.
      12. Draw circle C3 around D, with the same opening.
      13. Mark X at the lower crossing of wide and L1: (43.934, 43.934).
      14. Mark Y at the lower crossing of C3 and L2: (106.066, 43.934).
      15. Paint from X to S.
      16. Paint from S to Y.
    """
  expect girih("design -s 150 --keep-compass", design) == sheet("square", "150", sections)
}

test "a design is glazed in the same way when the compass is kept" with scenarios {
  design = `
    tile hexagon A, B, C, D, E, F
    X = cross(circle(A, C), line(A, D), nearest(D))
    Y = cross(circle(E, D), line(A, E), nearest(A))
    Z = cross(circle(E, C), line(E, B), nearest(B))
    mark X, Y, Z, X
    glaze turquoise at cross(line(A, D), line(B, E))
    glaze cobalt elsewhere
    `
  sections = """
    Points (3)
      X (17.3205, 30.0000)
      Y (0.0000, 14.6410)
      Z (17.3205, 4.6410)

    Segments (3)
      X to Y, length 23.1495
      Y to Z, length 20.0000
      Z to X, length 25.3590

    Glazes (2)
      turquoise: 1 region, area 219.6152
      cobalt: 1 region, area 819.6152

    Steps (19)
       1. Mark A at the tile's bottom left corner: (0.0000, 0.0000).
       2. Mark B at the tile's bottom right corner: (20.0000, 0.0000).
       3. Mark C at the tile's rightmost corner: (30.0000, 17.3205).
       4. Mark D at the tile's top right corner: (20.0000, 34.6410).
       5. Mark E at the tile's top left corner: (0.0000, 34.6410).
       6. Draw circle C1 around A, through C.
       7. Draw circle C2 around E, with the same opening.
       8. Draw line L1 through A and D.
       9. Mark X at the upper crossing of C1 and L1: (17.3205, 30.0000).
      10. Draw circle C3 around E, through D.
      11. Draw line L2 through A and E.
      12. Mark Y at the lower crossing of C3 and L2: (0.0000, 14.6410).
      13. Draw line L3 through E and B.
      14. Mark Z at the lower crossing of C2 and L3: (17.3205, 4.6410).
      15. Paint from X to Y.
      16. Paint from Y to Z.
      17. Paint from Z to X.
      18. Glaze turquoise inside Z, X, Y.
      19. Glaze cobalt inside A, B, C, D, E, (-10.0000, 17.3205); outside Z, X, Y.
    """
  expect girih("design -s 20 --keep-compass", design) == sheet("hexagon", "20", sections)
}

test "a circle is brought forward past a symmetry's steps" with scenarios {
  design = `
    tile square A, B, C, D
    O = cross(line(A, C), line(B, D))
    repeat 4 around O from A to B {
      mark B, cross(circle(A, B), line(A, C), nearest(C))
    }
    mark O, cross(circle(A, B), circle(B, A), nearest(D))
    `
  sections = """
    Points (10)
      A (0.000, 0.000)
      B (100.000, 0.000)
      C (100.000, 100.000)
      D (0.000, 100.000)
      O (50.000, 50.000)
      P1 (70.711, 70.711)
      P2 (29.289, 70.711)
      P3 (29.289, 29.289)
      P4 (70.711, 29.289)
      P5 (50.000, 86.603)

    Segments (5)
      B to P1, length 76.537
      C to P2, length 76.537
      D to P3, length 76.537
      A to P4, length 76.537
      O to P5, length 36.603

    Steps (20)
       1. Mark A at the tile's bottom left corner: (0.000, 0.000).
       2. Mark B at the tile's bottom right corner: (100.000, 0.000).
       3. Mark C at the tile's top right corner: (100.000, 100.000).
       4. Mark D at the tile's top left corner: (0.000, 100.000).
       5. Draw line L1 through A and C.
       6. Draw line L2 through B and D.
       7. Mark O at the crossing of L1 and L2: (50.000, 50.000).
       8. Draw circle C1 around A, through B.
       9. Draw circle C2 around B, with the same opening.
      10. Mark P1 at the upper crossing of C1 and L1: (70.711, 70.711).
      11. Draw circle C3 around O, through P1.
      12. Mark P2 at the upper crossing of C3 and L2: (29.289, 70.711).
      13. Mark P3 at the lower crossing of C3 and L1: (29.289, 29.289).
      14. Mark P4 at the lower crossing of C3 and L2: (70.711, 29.289).
      15. Mark P5 at the upper crossing of C1 and C2: (50.000, 86.603).
      16. Paint from B to P1.
      17. Paint from C to P2.
      18. Paint from D to P3.
      19. Paint from A to P4.
      20. Paint from O to P5.
    """
  expect girih("design -s 100 --keep-compass", design) == sheet("square", "100", sections)
}

test "a circle whose own points are left out is opened between others" with scenarios {
  design = """
    tile square A, B, C, D
    X = cross(circle(A, B), line(A, C), nearest(C))
    mark D, cross(circle(B, A, X), line(B, D), nearest(D))
    """
  sections = """
    Points (2)
      D (0.000, 100.000)
      P1 (29.289, 70.711)

    Segments (1)
      D to P1, length 41.421

    Steps (7)
      1. Mark A at the tile's bottom left corner: (0.000, 0.000).
      2. Mark B at the tile's bottom right corner: (100.000, 0.000).
      3. Mark D at the tile's top left corner: (0.000, 100.000).
      4. Draw circle C1 around B, through A.
      5. Draw line L1 through B and D.
      6. Mark P1 at the upper crossing of C1 and L1: (29.289, 70.711).
      7. Paint from D to P1.
    """
  expect girih("design --size 100 --keep-compass", design) == sheet("square", "100", sections)
}

test "keeping the compass changes nothing if there are no circles" with scenarios {
  design = `
    tile square A, B, C, D
    O = cross(line(A, C), line(B, D))
    mark A, O, B
    `
  sections = """
    Points (3)
      A (0.000, 0.000)
      B (100.000, 0.000)
      O (50.000, 50.000)

    Segments (2)
      A to O, length 70.711
      O to B, length 70.711

    Steps (9)
      1. Mark A at the tile's bottom left corner: (0.000, 0.000).
      2. Mark B at the tile's bottom right corner: (100.000, 0.000).
      3. Mark C at the tile's top right corner: (100.000, 100.000).
      4. Mark D at the tile's top left corner: (0.000, 100.000).
      5. Draw line L1 through A and C.
      6. Draw line L2 through B and D.
      7. Mark O at the crossing of L1 and L2: (50.000, 50.000).
      8. Paint from A to O.
      9. Paint from O to B.
    """
  expect girih("design -s 100 --keep-compass", design) == sheet("square", "100", sections)
}

test "an ambiguous crossing stops the run when the compass is kept" with scenarios {
  design = "tile square A, B, C, D\nmark C, cross(circle(A, B), circle(B, A))\n"
  expect girih("design -s 100 --keep-compass", design)
    == stopped("design:2: ambiguous crossing: the curves meet twice, so choose one")
}

// Each point is a little less than half as far from A as the one before. The two circles' radii
// differ by the last one's distance.
fn nearly_equal_radii(count: Int) -> Text {
  start = `
    tile hexagon A, B, C, D, E, F
    procedure closer(P, A, B, D, E, F) {
      return cross(line(E, cross(line(P, F), line(A, D))), line(A, B))
    }
    N0 = B
    `
  """
    {start}
    {List.filled_by(count, at => "N{at + 1} = closer(N{at}, A, B, D, E, F)").join("\n")}
    X = cross(circle(C, B), line(C, F), nearest(F))
    Y = cross(circle(B, N{count}), line(B, D), nearest(D))
    mark X, Y
    """
}

test "radii that differ by 1e-7 of a side aren't the same" with scenarios {
  design = nearly_equal_radii(22)
  sections = """
    Points (2)
      X (50.000, 86.603)
      Y (100.000, 100.000)

    Segments (1)
      X to Y, length 51.764

    Steps (103)
        1. Mark A at the tile's bottom left corner: (0.000, 0.000).
        2. Mark B at the tile's bottom right corner: (100.000, 0.000).
        3. Mark C at the tile's rightmost corner: (150.000, 86.603).
        4. Mark D at the tile's top right corner: (100.000, 173.205).
        5. Mark E at the tile's top left corner: (0.000, 173.205).
        6. Mark F at the tile's leftmost corner: (-50.000, 86.603).
        7. Draw line L1 through B and F.
        8. Draw line L2 through A and D.
        9. Mark P1 at the crossing of L1 and L2: (25.000, 43.301).
       10. Draw line L3 through E and P1.
       11. Draw line L4 through A and B.
       12. Mark N1 at the crossing of L3 and L4: (33.333, 0.000).
       13. Draw line L5 through N1 and F.
       14. Mark P2 at the crossing of L5 and L2: (12.500, 21.651).
       15. Draw line L6 through E and P2.
       16. Mark N2 at the crossing of L6 and L4: (14.286, 0.000).
       17. Draw line L7 through N2 and F.
       18. Mark P3 at the crossing of L7 and L2: (6.250, 10.825).
       19. Draw line L8 through E and P3.
       20. Mark N3 at the crossing of L8 and L4: (6.667, 0.000).
       21. Draw line L9 through N3 and F.
       22. Mark P4 at the crossing of L9 and L2: (3.125, 5.413).
       23. Draw line L10 through E and P4.
       24. Mark N4 at the crossing of L10 and L4: (3.226, 0.000).
       25. Draw line L11 through N4 and F.
       26. Mark P5 at the crossing of L11 and L2: (1.563, 2.706).
       27. Draw line L12 through E and P5.
       28. Mark N5 at the crossing of L12 and L4: (1.587, 0.000).
       29. Draw line L13 through N5 and F.
       30. Mark P6 at the crossing of L13 and L2: (0.781, 1.353).
       31. Draw line L14 through E and P6.
       32. Mark N6 at the crossing of L14 and L4: (0.787, 0.000).
       33. Draw line L15 through N6 and F.
       34. Mark P7 at the crossing of L15 and L2: (0.391, 0.677).
       35. Draw line L16 through E and P7.
       36. Mark N7 at the crossing of L16 and L4: (0.392, 0.000).
       37. Draw line L17 through N7 and F.
       38. Mark P8 at the crossing of L17 and L2: (0.195, 0.338).
       39. Draw line L18 through E and P8.
       40. Mark N8 at the crossing of L18 and L4: (0.196, 0.000).
       41. Draw line L19 through N8 and F.
       42. Mark P9 at the crossing of L19 and L2: (0.098, 0.169).
       43. Draw line L20 through E and P9.
       44. Mark N9 at the crossing of L20 and L4: (0.098, 0.000).
       45. Draw line L21 through N9 and F.
       46. Mark P10 at the crossing of L21 and L2: (0.049, 0.085).
       47. Draw line L22 through E and P10.
       48. Mark N10 at the crossing of L22 and L4: (0.049, 0.000).
       49. Draw line L23 through N10 and F.
       50. Mark P11 at the crossing of L23 and L2: (0.024, 0.042).
       51. Draw line L24 through E and P11.
       52. Mark N11 at the crossing of L24 and L4: (0.024, 0.000).
       53. Draw line L25 through N11 and F.
       54. Mark P12 at the crossing of L25 and L2: (0.012, 0.021).
       55. Draw line L26 through E and P12.
       56. Mark N12 at the crossing of L26 and L4: (0.012, 0.000).
       57. Draw line L27 through N12 and F.
       58. Mark P13 at the crossing of L27 and L2: (0.006, 0.011).
       59. Draw line L28 through E and P13.
       60. Mark N13 at the crossing of L28 and L4: (0.006, 0.000).
       61. Draw line L29 through N13 and F.
       62. Mark P14 at the crossing of L29 and L2: (0.003, 0.005).
       63. Draw line L30 through E and P14.
       64. Mark N14 at the crossing of L30 and L4: (0.003, 0.000).
       65. Draw line L31 through N14 and F.
       66. Mark P15 at the crossing of L31 and L2: (0.002, 0.003).
       67. Draw line L32 through E and P15.
       68. Mark N15 at the crossing of L32 and L4: (0.002, 0.000).
       69. Draw line L33 through N15 and F.
       70. Mark P16 at the crossing of L33 and L2: (0.001, 0.001).
       71. Draw line L34 through E and P16.
       72. Mark N16 at the crossing of L34 and L4: (0.001, 0.000).
       73. Draw line L35 through N16 and F.
       74. Mark P17 at the crossing of L35 and L2: (0.000, 0.001).
       75. Draw line L36 through E and P17.
       76. Mark N17 at the crossing of L36 and L4: (0.000, 0.000).
       77. Draw line L37 through N17 and F.
       78. Mark P18 at the crossing of L37 and L2: (0.000, 0.000).
       79. Draw line L38 through E and P18.
       80. Mark N18 at the crossing of L38 and L4: (0.000, 0.000).
       81. Draw line L39 through N18 and F.
       82. Mark P19 at the crossing of L39 and L2: (0.000, 0.000).
       83. Draw line L40 through E and P19.
       84. Mark N19 at the crossing of L40 and L4: (0.000, 0.000).
       85. Draw line L41 through N19 and F.
       86. Mark P20 at the crossing of L41 and L2: (0.000, 0.000).
       87. Draw line L42 through E and P20.
       88. Mark N20 at the crossing of L42 and L4: (0.000, 0.000).
       89. Draw line L43 through N20 and F.
       90. Mark P21 at the crossing of L43 and L2: (0.000, 0.000).
       91. Draw line L44 through E and P21.
       92. Mark N21 at the crossing of L44 and L4: (0.000, 0.000).
       93. Draw line L45 through N21 and F.
       94. Mark P22 at the crossing of L45 and L2: (0.000, 0.000).
       95. Draw line L46 through E and P22.
       96. Mark N22 at the crossing of L46 and L4: (0.000, 0.000).
       97. Draw circle C1 around C, through B.
       98. Draw line L47 through C and F.
       99. Mark X at the left crossing of C1 and L47: (50.000, 86.603).
      100. Draw circle C2 around B, through N22.
      101. Draw line L48 through B and D.
      102. Mark Y at the upper crossing of C2 and L48: (100.000, 100.000).
      103. Paint from X to Y.
    """
  expect girih("design -s 100 --keep-compass", design) == sheet("hexagon", "100", sections)
}

test "radii that are too close to tell stop only a run that has to compare them" with scenarios {
  // X is 1e-18 of a side from A, and so 4e-37 farther from D than A is.
  unused = """
    tile square A, B, C, D
    X = {halved("B", "A", 60)}
    Y = cross(circle(C, D, X), line(A, C), nearest(A))
    mark D, midpoint(A, B)
    """
  close = "{unused}\nmark B, Y"
  expect girih("design -s 1 -u basics --keep-compass", close)
    == stopped("two positions are too close to tell whether they coincide")
  expect girih("design -s 1 -u basics", close).exit_code == 0
  expect girih("design -s 1 -u basics --keep-compass --svg", close).exit_code == 0
  expect girih("design -s 1 -u basics --keep-compass", unused).exit_code == 0
}
