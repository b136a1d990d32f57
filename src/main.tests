// These tests run the real main on a simulated machine.
import server/scenarios { CommandResult, run_command }

const basics: Str = embed "../examples/basics.girih"
const rosette12: Str = embed "../examples/rosette12.girih"

const tent = """
  tile square A, B, C, D
  unused = cross(line(A, C), line(B, D))
  P1 = cross(circle(A, B), circle(B, A), nearest(unused))
  mark A, P1, A
  mark line(B, P1)
  """

// This takes other steps than the `midpoint` in basics.girih.
const halves = `
  procedure midpoint(P, Q) {
    left = cross(circle(P, Q), circle(Q, P), left_of(P, Q))
    right = cross(circle(P, Q), circle(Q, P), right_of(P, Q))
    return cross(line(P, Q), line(left, right))
  }
  `

// Runs the program on a disk that has the files `design`, `basics` and `halves`, and any `others`.
fn girih(arguments: Str, design: Str, others: [(Str, [u8])] = []) -> CommandResult {
  var files: List<(Str, [u8])> = [("design", design), ("basics", basics), ("halves", halves)]
  files.extend(others)
  var outcome: CommandResult? = none
  scenarios.run(main, autostart: false, files: files, () => { outcome = run_command(arguments) })
  outcome else panic("the scene runs the command")
}

// A run that prints the sheet's heading, and then exactly these sections.
fn sheet(tile: Str, size: Str, sections: Str) -> CommandResult {
  stdout = """
    A {tile} tile with sides of {size}
    Trace it on a larger sheet, with an edge at the bottom.
    Coordinates are (right, up) from its bottom left corner.

    {sections}

    """
  CommandResult { stdout }
}

// A run that's stopped by a mistake in the design, and prints nothing but this message.
fn stopped(message: Str) -> CommandResult {
  CommandResult { exit_code: 1, stderr: "girih: {message}\n" }
}

test "a design becomes coordinates and numbered steps" with scenarios {
  sections = """
    Points (4)
      A (0.000, 0.000)
      B (150.000, 0.000)
      P1 (75.000, 129.904)
      P2 (63.397, 150.000)

    Segments (2)
      A to P1, length 150.000
      B to P2, length 173.205

    Steps (12)
       1. Mark A at the tile's bottom left corner: (0.000, 0.000).
       2. Mark B at the tile's bottom right corner: (150.000, 0.000).
       3. Mark C at the tile's top right corner: (150.000, 150.000).
       4. Mark D at the tile's top left corner: (0.000, 150.000).
       5. Draw circle C1 around A, through B.
       6. Draw circle C2 around B, through A.
       7. Mark P1 at the upper crossing of C1 and C2: (75.000, 129.904).
       8. Draw line L1 through B and P1.
       9. Draw line L2 through C and D.
      10. Mark P2 at the crossing of L1 and L2: (63.397, 150.000).
      11. Paint from A to P1.
      12. Paint from B to P2.
    """
  expect girih("design --size 150", tent) == sheet("square", "150", sections)
}

test "a mistake stops the run before anything is printed" with scenarios {
  expect girih("design -s 1", "{tent}\nX = cross(line(A, B), line(C, D))")
    == stopped("design:6: missing crossing: the two curves don't meet")
}

test "marks that are too close to trim stop the run, with no line to blame" with scenarios {
  // Y is 1e-18 of a side from D, and so 4e-37 below the top edge.
  design = """
    tile square A, B, C, D
    X = {"midpoint(A, ".repeat(60)}B{")".repeat(60)}
    Y = cross(circle(D, A, X), circle(A, B), nearest(C))
    mark A, Y
    """
  expect girih("design -s 1 -u basics", design)
    == stopped("two positions are too close to tell whether they coincide")
}

test "a bad size or a missing file is refused" with scenarios {
  for arguments in ["design", "design -s 0", "design -s -1", "design -s big"] {
    result = girih(arguments, tent)
    expect result.exit_code == 2 and result.stdout.is_empty()
  }

  stderr = "girih: \"x\": no such file or folder\n"
  expect girih("x -s 1", tent) == CommandResult { exit_code: 2, stderr }
}

test "libraries supply procedures, and their mistakes name their own file" with scenarios {
  (good, bad) = ("tile square A, B, C, D\nvee(A, C, B)", "tile square A, B, C, D\nvee(A, C, C)")
  libraries: List<(Str, [u8])> = [
    ("inner", `procedure join(P, Q) { mark P, Q }`),
    ("outer", `procedure vee(P, Q, R) { join(P, Q) join(Q, R) }`),
  ]
  expect girih("design -s 1 --use outer --use inner", good, libraries).stdout
    .contains("Segments (2)")
  expect girih("design -s 1 -u outer -u inner", bad, libraries) == stopped("""
    inner:1: two different points are needed, but these coincide
      called from outer:1
      called from design:2
    """)
  expect girih("design -s 1 -u bad", good, [("bad", bad)])
    == stopped("bad:1: expected `procedure`, but found `tile`")
}

test "a picture shows the tile, the guides and the pattern, right side up" with scenarios {
  picture = girih("design -s 150 --svg", tent).stdout
  expect picture.contains(`viewBox="-41.673 -191.673 233.345 233.345"`)
  expect picture.contains(`points="0.000 0.000 150.000 0.000 150.000 -150.000 0.000 -150.000"`)
  expect picture.contains(`<circle cx="150.000" cy="0.000" r="150.000"/>`)
  expect picture.contains(`<path d="M 0.000 0.000 L 75.000 -129.904"/>`)
  expect picture.count("<path") == 4 and picture.count("<circle") == 2
}

test "a glazed picture fills each region, and borders the painted lines" with scenarios {
  picture = girih("design -s 150 --svg", "{tent}\nglaze white at C").stdout
  expect picture.contains(
    `<path d="M 150.000 0.000 L 150.000 -150.000 L 63.397 -150.000 Z" fill="#f4f7fa"/>`
  )
  expect picture.contains(
    `<path d="M 0.000 0.000 L 150.000 0.000 L 75.000 -129.904 Z" fill="#c08a6c"/>`
  )
  expect picture.count(" Z\" fill=") == 3
  expect picture.count(`<path d="M 0.000 0.000 L 75.000 -129.904"/>`) == 2
}

test "glazes are totaled, and their steps follow the painting" with scenarios {
  design = `
    tile square A, B, C, D
    O = cross(line(A, C), line(B, D))
    repeat 2 around O from A to C {
      glaze cobalt at midpoint(A, B)
    }
    glaze white elsewhere
    mark A, C
    mark B, D
    `
  sections = """
    Points (4)
      A (0.000, 0.000)
      B (100.000, 0.000)
      C (100.000, 100.000)
      D (0.000, 100.000)

    Segments (2)
      A to C, length 141.421
      B to D, length 141.421

    Glazes (2)
      white: 2 regions, area 5000.000
      cobalt: 2 regions, area 5000.000

    Steps (10)
       1. Mark A at the tile's bottom left corner: (0.000, 0.000).
       2. Mark B at the tile's bottom right corner: (100.000, 0.000).
       3. Mark C at the tile's top right corner: (100.000, 100.000).
       4. Mark D at the tile's top left corner: (0.000, 100.000).
       5. Paint from A to C.
       6. Paint from B to D.
       7. Glaze white inside A, (50.000, 50.000), D.
       8. Glaze white inside B, C, (50.000, 50.000).
       9. Glaze cobalt inside A, B, (50.000, 50.000).
      10. Glaze cobalt inside (50.000, 50.000), C, D.
    """
  expect girih("design -s 100 -u halves", design) == sheet("square", "100", sections)
}

test "regions that get no glaze are totaled as bare" with scenarios {
  design = `
    tile hexagon A, B, C, D, E, F
    O = cross(line(A, D), line(B, E))
    repeat 6 around O from A to B {
      notch = cross(line(A, C), line(B, F))
      mark A, notch, B
      glaze turquoise at O
    }
    repeat 3 around O from A to C {
      glaze ochre at midpoint(A, B)
    }
    `
  sections = """
    Points (12)
      A (0.000, 0.000)
      B (150.000, 0.000)
      C (225.000, 129.904)
      D (150.000, 259.808)
      E (0.000, 259.808)
      F (-75.000, 129.904)
      P1 (75.000, 43.301)
      P2 (150.000, 86.603)
      P3 (150.000, 173.205)
      P4 (75.000, 216.506)
      P5 (0.000, 173.205)
      P6 (0.000, 86.603)

    Segments (12)
      A to P1, length 86.603
      P1 to B, length 86.603
      B to P2, length 86.603
      P2 to C, length 86.603
      C to P3, length 86.603
      P3 to D, length 86.603
      D to P4, length 86.603
      P4 to E, length 86.603
      E to P5, length 86.603
      P5 to F, length 86.603
      F to P6, length 86.603
      P6 to A, length 86.603

    Glazes (3)
      ochre: 3 regions, area 9742.786
      turquoise: 1 region, area 38971.143
      bare: 3 regions, area 9742.786

    Steps (39)
       1. Mark A at the tile's bottom left corner: (0.000, 0.000).
       2. Mark B at the tile's bottom right corner: (150.000, 0.000).
       3. Mark C at the tile's rightmost corner: (225.000, 129.904).
       4. Mark D at the tile's top right corner: (150.000, 259.808).
       5. Mark E at the tile's top left corner: (0.000, 259.808).
       6. Mark F at the tile's leftmost corner: (-75.000, 129.904).
       7. Draw line L1 through A and D.
       8. Draw line L2 through B and E.
       9. Mark O at the crossing of L1 and L2: (75.000, 129.904).
      10. Draw line L3 through A and C.
      11. Draw line L4 through B and F.
      12. Mark P1 at the crossing of L3 and L4: (75.000, 43.301).
      13. Draw circle C1 around O, through P1.
      14. Draw circle C2 around B, with the compass opened from A to P1.
      15. Mark P2 at the right crossing of C1 and C2: (150.000, 86.603).
      16. Draw circle C3 around C, with the compass opened from A to P1.
      17. Mark P3 at the upper crossing of C1 and C3: (150.000, 173.205).
      18. Draw circle C4 around D, with the compass opened from A to P1.
      19. Mark P4 at the left crossing of C1 and C4: (75.000, 216.506).
      20. Draw circle C5 around E, with the compass opened from A to P1.
      21. Mark P5 at the left crossing of C1 and C5: (0.000, 173.205).
      22. Draw circle C6 around F, with the compass opened from A to P1.
      23. Mark P6 at the lower crossing of C1 and C6: (0.000, 86.603).
      24. Paint from A to P1.
      25. Paint from P1 to B.
      26. Paint from B to P2.
      27. Paint from P2 to C.
      28. Paint from C to P3.
      29. Paint from P3 to D.
      30. Paint from D to P4.
      31. Paint from P4 to E.
      32. Paint from E to P5.
      33. Paint from P5 to F.
      34. Paint from F to P6.
      35. Paint from P6 to A.
      36. Glaze ochre inside A, B, P1.
      37. Glaze ochre inside F, P5, E.
      38. Glaze ochre inside C, D, P3.
      39. Glaze turquoise inside A, P1, B, P2, C, P3, D, P4, E, P5, F, P6.
    """
  expect girih("design -s 150 -u halves", design) == sheet("hexagon", "150", sections)
}

test "a stretch with one region on both sides is in no outline" with scenarios {
  design = `
    tile square A, B, C, D
    O = cross(line(A, C), line(B, D))
    P = midpoint(A, O)
    Q = midpoint(B, O)
    R = midpoint(C, O)
    S = midpoint(D, O)
    mark P, Q, R, S, P
    mark A, R
    mark Q, midpoint(Q, B)
    glaze green at B, D
    glaze white at midpoint(O, S)
    `
  sections = """
    Points (6)
      A (0.000, 0.000)
      P (25.000, 25.000)
      Q (75.000, 25.000)
      R (75.000, 75.000)
      S (25.000, 75.000)
      P11 (87.500, 12.500)

    Segments (6)
      P to Q, length 50.000
      Q to R, length 50.000
      R to S, length 50.000
      S to P, length 50.000
      A to R, length 106.066
      Q to P11, length 17.678

    Glazes (3)
      white: 1 region, area 1250.000
      green: 1 region, area 7500.000
      bare: 1 region, area 1250.000

    Steps (42)
       1. Mark A at the tile's bottom left corner: (0.000, 0.000).
       2. Mark B at the tile's bottom right corner: (100.000, 0.000).
       3. Mark C at the tile's top right corner: (100.000, 100.000).
       4. Mark D at the tile's top left corner: (0.000, 100.000).
       5. Draw line L1 through A and C.
       6. Draw line L2 through B and D.
       7. Mark O at the crossing of L1 and L2: (50.000, 50.000).
       8. Draw circle C1 around A, through O.
       9. Draw circle C2 around O, through A.
      10. Mark P1 at the upper crossing of C1 and C2: (-18.301, 68.301).
      11. Mark P2 at the lower crossing of C1 and C2: (68.301, -18.301).
      12. Draw line L3 through P1 and P2.
      13. Mark P at the crossing of L1 and L3: (25.000, 25.000).
      14. Draw circle C3 around B, through O.
      15. Mark P3 at the lower crossing of C3 and C2: (31.699, -18.301).
      16. Mark P4 at the upper crossing of C3 and C2: (118.301, 68.301).
      17. Draw line L4 through P3 and P4.
      18. Mark Q at the crossing of L2 and L4: (75.000, 25.000).
      19. Draw circle C4 around C, through O.
      20. Mark P5 at the lower crossing of C4 and C2: (118.301, 31.699).
      21. Mark P6 at the upper crossing of C4 and C2: (31.699, 118.301).
      22. Draw line L5 through P5 and P6.
      23. Mark R at the crossing of L1 and L5: (75.000, 75.000).
      24. Draw circle C5 around D, through O.
      25. Mark P7 at the upper crossing of C5 and C2: (68.301, 118.301).
      26. Mark P8 at the lower crossing of C5 and C2: (-18.301, 31.699).
      27. Draw line L6 through P7 and P8.
      28. Mark S at the crossing of L2 and L6: (25.000, 75.000).
      29. Draw circle C6 around Q, through B.
      30. Draw circle C7 around B, through Q.
      31. Mark P9 at the upper crossing of C6 and C7: (109.151, 34.151).
      32. Mark P10 at the lower crossing of C6 and C7: (65.849, -9.151).
      33. Draw line L7 through P9 and P10.
      34. Mark P11 at the crossing of L2 and L7: (87.500, 12.500).
      35. Paint from P to Q.
      36. Paint from Q to R.
      37. Paint from R to S.
      38. Paint from S to P.
      39. Paint from A to R.
      40. Paint from Q to P11.
      41. Glaze white inside P, R, S.
      42. Glaze green inside A, B, C, D; outside P, Q, R, S.
    """
  expect girih("design -s 100 -u halves", design) == sheet("square", "100", sections)
}

test "islands may touch each other, and the outline" with scenarios {
  design = `
    tile square A, B, C, D
    O = cross(line(A, C), line(B, D))
    M = midpoint(A, B)
    P = midpoint(A, O)
    Q = midpoint(B, O)
    R = midpoint(C, O)
    S = midpoint(D, O)
    mark M, Q, O, P, M
    mark O, R, S, O
    glaze cobalt at A
    glaze black elsewhere
    `
  sections = """
    Points (6)
      O (4.00000, 4.00000)
      M (4.00000, 0.00000)
      P (2.00000, 2.00000)
      Q (6.00000, 2.00000)
      R (6.00000, 6.00000)
      S (2.00000, 6.00000)

    Segments (7)
      M to Q, length 2.82843
      Q to O, length 2.82843
      O to P, length 2.82843
      P to M, length 2.82843
      R to O, length 2.82843
      R to S, length 4.00000
      O to S, length 2.82843

    Glazes (2)
      cobalt: 1 region, area 52.00000
      black: 2 regions, area 12.00000

    Steps (45)
       1. Mark A at the tile's bottom left corner: (0.00000, 0.00000).
       2. Mark B at the tile's bottom right corner: (8.00000, 0.00000).
       3. Mark C at the tile's top right corner: (8.00000, 8.00000).
       4. Mark D at the tile's top left corner: (0.00000, 8.00000).
       5. Draw line L1 through A and C.
       6. Draw line L2 through B and D.
       7. Mark O at the crossing of L1 and L2: (4.00000, 4.00000).
       8. Draw circle C1 around A, through B.
       9. Draw circle C2 around B, through A.
      10. Mark P1 at the upper crossing of C1 and C2: (4.00000, 6.92820).
      11. Mark P2 at the lower crossing of C1 and C2: (4.00000, -6.92820).
      12. Draw line L3 through A and B.
      13. Draw line L4 through P1 and P2.
      14. Mark M at the crossing of L3 and L4: (4.00000, 0.00000).
      15. Draw circle C3 around A, through O.
      16. Draw circle C4 around O, through A.
      17. Mark P3 at the upper crossing of C3 and C4: (-1.46410, 5.46410).
      18. Mark P4 at the lower crossing of C3 and C4: (5.46410, -1.46410).
      19. Draw line L5 through P3 and P4.
      20. Mark P at the crossing of L1 and L5: (2.00000, 2.00000).
      21. Draw circle C5 around B, through O.
      22. Mark P5 at the lower crossing of C5 and C4: (2.53590, -1.46410).
      23. Mark P6 at the upper crossing of C5 and C4: (9.46410, 5.46410).
      24. Draw line L6 through P5 and P6.
      25. Mark Q at the crossing of L2 and L6: (6.00000, 2.00000).
      26. Draw circle C6 around C, through O.
      27. Mark P7 at the lower crossing of C6 and C4: (9.46410, 2.53590).
      28. Mark P8 at the upper crossing of C6 and C4: (2.53590, 9.46410).
      29. Draw line L7 through P7 and P8.
      30. Mark R at the crossing of L1 and L7: (6.00000, 6.00000).
      31. Draw circle C7 around D, through O.
      32. Mark P9 at the upper crossing of C7 and C4: (5.46410, 9.46410).
      33. Mark P10 at the lower crossing of C7 and C4: (-1.46410, 2.53590).
      34. Draw line L8 through P9 and P10.
      35. Mark S at the crossing of L2 and L8: (2.00000, 6.00000).
      36. Paint from M to Q.
      37. Paint from Q to O.
      38. Paint from O to P.
      39. Paint from P to M.
      40. Paint from R to O.
      41. Paint from R to S.
      42. Paint from O to S.
      43. Glaze cobalt inside A, B, C, D; outside M, Q, O, P; outside O, R, S.
      44. Glaze black inside M, Q, O, P.
      45. Glaze black inside O, R, S.
    """
  expect girih("design -s 8 -u halves", design) == sheet("square", "8", sections)
}

test "a procedure may glaze, and a point off the tile is dropped" with scenarios {
  design = `
    tile hexagon A, B, C, D, E, F
    procedure side_panel(P, Q, R) {
      mark line(P, R)
      glaze green at Q
    }
    reflect across line(E, F) {
      side_panel(B, C, D)
    }
    mark F, cross(line(F, C), line(B, D))
    glaze ochre at cross(line(A, F), line(B, C))
    glaze white at E
    `
  sections = """
    Points (4)
      B (20.0000, 0.0000)
      D (20.0000, 34.6410)
      F (-10.0000, 17.3205)
      P1 (20.0000, 17.3205)

    Segments (2)
      B to D, length 34.6410
      F to P1, length 30.0000

    Glazes (3)
      white: 1 region, area 433.0127
      green: 1 region, area 173.2051
      bare: 1 region, area 433.0127

    Steps (11)
       1. Mark B at the tile's bottom right corner: (20.0000, 0.0000).
       2. Mark C at the tile's rightmost corner: (30.0000, 17.3205).
       3. Mark D at the tile's top right corner: (20.0000, 34.6410).
       4. Mark F at the tile's leftmost corner: (-10.0000, 17.3205).
       5. Draw line L1 through B and D.
       6. Draw line L2 through F and C.
       7. Mark P1 at the crossing of L2 and L1: (20.0000, 17.3205).
       8. Paint from B to D.
       9. Paint from F to P1.
      10. Glaze white inside F, P1, D, (0.0000, 34.6410).
      11. Glaze green inside B, C, D.
    """
  expect girih("design -s 20 -u halves", design) == sheet("hexagon", "20", sections)
}

test "a copy that lands on a painted segment stops the run" with scenarios {
  design = `
    tile square A, B, C, D
    O = cross(line(A, C), line(B, D))
    mark O, B
    repeat 4 around O from A to B {
      glaze white at midpoint(A, O)
    }
    `
  expect girih("design -s 100 -u halves", design)
    == stopped("design:5: ambiguous region: the point is on a painted segment")
}

test "a copy that gives a region a second glaze stops the run" with scenarios {
  design = `
    tile square A, B, C, D
    O = cross(line(A, C), line(B, D))
    mark A, C
    glaze turquoise at D
    reflect across line(A, C) {
      glaze cobalt at B
    }
    `
  expect girih("design -s 100 -u halves", design)
    == stopped("design:6: one region gets two glazes: cobalt here, and turquoise at design:4")
}

test "a design that uses `glaze` and `white` as names has no glazing" with scenarios {
  design = `
    tile square A, B, C, D
    glaze = cross(line(A, C), line(B, D))
    white = line(A, glaze)
    mark white
    mark B, glaze
    `
  sections = """
    Points (4)
      A (0.000, 0.000)
      B (100.000, 0.000)
      C (100.000, 100.000)
      glaze (50.000, 50.000)

    Segments (2)
      A to C, length 141.421
      B to glaze, length 70.711

    Steps (9)
      1. Mark A at the tile's bottom left corner: (0.000, 0.000).
      2. Mark B at the tile's bottom right corner: (100.000, 0.000).
      3. Mark C at the tile's top right corner: (100.000, 100.000).
      4. Mark D at the tile's top left corner: (0.000, 100.000).
      5. Draw line white through A and C.
      6. Draw line L1 through B and D.
      7. Mark glaze at the crossing of white and L1: (50.000, 50.000).
      8. Paint from A to C.
      9. Paint from B to glaze.
    """
  expect girih("design -s 100 -u halves", design) == sheet("square", "100", sections)
}

test "--keep-compass says when the opening is the same, and changes no picture" with scenarios {
  stdout = girih("design -s 150", tent).stdout.replace("B, through A.", "B, with the same opening.")
  expect girih("design -s 150 --keep-compass", tent) == CommandResult { stdout }

  picture = girih("design -s 150 -u basics --svg", rosette12).stdout
  expect girih("design -s 150 -u basics --svg --keep-compass", rosette12)
    == CommandResult { stdout: picture }
}

test "radii that are too close to tell stop only a run that has to compare them" with scenarios {
  // X is 1e-18 of a side from A, and so 4e-37 farther from D than A is.
  unused = """
    tile square A, B, C, D
    X = {"midpoint(A, ".repeat(60)}B{")".repeat(60)}
    Y = cross(circle(C, D, X), line(A, C), nearest(A))
    mark D, midpoint(A, B)
    """
  close = "{unused}\nmark B, Y"
  expect girih("design -s 1 -u basics --keep-compass", close)
    == stopped("two positions are too close to tell whether they coincide")
  expect girih("design -s 1 -u basics", close).exit_code == 0
  expect girih("design -s 1 -u basics --keep-compass --svg", close).exit_code == 0
  expect girih("design -s 1 -u basics --keep-compass", unused).exit_code == 0
}

test "circles of one radius are drawn together, but only with --keep-compass" with scenarios {
  design = `
    tile square A, B, C, D
    X = cross(circle(A, B), line(A, C), nearest(C))
    O = cross(line(A, C), line(B, D))
    S = cross(circle(A, O), line(A, B), nearest(B))
    Y = cross(circle(B, A), line(B, D), nearest(D))
    T = cross(circle(B, O), line(A, B), nearest(A))
    mark S, X, Y, T
    `
  sections = """
    Points (4)
      X (70.711, 70.711)
      S (70.711, 0.000)
      Y (29.289, 70.711)
      T (29.289, 0.000)

    Segments (3)
      S to X, length 70.711
      X to Y, length 41.421
      Y to T, length 70.711

    Steps (19)
       1. Mark A at the tile's bottom left corner: (0.000, 0.000).
       2. Mark B at the tile's bottom right corner: (100.000, 0.000).
       3. Mark C at the tile's top right corner: (100.000, 100.000).
       4. Mark D at the tile's top left corner: (0.000, 100.000).
       5. Draw circle C1 around A, through B.
       6. Draw circle C2 around B, with the same opening.
       7. Draw line L1 through A and C.
       8. Mark X at the upper crossing of C1 and L1: (70.711, 70.711).
       9. Draw line L2 through B and D.
      10. Mark O at the crossing of L1 and L2: (50.000, 50.000).
      11. Draw circle C3 around A, through O.
      12. Draw circle C4 around B, with the same opening.
      13. Draw line L3 through A and B.
      14. Mark S at the right crossing of C3 and L3: (70.711, 0.000).
      15. Mark Y at the upper crossing of C2 and L2: (29.289, 70.711).
      16. Mark T at the left crossing of C4 and L3: (29.289, 0.000).
      17. Paint from S to X.
      18. Paint from X to Y.
      19. Paint from Y to T.
    """
  expect girih("design -s 100 -u halves --keep-compass", design) == sheet("square", "100", sections)

  plain = """
    Points (4)
      X (70.711, 70.711)
      S (70.711, 0.000)
      Y (29.289, 70.711)
      T (29.289, 0.000)

    Segments (3)
      S to X, length 70.711
      X to Y, length 41.421
      Y to T, length 70.711

    Steps (19)
       1. Mark A at the tile's bottom left corner: (0.000, 0.000).
       2. Mark B at the tile's bottom right corner: (100.000, 0.000).
       3. Mark C at the tile's top right corner: (100.000, 100.000).
       4. Mark D at the tile's top left corner: (0.000, 100.000).
       5. Draw circle C1 around A, through B.
       6. Draw line L1 through A and C.
       7. Mark X at the upper crossing of C1 and L1: (70.711, 70.711).
       8. Draw line L2 through B and D.
       9. Mark O at the crossing of L1 and L2: (50.000, 50.000).
      10. Draw circle C2 around A, through O.
      11. Draw line L3 through A and B.
      12. Mark S at the right crossing of C2 and L3: (70.711, 0.000).
      13. Draw circle C3 around B, through A.
      14. Mark Y at the upper crossing of C3 and L2: (29.289, 70.711).
      15. Draw circle C4 around B, through O.
      16. Mark T at the left crossing of C4 and L3: (29.289, 0.000).
      17. Paint from S to X.
      18. Paint from X to Y.
      19. Paint from Y to T.
    """
  expect girih("design -s 100 -u halves", design) == sheet("square", "100", plain)
}

test "gathered circles keep their names, and numbers skip those that are taken" with scenarios {
  design = `
    tile square A, B, C, D
    C2 = cross(line(A, C), line(B, D))
    spare = circle(B, A)
    S = cross(circle(A, C2), line(A, B), nearest(B))
    wide = circle(C, D)
    X = cross(wide, line(A, C), nearest(A))
    Y = cross(circle(D, A, B), line(B, D), nearest(B))
    mark X, S, Y
    `
  sections = """
    Points (3)
      S (106.066, 0.000)
      X (43.934, 43.934)
      Y (106.066, 43.934)

    Segments (2)
      X to S, length 76.096
      S to Y, length 43.934

    Steps (16)
       1. Mark A at the tile's bottom left corner: (0.000, 0.000).
       2. Mark B at the tile's bottom right corner: (150.000, 0.000).
       3. Mark C at the tile's top right corner: (150.000, 150.000).
       4. Mark D at the tile's top left corner: (0.000, 150.000).
       5. Draw line L1 through A and C.
       6. Draw line L2 through B and D.
       7. Mark C2 at the crossing of L1 and L2: (75.000, 75.000).
       8. Draw circle C1 around A, through C2.
       9. Draw line L3 through A and B.
      10. Mark S at the right crossing of C1 and L3: (106.066, 0.000).
      11. Draw circle wide around C, through D.
      12. Draw circle C3 around D, with the same opening.
      13. Mark X at the lower crossing of wide and L1: (43.934, 43.934).
      14. Mark Y at the lower crossing of C3 and L2: (106.066, 43.934).
      15. Paint from X to S.
      16. Paint from S to Y.
    """
  expect girih("design -s 150 -u halves --keep-compass", design) == sheet("square", "150", sections)
}

test "a design is glazed in the same way when the compass is kept" with scenarios {
  design = `
    tile hexagon A, B, C, D, E, F
    X = cross(circle(A, C), line(A, D), nearest(D))
    Y = cross(circle(E, D), line(A, E), nearest(A))
    Z = cross(circle(E, C), line(E, B), nearest(B))
    mark X, Y, Z, X
    glaze turquoise at cross(line(A, D), line(B, E))
    glaze cobalt elsewhere
    `
  sections = """
    Points (3)
      X (17.3205, 30.0000)
      Y (0.0000, 14.6410)
      Z (17.3205, 4.6410)

    Segments (3)
      X to Y, length 23.1495
      Y to Z, length 20.0000
      Z to X, length 25.3590

    Glazes (2)
      turquoise: 1 region, area 219.6152
      cobalt: 1 region, area 819.6152

    Steps (19)
       1. Mark A at the tile's bottom left corner: (0.0000, 0.0000).
       2. Mark B at the tile's bottom right corner: (20.0000, 0.0000).
       3. Mark C at the tile's rightmost corner: (30.0000, 17.3205).
       4. Mark D at the tile's top right corner: (20.0000, 34.6410).
       5. Mark E at the tile's top left corner: (0.0000, 34.6410).
       6. Draw circle C1 around A, through C.
       7. Draw circle C2 around E, with the same opening.
       8. Draw line L1 through A and D.
       9. Mark X at the upper crossing of C1 and L1: (17.3205, 30.0000).
      10. Draw circle C3 around E, through D.
      11. Draw line L2 through A and E.
      12. Mark Y at the lower crossing of C3 and L2: (0.0000, 14.6410).
      13. Draw line L3 through E and B.
      14. Mark Z at the lower crossing of C2 and L3: (17.3205, 4.6410).
      15. Paint from X to Y.
      16. Paint from Y to Z.
      17. Paint from Z to X.
      18. Glaze turquoise inside Z, X, Y.
      19. Glaze cobalt inside A, B, C, D, E, (-10.0000, 17.3205); outside Z, X, Y.
    """
  expect girih("design -s 20 -u halves --keep-compass", design) == sheet("hexagon", "20", sections)
}

test "a circle is brought forward past a symmetry's steps" with scenarios {
  design = `
    tile square A, B, C, D
    O = cross(line(A, C), line(B, D))
    repeat 4 around O from A to B {
      mark B, cross(circle(A, B), line(A, C), nearest(C))
    }
    mark O, cross(circle(A, B), circle(B, A), nearest(D))
    `
  sections = """
    Points (10)
      A (0.000, 0.000)
      B (100.000, 0.000)
      C (100.000, 100.000)
      D (0.000, 100.000)
      O (50.000, 50.000)
      P1 (70.711, 70.711)
      P2 (29.289, 70.711)
      P3 (29.289, 29.289)
      P4 (70.711, 29.289)
      P5 (50.000, 86.603)

    Segments (5)
      B to P1, length 76.537
      C to P2, length 76.537
      D to P3, length 76.537
      A to P4, length 76.537
      O to P5, length 36.603

    Steps (20)
       1. Mark A at the tile's bottom left corner: (0.000, 0.000).
       2. Mark B at the tile's bottom right corner: (100.000, 0.000).
       3. Mark C at the tile's top right corner: (100.000, 100.000).
       4. Mark D at the tile's top left corner: (0.000, 100.000).
       5. Draw line L1 through A and C.
       6. Draw line L2 through B and D.
       7. Mark O at the crossing of L1 and L2: (50.000, 50.000).
       8. Draw circle C1 around A, through B.
       9. Draw circle C2 around B, with the same opening.
      10. Mark P1 at the upper crossing of C1 and L1: (70.711, 70.711).
      11. Draw circle C3 around O, through P1.
      12. Mark P2 at the upper crossing of C3 and L2: (29.289, 70.711).
      13. Mark P3 at the lower crossing of C3 and L1: (29.289, 29.289).
      14. Mark P4 at the lower crossing of C3 and L2: (70.711, 29.289).
      15. Mark P5 at the upper crossing of C1 and C2: (50.000, 86.603).
      16. Paint from B to P1.
      17. Paint from C to P2.
      18. Paint from D to P3.
      19. Paint from A to P4.
      20. Paint from O to P5.
    """
  expect girih("design -s 100 -u halves --keep-compass", design) == sheet("square", "100", sections)
}

test "keeping the compass changes nothing if there are no circles" with scenarios {
  design = `
    tile square A, B, C, D
    O = cross(line(A, C), line(B, D))
    mark A, O, B
    `
  sections = """
    Points (3)
      A (0.000, 0.000)
      B (100.000, 0.000)
      O (50.000, 50.000)

    Segments (2)
      A to O, length 70.711
      O to B, length 70.711

    Steps (9)
      1. Mark A at the tile's bottom left corner: (0.000, 0.000).
      2. Mark B at the tile's bottom right corner: (100.000, 0.000).
      3. Mark C at the tile's top right corner: (100.000, 100.000).
      4. Mark D at the tile's top left corner: (0.000, 100.000).
      5. Draw line L1 through A and C.
      6. Draw line L2 through B and D.
      7. Mark O at the crossing of L1 and L2: (50.000, 50.000).
      8. Paint from A to O.
      9. Paint from O to B.
    """
  expect girih("design -s 100 -u halves --keep-compass", design) == sheet("square", "100", sections)
}

// Each point is a little less than half as far from A as the one before. The two circles' radii
// differ by the last one's distance.
fn nearly_equal_radii(count: Int) -> Text {
  start = `
    tile hexagon A, B, C, D, E, F
    procedure closer(P, A, B, D, E, F) {
      return cross(line(E, cross(line(P, F), line(A, D))), line(A, B))
    }
    N0 = B
    `
  """
    {start}
    {List.filled_by(count, at => "N{at + 1} = closer(N{at}, A, B, D, E, F)").join("\n")}
    X = cross(circle(C, B), line(C, F), nearest(F))
    Y = cross(circle(B, N{count}), line(B, D), nearest(D))
    mark X, Y
    """
}

test "radii that differ by 1e-7 of a side aren't the same" with scenarios {
  design = nearly_equal_radii(22)
  sections = """
    Points (2)
      X (50.000, 86.603)
      Y (100.000, 100.000)

    Segments (1)
      X to Y, length 51.764

    Steps (103)
        1. Mark A at the tile's bottom left corner: (0.000, 0.000).
        2. Mark B at the tile's bottom right corner: (100.000, 0.000).
        3. Mark C at the tile's rightmost corner: (150.000, 86.603).
        4. Mark D at the tile's top right corner: (100.000, 173.205).
        5. Mark E at the tile's top left corner: (0.000, 173.205).
        6. Mark F at the tile's leftmost corner: (-50.000, 86.603).
        7. Draw line L1 through B and F.
        8. Draw line L2 through A and D.
        9. Mark P1 at the crossing of L1 and L2: (25.000, 43.301).
       10. Draw line L3 through E and P1.
       11. Draw line L4 through A and B.
       12. Mark N1 at the crossing of L3 and L4: (33.333, 0.000).
       13. Draw line L5 through N1 and F.
       14. Mark P2 at the crossing of L5 and L2: (12.500, 21.651).
       15. Draw line L6 through E and P2.
       16. Mark N2 at the crossing of L6 and L4: (14.286, 0.000).
       17. Draw line L7 through N2 and F.
       18. Mark P3 at the crossing of L7 and L2: (6.250, 10.825).
       19. Draw line L8 through E and P3.
       20. Mark N3 at the crossing of L8 and L4: (6.667, 0.000).
       21. Draw line L9 through N3 and F.
       22. Mark P4 at the crossing of L9 and L2: (3.125, 5.413).
       23. Draw line L10 through E and P4.
       24. Mark N4 at the crossing of L10 and L4: (3.226, 0.000).
       25. Draw line L11 through N4 and F.
       26. Mark P5 at the crossing of L11 and L2: (1.563, 2.706).
       27. Draw line L12 through E and P5.
       28. Mark N5 at the crossing of L12 and L4: (1.587, 0.000).
       29. Draw line L13 through N5 and F.
       30. Mark P6 at the crossing of L13 and L2: (0.781, 1.353).
       31. Draw line L14 through E and P6.
       32. Mark N6 at the crossing of L14 and L4: (0.787, 0.000).
       33. Draw line L15 through N6 and F.
       34. Mark P7 at the crossing of L15 and L2: (0.391, 0.677).
       35. Draw line L16 through E and P7.
       36. Mark N7 at the crossing of L16 and L4: (0.392, 0.000).
       37. Draw line L17 through N7 and F.
       38. Mark P8 at the crossing of L17 and L2: (0.195, 0.338).
       39. Draw line L18 through E and P8.
       40. Mark N8 at the crossing of L18 and L4: (0.196, 0.000).
       41. Draw line L19 through N8 and F.
       42. Mark P9 at the crossing of L19 and L2: (0.098, 0.169).
       43. Draw line L20 through E and P9.
       44. Mark N9 at the crossing of L20 and L4: (0.098, 0.000).
       45. Draw line L21 through N9 and F.
       46. Mark P10 at the crossing of L21 and L2: (0.049, 0.085).
       47. Draw line L22 through E and P10.
       48. Mark N10 at the crossing of L22 and L4: (0.049, 0.000).
       49. Draw line L23 through N10 and F.
       50. Mark P11 at the crossing of L23 and L2: (0.024, 0.042).
       51. Draw line L24 through E and P11.
       52. Mark N11 at the crossing of L24 and L4: (0.024, 0.000).
       53. Draw line L25 through N11 and F.
       54. Mark P12 at the crossing of L25 and L2: (0.012, 0.021).
       55. Draw line L26 through E and P12.
       56. Mark N12 at the crossing of L26 and L4: (0.012, 0.000).
       57. Draw line L27 through N12 and F.
       58. Mark P13 at the crossing of L27 and L2: (0.006, 0.011).
       59. Draw line L28 through E and P13.
       60. Mark N13 at the crossing of L28 and L4: (0.006, 0.000).
       61. Draw line L29 through N13 and F.
       62. Mark P14 at the crossing of L29 and L2: (0.003, 0.005).
       63. Draw line L30 through E and P14.
       64. Mark N14 at the crossing of L30 and L4: (0.003, 0.000).
       65. Draw line L31 through N14 and F.
       66. Mark P15 at the crossing of L31 and L2: (0.002, 0.003).
       67. Draw line L32 through E and P15.
       68. Mark N15 at the crossing of L32 and L4: (0.002, 0.000).
       69. Draw line L33 through N15 and F.
       70. Mark P16 at the crossing of L33 and L2: (0.001, 0.001).
       71. Draw line L34 through E and P16.
       72. Mark N16 at the crossing of L34 and L4: (0.001, 0.000).
       73. Draw line L35 through N16 and F.
       74. Mark P17 at the crossing of L35 and L2: (0.000, 0.001).
       75. Draw line L36 through E and P17.
       76. Mark N17 at the crossing of L36 and L4: (0.000, 0.000).
       77. Draw line L37 through N17 and F.
       78. Mark P18 at the crossing of L37 and L2: (0.000, 0.000).
       79. Draw line L38 through E and P18.
       80. Mark N18 at the crossing of L38 and L4: (0.000, 0.000).
       81. Draw line L39 through N18 and F.
       82. Mark P19 at the crossing of L39 and L2: (0.000, 0.000).
       83. Draw line L40 through E and P19.
       84. Mark N19 at the crossing of L40 and L4: (0.000, 0.000).
       85. Draw line L41 through N19 and F.
       86. Mark P20 at the crossing of L41 and L2: (0.000, 0.000).
       87. Draw line L42 through E and P20.
       88. Mark N20 at the crossing of L42 and L4: (0.000, 0.000).
       89. Draw line L43 through N20 and F.
       90. Mark P21 at the crossing of L43 and L2: (0.000, 0.000).
       91. Draw line L44 through E and P21.
       92. Mark N21 at the crossing of L44 and L4: (0.000, 0.000).
       93. Draw line L45 through N21 and F.
       94. Mark P22 at the crossing of L45 and L2: (0.000, 0.000).
       95. Draw line L46 through E and P22.
       96. Mark N22 at the crossing of L46 and L4: (0.000, 0.000).
       97. Draw circle C1 around C, through B.
       98. Draw line L47 through C and F.
       99. Mark X at the left crossing of C1 and L47: (50.000, 86.603).
      100. Draw circle C2 around B, through N22.
      101. Draw line L48 through B and D.
      102. Mark Y at the upper crossing of C2 and L48: (100.000, 100.000).
      103. Paint from X to Y.
    """
  expect girih("design -s 100 -u halves --keep-compass", design)
    == sheet("hexagon", "100", sections)
}

test "an ambiguous crossing stops the run when the compass is kept" with scenarios {
  design = "tile square A, B, C, D\nmark C, cross(circle(A, B), circle(B, A))\n"
  expect girih("design -s 100 -u halves --keep-compass", design)
    == stopped("design:2: ambiguous crossing: the curves meet twice, so choose one")
}

// Constructs a point by halving its distance from `toward` again and again.
fn halved(point: Str, toward: Str, times: Int) -> Text {
  "{"midpoint({toward}, ".repeat(times)}{point}{")".repeat(times)}"
}

const big_circle = """
  tile square A, B, C, D
  big = circle(A, B)
  T = cross(big, line(A, C), nearest(C))
  """

test "a circle that misses another by 1e-26 of a side doesn't touch it" with scenarios {
  design = """
    {big_circle}
    N = {halved("C", "T", 84)}
    small = circle(N, midpoint(T, N))
    mark D, cross({each("big, small", "small, big")})
    """
  expect girih("design -s 100 -u halves", design)
    == stopped("design:6: missing crossing: the two curves don't meet")
}

test "a circle with a radius of 2e-17 of a side cuts a large one" with scenarios {
  design = """
    {big_circle}
    small = circle(T, {halved("C", "T", 54)})
    X = cross({each("big, small", "small, big")}, nearest(D))
    mark D, T
    """
  sections = """
    Points (2)
      D (0.000, 100.000)
      T (70.711, 70.711)

    Segments (1)
      D to T, length 76.537

    Steps (8)
      1. Mark A at the tile's bottom left corner: (0.000, 0.000).
      2. Mark B at the tile's bottom right corner: (100.000, 0.000).
      3. Mark C at the tile's top right corner: (100.000, 100.000).
      4. Mark D at the tile's top left corner: (0.000, 100.000).
      5. Draw circle big around A, through B.
      6. Draw line L1 through A and C.
      7. Mark T at the upper crossing of big and L1: (70.711, 70.711).
      8. Paint from D to T.
    """
  expect girih("design -s 100 -u halves", design) == sheet("square", "100", sections)
}

// Constructs a point by doubling its distance from `away_from` again and again.
fn doubled(point: Str, away_from: Str, times: Int) -> Text {
  "{"double({away_from}, ".repeat(times)}{point}{")".repeat(times)}"
}

test "a line through two points that are 4e-26 of a side apart leads to no guess" with scenarios {
  ending = each(
    "mark B, cross(circle(D, A), line(A, C), left_of(P, Q))",
    "mark B, cross(circle(D, A), line(A, C), right_of(P, Q))",
    "mark A, midpoint(C, D)\n"
      + `reflect across line(P, Q) { glaze green at midpoint(A, midpoint(B, C)) }`,
    "mark B, cross(line(P, Q), line(A, C))",
  )

  // P is O again, with a larger rounding error.
  design = """
    tile square A, B, C, D
    procedure double(P, Q) \{ return cross(line(P, Q), circle(Q, P), other_than(P)) }
    O = midpoint(A, C)
    P = {doubled(halved("O", "B", 72), "B", 72)}
    Q = {halved("C", "O", 84)}
    {ending}
    """
  result = girih("design -s 100 -u halves", design)
  expect result.exit_code == 1 and result.stdout.is_empty()
}

test "a tiny circle that misses a large one by its radius squared doesn't touch it" with scenarios {
  // X is 5e-26 of a side along the top edge, and so 1e-51 outside the large circle.
  design = """
    tile square A, B, C, D
    X = {halved("C", "D", 84)}
    N = cross(line(A, X), circle(X, D), farthest(A))
    mark B, cross(circle(A, D), circle(N, X))
    """
  expect girih("design -s 100 -u halves", design)
    == stopped("design:4: two positions are too close to tell whether they coincide")
}

test "a name with a Cyrillic Р takes the label with a Latin P" with scenarios {
  design = `
    tile square A, B, C, D
    procedure midpoint(P, Q) {
      around_p = circle(P, Q)
      around_q = circle(Q, P)
      across = line(cross(around_p, around_q, left_of(P, Q)), cross(around_p, around_q, right_of(P, Q)))
      return cross(line(P, Q), across)
    }
    Р1 = midpoint(A, B)
    mark Р1, midpoint(C, D)
    `
  sections = """
    Points (2)
      Р1 (50.000, 0.000)
      P4 (50.000, 100.000)

    Segments (1)
      Р1 to P4, length 100.000

    Steps (14)
       1. Mark A at the tile's bottom left corner: (0.000, 0.000).
       2. Mark B at the tile's bottom right corner: (100.000, 0.000).
       3. Mark C at the tile's top right corner: (100.000, 100.000).
       4. Mark D at the tile's top left corner: (0.000, 100.000).
       5. Draw circle C1 around A, through B.
       6. Draw circle C2 around B, through A.
       7. Mark P2 at the upper crossing of C1 and C2: (50.000, 86.603).
       8. Mark P3 at the lower crossing of C1 and C2: (50.000, -86.603).
       9. Draw line L1 through P2 and P3.
      10. Draw line L2 through A and B.
      11. Mark Р1 at the crossing of L2 and L1: (50.000, 0.000).
      12. Draw line L3 through C and D.
      13. Mark P4 at the crossing of L3 and L1: (50.000, 100.000).
      14. Paint from Р1 to P4.
    """
  expect girih("design -s 100", design) == sheet("square", "100", sections)
}

test "a name with a Cyrillic С takes the label with a Latin C, when the compass is kept too"
    with scenarios {
  design = """
    tile square A, B, C, D
    С1 = cross(circle(A, B), line(A, C), nearest(C))
    С3 = circle(D, A)
    mark С1, cross(circle(B, A), line(B, D), nearest(D))
    """
  sections = """
    Points (2)
      С1 (70.711, 70.711)
      P1 (29.289, 70.711)

    Segments (1)
      С1 to P1, length 41.421

    Steps (11)
       1. Mark A at the tile's bottom left corner: (0.000, 0.000).
       2. Mark B at the tile's bottom right corner: (100.000, 0.000).
       3. Mark C at the tile's top right corner: (100.000, 100.000).
       4. Mark D at the tile's top left corner: (0.000, 100.000).
       5. Draw circle C2 around A, through B.
       6. Draw circle C4 around B, with the same opening.
       7. Draw line L1 through A and C.
       8. Mark С1 at the upper crossing of C2 and L1: (70.711, 70.711).
       9. Draw line L2 through B and D.
      10. Mark P1 at the upper crossing of C4 and L2: (29.289, 70.711).
      11. Paint from С1 to P1.
    """
  expect girih("design -s 100 -u halves --keep-compass", design) == sheet("square", "100", sections)
}

test "Uzbek names print with the apostrophes that they were typed with" with scenarios {
  design = """
    tile square A, B, C, D
    o‘rta = cross(line(A, C), line(B, D))
    yo‘l = line(A, B)
    ma’no = cross(circle(A, o‘rta), yo‘l, nearest(B))
    mark o‘rta, ma’no
    """
  sections = """
    Points (2)
      o‘rta (50.000, 50.000)
      ma’no (70.711, 0.000)

    Segments (1)
      o‘rta to ma’no, length 54.120

    Steps (11)
       1. Mark A at the tile's bottom left corner: (0.000, 0.000).
       2. Mark B at the tile's bottom right corner: (100.000, 0.000).
       3. Mark C at the tile's top right corner: (100.000, 100.000).
       4. Mark D at the tile's top left corner: (0.000, 100.000).
       5. Draw line L1 through A and C.
       6. Draw line L2 through B and D.
       7. Mark o‘rta at the crossing of L1 and L2: (50.000, 50.000).
       8. Draw line yo‘l through A and B.
       9. Draw circle C1 around A, through o‘rta.
      10. Mark ma’no at the right crossing of C1 and yo‘l: (70.711, 0.000).
      11. Paint from o‘rta to ma’no.
    """
  expect girih("design -s 100 -u halves", design) == sheet("square", "100", sections)
}

test "the point that follows a half turn is the one that it started from" with scenarios {
  design = """
    tile square A, B, C, D
    O = midpoint(A, C)
    mark B, next_around(O, A, C)
    """
  sections = """
    Points (2)
      A (0.000, 0.000)
      B (100.000, 0.000)

    Segments (1)
      B to A, length 100.000

    Steps (3)
      1. Mark A at the tile's bottom left corner: (0.000, 0.000).
      2. Mark B at the tile's bottom right corner: (100.000, 0.000).
      3. Paint from B to A.
    """
  expect girih("design -s 100 -u basics", design) == sheet("square", "100", sections)
}
