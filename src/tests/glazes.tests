// The totals and the steps for a design that glazes, and the glazes that are refused.
import server/scenarios
import ../main { girih, sheet, stopped }

test "glazes are totaled, and their steps follow the painting" with scenarios {
  design = `
    tile square A, B, C, D
    O = cross(line(A, C), line(B, D))
    repeat 2 around O from A to C {
      glaze cobalt at midpoint(A, B)
    }
    glaze white elsewhere
    mark A, C
    mark B, D
    `
  sections = """
    Points (4)
      A (0.000, 0.000)
      B (100.000, 0.000)
      C (100.000, 100.000)
      D (0.000, 100.000)

    Segments (2)
      A to C, length 141.421
      B to D, length 141.421

    Glazes (2)
      white: 2 regions, area 5000.000
      cobalt: 2 regions, area 5000.000

    Steps (10)
       1. Mark A at the tile's bottom left corner: (0.000, 0.000).
       2. Mark B at the tile's bottom right corner: (100.000, 0.000).
       3. Mark C at the tile's top right corner: (100.000, 100.000).
       4. Mark D at the tile's top left corner: (0.000, 100.000).
       5. Paint from A to C.
       6. Paint from B to D.
       7. Glaze white inside A, (50.000, 50.000), D.
       8. Glaze white inside B, C, (50.000, 50.000).
       9. Glaze cobalt inside A, B, (50.000, 50.000).
      10. Glaze cobalt inside (50.000, 50.000), C, D.
    """
  expect girih("design -s 100 -u halves", design) == sheet("square", "100", sections)
}

test "regions that get no glaze are totaled as bare" with scenarios {
  design = `
    tile hexagon A, B, C, D, E, F
    O = cross(line(A, D), line(B, E))
    repeat 6 around O from A to B {
      notch = cross(line(A, C), line(B, F))
      mark A, notch, B
      glaze turquoise at O
    }
    repeat 3 around O from A to C {
      glaze ochre at midpoint(A, B)
    }
    `
  sections = """
    Points (12)
      A (0.000, 0.000)
      B (150.000, 0.000)
      C (225.000, 129.904)
      D (150.000, 259.808)
      E (0.000, 259.808)
      F (-75.000, 129.904)
      P1 (75.000, 43.301)
      P2 (150.000, 86.603)
      P3 (150.000, 173.205)
      P4 (75.000, 216.506)
      P5 (0.000, 173.205)
      P6 (0.000, 86.603)

    Segments (12)
      A to P1, length 86.603
      P1 to B, length 86.603
      B to P2, length 86.603
      P2 to C, length 86.603
      C to P3, length 86.603
      P3 to D, length 86.603
      D to P4, length 86.603
      P4 to E, length 86.603
      E to P5, length 86.603
      P5 to F, length 86.603
      F to P6, length 86.603
      P6 to A, length 86.603

    Glazes (3)
      ochre: 3 regions, area 9742.786
      turquoise: 1 region, area 38971.143
      bare: 3 regions, area 9742.786

    Steps (39)
       1. Mark A at the tile's bottom left corner: (0.000, 0.000).
       2. Mark B at the tile's bottom right corner: (150.000, 0.000).
       3. Mark C at the tile's rightmost corner: (225.000, 129.904).
       4. Mark D at the tile's top right corner: (150.000, 259.808).
       5. Mark E at the tile's top left corner: (0.000, 259.808).
       6. Mark F at the tile's leftmost corner: (-75.000, 129.904).
       7. Draw line L1 through A and D.
       8. Draw line L2 through B and E.
       9. Mark O at the crossing of L1 and L2: (75.000, 129.904).
      10. Draw line L3 through A and C.
      11. Draw line L4 through B and F.
      12. Mark P1 at the crossing of L3 and L4: (75.000, 43.301).
      13. Draw circle C1 around O, through P1.
      14. Draw circle C2 around B, with the compass opened from A to P1.
      15. Mark P2 at the right crossing of C1 and C2: (150.000, 86.603).
      16. Draw circle C3 around C, with the compass opened from A to P1.
      17. Mark P3 at the upper crossing of C1 and C3: (150.000, 173.205).
      18. Draw circle C4 around D, with the compass opened from A to P1.
      19. Mark P4 at the left crossing of C1 and C4: (75.000, 216.506).
      20. Draw circle C5 around E, with the compass opened from A to P1.
      21. Mark P5 at the left crossing of C1 and C5: (0.000, 173.205).
      22. Draw circle C6 around F, with the compass opened from A to P1.
      23. Mark P6 at the lower crossing of C1 and C6: (0.000, 86.603).
      24. Paint from A to P1.
      25. Paint from P1 to B.
      26. Paint from B to P2.
      27. Paint from P2 to C.
      28. Paint from C to P3.
      29. Paint from P3 to D.
      30. Paint from D to P4.
      31. Paint from P4 to E.
      32. Paint from E to P5.
      33. Paint from P5 to F.
      34. Paint from F to P6.
      35. Paint from P6 to A.
      36. Glaze ochre inside A, B, P1.
      37. Glaze ochre inside F, P5, E.
      38. Glaze ochre inside C, D, P3.
      39. Glaze turquoise inside A, P1, B, P2, C, P3, D, P4, E, P5, F, P6.
    """
  expect girih("design -s 150 -u halves", design) == sheet("hexagon", "150", sections)
}

test "a stretch with one region on both sides is in no outline" with scenarios {
  design = `
    tile square A, B, C, D
    O = cross(line(A, C), line(B, D))
    P = midpoint(A, O)
    Q = midpoint(B, O)
    R = midpoint(C, O)
    S = midpoint(D, O)
    mark P, Q, R, S, P
    mark A, R
    mark Q, midpoint(Q, B)
    glaze green at B, D
    glaze white at midpoint(O, S)
    `
  sections = """
    Points (6)
      A (0.000, 0.000)
      P (25.000, 25.000)
      Q (75.000, 25.000)
      R (75.000, 75.000)
      S (25.000, 75.000)
      P11 (87.500, 12.500)

    Segments (6)
      P to Q, length 50.000
      Q to R, length 50.000
      R to S, length 50.000
      S to P, length 50.000
      A to R, length 106.066
      Q to P11, length 17.678

    Glazes (3)
      white: 1 region, area 1250.000
      green: 1 region, area 7500.000
      bare: 1 region, area 1250.000

    Steps (42)
       1. Mark A at the tile's bottom left corner: (0.000, 0.000).
       2. Mark B at the tile's bottom right corner: (100.000, 0.000).
       3. Mark C at the tile's top right corner: (100.000, 100.000).
       4. Mark D at the tile's top left corner: (0.000, 100.000).
       5. Draw line L1 through A and C.
       6. Draw line L2 through B and D.
       7. Mark O at the crossing of L1 and L2: (50.000, 50.000).
       8. Draw circle C1 around A, through O.
       9. Draw circle C2 around O, through A.
      10. Mark P1 at the upper crossing of C1 and C2: (-18.301, 68.301).
      11. Mark P2 at the lower crossing of C1 and C2: (68.301, -18.301).
      12. Draw line L3 through P1 and P2.
      13. Mark P at the crossing of L1 and L3: (25.000, 25.000).
      14. Draw circle C3 around B, through O.
      15. Mark P3 at the lower crossing of C3 and C2: (31.699, -18.301).
      16. Mark P4 at the upper crossing of C3 and C2: (118.301, 68.301).
      17. Draw line L4 through P3 and P4.
      18. Mark Q at the crossing of L2 and L4: (75.000, 25.000).
      19. Draw circle C4 around C, through O.
      20. Mark P5 at the lower crossing of C4 and C2: (118.301, 31.699).
      21. Mark P6 at the upper crossing of C4 and C2: (31.699, 118.301).
      22. Draw line L5 through P5 and P6.
      23. Mark R at the crossing of L1 and L5: (75.000, 75.000).
      24. Draw circle C5 around D, through O.
      25. Mark P7 at the upper crossing of C5 and C2: (68.301, 118.301).
      26. Mark P8 at the lower crossing of C5 and C2: (-18.301, 31.699).
      27. Draw line L6 through P7 and P8.
      28. Mark S at the crossing of L2 and L6: (25.000, 75.000).
      29. Draw circle C6 around Q, through B.
      30. Draw circle C7 around B, through Q.
      31. Mark P9 at the upper crossing of C6 and C7: (109.151, 34.151).
      32. Mark P10 at the lower crossing of C6 and C7: (65.849, -9.151).
      33. Draw line L7 through P9 and P10.
      34. Mark P11 at the crossing of L2 and L7: (87.500, 12.500).
      35. Paint from P to Q.
      36. Paint from Q to R.
      37. Paint from R to S.
      38. Paint from S to P.
      39. Paint from A to R.
      40. Paint from Q to P11.
      41. Glaze white inside P, R, S.
      42. Glaze green inside A, B, C, D; outside P, Q, R, S.
    """
  expect girih("design -s 100 -u halves", design) == sheet("square", "100", sections)
}

test "islands may touch each other, and the outline" with scenarios {
  design = `
    tile square A, B, C, D
    O = cross(line(A, C), line(B, D))
    M = midpoint(A, B)
    P = midpoint(A, O)
    Q = midpoint(B, O)
    R = midpoint(C, O)
    S = midpoint(D, O)
    mark M, Q, O, P, M
    mark O, R, S, O
    glaze cobalt at A
    glaze black elsewhere
    `
  sections = """
    Points (6)
      O (4.00000, 4.00000)
      M (4.00000, 0.00000)
      P (2.00000, 2.00000)
      Q (6.00000, 2.00000)
      R (6.00000, 6.00000)
      S (2.00000, 6.00000)

    Segments (7)
      M to Q, length 2.82843
      Q to O, length 2.82843
      O to P, length 2.82843
      P to M, length 2.82843
      R to O, length 2.82843
      R to S, length 4.00000
      O to S, length 2.82843

    Glazes (2)
      cobalt: 1 region, area 52.00000
      black: 2 regions, area 12.00000

    Steps (45)
       1. Mark A at the tile's bottom left corner: (0.00000, 0.00000).
       2. Mark B at the tile's bottom right corner: (8.00000, 0.00000).
       3. Mark C at the tile's top right corner: (8.00000, 8.00000).
       4. Mark D at the tile's top left corner: (0.00000, 8.00000).
       5. Draw line L1 through A and C.
       6. Draw line L2 through B and D.
       7. Mark O at the crossing of L1 and L2: (4.00000, 4.00000).
       8. Draw circle C1 around A, through B.
       9. Draw circle C2 around B, through A.
      10. Mark P1 at the upper crossing of C1 and C2: (4.00000, 6.92820).
      11. Mark P2 at the lower crossing of C1 and C2: (4.00000, -6.92820).
      12. Draw line L3 through A and B.
      13. Draw line L4 through P1 and P2.
      14. Mark M at the crossing of L3 and L4: (4.00000, 0.00000).
      15. Draw circle C3 around A, through O.
      16. Draw circle C4 around O, through A.
      17. Mark P3 at the upper crossing of C3 and C4: (-1.46410, 5.46410).
      18. Mark P4 at the lower crossing of C3 and C4: (5.46410, -1.46410).
      19. Draw line L5 through P3 and P4.
      20. Mark P at the crossing of L1 and L5: (2.00000, 2.00000).
      21. Draw circle C5 around B, through O.
      22. Mark P5 at the lower crossing of C5 and C4: (2.53590, -1.46410).
      23. Mark P6 at the upper crossing of C5 and C4: (9.46410, 5.46410).
      24. Draw line L6 through P5 and P6.
      25. Mark Q at the crossing of L2 and L6: (6.00000, 2.00000).
      26. Draw circle C6 around C, through O.
      27. Mark P7 at the lower crossing of C6 and C4: (9.46410, 2.53590).
      28. Mark P8 at the upper crossing of C6 and C4: (2.53590, 9.46410).
      29. Draw line L7 through P7 and P8.
      30. Mark R at the crossing of L1 and L7: (6.00000, 6.00000).
      31. Draw circle C7 around D, through O.
      32. Mark P9 at the upper crossing of C7 and C4: (5.46410, 9.46410).
      33. Mark P10 at the lower crossing of C7 and C4: (-1.46410, 2.53590).
      34. Draw line L8 through P9 and P10.
      35. Mark S at the crossing of L2 and L8: (2.00000, 6.00000).
      36. Paint from M to Q.
      37. Paint from Q to O.
      38. Paint from O to P.
      39. Paint from P to M.
      40. Paint from R to O.
      41. Paint from R to S.
      42. Paint from O to S.
      43. Glaze cobalt inside A, B, C, D; outside M, Q, O, P; outside O, R, S.
      44. Glaze black inside M, Q, O, P.
      45. Glaze black inside O, R, S.
    """
  expect girih("design -s 8 -u halves", design) == sheet("square", "8", sections)
}

test "a procedure may glaze, and a point off the tile is dropped" with scenarios {
  design = `
    tile hexagon A, B, C, D, E, F
    procedure side_panel(P, Q, R) {
      mark line(P, R)
      glaze green at Q
    }
    reflect across line(E, F) {
      side_panel(B, C, D)
    }
    mark F, cross(line(F, C), line(B, D))
    glaze ochre at cross(line(A, F), line(B, C))
    glaze white at E
    `
  sections = """
    Points (4)
      B (20.0000, 0.0000)
      D (20.0000, 34.6410)
      F (-10.0000, 17.3205)
      P1 (20.0000, 17.3205)

    Segments (2)
      B to D, length 34.6410
      F to P1, length 30.0000

    Glazes (3)
      white: 1 region, area 433.0127
      green: 1 region, area 173.2051
      bare: 1 region, area 433.0127

    Steps (11)
       1. Mark B at the tile's bottom right corner: (20.0000, 0.0000).
       2. Mark C at the tile's rightmost corner: (30.0000, 17.3205).
       3. Mark D at the tile's top right corner: (20.0000, 34.6410).
       4. Mark F at the tile's leftmost corner: (-10.0000, 17.3205).
       5. Draw line L1 through B and D.
       6. Draw line L2 through F and C.
       7. Mark P1 at the crossing of L2 and L1: (20.0000, 17.3205).
       8. Paint from B to D.
       9. Paint from F to P1.
      10. Glaze white inside F, P1, D, (0.0000, 34.6410).
      11. Glaze green inside B, C, D.
    """
  expect girih("design -s 20", design) == sheet("hexagon", "20", sections)
}

test "a copy that lands on a painted segment stops the run" with scenarios {
  design = `
    tile square A, B, C, D
    O = cross(line(A, C), line(B, D))
    mark O, B
    repeat 4 around O from A to B {
      glaze white at midpoint(A, O)
    }
    `
  expect girih("design -s 100 -u halves", design)
    == stopped("design:5: ambiguous region: the point is on a painted segment")
}

test "a copy that gives a region a second glaze stops the run" with scenarios {
  design = `
    tile square A, B, C, D
    O = cross(line(A, C), line(B, D))
    mark A, C
    glaze turquoise at D
    reflect across line(A, C) {
      glaze cobalt at B
    }
    `
  expect girih("design -s 100", design)
    == stopped("design:6: one region gets two glazes: cobalt here, and turquoise at design:4")
}

test "a glaze in a library is refused with the calls that led to it" with scenarios {
  design = """
    tile square A, B, C, D
    panel(B)
    panel(A)
    mark A, C
    """
  panels = `
    procedure tint(P) {
      glaze ochre at P
    }
    procedure panel(P) {
      tint(P)
    }
    `
  expect girih("design --size 100 --use panels", design, [("panels", panels)]) == stopped("""
    panels:2: ambiguous region: the point is on a painted segment
      called from panels:5
      called from design:3
    """)
}
