// Very close points and tiny circles give the true outcome, or stop the run.
import server/scenarios
import ../main { girih, sheet, stopped }
import ./helpers/deep_calls { double_procedure, doubled, halved }

test "marks that are too close to trim stop the run, with no line to blame" with scenarios {
  // Y is 1e-18 of a side from D, and so 4e-37 below the top edge.
  design = """
    tile square A, B, C, D
    X = {halved("B", "A", 60)}
    Y = cross(circle(D, A, X), circle(A, B), nearest(C))
    mark A, Y
    """
  expect girih("design -s 1 -u basics", design)
    == stopped("two positions are too close to tell whether they coincide")
}

const big_circle = """
  tile square A, B, C, D
  big = circle(A, B)
  T = cross(big, line(A, C), nearest(C))
  """

test "a circle that misses another by 1e-26 of a side doesn't touch it" with scenarios {
  design = """
    {big_circle}
    N = {halved("C", "T", 84)}
    small = circle(N, midpoint(T, N))
    mark D, cross({each("big, small", "small, big")})
    """
  expect girih("design -s 100 -u halves", design)
    == stopped("design:6: missing crossing: the two curves don't meet")
}

test "a circle with a radius of 2e-17 of a side cuts a large one" with scenarios {
  design = """
    {big_circle}
    small = circle(T, {halved("C", "T", 54)})
    X = cross({each("big, small", "small, big")}, nearest(D))
    mark D, T
    """
  sections = """
    Points (2)
      D (0.000, 100.000)
      T (70.711, 70.711)

    Segments (1)
      D to T, length 76.537

    Steps (8)
      1. Mark A at the tile's bottom left corner: (0.000, 0.000).
      2. Mark B at the tile's bottom right corner: (100.000, 0.000).
      3. Mark C at the tile's top right corner: (100.000, 100.000).
      4. Mark D at the tile's top left corner: (0.000, 100.000).
      5. Draw circle big around A, through B.
      6. Draw line L1 through A and C.
      7. Mark T at the upper crossing of big and L1: (70.711, 70.711).
      8. Paint from D to T.
    """
  expect girih("design -s 100 -u halves", design) == sheet("square", "100", sections)
}

test "a tiny circle that misses a large one by its radius squared doesn't touch it" with scenarios {
  // X is 5e-26 of a side along the top edge, and so 1e-51 outside the large circle.
  design = """
    tile square A, B, C, D
    X = {halved("C", "D", 84)}
    N = cross(line(A, X), circle(X, D), farthest(A))
    mark B, cross(circle(A, D), circle(N, X))
    """
  expect girih("design -s 100 -u halves", design)
    == stopped("design:4: two positions are too close to tell whether they coincide")
}

test "a line through two points that are 4e-26 of a side apart leads to no guess" with scenarios {
  ending = each(
    "mark B, cross(circle(D, A), line(A, C), left_of(P, Q))",
    "mark B, cross(circle(D, A), line(A, C), right_of(P, Q))",
    "mark A, midpoint(C, D)\n"
      + `reflect across line(P, Q) { glaze green at midpoint(A, midpoint(B, C)) }`,
    "mark B, cross(line(P, Q), line(A, C))",
  )

  // P is O again, with a larger rounding error.
  design = """
    tile square A, B, C, D
    {double_procedure}
    O = midpoint(A, C)
    P = {doubled(halved("O", "B", 72), "B", 72)}
    Q = {halved("C", "O", 84)}
    {ending}
    """
  result = girih("design -s 100 -u halves", design)
  expect result.exit_code == 1 and result.stdout.is_empty()
}
