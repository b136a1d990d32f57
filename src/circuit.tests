test "each edge is in one circuit" {
  expect circuits([2, 1, 4, 5, 0, 3]) == [[0, 2, 4], [1], [3, 5]]
  expect circuits([]).is_empty()
}

// Splits a walk that visits these knots in order, and returns the knots of each loop.
fn loops_through(knots: [Knot]) -> List<List<Knot>> {
  edges =
    List.filled_by(knots.size, at => Edge { from: knots[at], to: knots[(at + 1) % knots.size] })
  loops(List.filled_by(knots.size, at => at), edges).map(found => found.map(at => edges[at].from))
}

test "loops that touch are split, and the ways between them are left out" {
  expect loops_through([0, 1, 2]) == [[0, 1, 2]]
  expect loops_through([0, 1, 2, 1]).is_empty()
  expect loops_through([0, 1, 5, 1, 2]) == [[0, 1, 2]]
  expect loops_through([0, 1, 3, 4, 1, 2]) == [[1, 3, 4], [0, 1, 2]]
  expect loops_through([3, 4, 5, 3, 1, 2, 0, 1]) == [[3, 4, 5], [1, 2, 0]]
}
