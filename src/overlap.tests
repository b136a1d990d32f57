import ./lattice { Spot, construct }

// Joins segments between seven numbered points in a row.
fn joined_in_row(pairs: [(Int, Int)]) -> List<(Int?, Int?)> {
  var figure = Figure(:square)
  row = List.filled_by(7, at => construct(edit figure, Spot { x: at - 2, y: 1 }))
  segments = pairs.map(((from, to)) => Segment { from: row[from], to: row[to] })
  joined(figure, segments).map(segment => (row.find(segment.from), row.find(segment.to)))
}

test "segments that share a stretch become one" {
  expect joined_in_row([(0, 3), (5, 2)]) == [(0, 5)]
  expect joined_in_row([(2, 3), (0, 6), (6, 0)]) == [(0, 6)]
  expect joined_in_row([(0, 2), (4, 6), (1, 5)]) == [(0, 6)]
}

test "segments that touch or are apart stay as they were marked" {
  expect joined_in_row([(5, 6), (0, 2), (2, 4)]) == [(5, 6), (0, 2), (2, 4)]
}
