import ./tests/helpers/lattice { Spot, construct }

// Joins segments between seven numbered points in a row.
fn joined_in_row(pairs: [(Int, Int)]) -> List<(Int?, Int?)> {
  var figure = Figure(:square)
  row = List.filled_by(7, at => construct(edit figure, Spot { x: at - 2, y: 1 }))
  segments = pairs.map(((from, to)) => Segment { from: row[from], to: row[to] })
  joined(figure, segments).map(segment => (row.find(segment.from), row.find(segment.to)))
}

test "segments that share a stretch become one" {
  expect joined_in_row([(0, 3), (5, 2)]) == [(0, 5)]
  expect joined_in_row([(2, 3), (0, 6), (6, 0)]) == [(0, 6)]
  expect joined_in_row([(0, 2), (4, 6), (1, 5)]) == [(0, 6)]
}

test "segments that touch or are apart stay as they were marked" {
  expect joined_in_row([(5, 6), (0, 2), (2, 4)]) == [(5, 6), (0, 2), (2, 4)]
}

type Peg = Int where 0 <= it < 7

// Each gap that's marked gets one coat, and a segment ends only where no mark runs through.
test "a row is painted once, and broken only where marks meet end to end" (
  marked: List<(Peg, Peg)>,
) {
  pairs = marked.filter(((a, b)) => a != b).map(((a, b)) => (Int(a), Int(b)))
  var expected = List<(Int?, Int?)>()
  for gap in 0..6 {
    over = pairs.filter(((a, b)) => min(a, b) <= gap < max(a, b))
    if over.any(((a, b)) => min(a, b) < gap) {
      expected[expected.size - 1].1 = gap + 1
    } else if not over.is_empty() {
      expected.push((gap, gap + 1))
    }
  }

  painted = joined_in_row(pairs)
  expect painted.size == expected.size
  for (a, b) in expected { expect painted.has((a, b)) or painted.has((b, a)) }
}
