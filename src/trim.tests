import ./geometry { Point }
import ./tests/helpers/lattice { Spot, construct }
import ./tile

// Walks along the mark in sixtieths, which land on every crossing with an edge, and keeps the
// positions that are on the tile.
fn positions_on_tile(from: Spot, to: Spot, is_whole_line: Bool) -> List<Point> {
  var inside = List<Point>()
  for part in -600..=600 {
    x = 60 * from.x + part * (to.x - from.x)
    y = 60 * from.y + part * (to.y - from.y)
    if (is_whole_line or 0 <= part <= 60) and 0 <= x <= 120 and 0 <= y <= 120 {
      inside.push(Point { x: Real.ratio(x, 120), y: Real.ratio(y, 120) })
    }
  }

  inside
}

fn check_trim(from: Spot, to: Spot, is_whole_line: Bool) {
  var figure = Figure(:square)
  ends = Segment { from: construct(edit figure, from), to: construct(edit figure, to) }
  mark: Mark = if is_whole_line {
    :line(figure.draw_line(ends.from, ends.to))
  } else {
    :segment(ends)
  }

  trimmed = trim(edit figure, mark)
  inside = positions_on_tile(from, to, is_whole_line)
  expect (trimmed is none) == (inside.size < 2)
  if trimmed is some(segment) {
    expect figure.point(segment.from).coincides(inside[0])
    expect figure.point(segment.to).coincides(inside[inside.size - 1])
  }
}

test "a mark keeps just its part on the tile" (from: Spot, to: Spot, is_whole_line: Bool) {
  if from != to { check_trim(from, to, is_whole_line) }
}

test "a mark may graze a corner, pass through it, or run along an edge" {
  check_trim(Spot { x: -1, y: each(-1, 0, 1) }, Spot { x: 1, y: each(-1, 0, 1) }, each(true, false))
}

test "a mark that ends on the edge needs no more steps" {
  var figure = Figure(each(tile.Tile.all))
  expect trim(edit figure, :segment(Segment { from: 0, to: 2 })) == Segment { from: 0, to: 2 }
  expect figure.steps.size == figure.corners.size
}
