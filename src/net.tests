import ./tile { Tile }

fn quarters(x: Int, y: Int) -> Point { Point { x: Real.ratio(x, 4), y: Real.ratio(y, 4) } }

fn on_square(painted: [(Int, Int, Int, Int)]) -> Net {
  Net(
    Tile.square.corners().map(corner => corner.point),
    painted.map(((a, b, c, d)) => Stroke(quarters(a, b), quarters(c, d))),
  )
}

fn Net.counts(self) -> (Int, Int) { (@knots.size, @edges.size / 2) }

test "strokes are cut where they cross, and where one ends on another" {
  expect on_square([]).counts() == (4, 4)
  expect on_square([(0, 0, 4, 4), (4, 0, 0, 4)]).counts() == (5, 8)
  expect on_square([(0, 0, 4, 4), (2, 0, 2, 2)]).counts() == (6, 8)
  expect on_square([(1, 1, 2, 2), (2, 2, 3, 3)]).counts() == (7, 6)
}

test "many strokes through one point make one knot" {
  expect on_square([(0, 0, 4, 4), (4, 0, 0, 4), (2, 0, 2, 4), (0, 2, 4, 2)]).counts() == (9, 16)
}

test "a stroke along the tile's edge doesn't double it" {
  expect on_square([(3, 0, 1, 0)]).counts() == (6, 6)
  expect on_square([(0, 0, 4, 0), (2, 0, 2, 2)]).counts() == (6, 6)
}

fn Net.position(self, knot: Knot) -> Text {
  point = @knots[knot].point.times(Real(4))
  "{point.x.rounded()}{point.y.rounded()}"
}

test "each edge leads on to the sharpest left turn, or back from a loose end" {
  net = on_square([(0, 0, 4, 4), (2, 2, 3, 1)])
  next = net.successors()
  var edge = 0, visited = List<Text>()
  for _ in 0..4 {
    visited.push(net.position(net.edges[edge].to))
    edge = next[edge]
  }

  expect visited == ["22", "44", "04", "00"] and edge == 0

  visited = []
  edge = reverse_of(0)
  for _ in 0..7 {
    visited.push(net.position(net.edges[edge].to))
    edge = next[edge]
  }

  expect visited == ["00", "40", "44", "22", "31", "22", "00"]
}
