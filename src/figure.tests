import ./real { Real }

test "every edge has length 1, and has the whole tile on its left" {
  figure = Figure(each(Tile.all))
  for at, from in figure.corners {
    to = figure.corners[(at + 1) % figure.corners.size]
    expect figure.point(from).distance_to(figure.point(to)).equals(Real(1))
    edge = figure.line_through(from, to)
    on_left =
      figure.corners.count(corner => edge.leftward(figure.point(corner)).sign() is :positive)
    expect on_left == figure.corners.size - 2
  }
}

test "the hexagon's center is the same by ruler and by compass" {
  var figure = Figure(:hexagon)
  (rising, falling) = (figure.draw_line(0, 3), figure.draw_line(1, 4))
  (left, right) = (figure.draw_circle(0, 0, 1), figure.draw_circle(1, 3, 4))
  by_ruler = figure.cross(rising, falling, :only)
  by_compass = figure.cross(left, right, :nearest(Point(0, 1)))
  below = figure.cross(left, right, :farthest(Point(0, 1)))
  expect figure.coincide(by_ruler, by_compass)
  expect not figure.coincide(by_ruler, below)
  expect figure.draw_line(by_ruler, by_compass) fails SamePoint {}
  expect figure.draw_circle(0, by_ruler, by_compass) fails SamePoint {}

  backward = figure.draw_line(by_compass, 0)
  expect figure.coincide(backward, rising)
}
