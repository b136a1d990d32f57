import ./real { half_to_the, tenth_to_the }

// A small grid makes tangents, parallels and coincident curves common.
type Coordinate = Int where -3 <= it <= 3

data GridCurve { is_circle: Bool, x: Coordinate, y: Coordinate, dx: Coordinate, dy: Coordinate }
  where dx != 0 or dy != 0

fn GridCurve.curve(self) -> Curve {
  from = Point(@x, @y)
  to = Point(@x + @dx, @y + @dy)
  if not @is_circle { return :line(Line.through(from, to)) }
  :circle(Circle { center: from, radius: from.distance_to(to) })
}

fn GridCurve.span_squared(self) -> Int { @dx * @dx + @dy * @dy }

// Tests the curve's equation, which has whole coefficients.
fn GridCurve.has(self, point: Point) -> Bool {
  x = point.x.minus(Real(@x))
  y = point.y.minus(Real(@y))
  if @is_circle {
    return x.times(x).plus(y.times(y)).equals(Real(@span_squared()))
  }

  x.times(Real(@dy)).equals(y.times(Real(@dx)))
}

// Counts the shared points in exact arithmetic. Returns none if there are infinitely many.
fn exact_count(a: GridCurve, b: GridCurve) -> Int? {
  if a.is_circle and not b.is_circle { return exact_count(b, a) }

  (x, y) = (b.x - a.x, b.y - a.y)
  spans = a.span_squared() * b.span_squared()
  if a.is_circle {
    if x == 0 and y == 0 and a.span_squared() == b.span_squared() { return none }
    return 1 + (4 * spans - (x * x + y * y - a.span_squared() - b.span_squared()).pow(2)).sign()
  }

  area = a.dx * y - a.dy * x
  if b.is_circle { return 1 + (spans - area * area).sign() }
  if a.dx * b.dy != a.dy * b.dx { 1 } else if area == 0 { none } else { 0 }
}

fn check_crossings(a: GridCurve, b: GridCurve) {
  found = crossings(a.curve(), b.curve())
  expect a.curve().coincides(b.curve()) == (exact_count(a, b) is none)
  expect found.size == (exact_count(a, b) else 0)
  for point in found { expect a.has(point) and b.has(point) }
  if found is [first, second] { expect not first.coincides(second) }
}

test "crossings match exact arithmetic" (a: GridCurve, b: GridCurve) { check_crossings(a, b) }

test "curves along one axis touch, nest, coincide or miss" {
  check_crossings(
    GridCurve { is_circle: each(true, false), x: 0, y: 0, dx: 0, dy: 2 },
    GridCurve { is_circle: each(true, false), x: each(0..4), y: 0, dx: 0, dy: each(-2, 1, 3) },
  )
}

test "a line that misses a circle by a hair doesn't touch it" {
  y = Real(1).plus(tenth_to_the(18))
  line = Line.through(Point { x: Real(0), y }, Point { x: Real(1), y })
  expect crossings(:line(line), :circle(Circle { center: Point(0, 0), radius: Real(1) })).is_empty()
}

test "a line that cuts a huge circle by no more than rounding error doesn't touch it" {
  radius = Real(1_000_000_000_000_000)
  y = radius.minus(tenth_to_the(70))
  line = Line.through(Point { x: Real(0), y }, Point { x: Real(1), y })
  expect crossings(:line(line), :circle(Circle { center: Point(0, 0), radius })) fails TooClose {}
}

// The small circle's radius goes down to about 1e-29.
type Halvings = Int where 2 <= it <= 96

// How far the small circle's center is outside the large circle, in halves of the small radius.
type Standoff = Int where -4 <= it <= 4

test "a circle of any size misses, touches or cuts a large one, whichever comes first" (
  grid: GridCurve,
  halvings: Halvings,
  standoff: Standoff,
) {
  (center, through) = (Point(grid.x, grid.y), Point(grid.x + grid.dx, grid.y + grid.dy))
  large = Circle { center, radius: center.distance_to(through) }
  radius = half_to_the(halvings)
  apart = large.radius.plus(radius.times(Real.ratio(standoff, 2)))
  small = Circle { center: Line.through(center, through).point_at(apart, Real(0)), radius }

  for (first, second) in [(large, small), (small, large)] {
    found = crossings(:circle(first), :circle(second))
    expect found.size == 1 + (2 - standoff.abs()).sign()
    for point in found {
      expect [large, small].all(circle => circle.center.distance_to(point).equals(circle.radius))
    }
  }
}
