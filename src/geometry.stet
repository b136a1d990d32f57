// Points, lines and circles, and where they cross. Lengths are in sides of the tile, and y goes up.
import ./real { Real, TooClose }

const one_half = Real.ratio(1, 2)

pub data Point { x: Real, y: Real }

// A line has no ends. Its direction has length 1.
pub type Line { pub readonly origin: Point, pub readonly direction: Point }

pub data Circle { center: Point, radius: Real }

pub type Curve = line(Line) | circle(Circle)

pub fn Point.new(x: Int, y: Int) -> Point { Point { x: Real(x), y: Real(y) } }

pub fn Point.plus(self, other: Point) -> Point {
  Point { x: @x.plus(other.x), y: @y.plus(other.y) }
}

pub fn Point.minus(self, other: Point) -> Point {
  Point { x: @x.minus(other.x), y: @y.minus(other.y) }
}

pub fn Point.times(self, factor: Real) -> Point {
  Point { x: @x.times(factor), y: @y.times(factor) }
}

pub fn Point.dot(self, other: Point) -> Real { Real.sum_of_products(@x, other.x, @y, other.y) }

pub fn Point.turned_left(self) -> Point { Point { x: @y.negated(), y: @x } }

pub fn Point.distance_to(self, other: Point) -> Real { other.x.minus(@x).hypot(other.y.minus(@y)) }

pub fn Point.coincides(self, other: Point) -> Bool { @distance_to(other).is_zero() }

// Puts any two points that aren't identical in some order.
fn Point.sorts_before(self, other: Point) -> Bool {
  if @x == other.x { @y.sorts_before(other.y) } else { @x.sorts_before(other.x) }
}

// The points have to be apart.
pub fn Line.through(from: Point, to: Point) -> Line {
  offset = to.minus(from)
  length = from.distance_to(to)
  Line { origin: from, direction: Point { x: offset.x.over(length), y: offset.y.over(length) } }
}

// With `leftward`, gives a point's coordinates on axes that lie along the line and across it.
pub fn Line.along(self, point: Point) -> Real { point.minus(@origin).dot(@direction) }

pub fn Line.leftward(self, point: Point) -> Real {
  point.minus(@origin).dot(@direction.turned_left())
}

pub fn Line.point_at(self, along: Real, leftward: Real) -> Point {
  @origin.plus(@direction.times(along)).plus(@direction.turned_left().times(leftward))
}

// Returns the sine of the counterclockwise angle from this line to the other.
pub fn Line.sine_to(self, other: Line) -> Real { other.direction.dot(@direction.turned_left()) }

// Returns the angle between the two directions, from 0 to 180, with only an F64's precision.
pub fn Line.degrees_to(self, other: Line) -> F64 {
  sine = @sine_to(other).to_float() else panic("a sine is at most 1")
  cosine = @direction.dot(other.direction).to_float() else panic("a cosine is at most 1")
  sine.abs().atan2(cosine).to_degrees()
}

// Returns how far along this line the other one crosses it, or none if they're parallel.
pub fn Line.meets_at(self, other: Line) -> Real? {
  sine = @sine_to(other)
  if sine.is_zero() { none } else { other.leftward(@origin).over(sine) }
}

pub fn Line.has(self, point: Point) -> Bool { @leftward(point).is_zero() }

pub fn Curve.coincides(self, other: Curve) -> Bool {
  match (self, other) {
    (:line(a), :line(b)) => a.sine_to(b).is_zero() and a.has(b.origin)
    (:circle(a), :circle(b)) => a.center.coincides(b.center) and a.radius.equals(b.radius)
    else => false
  }
}

// Curves that touch have one crossing. Curves that coincide have no separate ones to list.
pub fn crossings(first: Curve, second: Curve) -> List<Point> {
  match (first, second) {
    (:line(a), :line(b)) if a.sorts_before(b) => line_crossings(a, b)
    (:line(a), :line(b)) => line_crossings(b, a)
    (:line(line), :circle(circle)) => line_circle_crossings(line, circle)
    (:circle(circle), :line(line)) => line_circle_crossings(line, circle)
    (:circle(a), :circle(b)) if a.sorts_before(b) => circle_crossings(a, b)
    (:circle(a), :circle(b)) => circle_crossings(b, a)
  }
}

// Swapping two curves changes nothing, down to the last bit of rounding error.
pub proof fn crossings_ignore_order(first: Curve, second: Curve) {
  claim if crossings(first, second) returns found {
    crossings(second, first) returns swapped and swapped == found
  }
}

fn Line.sorts_before(self, other: Line) -> Bool {
  if @origin == other.origin { return @direction.sorts_before(other.direction) }
  @origin.sorts_before(other.origin)
}

// The smaller circle comes first.
fn Circle.sorts_before(self, other: Circle) -> Bool {
  if @radius == other.radius { return @center.sorts_before(other.center) }
  @radius.sorts_before(other.radius)
}

fn line_crossings(a: Line, b: Line) -> List<Point> {
  [a.point_at(a.meets_at(b) else return [], Real(0))]
}

fn line_circle_crossings(line: Line, circle: Circle) -> List<Point> {
  middle = line.along(circle.center)
  offsets = chord_ends(circle.radius, line.leftward(circle.center))
  offsets.map(offset => line.point_at(middle.plus(offset), Real(0)))
}

// The chord is measured in the smaller circle, where it's about as far from the rim as the circles
// are from touching. In a much larger one, it would be too close to the rim to tell.
fn circle_crossings(smaller: Circle, larger: Circle) -> List<Point> {
  proved require not larger.radius.sorts_before(smaller.radius)

  apart = smaller.center.distance_to(larger.center)
  if apart.is_zero() { return [] }

  axis = Line.through(smaller.center, larger.center)

  // Dividing comes first, since the product of two tiny lengths would lose many of its digits.
  ratio = larger.radius.minus(smaller.radius).over(apart)
  to_chord = apart.minus(ratio.times(larger.radius.plus(smaller.radius))).times(one_half)
  chord_ends(smaller.radius, to_chord).map(offset => axis.point_at(to_chord, offset))
}

// Returns where a chord at this distance from a circle's center ends, measured from its middle.
fn chord_ends(radius: Real, from_center: Real) -> List<Real> {
  match radius.minus(from_center.abs()).sign() {
    :negative => []
    :zero => {
      // In a huge circle, a chord that's inside by no more than rounding error may still be long.
      if from_center.abs().sorts_before(radius)
          and half_chord(radius, from_center).is_clearly_nonzero() {
        fail TooClose {}
      }

      [Real(0)]
    }
    :positive => {
      half = half_chord(radius, from_center)
      [half.negated(), half]
    }
  }
}

fn half_chord(radius: Real, from_center: Real) -> Real {
  radius.minus(from_center).geometric_mean(radius.plus(from_center))
}
