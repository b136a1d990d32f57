// Repeats each step on a tile of another size, where it has other rounding errors. How far the two
// drift apart shows how large those have grown, which nothing else would until they did harm.
import ./atlas { Shape }
import ./geometry { Circle, Curve, Line, Point }
import ./real { Real, TooClose }
import ./step { Action, Id }

// This is near 1, so that the same gaps are too close to tell. It mustn't be a power of two, or the
// digits would be the same.
const side = Real.ratio(1_000_003, 999_983)

// A rounding error may tilt a line, which matters more the farther away that's used. So once a
// point is more than a million sides away, all errors have to be smaller in proportion.
const reach_weight = Real.ratio(1, 1_000_000)

pub type Replica {
  shapes: List<Shape> = [],
  worst_error: Real = Real(0),
  reach: Real = Real(0),  // how far the farthest point is from the first corner
}

// Rounding errors have grown so large that a point's position can't be trusted.
pub data Drifted {}

pub fn Drifted.text(self) -> Text {
  "the construction has magnified its rounding errors too much to go on"
}

pub fn Replica.new() -> Replica { Replica {} }

// Repeats the step that made `shape`. Every step has to be repeated, in order.
pub fn Replica.follow(edit self, action: Action, shape: Shape) {
  repeated: Shape = match action {
    :corner(_) => :point(enlarged(shape))
    :line(from, to) => :curve(:line(Line.through(@point(from), @point(to))))
    :circle(center, from, to) => {
      radius = @point(from).distance_to(@point(to))
      :curve(:circle(Circle { center: @point(center), radius }))
    }
    :crossing(first, second) => :point(@crossing_at(first, second, enlarged(shape)))
  }

  @shapes.push(repeated)
}

fn Replica.crossing_at(edit self, first: Id, second: Id, expected: Point) -> Point {
  {
    crossings = geometry.crossings(@curve(first), @curve(second))
    found = crossings.first_where(crossing => rough_length(crossing.minus(expected)).is_zero())
      else fail Drifted {}
    @worst_error = larger(@worst_error, rough_length(found.minus(expected)))
    @reach = larger(@reach, rough_length(found))
    if not @worst_error.times(@reach.times(reach_weight)).is_zero() { fail Drifted {} }
    found
  } catch TooClose(_) {
    fail Drifted {}
  }
}

// This is within one and a half times the true length, and needs no square root.
fn rough_length(offset: Point) -> Real { offset.x.abs().plus(offset.y.abs()) }

fn larger(a: Real, b: Real) -> Real {
  if a.sorts_before(b) { b } else { a }
}

fn enlarged(shape: Shape) -> Point {
  :point(point) = shape else panic("corners and crossings are points")
  point.times(side)
}

fn Replica.point(self, id: Id) -> read Point {
  :point(point) = @shapes[id] else panic("a step's inputs are of the right kind")
  point
}

fn Replica.curve(self, id: Id) -> read Curve {
  :curve(curve) = @shapes[id] else panic("a step's inputs are of the right kind")
  curve
}
