// Repeats each step on a tile of another size, where it has other rounding errors. How far the two
// drift apart shows how large those have grown, which nothing else would until they did harm.
import ./atlas { Shape }
import ./geometry { Circle, Curve, Line, Point }
import ./real { Real, TooClose }
import ./step { Action, Id }

// This is near 1, so that the same gaps are too close to tell. It mustn't be a power of two, or the
// digits would be the same.
const side = Real.ratio(1_000_003, 999_983)

// A rounding error may tilt a line, which matters more the farther away that's used. So once a
// point is more than a million sides away, all errors have to be smaller in proportion.
const reach_weight = Real.ratio(1, 1_000_000)

pub type Replica { shapes: List<Shape> = [], drift: Drift = Drift {} }

// The two may come from different points, since one point's error can tilt a line to another.
type Drift {
  worst_error: Real = Real(0),
  reach: Real = Real(0),  // how far the farthest point is from the first corner
}

// Rounding errors have grown so large that a point's position can't be trusted.
pub data Drifted {}

pub fn Drifted.text(self) -> Text {
  "the construction has magnified its rounding errors too much to go on"
}

pub fn Replica.new() -> Replica { Replica {} }

// Repeats the step that made `shape`. Every step has to be repeated, in order.
pub fn Replica.follow(edit self, action: Action, shape: Shape) {
  repeated: Shape = match action {
    :corner(_) => :point(enlarged(shape))
    :line(from, to) => :curve(:line(Line.through(@point(from), @point(to))))
    :circle(center, from, to) => {
      radius = @point(from).distance_to(@point(to))
      :curve(:circle(Circle { center: @point(center), radius }))
    }
    :crossing(first, second) => {
      expected = enlarged(shape)
      twin = twin_crossing(@curve(first), @curve(second), expected) else fail Drifted {}
      @drift.record(twin, expected)
      if not @drift.is_tolerable() { fail Drifted {} }
      :point(twin)
    }
  }

  @shapes.push(repeated)
}

// Finds the crossing that's where the figure's one puts it, to within the limit on rounding errors.
// At most one can be, since two crossings are never that close to each other.
fn twin_crossing(first: Curve, second: Curve, expected: Point) -> Point? {
  // The figure could tell how its curves meet. If the replica can't, the two have drifted apart.
  crossings = geometry.crossings(first, second) catch TooClose(_) { return none }
  crossings.first_where(crossing => rough_length(crossing.minus(expected)).is_within_noise())
}

fn Drift.record(edit self, twin: Point, expected: Point) {
  @worst_error = larger(@worst_error, rough_length(twin.minus(expected)))
  @reach = larger(@reach, rough_length(twin))
}

// Up to a million sides away, this asks no more of an error than `twin_crossing` has.
fn Drift.is_tolerable(self) -> Bool {
  @worst_error.times(@reach.times(reach_weight)).is_within_noise()
}

// This is within one and a half times the true length, and needs no square root.
fn rough_length(offset: Point) -> Real { offset.x.abs().plus(offset.y.abs()) }

fn larger(a: Real, b: Real) -> Real {
  if a.sorts_before(b) { b } else { a }
}

fn enlarged(shape: Shape) -> Point {
  :point(point) = shape else panic("corners and crossings are points")
  point.times(side)
}

fn Replica.point(self, id: Id) -> read Point {
  :point(point) = @shapes[id] else panic("a step's inputs are of the right kind")
  point
}

fn Replica.curve(self, id: Id) -> read Curve {
  :curve(curve) = @shapes[id] else panic("a step's inputs are of the right kind")
  curve
}
