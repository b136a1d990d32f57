// Repeats each step on a tile of another size, where it has other rounding errors. How far the two
// drift apart shows how large those have grown, which nothing else would until they did harm.
import ./atlas { Shape }
import ./geometry { Circle, Curve, Line, Point }
import ./real { Real, TooClose }
import ./step { Action, Id }

// This is near 1, so that the same gaps are too close to tell. It mustn't be a power of two, or the
// digits would be the same.
const side = Real.ratio(1_000_003, 999_983)

pub type Replica { shapes: List<Shape> = [] }

// Rounding errors have grown so large that a point's position can't be trusted.
pub data Drifted {}

pub fn Drifted.text(self) -> Text {
  "the construction has magnified its rounding errors too much to go on"
}

pub fn Replica.new() -> Replica { Replica {} }

// Repeats the step that made `shape`. Every step has to be repeated, in order.
pub fn Replica.follow(edit self, action: Action, shape: Shape) {
  repeated: Shape = match action {
    :corner(_) => :point(enlarged(shape))
    :line(from, to) => :curve(:line(Line.through(@point(from), @point(to))))
    :circle(center, from, to) => {
      radius = @point(from).distance_to(@point(to))
      :curve(:circle(Circle { center: @point(center), radius }))
    }
    :crossing(first, second) => :point(@crossing_at(first, second, enlarged(shape)))
  }

  @shapes.push(repeated)
}

fn Replica.crossing_at(self, first: Id, second: Id, expected: Point) -> Point {
  {
    crossings = geometry.crossings(@curve(first), @curve(second))
    crossings.first_where(crossing => crossing.coincides(expected)) else fail Drifted {}
  } catch TooClose(_) {
    fail Drifted {}
  }
}

fn enlarged(shape: Shape) -> Point {
  :point(point) = shape else panic("corners and crossings are points")
  point.times(side)
}

fn Replica.point(self, id: Id) -> read Point {
  :point(point) = @shapes[id] else panic("a step's inputs are of the right kind")
  point
}

fn Replica.curve(self, id: Id) -> read Curve {
  :curve(curve) = @shapes[id] else panic("a step's inputs are of the right kind")
  curve
}
