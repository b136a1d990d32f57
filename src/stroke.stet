// A straight stretch between two points, and what lies on it or crosses it.
//
// A pattern has far more near misses than meetings, so F64s rule out what's plainly apart. All else
// is decided with full precision.
import ./geometry { Line, Point }
import ./nearby { Bounds }
import ./real { Real, Sign }

// On the tile, this is far more than an F64's rounding error.
const margin = 1e-9

// A point on the tile, with its coordinates as F64s too.
pub type Pin { pub readonly point: Point, x: F64, y: F64 }

pub fn Pin.new(point: Point) -> Pin { Pin { point, x: rough(point.x), y: rough(point.y) } }

fn rough(number: Real) -> F64 { number.to_float() else panic("the tile is small") }

pub fn Pin.bounds_to(self, other: Pin) -> Bounds {
  Bounds {
    left: min(@x, other.x) - margin,
    right: max(@x, other.x) + margin,
    bottom: min(@y, other.y) - margin,
    top: max(@y, other.y) + margin,
  }
}

pub type Stroke { pub readonly from: Pin, pub readonly to: Pin, pub readonly line: Line, unit: Pin }

// The points have to be apart.
pub fn Stroke.new(from: Point, to: Point) -> Stroke {
  line = Line.through(from, to)
  Stroke { from: Pin(from), to: Pin(to), line, unit: Pin(line.direction) }
}

pub fn Stroke.bounds(self) -> Bounds { @from.bounds_to(@to) }

// Left of the stroke's line is positive.
pub fn Stroke.side_of(self, pin: Pin) -> Sign {
  leftward = (pin.y - @from.y) * @unit.x - (pin.x - @from.x) * @unit.y
  if leftward > margin { return :positive }
  if leftward < -margin { return :negative }
  @line.leftward(pin.point).sign()
}

// Returns the point that two strokes share, unless they're on one line.
pub fn Stroke.meeting(self, other: Stroke) -> Point? {
  others_ends = (@side_of(other.from), @side_of(other.to))
  if others_ends.0 == others_ends.1 { return none }
  own_ends = (other.side_of(@from), other.side_of(@to))
  if own_ends.0 == own_ends.1 { return none }

  if others_ends.0 is :zero { return other.from.point }
  if others_ends.1 is :zero { return other.to.point }
  if own_ends.0 is :zero { return @from.point }
  if own_ends.1 is :zero { return @to.point }

  along = @line.meets_at(other.line) else panic("the other's ends are on opposite sides")
  @line.point_at(along, Real(0))
}
