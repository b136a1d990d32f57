// Holds the shape that each step made, and knows which of them coincide.
import big { Integer }
import ./geometry { Curve, Point }
import ./real { Real }
import ./step { Id }

pub type Shape = point(Point) | curve(Curve)

pub type Atlas {
  pub readonly shapes: List<Shape> = [],
  // For each shape, the first one that it coincides with, which may be itself.
  pub readonly originals: List<Id> = [],
  originals_by_bucket: Map<Integer, List<Id>> = Map(),
}
  claim @originals.size == @shapes.size

pub fn Atlas.new() -> Atlas { Atlas {} }

pub fn Atlas.add(edit self, take shape: Shape) -> Id {
  id = @shapes.size
  original = @find(shape) else id
  if original == id {
    @originals_by_bucket.get_or_insert(shape.bucket(), []).push(id)
  }

  @originals.push(original)
  @shapes.push(shape)
  id
}

// Returns the first shape that coincides with this one.
pub fn Atlas.find(self, shape: Shape) -> Id? {
  bucket = shape.bucket()
  for offset in -1..=1 {
    for id in @originals_by_bucket.get(bucket.add_int(offset)) else continue {
      if @shapes[id].coincides(shape) { return id }
    }
  }

  none
}

pub fn Shape.coincides(self, other: Shape) -> Bool {
  match (self, other) {
    (:point(a), :point(b)) => a.coincides(b)
    (:curve(a), :curve(b)) => a.coincides(b)
    else => false
  }
}

// Any numbers will do here, as long as a symmetric pattern is unlikely to line up with them.
const probe = Point { x: Real.ratio(3_183_099, 10_000_019), y: Real.ratio(5_772_157, 10_000_019) }
const weights = Point(1_414_213_562_951, 2_718_281_828_459)
const radius_weight = Real(3_141_592_653_589)

// Shapes that coincide fall in the same bucket or in neighboring ones. Others seldom do.
fn Shape.bucket(self) -> Integer {
  measure = match self {
    :point(point) => point.dot(weights)
    :curve(:line(line)) => line.point_at(line.along(probe), Real(0)).dot(weights)
    :curve(:circle(circle)) => circle.center.dot(weights).plus(circle.radius.times(radius_weight))
  }

  measure.rounded()
}
