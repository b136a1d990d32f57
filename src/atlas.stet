// Holds the shape that each step made, and knows which of them coincide.
import big { Integer }
import ./geometry { Curve, Point }
import ./real { Real }
import ./step { Id }

pub type Shape = point(Point) | curve(Curve)

pub type Atlas {
  pub readonly shapes: List<Shape> = [],
  // For each shape, the first one that it coincides with, which may be itself.
  pub readonly originals: List<Id> = [],
  originals_by_bucket: Map<Integer, List<Id>> = Map(),
}
  claim @originals.size == @shapes.size
  claim every id, original in @originals { original <= id and @originals[original] == original }
  // A shape is only merged into one that it coincides with.
  claim every id, original in @originals {
    original == id or coincide(@shapes[original], @shapes[id])
  }
  // Shapes that are kept apart don't coincide, if they're in the same bucket or neighboring ones.
  claim every id, original in @originals {
    every earlier in 0..id {
      if original == id
          and @originals[earlier] == earlier
          and are_neighbors(@shapes[earlier], @shapes[id]) {
        are_apart(@shapes[earlier], @shapes[id])
      }
    }
  }
  // The buckets hold all of the originals, and nothing else.
  claim every id, original in @originals { original != id or @shapes[id].bucket() returns _ }
  claim every id, original in @originals {
    if original == id {
      @originals_by_bucket.get(@shapes[id].bucket()) is some(ids) and ids.has(id)
    }
  }
  claim every _, ids in @originals_by_bucket {
    every id in ids { @originals.get(id) == id }
  }

pub spec fn coincide(a: Shape, b: Shape) -> Bool { a.coincides(b) returns true }

spec fn are_apart(a: Shape, b: Shape) -> Bool { a.coincides(b) returns false }

spec fn are_neighbors(a: Shape, b: Shape) -> Bool {
  (a.bucket().value() - b.bucket().value()).abs() <= 1
}

pub fn Atlas.new() -> Atlas { Atlas {} }

pub fn Atlas.add(edit self, take shape: Shape) -> Id {
  claim if succeeds {
    result == old @shapes.size and @shapes == old @shapes + [shape]
  }

  claim (old @originals).is_prefix_of(@originals)

  id = @shapes.size
  original = @find(shape) else id
  if original == id {
    @originals_by_bucket.get_or_insert(shape.bucket(), []).push(id)
  }

  @originals.push(original)
  @shapes.push(shape)
  id
}

// Returns the first shape that coincides with this one.
pub fn Atlas.find(self, shape: Shape) -> Id? {
  claim if succeeds and result is some(id) {
    @originals.get(id) == id and coincide(@shapes[id], shape)
  }

  claim if succeeds and result is none {
    every id, original in @originals {
      if original == id and are_neighbors(@shapes[id], shape) { are_apart(@shapes[id], shape) }
    }
  }

  bucket = shape.bucket()
  for offset in -1..2 {
    invariant every id, original in @originals {
      if original == id and -1 <= @shapes[id].bucket().value() - bucket.value() < offset {
        are_apart(@shapes[id], shape)
      }
    }

    neighbor = bucket.add_int(offset)
    prove every other: Integer {
      if other.value() == neighbor.value() { other == neighbor }
    } by {
      other.equals_by_value(neighbor)
    }

    ids = @originals_by_bucket.get(neighbor) else continue
    for at, id in ids {
      invariant every seen in ids[..at] { are_apart(@shapes[seen], shape) }

      if @shapes[id].coincides(shape) { return id }
    }
  }

  none
}

pub fn Shape.coincides(self, other: Shape) -> Bool {
  match (self, other) {
    (:point(a), :point(b)) => a.coincides(b)
    (:curve(a), :curve(b)) => a.coincides(b)
    else => false
  }
}

// Any numbers will do here, as long as a symmetric pattern is unlikely to line up with them.
const probe = Point { x: Real.ratio(3_183_099, 10_000_019), y: Real.ratio(5_772_157, 10_000_019) }
const weights = Point(1_414_213_562_951, 2_718_281_828_459)
const radius_weight = Real(3_141_592_653_589)

// Shapes that coincide fall in the same bucket or in neighboring ones. Others seldom do.
fn Shape.bucket(self) -> Integer {
  measure = match self {
    :point(point) => point.dot(weights)
    :curve(:line(line)) => line.point_at(line.along(probe), Real(0)).dot(weights)
    :curve(:circle(circle)) => circle.center.dot(weights).plus(circle.radius.times(radius_weight))
  }

  measure.rounded()
}
