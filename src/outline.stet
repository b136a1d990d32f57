// The closed path around a region or an island.
import ./geometry { Point }
import ./real { Real }

// It goes counterclockwise from its lowest corner, and of those the leftmost.
pub type Outline { pub readonly corners: List<Point>, pub readonly area: Real }

// Also returns true if the corners were given counterclockwise.
pub fn Outline.through(take corners: List<Point>) -> (Outline, Bool) {
  var twice_area = Real(0)
  for at, corner in corners {
    twice_area = twice_area.plus(corner.turned_left().dot(corners[(at + 1) % corners.size]))
  }

  // An area is a product of lengths, so a real one may be too small for `sign`.
  is_counterclockwise = Real(0).sorts_before(twice_area)
  if not is_counterclockwise { corners.reverse() }

  var first = 0
  for at in 1..corners.size {
    if is_listed_before(corners[at], corners[first]) { first = at }
  }

  corners.rotate_left(first)
  (Outline { corners, area: twice_area.abs().over(Real(2)) }, is_counterclockwise)
}

// Outlines are in order of their first corners, and then of their second.
pub fn Outline.comes_before(self, other: Outline) -> Bool {
  if is_listed_before(@corners[0], other.corners[0]) { return true }
  if is_listed_before(other.corners[0], @corners[0]) { return false }
  is_listed_before(@corners[1], other.corners[1])
}

// Lowest comes first, and then leftmost.
fn is_listed_before(point: Point, other: Point) -> Bool {
  match other.y.minus(point.y).sign() {
    :positive => true
    :negative => false
    :zero => other.x.exceeds(point.x)
  }
}
