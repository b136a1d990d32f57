// Tells a crossing from the other crossing of its two curves. The designer's choice may name a
// point that the plan leaves out, so this goes by direction.
import ./geometry { Curve, Point }

pub type Bearing = of_two_lines | touching | toward(Direction)

pub type Direction = upper | lower | left | right

// The point has to be where the two curves meet.
pub fn bearing_of(point: Point, first: Curve, second: Curve) -> Bearing {
  if first is :line(_) and second is :line(_) { return :of_two_lines }
  [a, b] = geometry.crossings(first, second) else return :touching

  // The point may have been found from curves that were merged into these, and so had other
  // rounding errors. It needn't coincide with either crossing.
  is_at_a = point.distance_to(a).sorts_before(point.distance_to(b))
  :toward(main_direction(if is_at_a { a.minus(b) } else { b.minus(a) }))
}

fn main_direction(offset: Point) -> Direction {
  if offset.x.abs().exceeds(offset.y.abs()) {
    if offset.x.sign() is :positive { :right } else { :left }
  } else {
    if offset.y.sign() is :positive { :upper } else { :lower }
  }
}
