// A construction is worked out on a tile whose side is 1. Its size only matters here, in printing.
import ./geometry { Point }
import ./real { Real }

pub type Side = Decimal(6) where it > 0, "must be above 0"
const side_places = 6

// Gives three decimal places, or as many more as show six digits of the side.
pub fn length_text(length: Real, side: Side) -> Text {
  whole_digits = "{side.units}".size - side_places
  places = max(6 - whole_digits, 3)
  rounded = scaled(length, side).times(Real(10.pow(places))).rounded()
  digits = rounded.magnitude.decimal().pad_start(places + 1, '0')
  sign = if rounded.negative { "-" } else { "" }
  "{sign}{digits[..digits.size - places]}.{digits[digits.size - places..]}"
}

// An area has as many places as a length.
pub fn area_text(area: Real, side: Side) -> Text { length_text(scaled(area, side), side) }

fn scaled(length: Real, side: Side) -> Real {
  length.times(Real.ratio(side.units, 10.pow(side_places)))
}

pub fn point_text(point: Point, side: Side) -> Text {
  "({length_text(point.x, side)}, {length_text(point.y, side)})"
}
