import ./real { tenth_to_the }

type Peg = Int where 0 <= it <= 3
data Spot { x: Peg, y: Peg }

// Thirds have rounding errors.
fn Spot.point(self) -> Point { Point { x: Real.ratio(@x, 3), y: Real.ratio(@y, 3) } }

fn twice_area(a: Spot, b: Spot, c: Spot) -> Int {
  (b.x - a.x) * (c.y - a.y) - (b.y - a.y) * (c.x - a.x)
}

test "two strokes meet where algebra says" (a: Spot, b: Spot, c: Spot, d: Spot) {
  if a == b or c == d { return }
  met = Stroke(a.point(), b.point()).meeting(Stroke(c.point(), d.point()))
  (before, after) = (twice_area(c, d, a), twice_area(c, d, b))
  if before == after or before * after > 0 or twice_area(a, b, c) * twice_area(a, b, d) > 0 {
    expect met is none
    return
  }

  expected = a.point().plus(b.point().minus(a.point()).times(Real.ratio(before, before - after)))
  expect met is some(point) and point.coincides(expected)
}

test "a miss that an F64 can't see is still a miss" {
  hair = tenth_to_the(24)
  diagonal = Stroke(Point(0, 0), Point(1, 1))
  half = Real.ratio(1, 2)
  expect diagonal.side_of(Pin(Point { x: half, y: half.plus(hair) })) == :positive
  expect diagonal.meeting(Stroke(Point(0, 1), Point { x: half, y: half.plus(hair) })) is none
  expect diagonal.meeting(Stroke(Point(0, 1), Point { x: half, y: half.minus(hair) })) is not none
}
