import ./geometry { Point }
import ./real { Real }
import ./tests/helpers/lattice { Spot, construct }

fn mirrored(spot: Spot, from: Spot, to: Spot) -> Point {
  (dx, dy) = (to.x - from.x, to.y - from.y)
  span = dx * dx + dy * dy
  area = dx * (spot.y - from.y) - dy * (spot.x - from.x)
  Point {
    x: Real.ratio(spot.x * span + 2 * area * dy, 2 * span),
    y: Real.ratio(spot.y * span - 2 * area * dx, 2 * span),
  }
}

fn marks_between(edit figure: Figure, from: Spot, to: Spot) -> List<Mark> {
  [:segment(Segment { from: construct(edit figure, from), to: construct(edit figure, to) })]
}

fn Mark.joins(self, figure: Figure, from: Point, to: Point) -> Bool {
  self is :segment(segment)
    and figure.point(segment.from).coincides(from)
    and figure.point(segment.to).coincides(to)
}

test "a reflection lands where algebra puts it" (from: Spot, to: Spot, a: Spot, b: Spot) {
  if from == to or a == b { return }
  var figure = Figure(:square)
  mirror = Segment { from: construct(edit figure, a), to: construct(edit figure, b) }
  given = marks_between(edit figure, from, to)
  steps_before = figure.steps.size
  marks = reflect(edit figure, Motif { marks: given }, mirror).marks
  expect figure.steps.size <= steps_before + 6
  expect marks[0] == given[0] and marks.size <= 2
  expect marks[marks.size - 1].joins(figure, mirrored(from, a, b), mirrored(to, a, b))
}

test "an image that's already there costs no steps" {
  var figure = Figure(:square)
  given: List<Mark> = [:segment(Segment { from: 0, to: 1 })]
  expect reflect(edit figure, Motif { marks: given }, Segment { from: 0, to: 2 }).marks[1]
    == :segment(Segment { from: 0, to: 3 })
  expect figure.steps.size == 4
}

fn turned(spot: Spot, center: Spot, quarters: Int) -> Point {
  var offset = (spot.x - center.x, spot.y - center.y)
  for _ in 0..quarters { offset = (-offset.1, offset.0) }
  Point { x: Real.ratio(center.x + offset.0, 2), y: Real.ratio(center.y + offset.1, 2) }
}

test "quarter turns land where algebra puts them" (from: Spot, to: Spot) {
  if from == to { return }
  var figure = Figure(:square)
  middle = Spot { x: 1, y: 1 }
  around = Repeat { count: 4, center: construct(edit figure, middle), from: 0, to: 1 }
  given = marks_between(edit figure, from, to)
  marks = repeat(edit figure, Motif { marks: given }, around).marks
  expect marks.size == 4
  for quarters, mark in marks {
    expect mark.joins(figure, turned(from, middle, quarters), turned(to, middle, quarters))
  }
}
