import ./geometry { Circle, Line }
import ./real { TooClose, tenth_to_the }

type Cell = Int where 0 <= it < 9
type Kind = point | line | circle

fn cell_point(cell: Cell) -> Point { Point(cell % 3, cell / 3).times(Real(2).sqrt()) }

fn shape_of(kind: Kind, from: Point, to: Point) -> Shape {
  match kind {
    :point => :point(Line.through(from, to).point_at(from.distance_to(to), Real(0)))
    :line => :curve(:line(Line.through(from, to)))
    :circle => :curve(:circle(Circle { center: from, radius: from.distance_to(to) }))
  }
}

test "finds the same originals as a search through every shape" (drawn: List<(Kind, Cell, Cell)>) {
  var atlas = Atlas()
  for (kind, from_cell, to_cell) in drawn {
    if from_cell == to_cell { continue }
    (from, to) = (cell_point(from_cell), cell_point(to_cell))
    shape = shape_of(kind, from, to)
    id = atlas.add(shape)
    expect atlas.originals[id] == atlas.shapes.find_where(other => other.coincides(shape))
  }
}

fn on_axis(x: Real) -> Shape { :point(Point { x, y: Real(0) }) }

test "points on either side of a bucket's edge are merged" {
  var inside = Real(0), outside = Real(1)
  for _ in 0..250 {
    middle = inside.plus(outside).over(Real(2))
    if on_axis(middle).bucket().is_zero() { inside = middle } else { outside = middle }
  }

  expect on_axis(inside).bucket() != on_axis(outside).bucket()
  if each(true, false) { swap(edit inside, edit outside) }
  var atlas = Atlas()
  id = atlas.add(on_axis(inside))
  expect atlas.find(on_axis(outside)) == id
}

// The proofs stop short of this: a shape that has barely moved has to stay in reach of its bucket.
test "a shape that's nudged is merged, too close to tell, or kept apart" {
  (kind, moves_both_points) = (each(Kind.all), each(true, false))
  from = Point(3, -2).times(Real(each(0, 1, 1_000_000)))
  to = from.plus(Point(1, 1))
  var atlas = Atlas()
  id = atlas.add(shape_of(kind, from, to))

  places = each(28, 33, 47, 52, 66, 71)
  nudge = each(Point(1, 0), Point(0, -1)).times(tenth_to_the(places))
  nudged = shape_of(kind, if moves_both_points { from.plus(nudge) } else { from }, to.plus(nudge))
  match places {
    28 => expect atlas.find(nudged) is none
    71 => expect atlas.find(nudged) == id
    else => expect atlas.find(nudged) fails TooClose {}
  }
}
