import ./geometry { Circle }
import ./real { Real }

fn circle(x: Int, radius: Int) -> Curve {
  :circle(Circle { center: Point(x, 0), radius: Real(radius) })
}

fn level(y: Int) -> Line { Line.through(Point(0, y), Point(1, y)) }

// These circles cross at (3, 4) and (3, -4).
fn pick(choice: Choice) -> Point { chosen_crossing(circle(0, 5), circle(6, 5), choice) }

test "each choice picks its crossing" {
  expect pick(:nearest(Point(0, 1))).coincides(Point(3, 4))
  expect pick(:farthest(Point(0, 1))).coincides(Point(3, -4))
  expect pick(:other_than(Point(3, 4))).coincides(Point(3, -4))
  expect pick(:left_of(level(0))).coincides(Point(3, 4))
  expect pick(:right_of(level(0))).coincides(Point(3, -4))
}

test "curves that touch need no choice" {
  expect chosen_crossing(circle(0, 2), circle(5, 3), :only).coincides(Point(2, 0))
}

test "a missing crossing is refused" {
  expect chosen_crossing(circle(0, 1), circle(each(0, 1, 9), 3), :only) fails BadCrossing.apart
  expect chosen_crossing(:line(level(0)), :line(level(1)), :only) fails BadCrossing.apart
  expect pick(:left_of(level(4))) fails BadCrossing.none_fits
  expect pick(:right_of(level(-4))) fails BadCrossing.none_fits
  expect chosen_crossing(
    circle(0, 2),
    circle(5, 3),
    :other_than(Point(2, 0)),
  ) fails BadCrossing.none_fits
}

test "an ambiguous crossing is refused" {
  expect chosen_crossing(
    circle(0, 1),
    circle(0, 1),
    :nearest(Point(1, 0)),
  ) fails BadCrossing.same_curve
  expect pick(:only) fails BadCrossing.unchosen
  expect pick(:nearest(Point(1, 0))) fails BadCrossing.both_fit
  expect pick(:farthest(Point(1, 0))) fails BadCrossing.both_fit
  expect pick(:other_than(Point(0, 0))) fails BadCrossing.both_fit
  expect pick(:left_of(level(-5))) fails BadCrossing.both_fit
}
