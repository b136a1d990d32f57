// Picks the crossing that the designer meant, or refuses to.
import ./geometry { Curve, Line, Point }

pub type Choice =
  | only
  | nearest(Point)
  | farthest(Point)
  | other_than(Point)
  | left_of(Line)
  | right_of(Line)

pub table BadCrossing | message: Str {
  apart               | "missing crossing: the two curves don't meet"
  none_fits           | "missing crossing: the curves meet, but not where the choice says"
  same_curve          | "ambiguous crossing: the two curves are the same"
  unchosen            | "ambiguous crossing: the curves meet twice, so choose one"
  both_fit            | "ambiguous crossing: both crossings fit the choice"
}

pub fn chosen_crossing(first: Curve, second: Curve, choice: Choice) -> Point {
  if first.coincides(second) { fail BadCrossing.same_curve }
  choose(geometry.crossings(first, second), choice)
}

fn choose(crossings: [Point], choice: Choice) -> Point {
  // The answer is a crossing that fits, and no other one does.
  claim if succeeds { crossings.has(result) and choice.fits(result, crossings) }
  claim if succeeds {
    every crossing in crossings {
      if choice.fits(crossing, crossings) { crossing == result }
    }
  }

  claim if crossings.size == 1 and choice is :only { succeeds }
  claim if crossings.size != 1 and choice is :only { fails }

  if crossings.is_empty() { fail BadCrossing.apart }
  if crossings.size > 1 and choice is :only { fail BadCrossing.unchosen }

  var chosen: Point? = none
  for at, crossing in crossings {
    invariant every seen in crossings[..at] {
      if choice.fits(seen, crossings) { chosen == seen }
    }

    if not choice.fits(crossing, crossings) { continue }
    if chosen is not none { fail BadCrossing.both_fit }
    chosen = crossing
  }

  chosen else fail BadCrossing.none_fits
}

// In a tie for nearest or farthest, both crossings fit.
fn Choice.fits(self, crossing: Point, crossings: [Point]) -> Bool {
  match self {
    :only => true
    :nearest(point) => not crossings.any(rival => is_nearer(rival, crossing, point))
    :farthest(point) => not crossings.any(rival => is_nearer(crossing, rival, point))
    :other_than(point) => not crossing.coincides(point)
    :left_of(line) => line.leftward(crossing).sign() is :positive
    :right_of(line) => line.leftward(crossing).sign() is :negative
  }
}

fn is_nearer(point: Point, than: Point, to: Point) -> Bool {
  than.distance_to(to).exceeds(point.distance_to(to))
}
