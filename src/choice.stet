// Picks the crossing that the designer meant, or refuses to.
import ./geometry { Curve, Line, Point }
import ./real { clear_gap, noise }

pub type Choice =
  | only
  | nearest(Point)
  | farthest(Point)
  | other_than(Point)
  | left_of(Line)
  | right_of(Line)

pub table BadCrossing | message: Str {
  apart               | "missing crossing: the two curves don't meet"
  none_fits           | "missing crossing: the curves meet, but not where the choice says"
  same_curve          | "ambiguous crossing: the two curves are the same"
  unchosen            | "ambiguous crossing: the curves meet twice, so choose one"
  both_fit            | "ambiguous crossing: both crossings fit the choice"
}

pub fn chosen_crossing(first: Curve, second: Curve, choice: Choice) -> Point {
  claim if first.coincides(second) returns true { fails BadCrossing.same_curve }
  claim if succeeds { geometry.crossings(first, second) returns _ }
  claim if succeeds { geometry.crossings(first, second).has(result) }
  claim if succeeds { result == choose(geometry.crossings(first, second), choice) }
  claim if first.coincides(second) returns false
      and geometry.crossings(first, second) returns found
      and choose(found, choice) succeeds {
    succeeds
  }

  if first.coincides(second) { fail BadCrossing.same_curve }
  choose(geometry.crossings(first, second), choice)
}

fn choose(crossings: [Point], choice: Choice) -> Point {
  // The answer is a crossing that fits, and no other one does.
  claim if succeeds { crossings.has(result) and choice.fits(result, crossings) }
  claim if succeeds {
    every crossing in crossings {
      if choice.fits(crossing, crossings) { crossing == result }
    }
  }

  // Unless one is too close to judge, it refuses just when none fits or several do, and says which.
  claim if every crossing in crossings { choice.fits(crossing, crossings) succeeds } {
    match crossings.count(crossing => choice.fits(crossing, crossings) returns true) {
      0 => if crossings.is_empty() { fails BadCrossing.apart } else { fails BadCrossing.none_fits }
      1 => succeeds
      else => if choice is :only { fails BadCrossing.unchosen } else { fails BadCrossing.both_fit }
    }
  }

  claim if crossings.size == 1 and choice is :only { succeeds }
  claim if crossings.size != 1 and choice is :only { fails }

  if crossings.is_empty() { fail BadCrossing.apart }
  if crossings.size > 1 and choice is :only { fail BadCrossing.unchosen }

  var chosen: Point? = none
  for at, crossing in crossings {
    invariant every seen in crossings[..at] {
      if choice.fits(seen, crossings) { chosen == seen }
    }

    invariant crossings[..at].count(seen => choice.fits(seen, crossings) returns true)
      == if chosen is none { 0 } else { 1 }

    if not choice.fits(crossing, crossings) { continue }
    if chosen is not none { fail BadCrossing.both_fit }
    chosen = crossing
  }

  chosen else fail BadCrossing.none_fits
}

// In a tie for nearest or farthest, both crossings fit.
fn Choice.fits(self, crossing: Point, crossings: [Point]) -> Bool {
  claim if fails { real.Real.sign failed _ }
  claim if succeeds and self is :nearest(point) {
    result
      == every rival in crossings { distance(crossing, point) < distance(rival, point) + noise() }
  }

  claim if succeeds and self is :farthest(point) {
    result
      == every rival in crossings { distance(crossing, point) > distance(rival, point) - noise() }
  }

  claim if succeeds and self is :other_than(point) {
    result == (distance(crossing, point).abs() >= clear_gap())
  }

  claim if succeeds and self is :left_of(line) {
    result == (line.leftward(crossing).units() >= clear_gap())
  }

  claim if succeeds and self is :right_of(line) {
    result == (line.leftward(crossing).units() <= -clear_gap())
  }

  match self {
    :only => true
    :nearest(point) => not crossings.any(rival => is_nearer(rival, crossing, point))
    :farthest(point) => not crossings.any(rival => is_nearer(crossing, rival, point))
    :other_than(point) => not crossing.coincides(point)
    :left_of(line) => line.leftward(crossing).sign() is :positive
    :right_of(line) => line.leftward(crossing).sign() is :negative
  }
}

fn is_nearer(point: Point, than: Point, to: Point) -> Bool {
  than.distance_to(to).exceeds(point.distance_to(to))
}

spec fn distance(from: Point, to: Point) -> Int { from.distance_to(to).units() }
