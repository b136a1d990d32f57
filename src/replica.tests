// Constructions that magnify their rounding errors, and never come back to a point to show it.
import big { Integer }
import random
import ./real { TooClose }
import ./syntax { Mistake }
import ./tests/helpers/deep_calls { double_procedure, doubled, halved, nested }
import ./tests/helpers/workshop { instructions_for }

// Each step doubles the angle at O from M, which starts as no fraction of a circle.
test "a point that's lost in rounding error isn't printed" {
  design = """
    tile square A, B, C, D
    O = midpoint(A, C)
    M = midpoint(A, B)
    start = cross(circle(O, M), line(M, C), other_than(M))
    mark O, {nested("start", 330, inner => "next_around(O, M, {inner})")}
    """
  expect instructions_for(design, 100) fails Mistake { message, .. }
    and message == Drifted {}.text()
}

// Enough for all of the model's doublings, with hundreds to spare.
const model_bits = 1000

// A point on the square's inner circle, as a complex number of length 1 from its center.
data Phasor { x: Integer, y: Integer }

fn fifths(count: Int) -> Integer {
  Integer.from_int(count).shl(model_bits).div_rounded(Integer.from_int(5), :half_even)
    else panic("5 isn't 0")
}

fn Phasor.new(fifths_right: Int, fifths_up: Int) -> Phasor {
  Phasor { x: fifths(fifths_right), y: fifths(fifths_up) }
}

fn Phasor.times(self, other: Phasor) -> Phasor {
  Phasor {
    x: @x.mul(other.x).sub(@y.mul(other.y)).shr(model_bits),
    y: @x.mul(other.y).add(@y.mul(other.x)).shr(model_bits),
  }
}

// Returns the point that's twice as far around the circle from `pivot`.
fn Phasor.doubled_from(self, pivot: Phasor) -> Phasor {
  @times(self).times(Phasor { ..pivot, y: pivot.y.neg() })
}

// Prints part of a phasor as a coordinate on a tile with sides of 2.
fn coordinate(part: Integer) -> Text {
  one = fifths(5)
  (part.add(one).divide_to_float(one) else panic("it's at most 2")).to_fixed(5)
}

type Doublings = Int where 0 <= it <= 400

test "a deep construction gives the true point, or stops if it's very deep" (
  doublings: Doublings,
  seed: u64,
) {
  var design = """
    tile square A, B, C, D
    O = midpoint(A, C)
    S = midpoint(A, B)
    E = midpoint(B, C)
    N = midpoint(C, D)
    W = midpoint(D, A)
    X0 = cross(circle(O, S), line(S, C), other_than(S))

    """
  pivots = [("S", Phasor(0, -5)), ("E", Phasor(5, 0)), ("N", Phasor(0, 5)), ("W", Phasor(-5, 0))]
  var rng = random.new(seed), point = Phasor(4, 3)
  for at in 0..doublings {
    (name, pivot) = pivots[rng.below(pivots.size)]
    design += "X{at + 1} = next_around(O, {name}, X{at})\n"
    point = point.doubled_from(pivot)
  }

  text = instructions_for("{design}mark O, X{doublings}", 2) catch Mistake(_) {
    expect doublings > 150
    return
  }

  expect text.contains("\n  X{doublings} ({coordinate(point.x)}, {coordinate(point.y)})\n")
}

// P and Q are exactly on the diagonal AC, and each of these depends on that.
const near_uses: List<Text> = [
  "mark B, cross(circle(D, A), line(A, C), left_of(P, Q))",
  "mark B, cross(line(P, Q), line(A, C))",
  "mark B, cross(line(P, Q), circle(B, O))",
  "mark B, cross(circle(P, B), circle(Q, B), nearest(C))",
  "mark P, Q  mark A, C",
  "mark line(P, Q)  glaze green at B",
  "mark line(P, Q)  glaze green at midpoint(A, O)",
  "mark A, midpoint(C, D)  reflect across line(P, Q) \{ glaze green at midpoint(A, midpoint(B, C)) }",
  "reflect across line(P, Q) \{ mark A, B }",
]

// F is on the diagonal too, and may be far off the tile.
const far_uses: List<Text> = [
  "mark B, cross(circle(O, F), line(A, C), right_of(P, Q))",
  "mark cross(line(P, Q), circle(O, F), nearest(F)), A  glaze green at O",
]

// P is the tile's center, and each detour makes its rounding error four times as large.
fn on_diagonal(detours: Int, halvings: Int, doublings: Int) -> Text {
  """
    tile square A, B, C, D
    {double_procedure}
    procedure detour(P, B, K) \{ return double(K, double(B, P)) }
    O = midpoint(A, C)
    K = double(O, D)
    P = {nested("O", detours, inner => "detour({inner}, B, K)")}
    Q = {halved("C", "O", halvings)}
    F = {doubled("C", "O", doublings)}

    """
}

// Returns the segments' lengths and the glazes' totals, or else why the run stopped.
fn outcome(design: Str) -> List<Text> {
  sheet = instructions_for(design, 100) catch failure {
    return match failure {
      Mistake(mistake) => [mistake.message]
      TooClose(too_close) => [too_close.text()]
      Drifted(drifted) => [drifted.text()]
    }
  }

  sheet.lines().filter_map(line => {
    if line.contains(", area ") {
      some("{line}")
    } else {
      line.cut_text(", length ").1.map(length => "{length}")
    }
  })
}

// A use has the outcome that it has at an ordinary scale. It may stop instead, but only once the
// rounding errors have been doubled some 140 times in all. Going farther doubles both a point's own
// error and what a tilt does to it.
fn check_diagonal(use: Str, detours: Int, halvings: Int, doublings: Int) {
  found = outcome(on_diagonal(detours, halvings, doublings) + use)
  if found == [TooClose {}.text()] or found == [Drifted {}.text()] {
    expect 2 * detours + halvings + 2 * doublings > 140
  } else {
    expect found == outcome(on_diagonal(0, 1, 0) + use)
  }
}

type Detours = Int where 0 <= it <= 84
type Halvings = Int where 0 <= it <= 98
type Outward = Int where 0 <= it <= 100

test "close points with large rounding errors give the true outcome, or stop" (
  pick: u8,
  detours: Detours,
  halvings: Halvings,
  doublings: Outward,
) {
  set_time_limit(120s)
  check_diagonal(near_uses[Int(pick) % near_uses.size], detours, halvings, 0)
  check_diagonal(far_uses[Int(pick) % far_uses.size], detours, halvings, doublings)
}

test "the closest points with the largest rounding errors give the true outcome, or stop" {
  set_time_limit(120s)
  detours = each(70..84)
  for use in near_uses { check_diagonal(use, detours, 98, 0) }
  for use in far_uses {
    for doublings in [0, 20, 70] { check_diagonal(use, detours, 98, doublings) }
  }
}

test "close points with small rounding errors don't stop the run" {
  check_diagonal(each(near_uses), 0, each(78, 98), 0)
}

test "a crossing that's far away isn't guessed from two close points" {
  design = on_diagonal(73, 98, 45) + "mark B, cross(circle(O, F), line(A, C), right_of(P, Q))"
  expect outcome(design) == [Drifted {}.text()]
}

// Two circles have very close centers and barely cut each other, at X and at its mirror image. The
// dead end is the first of them again, but around `center`, which is O with a rounding error.
fn check_twin_circle(detours: Int, center: Str, toward: Str) {
  start = on_diagonal(detours, 0, 0) + """
    E = midpoint(B, C)
    M = midpoint(O, E)
    N = {halved("E", "O", 96)}
    X = {halved(toward, "M", 46)}

    """
  ending = "mark A, cross(circle(O, X), circle(N, X), other_than(X))"
  expect instructions_for("{start}circle({center}, O, X)\n{ending}", 1).lines().last_items(2)
    == instructions_for(start + ending, 1).lines().last_items(2)
}

const opposite_error = "double(double(B, P), midpoint(O, D))"

test "an unused circle doesn't turn the upper of two close crossings into the lower" {
  check_twin_circle(78, opposite_error, "B")
}

test "an unused circle's rounding error, of any size or sign, changes no crossing's word" {
  set_time_limit(120s)
  check_twin_circle(each(0, 40, 70, 75, 79), each("P", opposite_error), each("B", "C"))
}
