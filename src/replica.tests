// Constructions that magnify their rounding errors, and never come back to a point to show it.
import big { Integer }
import random
import server/scenarios
import ./main { girih, stopped }
import ./syntax { Mistake }
import ./tests/helpers/deep_calls { nested }
import ./tests/helpers/workshop { instructions_for }

// Each step doubles the angle at O from M, which starts as no fraction of a circle.
test "a point that's lost in rounding error isn't printed" {
  design = """
    tile square A, B, C, D
    O = midpoint(A, C)
    M = midpoint(A, B)
    start = cross(circle(O, M), line(M, C), other_than(M))
    mark O, {nested("start", 330, inner => "next_around(O, M, {inner})")}
    """
  expect instructions_for(design, 100) fails Mistake { message, .. }
    and message == Drifted {}.text()
}

test "a point that's lost in rounding error stops the run, even if nothing uses it" with scenarios {
  design = `
    tile square A, B, C, D
    # Each turn doubles an angle at O, and so its rounding error. There are 256 turns.
    procedure turn(O, P, Q) { return cross(circle(O, P), circle(Q, P), other_than(P)) }
    procedure turn4(O, P, Q) { return turn(O, P, turn(O, P, turn(O, P, turn(O, P, Q)))) }
    procedure turn16(O, P, Q) { return turn4(O, P, turn4(O, P, turn4(O, P, turn4(O, P, Q)))) }
    procedure turn64(O, P, Q) { return turn16(O, P, turn16(O, P, turn16(O, P, turn16(O, P, Q)))) }
    O = cross(line(A, C), line(B, D))
    M = cross(line(A, B), line(O, cross(circle(A, B), circle(B, A), nearest(O))))
    start = cross(circle(O, M), line(M, C), other_than(M))
    unused = turn64(O, M, turn64(O, M, turn64(O, M, turn64(O, M, start))))
    mark A, C
    `
  expect girih("design --size 100", design) == stopped("""
    design:3: the construction has magnified its rounding errors too much to go on
      called from design:4
      called from design:5
      called from design:6
      called from design:10
    """)
}

// Enough for all of the model's doublings, with hundreds to spare.
const model_bits = 1000

// A point on the square's inner circle, as a complex number of length 1 from its center.
data Phasor { x: Integer, y: Integer }

fn fifths(count: Int) -> Integer {
  Integer.from_int(count).shl(model_bits).div_rounded(Integer.from_int(5), :half_even)
    else panic("5 isn't 0")
}

fn Phasor.new(fifths_right: Int, fifths_up: Int) -> Phasor {
  Phasor { x: fifths(fifths_right), y: fifths(fifths_up) }
}

fn Phasor.times(self, other: Phasor) -> Phasor {
  Phasor {
    x: @x.mul(other.x).sub(@y.mul(other.y)).shr(model_bits),
    y: @x.mul(other.y).add(@y.mul(other.x)).shr(model_bits),
  }
}

// Returns the point that's twice as far around the circle from `pivot`.
fn Phasor.doubled_from(self, pivot: Phasor) -> Phasor {
  @times(self).times(Phasor { ..pivot, y: pivot.y.neg() })
}

// Prints part of a phasor as a coordinate on a tile with sides of 2.
fn coordinate(part: Integer) -> Text {
  one = fifths(5)
  (part.add(one).divide_to_float(one) else panic("it's at most 2")).to_fixed(5)
}

type Doublings = Int where 0 <= it <= 400

test "a deep construction gives the true point, or stops if it's very deep" (
  doublings: Doublings,
  seed: u64,
) {
  var design = """
    tile square A, B, C, D
    O = midpoint(A, C)
    S = midpoint(A, B)
    E = midpoint(B, C)
    N = midpoint(C, D)
    W = midpoint(D, A)
    X0 = cross(circle(O, S), line(S, C), other_than(S))

    """
  pivots = [("S", Phasor(0, -5)), ("E", Phasor(5, 0)), ("N", Phasor(0, 5)), ("W", Phasor(-5, 0))]
  var rng = random.new(seed), point = Phasor(4, 3)
  for at in 0..doublings {
    (name, pivot) = pivots[rng.below(pivots.size)]
    design += "X{at + 1} = next_around(O, {name}, X{at})\n"
    point = point.doubled_from(pivot)
  }

  text = instructions_for("{design}mark O, X{doublings}", 2) catch Mistake(_) {
    expect doublings > 150
    return
  }

  expect text.contains("\n  X{doublings} ({coordinate(point.x)}, {coordinate(point.y)})\n")
}
