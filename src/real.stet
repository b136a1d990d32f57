// Numbers with about 118 decimal places.
//
// A construction keeps asking whether two things coincide or touch, and its rounding errors can
// double with each step. An F64 would give wrong answers after a few dozen such steps.
import big { Integer }

const fraction_bits = 392

// Below about 1e-69, a difference is rounding error. Above about 1e-30, it's real.
//
// The claims go by `noise` and `clear_gap`, which give these limits again on purpose. If those were
// worked out from these constants, a slip here would change the claims too, and still be proved.
const noise_bits = fraction_bits - 230
const clear_gap_bits = fraction_bits - 100

pub type Real { scaled: Integer }

pub type Sign = negative | zero | positive

// A number is too large to be rounding error, and too small to be sure that it isn't.
pub data TooClose {}

pub fn TooClose.text(self) -> Text { "two positions are too close to tell whether they coincide" }

// The number's exact value, in units of its last bit.
pub spec fn Real.units(self) -> Int { @scaled.value() }

// A difference of fewer units than this is rounding error. It's about 1e-69.
pub spec fn noise() -> Int { 1 << 162 }

// A difference of at least this many units is real. It's about 1e-30.
pub spec fn clear_gap() -> Int { 1 << 292 }

// A line through two points that are barely apart divides their rounding errors by that distance.
// What comes out is still a billion times too small to pass for a real difference. Likewise, the
// square of a real distance never passes for rounding error.
pub proof fn rounding_error_cannot_pass_for_a_tilt() {
  spec tilt = noise() * (1 << fraction_bits) / clear_gap()
  claim tilt * 1_000_000_000 < clear_gap()
}

pub fn Real.new(whole: Int) -> Real { Real { scaled: Integer.from_int(whole).shl(fraction_bits) } }

pub fn Real.ratio(numerator: Int, denominator: Int) -> Real {
  Real(numerator).over(Real(denominator))
}

pub fn Real.plus(self, other: Real) -> Real { Real { scaled: @scaled.add(other.scaled) } }

pub fn Real.minus(self, other: Real) -> Real { Real { scaled: @scaled.sub(other.scaled) } }

pub fn Real.negated(self) -> Real { Real { scaled: @scaled.neg() } }

pub fn Real.abs(self) -> Real { Real { scaled: @scaled.abs() } }

pub fn Real.times(self, other: Real) -> Real {
  Real { scaled: @scaled.mul(other.scaled).shr(fraction_bits) }
}

// Returns a * b + c * d, with just one rounding.
pub fn Real.sum_of_products(a: Real, b: Real, c: Real, d: Real) -> Real {
  Real { scaled: a.scaled.mul(b.scaled).add(c.scaled.mul(d.scaled)).shr(fraction_bits) }
}

pub fn Real.over(self, divisor: Real) -> Real {
  scaled = @scaled.shl(fraction_bits).div_rounded(divisor.scaled, :half_even)
    else panic("callers test a divisor's sign first")
  Real { scaled }
}

pub fn Real.sqrt(self) -> Real {
  require not @scaled.negative

  Real { scaled: @scaled.magnitude.shl(fraction_bits).sqrt().to_integer() }
}

// Returns the square root of the sum of two squares. Those aren't rounded, or a tiny length would
// lose many of its digits.
pub fn Real.hypot(self, other: Real) -> Real {
  squares = @scaled.mul(@scaled).add(other.scaled.mul(other.scaled))
  Real { scaled: squares.magnitude.sqrt().to_integer() }
}

// Returns the square root of a product, which isn't rounded either.
pub fn Real.geometric_mean(self, other: Real) -> Real {
  require not @scaled.negative and not other.scaled.negative

  Real { scaled: @scaled.mul(other.scaled).magnitude.sqrt().to_integer() }
}

// Every geometric decision comes down to this, so it fails where it would have to guess.
pub fn Real.sign(self) -> Sign {
  claim fails == (noise() <= @units().abs() < clear_gap())
  claim if succeeds {
    match result {
      :negative => @units() <= -clear_gap()
      :zero => @units().abs() < noise()
      :positive => @units() >= clear_gap()
    }
  }

  bits = @scaled.magnitude.bit_length()
  proof big.power_of_two_is_monotonic(min(bits, noise_bits), noise_bits)
  proof big.power_of_two_is_monotonic(min(bits, clear_gap_bits), clear_gap_bits)
  proof big.power_of_two_is_monotonic(clear_gap_bits, max(bits - 1, clear_gap_bits))

  if bits <= noise_bits { return :zero }
  if bits <= clear_gap_bits { fail TooClose {} }
  if @scaled.negative { :negative } else { :positive }
}

pub fn Real.is_zero(self) -> Bool { @sign() is :zero }

// Unlike `is_zero`, these two never fail. Both are false where that would.
pub fn Real.is_clearly_nonzero(self) -> Bool { @scaled.magnitude.bit_length() > clear_gap_bits }

pub fn Real.is_within_noise(self) -> Bool { @scaled.magnitude.bit_length() <= noise_bits }

pub fn Real.equals(self, other: Real) -> Bool { @minus(other).is_zero() }

pub fn Real.exceeds(self, other: Real) -> Bool {
  spec lead = @units() - other.units()
  claim if succeeds {
    if result { lead >= clear_gap() } else { lead < noise() }
  }

  @minus(other).sign() is :positive
}

// Unlike `exceeds`, this never fails. It puts numbers that differ by rounding error in some order.
pub fn Real.sorts_before(self, other: Real) -> Bool {
  // Only identical numbers tie.
  claim if result { @units() < other.units() } else { @units() > other.units() or self == other }

  proof @scaled.equals_by_value(other.scaled)
  @scaled.compare(other.scaled) < 0
}

// Returns the nearest whole number. A half goes up, even if rounding error left it just short.
pub fn Real.rounded(self) -> Integer {
  one = Integer.from_int(1)
  @scaled.add(one.shl(fraction_bits - 1)).add(one.shl(clear_gap_bits)).shr(fraction_bits)
}

// Returns none if the number is too large for an F64.
pub fn Real.to_float(self) -> F64? { @scaled.divide_to_float(Real(1).scaled) }
