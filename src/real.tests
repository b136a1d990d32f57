// Other modules' tests make their tiny numbers with these two.
pub fn tenth_to_the(power: Int) -> Real { one_over_power(10, power) }

pub fn half_to_the(power: Int) -> Real { one_over_power(2, power) }

fn one_over_power(base: Int, power: Int) -> Real {
  var value = Real(1)
  for _ in 0..power { value = value.over(Real(base)) }
  value
}

test "arithmetic agrees with whole numbers" (a: i32, b: i32) {
  expect Real(a).plus(Real(b)).rounded().to_int() == Int(a) + b
  expect Real(a).minus(Real(b)).rounded().to_int() == Int(a) - b
  expect Real(a).times(Real(b)).rounded().to_int() == Int(a) * b
  expect Real(a).exceeds(Real(b)) == (a > b)
  expect Real(a).equals(Real(b)) == (a == b)
}

test "rounding error is ignored" (a: u32, b: i32) {
  root = Real(a).sqrt()
  expect root.times(root).equals(Real(a))
  if b != 0 { expect Real.ratio(a, b).times(Real(b)).equals(Real(a)) }
}

test "a tiny number is real, noise, or too close to tell" {
  expect tenth_to_the(29).sign() == :positive
  expect tenth_to_the(29).negated().sign() == :negative
  expect tenth_to_the(each(31, 49, 51, 69)).sign() fails TooClose {}
  expect tenth_to_the(70).sign() == :zero
}

test "a number is within noise just when its sign is zero" {
  expect tenth_to_the(70).is_within_noise() and tenth_to_the(70).negated().is_within_noise()
  expect not tenth_to_the(each(0, 29, 31, 69)).is_within_noise()
}

test "a tiny length keeps its digits" (places: u8) {
  unit = tenth_to_the(Int(places) % 100)
  expect unit.times(Real(3)).hypot(unit.times(Real(-4))) == unit.times(Real(5))
}

test "a half rounds up, however it was reached" {
  expect Real.ratio(1, 3).times(Real.ratio(3, 2)).rounded().to_int() == 1
  expect Real.ratio(-1, 2).rounded().to_int() == 0
  expect Real.ratio(499, 1000).rounded().to_int() == 0
}
