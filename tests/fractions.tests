// Exact fractions, so that a test can judge rounding without adding any of its own.
import big { Integer }

// The denominator is positive.
pub type Fraction { numerator: Integer, denominator: Integer }

fn reduced(numerator: Integer, denominator: Integer) -> Fraction {
  common = numerator.magnitude.gcd(denominator.magnitude)
  divisor = Integer.from_sign_and_magnitude(denominator.negative, common)
  Fraction { numerator: quotient(numerator, divisor), denominator: quotient(denominator, divisor) }
}

fn quotient(a: Integer, b: Integer) -> Integer {
  a.div_rem_truncated(b)?.quotient else panic("division by zero")
}

// The exact value of a finite float.
pub fn exactly(x: F64) -> Fraction {
  (fraction, exponent) = x.frexp()
  digits = Integer.from_float(fraction.ldexp(53)) else panic("{x} isn't finite")
  shift = exponent - 53
  reduced(digits.shl(max(shift, 0)), Integer.from_int(1).shl(max(-shift, 0)))
}

pub fn Fraction.plus(self, other: Fraction) -> Fraction {
  sum = @numerator.mul(other.denominator).add(other.numerator.mul(@denominator))
  reduced(sum, @denominator.mul(other.denominator))
}

pub fn Fraction.minus(self, other: Fraction) -> Fraction {
  @plus(Fraction { ..other, numerator: other.numerator.neg() })
}

pub fn Fraction.times(self, other: Fraction) -> Fraction {
  reduced(@numerator.mul(other.numerator), @denominator.mul(other.denominator))
}

pub fn Fraction.over(self, other: Fraction) -> Fraction {
  reduced(@numerator.mul(other.denominator), @denominator.mul(other.numerator))
}

pub fn Fraction.is_above(self, other: Fraction) -> Bool {
  @numerator.mul(other.denominator).compare(other.numerator.mul(@denominator)) > 0
}

pub fn Fraction.is_within(self, other: Fraction, distance: F64) -> Bool {
  limit = exactly(distance)
  not @is_above(other.plus(limit)) and not other.is_above(@plus(limit))
}

test "fractions see what floats round away" {
  expect exactly(0.1).plus(exactly(0.2)).is_above(exactly(0.3))
  expect exactly(1.0).over(exactly(-3.0)).times(exactly(6.0)) == exactly(-2.0)
  expect exactly(1e300).plus(exactly(5e-324)).minus(exactly(1e300)) == exactly(5e-324)
  expect exactly(1.0).is_within(exactly(1.5), 0.5)
  expect not exactly(1.0).is_within(exactly(each(0.5, 1.5)), 0.49999999999999994)
}
