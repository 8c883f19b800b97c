// The exact values of floats, and what the proofs assume about arithmetic on them.
//
// The prover can't tie a float's sum or product to its exact value. So `is_ieee` states what IEEE
// 754 promises, and each proof that needs it has it as a condition. floats.tests tests it.
import ./integers { size }

// A finite float is a whole number of 2^-1074, which is the smallest one above zero.
spec fn steps(x: F64) -> Int {
  opaque
  exponent = Int((x.bits() >> 52) & 0x7ff)
  fraction = Int(x.bits() & ((1 << 52) - 1))
  size = if exponent == 0 { fraction } else { (fraction + (1 << 52)) * (1 << (exponent - 1)) }
  if x.bits() >> 63 == 1 { -size } else { size }
}

// Counts numbers in 2^-1074 / `parts`. Any fractions are whole at some scale, as all floats are.
pub spec data Scale { parts: Int }

pub spec fn Scale.exact(self, x: F64) -> Int {
  opaque
  @parts * steps(x)
}

pub spec fn Scale.one(self) -> Int { @exact(1.0) }

// Below this, floats are evenly spaced, so rounding's error stops shrinking.
pub spec fn Scale.tiny(self) -> Int { @exact(F64.smallest_normal()) }

// From this size on, a result rounds to infinity.
pub spec fn Scale.limit(self) -> Int {
  opaque
  @exact(F64.max_value()) + @parts * (1 << (1074 + 970))
}

// One rounding changes a number by at most one part in this many.
pub spec fn precision() -> Int { 1 << 53 }

// `result` is what the exact number top / bottom may round to. It's off by at most 2^-53 of that
// number, or of `floor` if that's larger, unless it overflows.
pub spec fn Scale.rounds(self, result: F64, top: Int, bottom: Int, floor: Int) -> Bool {
  if result.is_finite() {
    size(top) < @limit() * bottom
      and precision() * size(@exact(result) * bottom - top) <= max(size(top), floor * bottom)
  } else if result > 0.0 {
    top >= @limit() * bottom
  } else {
    result < 0.0 and top <= -@limit() * bottom
  }
}

pub spec fn Scale.adds(self, a: F64, b: F64) -> Bool { @rounds(a + b, @exact(a) + @exact(b), 1, 0) }

pub spec fn Scale.subtracts(self, a: F64, b: F64) -> Bool {
  @rounds(a - b, @exact(a) - @exact(b), 1, 0)
}

pub spec fn Scale.multiplies(self, a: F64, b: F64) -> Bool {
  @rounds(a * b, @exact(a) * @exact(b), @one(), @tiny())
}

pub spec fn Scale.divides(self, a: F64, b: F64) -> Bool {
  not b > 0.0 or @rounds(a / b, @exact(a) * @one(), @exact(b), @tiny())
}

pub spec fn Scale.compares(self, a: F64, b: F64) -> Bool {
  (a <= b) == (@exact(a) <= @exact(b)) and @exact(a.abs()) == size(@exact(a))
}

pub spec fn Scale.converts(self, count: Size) -> Bool {
  count > precision() or @exact(F64(count)) == count * @one()
}

pub spec fn Scale.is_ieee_for(self, a: F64, b: F64) -> Bool {
  not a.is_finite()
    or not b.is_finite()
    or (@adds(a, b)
      and @subtracts(a, b)
      and @multiplies(a, b)
      and @divides(a, b)
      and @compares(a, b))
}

// This is all that's assumed. It's true of every scale that has at least one part.
pub spec fn Scale.is_ieee(self) -> Bool {
  opaque
  @parts > 0 and (every count: Size { @converts(count) }) and every a: F64 {
    every b: F64 { @is_ieee_for(a, b) }
  }
}

// The lemmas below each bring one of those facts into a proof.

pub proof fn sum(scale: Scale, a: F64, b: F64) {
  require scale.is_ieee(), a.is_finite(), b.is_finite()

  claim scale.adds(a, b)
}

pub proof fn difference(scale: Scale, a: F64, b: F64) {
  require scale.is_ieee(), a.is_finite(), b.is_finite()

  claim scale.subtracts(a, b)
}

pub proof fn product(scale: Scale, a: F64, b: F64) {
  require scale.is_ieee(), a.is_finite(), b.is_finite()

  claim scale.multiplies(a, b)
}

pub proof fn quotient(scale: Scale, a: F64, b: F64) {
  require scale.is_ieee(), a.is_finite(), b.is_finite()

  claim scale.divides(a, b)
}

pub proof fn order(scale: Scale, a: F64, b: F64) {
  require scale.is_ieee(), a.is_finite(), b.is_finite()

  claim scale.compares(a, b) and scale.compares(b, a)
}

pub proof fn conversion(scale: Scale, count: Size) {
  require scale.is_ieee()

  claim scale.converts(count)
}

pub proof fn constants(scale: Scale) {
  require scale.is_ieee()

  claim scale.exact(0.0) == 0 and 0 < scale.tiny()
  claim (1 << 60) * scale.tiny() <= scale.one() and (1 << 60) * scale.one() <= scale.limit()
  claim scale.tiny() >= 1 << 52
  claim 2 * scale.exact(0.5) == scale.one()
  claim scale.exact(2.0) == 2 * scale.one()
    and scale.exact(5.0) == 5 * scale.one()
    and scale.exact(8.0) == 8 * scale.one()
  claim precision() * scale.exact(F64.epsilon()) == 2 * scale.one()
  claim precision() * scale.exact(1.0 + 4.0 * F64.epsilon()) == (precision() + 8) * scale.one()
  claim precision() * scale.exact(1.0 + 8.0 * F64.epsilon()) == (precision() + 16) * scale.one()
}
