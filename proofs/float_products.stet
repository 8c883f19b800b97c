// General facts about multiplying a float by a known factor.
import ./floats { Scale, precision }
import ./integers { cancel, size, unscaled }

pub proof fn halved(scale: Scale, x: F64) {
  require scale.is_ieee(), x.is_finite()

  claim precision() * size(2 * scale.exact(0.5 * x) - scale.exact(x))
    <= size(scale.exact(x)) + 2 * scale.tiny()

  floats.constants(scale)
  floats.product(scale, 0.5, x)
  prove (0.5 * x).is_finite()
  unscaled(
    precision() * (2 * scale.exact(0.5 * x) - scale.exact(x)),
    size(scale.exact(x)) + 2 * scale.tiny(),
    scale.one(),
  )
}

pub proof fn doubled(scale: Scale, x: F64) {
  require scale.is_ieee(), x.is_finite()

  claim scale.rounds(2.0 * x, 2 * scale.exact(x), 1, scale.tiny())

  floats.constants(scale)
  floats.product(scale, 2.0, x)
  prove scale.exact(2.0) * scale.exact(x) == 2 * scale.exact(x) * scale.one()
  twice = 2 * scale.exact(x)
  if (2.0 * x).is_finite() {
    unscaled(twice, scale.limit(), scale.one())
    prove size(twice * scale.one()) == size(twice) * scale.one()
    unscaled(
      precision() * (scale.exact(2.0 * x) - twice),
      max(size(twice), scale.tiny()),
      scale.one(),
    )
  } else if 2.0 * x > 0.0 {
    cancel(scale.limit(), twice, scale.one())
  } else {
    cancel(twice, -scale.limit(), scale.one())
  }
}

// `factor` is nearly the whole number n, or more, so its product with x is nearly n times x.
pub proof fn multiple(scale: Scale, factor: F64, n: Int, x: F64) {
  spec whole = n * scale.exact(x)

  require scale.is_ieee(), (factor * x).is_finite(), n >= 0, scale.exact(x) >= 0
  require 1000 * scale.exact(factor) >= 999 * n * scale.one()

  claim 1000 * scale.exact(factor * x) >= 998 * whole - scale.tiny()
  claim 999 * whole <= 1000 * scale.limit()

  floats.product(scale, factor, x)
  cancel(998 * whole - scale.tiny(), 1000 * scale.exact(factor * x), scale.one())
}

pub proof fn by_epsilon(scale: Scale, x: F64) {
  spec rounded = precision() * scale.exact(x * F64.epsilon())

  require scale.is_ieee(), (x * F64.epsilon()).is_finite()

  claim precision() * size(rounded - 2 * scale.exact(x))
    <= 2 * size(scale.exact(x)) + precision() * scale.tiny()

  floats.constants(scale)
  floats.product(scale, x, F64.epsilon())
  unscaled(
    precision() * (rounded - 2 * scale.exact(x)),
    2 * size(scale.exact(x)) + precision() * scale.tiny(),
    scale.one(),
  )
}

// The code pads a number by a factor that's `roundings` roundings above 1. The product's own
// rounding takes back at most one and a half of those.
pub proof fn padded(scale: Scale, x: F64, factor: F64, roundings: Int) {
  require scale.is_ieee(), (x * factor).is_finite(), 10 * scale.exact(x) >= 8 * scale.tiny()
  require roundings == 8 or roundings == 16
  require precision() * scale.exact(factor) == (precision() + roundings) * scale.one()

  claim 2 * precision() * scale.exact(x * factor)
    >= (2 * (precision() + roundings) - 3) * scale.exact(x)

  floats.constants(scale)
  floats.product(scale, x, factor)
  cancel(
    (2 * (precision() + roundings) - 3) * scale.exact(x),
    2 * precision() * scale.exact(x * factor),
    scale.one(),
  )
}
