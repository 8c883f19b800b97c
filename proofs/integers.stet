// General facts about products of whole numbers, which the prover needs to be shown.

pub spec fn size(n: Int) -> Int { max(n, -n) }

pub proof fn cancel(a: Int, b: Int, factor: Int) {
  require a * factor <= b * factor, factor > 0

  claim a <= b
}

pub proof fn unscaled(n: Int, most: Int, factor: Int) {
  require size(n * factor) <= most * factor, factor > 0

  claim size(n) <= most
}

pub proof fn scaled(n: Int, most: Int, factor: Int, greatest_factor: Int) {
  require size(n) <= most, 0 <= factor <= greatest_factor

  claim size(n * factor) <= most * greatest_factor
}

pub proof fn magnitudes(a: Int, most_a: Int, b: Int, most_b: Int) {
  require size(a) <= most_a, size(b) <= most_b

  claim size(a * b) <= most_a * most_b
}
