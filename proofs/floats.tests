// Tests what the proofs assume about floats, in the very words that they assume it.
import random

fn try_pair(a: F64, b: F64, parts: u8) -> Bool {
  tested claim Scale { parts: parts + 1 }.is_ieee_for(a, b)

  true
}

fn try_count(count: Size, parts: u8) -> Bool {
  tested claim Scale { parts: parts + 1 }.converts(count)

  true
}

const edges = [
  0.0, 5e-324, 1.5e-323, 2.225073858507201e-308, 2.2250738585072014e-308, 1e-200,
  1.1102230246251565e-16, 0.1, 0.5, 0.9999999999999999, 1.0, 1.0000000000000002, 3.0, 1e200,
  9.979201547673598e291, 9.9792015476736e291, 8.98846567431158e307, 1.7976931348623157e308,
]

test "floats round as the proofs assume, around underflow and overflow" {
  expect try_pair(each(edges) * each(1.0, -1.0), each(edges) * each(1.0, -1.0), 0)
}

test "floats round as the proofs assume" (a: u64, b: u64, parts: u8) {
  expect try_pair(F64.from_bits(a), F64.from_bits(b), parts)
}

test "floats of about the same size round as the proofs assume" (seed: u32, parts: u8) {
  var rng = random.new(seed)
  exponent = rng.below(2100) - 1075
  expect try_pair(
    (rng.float() - 0.5).ldexp(exponent),
    (rng.float() - 0.5).ldexp(exponent + rng.below(60)),
    parts,
  )
}

test "counts convert exactly" (count: Size, parts: u8) {
  expect try_count(count, parts) and try_count(1 << 53, parts) and try_count((1 << 53) - 1, parts)
}
