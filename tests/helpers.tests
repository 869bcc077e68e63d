import random

// Measurements of a process that starts at 0 and is never corrected.
pub fn wandering(seed: Int, count: Size, drift: F64, noise: F64) -> List<F64> {
  var rng = random.new(seed), level = 0.0, values = List<F64>()
  for _ in 0..count {
    level += drift * rng.normal()
    values.push(level + noise * rng.normal())
  }

  values
}

// Whether `actual` is within this share of `expected`.
pub fn is_within(actual: F64, expected: F64, share: F64) -> Bool {
  (actual - expected).abs() <= share * expected.abs()
}
