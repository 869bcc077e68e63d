// Lemmas that rounding never puts two results out of order, even where they overflow. The prover
// has to be shown one operand at a time.

pub proof fn quotient_rises(far: F64, near: F64, divisor: F64) {
  require far.abs() >= near.abs(), 0.0 < divisor < F64.infinity()

  claim (far / divisor).abs() >= (near / divisor).abs()

  prove (near / divisor).abs() == near.abs() / divisor
}

pub proof fn square_rises(factor: F64, far: F64, near: F64) {
  require far.abs() >= near.abs(), 0.0 < factor < F64.infinity()

  claim factor * far * far >= factor * near * near >= 0.0

  square_ignores_sign(factor, far)
  square_ignores_sign(factor, near)
  if far.is_finite() {
    prove factor * far.abs() >= factor * near.abs() >= 0.0
    prove factor * far.abs() * far.abs() >= factor * near.abs() * far.abs()
    prove factor * near.abs() * far.abs() >= factor * near.abs() * near.abs()
  } else {
    prove factor * far.abs() == F64.infinity()
    prove factor * far.abs() * far.abs() == F64.infinity()
  }
}

proof fn square_ignores_sign(factor: F64, x: F64) {
  require not x.is_nan(), 0.0 < factor < F64.infinity()

  claim factor * x * x == factor * x.abs() * x.abs() >= 0.0

  if x < 0.0 {
    prove factor * x == -(factor * -x)
    prove identical(factor * x * x, factor * -x * -x)
  }

  prove if not x.is_finite() { factor * x.abs() == F64.infinity() }
}

pub proof fn sum_rises(a: F64, b: F64, c: F64, d: F64) {
  require a >= b >= 0.0, c >= d >= 0.0

  claim a + c >= b + d >= 0.0

  prove a + c >= b + c
}

pub proof fn difference_rises(a: F64, b: F64, c: F64, d: F64) {
  claim if a >= b and c <= d { not (a - c < b - d) }

  prove if a >= b { not (a - c < b - c) }
}
