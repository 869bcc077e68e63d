// The furthest that one correction may move the measurement, up or down.

import ./advice_spec { is_in_reach }
import ./problem { Problem }
import ./ties { margin }

pub fn check_limit(limit: F64?) fails Problem {
  if limit is some(size) and not (size.is_finite() and size > 0.0) { fail :bad_limit }
}

// Returns `steps` if they're within the limit, and otherwise as many as are, in the same direction.
// That's 0 if even one step is too far.
pub fn steps_within(limit: F64, steps: Int, step: F64) -> Int fails Problem {
  proved require 0.0 < limit < F64.infinity(), step.is_finite()

  claim if succeeds { is_within_limit(F64(result) * step, limit) }
  claim if succeeds {
    if steps < 0 { result <= 0 } else { result >= 0 }
  }

  claim if succeeds and is_within_limit(F64(steps) * step, limit) { result == steps }
  claim if succeeds and result != steps and is_in_reach(limit, step) {
    has_no_room_for_more(result.abs(), step, limit)
  }

  if allows(limit, steps, step) { return steps }

  // Rounding down at once would lose a step where the quotient falls just short, as 0.3 / 0.1 does.
  var most = (limit / step.abs()).round().to_int(low: 0) else fail :overflow
  direction = if steps < 0 { -1 } else { 1 }
  while most > 0 and not allows(limit, direction * most, step) {
    invariant most >= 0
    invariant if is_in_reach(limit, step) { has_no_room_for_more(most, step, limit) }
    decreases most

    most -= 1
  }

  direction * most
}

fn allows(limit: F64, steps: Int, step: F64) -> Bool {
  distance = (F64(steps) * step).abs()
  distance <= limit or distance - limit < margin(limit)
}

// An amount that's over the limit by less than one part in a billion is on it.
pub spec fn is_within_limit(amount: F64, limit: F64) -> Bool {
  amount.abs() <= limit or amount.abs() - limit < 1e-9 * limit
}

// Whether one step more would be further than the limit.
pub spec fn has_no_room_for_more(count: Int, step: F64, limit: F64) -> Bool {
  (F64(count) + 1.0) * step.abs() > limit
}
