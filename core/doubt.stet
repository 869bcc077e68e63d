// Finds the measurement, if there is one, that may be a misreading though it can't yet be called a
// stray. It still counts, but nothing that rests on it should be acted on.

import ./lone_jumps {
  ends_with_clear_lone_jump, ends_with_lone_jump, last_change_exceeds_twice_any_before,
}
import ./rounding { difference_rises }
import ./strays { Strays, is_listed, unlisted }
import ./ties { with_margin }

// Of two measurements that disagree, there's no telling which is wrong.
const fewest_measurements = 3

// With more than this many, a misreading that isn't the last is left to the rule for strays.
const most_in_short_log = 4

// In a short log, a measurement is in doubt if it's more than this many spreads from the others.
const spreads_allowed = 10.0

// Returns its position in `untouched`, which is the reconstruction.
pub fn find(untouched: [F64], strays: Strays, step: F64) -> Size? {
  proved require strays.marks.size == untouched.size

  claim if result is some(at) { could_be_in_doubt(at, untouched, strays.positions(), step) }
  claim if must_have_doubt(unlisted(untouched, strays.positions()), step) { result is not none }

  believed = strays.leave_out(untouched)
  index = try find_among(believed, step)
  at = strays.position_of(index)
  prove strays.leave_out(untouched[..at]).size == index
  at
}

fn find_among(believed: [F64], step: F64) -> Size? {
  claim if result is some(at) { at < believed.size and looks_doubtful(at, believed, step) }
  claim if must_have_doubt(believed, step) { result is not none }

  if believed.size < fewest_measurements { return none }
  if ends_with_lone_jump(believed, step) { return believed.size - 1 }
  if believed.size > most_in_short_log { return none }

  for at in 0..believed.size {
    if stands_apart(at, believed, step) { return at }
  }

  none
}

// Whether a value is far above all the others, or far below them all.
fn stands_apart(at: Size, values: [F64], step: F64) -> Bool {
  proved require at < values.size

  claim if result { is_far_from_others(at, values, step, 10.0) }
  claim if is_clearly_apart(at, values, step) { result }

  var lowest = F64.infinity(), highest = -F64.infinity()
  for other, value in values {
    invariant lowest.is_nan() or every i in 0..other { i == at or lowest <= values[i] }
    invariant highest.is_nan() or every i in 0..other { i == at or values[i] <= highest }
    invariant if other == 0 or (other == 1 and at == 0) {
      lowest == F64.infinity() and highest == -F64.infinity()
    } else {
      if is_clearly_apart(at, values, step) {
        (any i in 0..other { i != at and lowest == values[i] })
          and any i in 0..other { i != at and highest == values[i] }
      }
    }

    if other == at { continue }
    lowest = min(lowest, value)
    highest = max(highest, value)
  }

  threshold = threshold_for(highest - lowest, step)
  proof past_threshold_is_far(at, values, step, lowest, highest)
  proof clear_gap_is_past_threshold(values[at] - highest, highest - lowest, step)
  proof clear_gap_is_past_threshold(lowest - values[at], highest - lowest, step)
  values[at] - highest > threshold or lowest - values[at] > threshold
}

fn threshold_for(spread: F64, step: F64) -> F64 {
  with_margin(spreads_allowed * max(spread, step.abs()))
}

// What it takes for a measurement to be in doubt, before the allowance for rounding.
pub spec fn could_be_in_doubt(at: Int, values: [F64], listed: [Size], step: F64) -> Bool {
  0 <= at < values.size
    and not is_listed(at, listed)
    and looks_doubtful(unlisted(values[..at], listed).size, unlisted(values, listed), step)
}

spec fn looks_doubtful(at: Int, kept: [F64], step: F64) -> Bool {
  kept.size >= 3
    and ((at == kept.size - 1 and last_change_exceeds_twice_any_before(kept))
      or (kept.size <= 4 and is_far_from_others(at, kept, step, 10.0)))
}

// Whether one of the measurements that count is in doubt, however they're rounded.
pub spec fn must_have_doubt(kept: [F64], step: F64) -> Bool {
  kept.size >= 3
    and (ends_with_clear_lone_jump(kept, step)
      or (kept.size <= 4 and any at in 0..kept.size { is_clearly_apart(at, kept, step) }))
}

spec fn is_clearly_apart(at: Int, values: [F64], step: F64) -> Bool {
  values.size >= 2
    and 1e-30 <= step.abs() <= 1e30
    and (every value in values { value.abs() <= 1e50 })
    and is_far_from_others(at, values, step, 10.001)
}

// Whether a value is above all the others, or below them all, by more than so many spreads.
spec fn is_far_from_others(at: Int, values: [F64], step: F64, times: F64) -> Bool {
  0 <= at < values.size
    and ((every i in 0..values.size {
      i == at or exceeds_spread(values[at] - values[i], at, values, step, times)
    })
      or every i in 0..values.size {
        i == at or exceeds_spread(values[i] - values[at], at, values, step, times)
      })
}

// Whether a gap is more than so many times a step, and the distance between any two of the others.
spec fn exceeds_spread(gap: F64, at: Int, values: [F64], step: F64, times: F64) -> Bool {
  gap > times * step.abs() and every i in 0..values.size {
    every j in 0..values.size { i == at or j == at or gap > times * (values[i] - values[j]) }
  }
}

proof fn past_threshold_is_far(at: Int, values: [F64], step: F64, lowest: F64, highest: F64) {
  require 0 <= at < values.size
  require lowest.is_nan() or every i in 0..values.size { i == at or lowest <= values[i] }
  require highest.is_nan() or every i in 0..values.size { i == at or values[i] <= highest }

  spec threshold = threshold_for(highest - lowest, step)

  claim if values[at] - highest > threshold or lowest - values[at] > threshold {
    is_far_from_others(at, values, step, 10.0)
  }

  if values[at] - highest > threshold or lowest - values[at] > threshold {
    threshold_covers(highest - lowest, step, 0.0)
    prove every i in 0..values.size {
      every j in 0..values.size {
        i == at or j == at or threshold >= 10.0 * (values[i] - values[j])
      }
    } by {
      difference_rises(highest, values[i], lowest, values[j])
      threshold_covers(highest - lowest, step, values[i] - values[j])
    }

    if values[at] - highest > threshold {
      prove every i in 0..values.size { i == at or values[at] - values[i] > threshold } by {
        difference_rises(values[at], values[at], values[i], highest)
      }
    } else {
      prove every i in 0..values.size { i == at or values[i] - values[at] > threshold } by {
        difference_rises(values[i], lowest, values[at], values[at])
      }
    }
  }
}

proof fn threshold_covers(spread: F64, step: F64, part: F64) {
  spec threshold = threshold_for(spread, step)

  claim threshold.is_nan()
    or (threshold >= 10.0 * step.abs() and if part <= spread { threshold >= 10.0 * part })

  spec wider = max(spread, step.abs())
  prove wider.is_nan() or threshold >= 10.0 * wider
}

proof fn clear_gap_is_past_threshold(gap: F64, spread: F64, step: F64) {
  claim if 1e-30 <= step.abs() <= 1e30
      and spread.abs() <= 1e51
      and gap > 10.001 * spread
      and gap > 10.001 * step.abs() {
    gap > threshold_for(spread, step)
  }
}
