// Finds a lone jump, which is a large last change that no later measurement has borne out. It puts
// the last measurement in doubt. For a change that has lasted, see lasting_jumps.stet.

import ./ties { margin, negligible_steps }

// Whether the last change is more than twice as large as any before it. The fit would take a wild
// last measurement for lasting drift, when only the next one can tell a real jump from a
// misreading. A jump raises the bar for the next change, so this is seldom true twice in a row.
pub fn ends_with_lone_jump(measurements: [F64], step: F64) -> Bool {
  claim if result { last_change_exceeds_twice_any_before(measurements) }
  claim if ends_with_clear_lone_jump(measurements, step) { result }

  var largest_earlier = 0.0, latest = 0.0
  for at in 1..measurements.size {
    invariant if ends_with_clear_lone_jump(measurements, step) {
      0.0 <= largest_earlier
        and 2.001 * largest_earlier < change_at(measurements, measurements.size - 1)
    }

    invariant identical(latest, change_at(measurements, at - 1))
    invariant largest_earlier.is_nan()
      or (largest_earlier >= 0.0
        and every i in 1..at - 1 { change_at(measurements, i) <= largest_earlier })

    largest_earlier = max(largest_earlier, latest)
    latest = (measurements[at] - measurements[at - 1]).abs()
  }

  proof clear_jump_is_past_tie(largest_earlier, latest, step.abs())
  latest > threshold_after(largest_earlier, step.abs())
}

fn threshold_after(largest_change: F64, step: F64) -> F64 {
  // There's no margin if nothing has changed yet, and taking out a correction still rounds.
  twice = 2.0 * largest_change
  twice + max(margin(twice), negligible_steps * step)
}

pub spec fn last_change_exceeds_twice_any_before(values: [F64]) -> Bool {
  last = values.size - 1
  every at in 1..last { change_at(values, last) > 2.0 * change_at(values, at) }
}

// A lone jump that's beyond any doubt from rounding.
pub spec fn ends_with_clear_lone_jump(values: [F64], step: F64) -> Bool {
  last = values.size - 1
  1e-30 <= step.abs() <= 1e30
    and 0.001 * step.abs() < change_at(values, last) <= 1e50
    and every at in 1..last { change_at(values, last) > 2.001 * change_at(values, at) }
}

spec fn change_at(values: [F64], at: Int) -> F64 {
  if 1 <= at < values.size { (values[at] - values[at - 1]).abs() } else { 0.0 }
}

proof fn clear_jump_is_past_tie(earlier: F64, latest: F64, step: F64) {
  claim if 0.0 <= earlier
      and 2.001 * earlier < latest <= 1e50
      and 1e-30 <= step <= 1e30
      and 0.001 * step < latest {
    latest > threshold_after(earlier, step)
  }
}
