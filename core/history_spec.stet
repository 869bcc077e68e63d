// What a log says, and what its reconstruction is. It's only for claims, and calls none of the code
// that reads a log.

import ./history { Event, History, Made }
import ./response { is_response, shares_below_one }

// Whether a history is all that a log says, with each measurement as it would have been untouched.
pub spec fn is_history_of(history: History, log: [Event], step: F64, response: [F64]) -> Bool {
  is_in_order(history)
    and history.setting == confirmed_steps(log)
    and history.corrections == corrections_in(log)
    and identical(history.measurements, measurements_in(log))
    and identical(history.untouched, without_corrections(log, step, response))
}

pub spec fn is_in_order(history: History) -> Bool {
  history.untouched.size == history.measurements.size
    and (every made in history.corrections { made.after <= history.measurements.size })
    and every i in 1..history.corrections.size {
      history.corrections[i - 1].after <= history.corrections[i].after
    }
}

// Whether the setting is the total of the corrections, and each total on the way to it fitted too.
pub spec fn adds_up(history: History) -> Bool {
  history.setting == history.corrections.sum(made => made.steps)
    and has_totals_that_fit(history.corrections)
}

pub spec fn confirmed_steps(log: [Event]) -> Int {
  log.sum(event => if event is :confirmed(steps) { steps } else { 0 })
}

pub spec fn measurements_in(log: [Event]) -> [F64] {
  claim result.size <= log.size

  last = log.last() else return []
  earlier = measurements_in(log[..log.size - 1])
  if last is :measured(value) { earlier + [value] } else { earlier }
}

// The confirmed corrections, other than those of 0 steps.
pub spec fn corrections_in(log: [Event]) -> [Made] {
  last = log.last() else return []
  earlier = log[..log.size - 1]
  if last is :confirmed(steps)
      and steps != 0
      and Size.of(measurements_in(earlier).size) is some(after) {
    corrections_in(earlier) + [Made { after, steps }]
  } else {
    corrections_in(earlier)
  }
}

// Whether the step and the response make sense, and every number fits, both as it's given and
// untouched.
pub spec fn is_readable(log: [Event], step: F64, response: [F64]) -> Bool {
  last = log.last() else return step.is_finite() and step != 0.0 and is_response(response)
  steps = confirmed_steps(log)
  is_readable(log[..log.size - 1], step, response)
    and Int.min_value() <= steps <= Int.max_value()
    and if last is :measured(value) {
      value.is_finite() and (value - shown_after(log[..log.size - 1], step, response)).is_finite()
    }
}

// Each measurement, less the part of each confirmed correction that had shown in it.
pub spec fn without_corrections(log: [Event], step: F64, response: [F64]) -> [F64] {
  last = log.last() else return []
  earlier = log[..log.size - 1]
  :measured(value) = last else return without_corrections(earlier, step, response)
  without_corrections(earlier, step, response) + [value - shown_after(earlier, step, response)]
}

// How far a log's corrections move the measurement that comes next.
spec fn shown_after(log: [Event], step: F64, response: [F64]) -> F64 {
  distance_shown(measurements_in(log).size, corrections_in(log), step, response)
}

// How far corrections move the measurement at a position: all of each one whose wait is over, and
// a share of each later one.
pub spec fn distance_shown(at: Int, corrections: [Made], step: F64, response: [F64]) -> F64 {
  in_full = steps_before(at - shares_below_one(response), corrections)
  if not (Int.min_value() <= in_full <= Int.max_value()) { return F64.nan() }
  (F64(in_full) + steps_in_part(at, corrections, response)) * step
}

pub spec fn steps_in_part(at: Int, corrections: [Made], response: [F64]) -> F64 {
  last = corrections.last() else return 0.0
  earlier = steps_in_part(at, corrections[..corrections.size - 1], response)
  age = at - last.after
  if 0 <= age < shares_below_one(response) {
    earlier + response[age] * F64(last.steps)
  } else {
    earlier
  }
}

pub spec fn distance_moved(steps: Int, step: F64) -> F64 {
  if Int.min_value() <= steps <= Int.max_value() { F64(steps) * step } else { F64.nan() }
}

pub spec fn without_unconfirmed(log: [Event]) -> [Event] {
  log.filter(event => event is not :unconfirmed(_))
}

pub spec fn steps_before(measurement: Int, corrections: [Made]) -> Int {
  corrections.sum(made => if made.after <= measurement { made.steps } else { 0 })
}

// Whether a correction was made after the last of so many measurements.
pub spec fn has_unmeasured(corrections: [Made], measurements: Int) -> Bool {
  corrections.any(made => made.after == measurements)
}

// Each of these totals was once the machine's setting.
pub spec fn has_totals_that_fit(corrections: [Made]) -> Bool {
  every count in 0..=corrections.size {
    Int.min_value() <= corrections[..count].sum(made => made.steps) <= Int.max_value()
  }
}

pub proof fn beginning_is_readable(log: [Event], step: F64, response: [F64], count: Int) {
  require 0 <= count <= log.size

  claim if is_readable(log, step, response) { is_readable(log[..count], step, response) }

  if count < log.size {
    beginning_is_readable(log[..log.size - 1], step, response, count)
  }
}

pub proof fn unconfirmed_are_ignored(log: [Event], step: F64, response: [F64]) {
  spec rest = without_unconfirmed(log)

  claim is_readable(log, step, response) == is_readable(rest, step, response)
  claim confirmed_steps(log) == confirmed_steps(rest)
  claim identical(measurements_in(log), measurements_in(rest))
  claim identical(
    without_corrections(log, step, response),
    without_corrections(rest, step, response),
  )
  claim corrections_in(log) == corrections_in(rest)

  if log.size > 0 { unconfirmed_are_ignored(log[..log.size - 1], step, response) }
}

// A log's measurements and corrections are all that its reconstruction depends on.
pub proof fn corrections_explain_reconstruction(log: [Event], step: F64, response: [F64]) {
  require log.size <= 1 << 48

  spec measurements = measurements_in(log)
  spec corrections = corrections_in(log)

  claim confirmed_steps(log) == corrections.sum(made => made.steps)
  claim every made in corrections { made.after <= measurements.size }
  claim without_corrections(log, step, response).size == measurements.size
  claim every at in 0..measurements.size {
    identical(
      without_corrections(log, step, response)[at],
      measurements[at] - distance_shown(at, corrections, step, response),
    )
  }

  if log.size > 0 {
    corrections_explain_reconstruction(log[..log.size - 1], step, response)
  }
}

// With no wait, a measurement shows all of each earlier correction.
pub proof fn no_wait_shows_all(at: Int, corrections: [Made], step: F64, response: [F64]) {
  require shares_below_one(response) == 0

  claim identical(steps_in_part(at, corrections, response), 0.0)
  claim identical(
    distance_shown(at, corrections, step, response),
    distance_moved(steps_before(at, corrections), step),
  )

  if corrections.size > 0 {
    no_wait_shows_all(at, corrections[..corrections.size - 1], step, response)
  }

  steps = steps_before(at, corrections)
  if Int.min_value() <= steps <= Int.max_value() { adding_zero_changes_nothing(steps) }
}

proof fn adding_zero_changes_nothing(steps: Int) {
  require Int.min_value() <= steps <= Int.max_value()

  claim identical(F64(steps) + 0.0, F64(steps))

  // Only -0.0 would change, and no whole number converts to that.
  prove if steps > 0 { F64(steps) >= 1.0 }
  prove if steps < 0 { F64(steps) <= -1.0 }
}

pub proof fn settled_are_not_in_part(at: Int, corrections: [Made], count: Int, response: [F64]) {
  require 0 <= count <= corrections.size
  require every i in 0..count { corrections[i].after <= at - shares_below_one(response) }

  claim identical(
    steps_in_part(at, corrections, response),
    steps_in_part(at, corrections[count..], response),
  )

  last = corrections.size - 1
  if last >= 0 {
    settled_are_not_in_part(at, corrections[..last], min(count, last), response)
  }
}
