// Reads a log of measurements and corrections, and works out what the process would have done if
// nobody had touched it.

import ./problem { Problem }
import ./response {
  check_response, is_response, measurements_before_all_shows, share_at, shares_below_one,
}
import ./ties { negligible_steps }

// One line of a log. A correction is a count of the machine's steps, up or down. It's logged where
// it was made, shows as the machine's response says, and then stays in effect.
pub type Event =
  | measured(F64)
  | confirmed(Int)    // A correction that's known to have been made.
  | unconfirmed(Int)  // A correction that was proposed, ordered or declined. It's ignored.

// A confirmed correction, which was made after this many measurements.
pub data Made { after: Size, steps: Int }

pub data History {
  measurements: List<F64> = [],
  // What each measurement would have been without any corrections.
  untouched: List<F64> = [],
  corrections: List<Made> = [],
  // The sum of all the confirmed steps, including those after the last measurement.
  setting: Int = 0,
}

pub fn History.of(log: [Event], step: F64, response: [F64]) -> History fails Problem {
  claim if succeeds { result.is_in_order() }
  claim if succeeds { result.setting == confirmed_steps(log) }
  claim if succeeds {
    identical(result.untouched, without_corrections(log, step, response))
  }

  claim if succeeds { identical(result.measurements, measurements_in(log)) }
  claim if succeeds { result.corrections == corrections_in(log) }
  claim succeeds == is_readable(log, step, response)

  if not step.is_finite() or step == 0.0 { fail :bad_step }
  check_response(response)

  wait = measurements_before_all_shows(response)
  var history = History {}, settled = Settled {}
  for at, event in log {
    invariant is_readable(log[..at], step, response)
    invariant history.is_in_order() and history.corrections == corrections_in(log[..at])
    invariant identical(history.measurements, measurements_in(log[..at]))
    invariant identical(history.untouched, without_corrections(log[..at], step, response))
    invariant history.setting == confirmed_steps(log[..at])
    invariant history.setting == history.corrections.sum(made => made.steps)
    invariant has_totals_that_fit(history.corrections)
    invariant settled.is_among(history.corrections, history.measurements.size - wait)

    proof beginning_is_readable(log, step, response, at + 1)

    match event {
      :measured(value) => {
        position = history.measurements.size
        if not value.is_finite() { fail :bad_measurement(position) }

        // Most machines have no wait, and they needn't pay for keeping track of one.
        shown = if wait == 0 {
          proof no_wait_shows_all(position, history.corrections, step, response)
          F64(history.setting)
        } else {
          settled.catch_up(history.corrections, position - wait)
          proof settled_are_not_in_part(position, history.corrections, settled.count, response)
          F64(settled.steps)
            + partly_shown(position, history.corrections[settled.count..], response)
        }

        untouched = value - shown * step
        prove identical(untouched, value - shown_after(log[..at], step, response))
        if not untouched.is_finite() { fail :overflow }
        history.measurements.push(value)
        history.untouched.push(untouched)
      }
      // Many logs have a 0 where the machine was left alone, and that costs nothing.
      :confirmed(0) | :unconfirmed(_) => {}
      :confirmed(steps) => {
        history.setting = history.setting.checked_add(steps) else fail :overflow
        history.corrections.push(Made { after: history.measurements.size, steps })
      }
    }
  }

  history
}

// Whether a correction has been confirmed since the last measurement.
pub fn History.ends_with_correction(self) -> Bool {
  proved require @is_in_order()

  claim result == has_unmeasured(@corrections, @measurements.size)

  @corrections.last()?.after == @measurements.size
}

// Whether a correction was made after the last of so many measurements.
pub spec fn has_unmeasured(corrections: [Made], measurements: Int) -> Bool {
  corrections.any(made => made.after == measurements)
}

// The first `count` corrections of a log, which have shown in full. Their steps are added up as
// integers, so that rounding errors don't build up over a long log.
type Settled { count: Size = 0, steps: Int = 0 }

// Takes in every correction that was made after no more than `place` measurements.
fn Settled.catch_up(edit self, corrections: [Made], place: Int) {
  proved require @is_among(corrections, place), has_totals_that_fit(corrections)
  proved require every i in 1..corrections.size { corrections[i - 1].after <= corrections[i].after }

  claim @is_among(corrections, place) and @steps == steps_before(place, corrections)
  claim every made in corrections[@count..] { made.after > place }

  while @count < corrections.size and corrections[@count].after <= place {
    decreases corrections.size - @count

    @steps += corrections[@count].steps
    @count += 1
  }

  prove every i in @count..corrections.size { corrections[@count].after <= corrections[i].after }
}

spec fn Settled.is_among(self, corrections: [Made], place: Int) -> Bool {
  @count <= corrections.size
    and @steps == corrections[..@count].sum(made => made.steps)
    and every i in 0..@count { corrections[i].after <= place }
}

// Each of these totals was once the machine's setting.
spec fn has_totals_that_fit(corrections: [Made]) -> Bool {
  every count in 0..=corrections.size {
    Int.min_value() <= corrections[..count].sum(made => made.steps) <= Int.max_value()
  }
}

proof fn settled_are_not_in_part(at: Int, corrections: [Made], count: Int, response: [F64]) {
  require 0 <= count <= corrections.size
  require every i in 0..count { corrections[i].after <= at - shares_below_one(response) }

  claim identical(
    steps_in_part(at, corrections, response),
    steps_in_part(at, corrections[count..], response),
  )

  last = corrections.size - 1
  if last >= 0 {
    settled_are_not_in_part(at, corrections[..last], min(count, last), response)
  }
}

// How many steps show in the measurement at `position`, of corrections that are still waiting.
fn partly_shown(position: Size, waiting: [Made], response: [F64]) -> F64 {
  proved require every made in waiting { 0 <= position - made.after < shares_below_one(response) }

  claim identical(result, steps_in_part(position, waiting, response))

  var steps = 0.0
  for made in waiting { steps += response[position - made.after] * F64(made.steps) }
  steps
}

// How far the corrections have still to move the process, after `count` measurements.
pub fn on_its_way(corrections: [Made], count: Size, step: F64, response: [F64]) -> F64 {
  var steps = 0.0
  for made in corrections {
    shown = if made.after < count { share_at(count - 1 - made.after, response) } else { 0.0 }
    steps += (1.0 - shown) * F64(made.steps)
  }

  if steps.abs() <= negligible_steps { 0.0 } else { steps * step }
}

pub spec fn History.is_in_order(self) -> Bool {
  @untouched.size == @measurements.size
    and (every made in @corrections { made.after <= @measurements.size })
    and every i in 1..@corrections.size { @corrections[i - 1].after <= @corrections[i].after }
}

pub spec fn confirmed_steps(log: [Event]) -> Int {
  log.sum(event => if event is :confirmed(steps) { steps } else { 0 })
}

pub spec fn measurements_in(log: [Event]) -> [F64] {
  claim result.size <= log.size

  last = log.last() else return []
  earlier = measurements_in(log[..log.size - 1])
  if last is :measured(value) { earlier + [value] } else { earlier }
}

// The confirmed corrections, other than those of 0 steps.
pub spec fn corrections_in(log: [Event]) -> [Made] {
  last = log.last() else return []
  earlier = log[..log.size - 1]
  if last is :confirmed(steps)
      and steps != 0
      and Size.of(measurements_in(earlier).size) is some(after) {
    corrections_in(earlier) + [Made { after, steps }]
  } else {
    corrections_in(earlier)
  }
}

// Whether the step and the response make sense, and every number fits, both as it's given and
// untouched.
pub spec fn is_readable(log: [Event], step: F64, response: [F64]) -> Bool {
  last = log.last() else return step.is_finite() and step != 0.0 and is_response(response)
  steps = confirmed_steps(log)
  is_readable(log[..log.size - 1], step, response)
    and Int.min_value() <= steps <= Int.max_value()
    and if last is :measured(value) {
      value.is_finite() and (value - shown_after(log[..log.size - 1], step, response)).is_finite()
    }
}

proof fn beginning_is_readable(log: [Event], step: F64, response: [F64], count: Int) {
  require 0 <= count <= log.size

  claim if is_readable(log, step, response) { is_readable(log[..count], step, response) }

  if count < log.size {
    beginning_is_readable(log[..log.size - 1], step, response, count)
  }
}

// Each measurement, less the part of each confirmed correction that had shown in it.
pub spec fn without_corrections(log: [Event], step: F64, response: [F64]) -> [F64] {
  last = log.last() else return []
  earlier = log[..log.size - 1]
  :measured(value) = last else return without_corrections(earlier, step, response)
  without_corrections(earlier, step, response) + [value - shown_after(earlier, step, response)]
}

// How far a log's corrections move the measurement that comes next.
spec fn shown_after(log: [Event], step: F64, response: [F64]) -> F64 {
  distance_shown(measurements_in(log).size, corrections_in(log), step, response)
}

// How far corrections move the measurement at a position: all of each one whose wait is over, and
// a share of each later one.
pub spec fn distance_shown(at: Int, corrections: [Made], step: F64, response: [F64]) -> F64 {
  in_full = steps_before(at - shares_below_one(response), corrections)
  if not (Int.min_value() <= in_full <= Int.max_value()) { return F64.nan() }
  (F64(in_full) + steps_in_part(at, corrections, response)) * step
}

spec fn steps_in_part(at: Int, corrections: [Made], response: [F64]) -> F64 {
  last = corrections.last() else return 0.0
  earlier = steps_in_part(at, corrections[..corrections.size - 1], response)
  age = at - last.after
  if 0 <= age < shares_below_one(response) {
    earlier + response[age] * F64(last.steps)
  } else {
    earlier
  }
}

pub spec fn distance_moved(steps: Int, step: F64) -> F64 {
  if Int.min_value() <= steps <= Int.max_value() { F64(steps) * step } else { F64.nan() }
}

pub spec fn without_unconfirmed(log: [Event]) -> [Event] {
  log.filter(event => event is not :unconfirmed(_))
}

pub proof fn unconfirmed_are_ignored(log: [Event], step: F64, response: [F64]) {
  spec rest = without_unconfirmed(log)

  claim is_readable(log, step, response) == is_readable(rest, step, response)
  claim confirmed_steps(log) == confirmed_steps(rest)
  claim identical(measurements_in(log), measurements_in(rest))
  claim identical(
    without_corrections(log, step, response),
    without_corrections(rest, step, response),
  )
  claim corrections_in(log) == corrections_in(rest)

  if log.size > 0 { unconfirmed_are_ignored(log[..log.size - 1], step, response) }
}

// A log's measurements and corrections are all that its reconstruction depends on.
pub proof fn corrections_explain_reconstruction(log: [Event], step: F64, response: [F64]) {
  require log.size <= 1 << 48

  spec measurements = measurements_in(log)
  spec corrections = corrections_in(log)

  claim confirmed_steps(log) == corrections.sum(made => made.steps)
  claim every made in corrections { made.after <= measurements.size }
  claim without_corrections(log, step, response).size == measurements.size
  claim every at in 0..measurements.size {
    identical(
      without_corrections(log, step, response)[at],
      measurements[at] - distance_shown(at, corrections, step, response),
    )
  }

  if log.size > 0 {
    corrections_explain_reconstruction(log[..log.size - 1], step, response)
  }
}

pub spec fn steps_before(measurement: Int, corrections: [Made]) -> Int {
  corrections.sum(made => if made.after <= measurement { made.steps } else { 0 })
}

// With no wait, a measurement shows all of each earlier correction.
pub proof fn no_wait_shows_all(at: Int, corrections: [Made], step: F64, response: [F64]) {
  require shares_below_one(response) == 0

  claim identical(steps_in_part(at, corrections, response), 0.0)
  claim identical(
    distance_shown(at, corrections, step, response),
    distance_moved(steps_before(at, corrections), step),
  )

  if corrections.size > 0 {
    no_wait_shows_all(at, corrections[..corrections.size - 1], step, response)
  }

  steps = steps_before(at, corrections)
  if Int.min_value() <= steps <= Int.max_value() { adding_zero_changes_nothing(steps) }
}

proof fn adding_zero_changes_nothing(steps: Int) {
  require Int.min_value() <= steps <= Int.max_value()

  claim identical(F64(steps) + 0.0, F64(steps))

  // Only -0.0 would change, and no whole number converts to that.
  prove if steps > 0 { F64(steps) >= 1.0 }
  prove if steps < 0 { F64(steps) <= -1.0 }
}
