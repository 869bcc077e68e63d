// Reads a log of measurements and corrections, and works out what the process would have done if
// nobody had touched it.

import ./problem { Problem }

// One line of a log. A correction is a count of the machine's steps, up or down. It takes full
// effect before the next measurement, and stays in effect.
pub type Event =
  | measured(F64)
  | confirmed(Int)    // A correction that's known to have been made.
  | unconfirmed(Int)  // A correction that was proposed, ordered or declined. It's ignored.

// A confirmed correction, which was made after this many measurements.
pub data Made { after: Size, steps: Int }

pub data History {
  measurements: List<F64> = [],
  // What each measurement would have been without any corrections.
  untouched: List<F64> = [],
  corrections: List<Made> = [],
  // The sum of all the confirmed steps, including those after the last measurement.
  setting: Int = 0,
}

pub fn History.of(log: [Event], step: F64) -> History fails Problem {
  claim if succeeds { result.is_in_order() }
  claim if succeeds { result.setting == confirmed_steps(log) }
  claim if succeeds { identical(result.untouched, without_corrections(log, step)) }

  if not step.is_finite() or step == 0.0 { fail :bad_step }

  var history = History {}
  for event in log {
    match event {
      :measured(value) => {
        if not value.is_finite() { fail :bad_measurement(history.untouched.size) }

        // Steps are added up as integers, so that rounding errors don't build up over a long log.
        untouched = value - F64(history.setting) * step
        if not untouched.is_finite() { fail :overflow }
        history.measurements.push(value)
        history.untouched.push(untouched)
      }
      // Many logs have a 0 where the machine was left alone, and that costs nothing.
      :confirmed(0) | :unconfirmed(_) => {}
      :confirmed(steps) => {
        history.setting = history.setting.checked_add(steps) else fail :overflow
        history.corrections.push(Made { after: history.measurements.size, steps })
      }
    }
  }

  history
}

pub spec fn History.is_in_order(self) -> Bool {
  @untouched.size == @measurements.size
    and (every made in @corrections { made.after <= @measurements.size })
    and every i in 1..@corrections.size { @corrections[i - 1].after <= @corrections[i].after }
}

pub spec fn confirmed_steps(log: [Event]) -> Int {
  log.sum(event => if event is :confirmed(steps) { steps } else { 0 })
}

// Each measurement, less the corrections that were confirmed before it.
pub spec fn without_corrections(log: [Event], step: F64) -> [F64] {
  last = log.last() else return []
  earlier = log[..log.size - 1]
  :measured(value) = last else return without_corrections(earlier, step)
  without_corrections(earlier, step) + [value - distance_moved(confirmed_steps(earlier), step)]
}

pub spec fn distance_moved(steps: Int, step: F64) -> F64 {
  if Int.min_value() <= steps <= Int.max_value() { F64(steps) * step } else { F64.nan() }
}
