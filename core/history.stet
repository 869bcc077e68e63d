// Reads a log of measurements and corrections, and works out what the process would have done if
// nobody had touched it.

import ./history_spec {
  adds_up, beginning_is_readable, has_unmeasured, is_history_of, is_in_order, is_readable,
}
import ./problem { Problem }
import ./response { check_response }
import ./showing { Showing }

// One line of a log. A correction is a count of the machine's steps, up or down. It's logged where
// it was made, shows as the machine's response says, and then stays in effect.
pub type Event =
  | measured(F64)
  | confirmed(Int)    // A correction that's known to have been made.
  | unconfirmed(Int)  // A correction that was proposed, ordered or declined. It's ignored.

// A confirmed correction, which was made after this many measurements.
pub data Made { after: Size, steps: Int }

pub data History {
  measurements: List<F64> = [],
  // What each measurement would have been without any corrections.
  untouched: List<F64> = [],
  corrections: List<Made> = [],
  // The sum of all the confirmed steps, including those after the last measurement.
  setting: Int = 0,
}

pub fn History.of(log: [Event], step: F64, response: [F64]) -> History fails Problem {
  claim succeeds == is_readable(log, step, response)
  claim if succeeds { is_history_of(result, log, step, response) }

  if not step.is_finite() or step == 0.0 { fail :bad_step }
  check_response(response)

  var history = History {}, showing = Showing(response)
  for at, event in log {
    invariant is_readable(log[..at], step, response)
    invariant is_history_of(history, log[..at], step, response) and adds_up(history)
    invariant showing.keeps_up_with(history, response)

    proof beginning_is_readable(log, step, response, at + 1)

    match event {
      :measured(value) => {
        untouched = value - showing.in_next_measurement(history, step, response)
        if not untouched.is_finite() {
          if value.is_finite() { fail :overflow }
          fail :bad_measurement(history.measurements.size)
        }

        history.measurements.push(value)
        history.untouched.push(untouched)
      }
      // Many logs have a 0 where the machine was left alone, and that costs nothing.
      :confirmed(0) | :unconfirmed(_) => {}
      :confirmed(steps) => {
        history.setting = history.setting.checked_add(steps) else fail :overflow
        history.corrections.push(Made { after: history.measurements.size, steps })
      }
    }
  }

  history
}

// Whether a correction has been confirmed since the last measurement.
pub fn History.ends_with_correction(self) -> Bool {
  proved require is_in_order(self)

  claim result == has_unmeasured(@corrections, @measurements.size)

  @corrections.last()?.after == @measurements.size
}
