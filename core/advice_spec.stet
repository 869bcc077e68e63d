// What `advise` claims of its advice, a topic at a time. It's only for claims.

import ./advice { Advice, Forecast }
import ./doubt { could_be_in_doubt, must_have_doubt }
import ./history { Event }
import ./history_spec { confirmed_steps, corrections_in, has_unmeasured, without_corrections }
import ./limit { is_within_limit }
import ./response { is_response, shares_below_one }
import ./setup { Costs, Machine }
import ./strays { unlisted }

// The advice has the log's reconstruction and a level for each measurement, and its review has the
// same strays and the same measurement in doubt.
pub spec fn accounts_for_log(advice: Advice, log: [Event], step: F64, response: [F64]) -> Bool {
  is_response(response)
    and identical(advice.untouched, without_corrections(log, step, response))
    and advice.process.levels.size == advice.untouched.size
    and advice.review.overall.measurements + advice.strays.size == advice.untouched.size
    and advice.review.strays == advice.strays
    and advice.review.in_doubt == advice.in_doubt
}

// An error inside the band is left alone. One outside it is corrected to the nearest step, unless a
// measurement is in doubt or the limit is in the way.
pub spec fn obeys_band(advice: Advice, machine: Machine) -> Bool {
  level = advice.process.levels.last() else return false
  error = advice.forecast_error
  is_hindered = advice.is_awaiting_repeat or advice.is_cut_short or advice.is_awaiting_measurement
  must_correct = is_clearly_outside(error, advice.band)
    and not is_hindered
    and is_in_reach(level - machine.target, machine.step)
  (if error.abs() <= advice.band { advice.action is :hold })
    and if must_correct {
      is_within_half_step(advice.action.error_left(error), machine.step)
    }
}

// A correction is a whole number of steps, and brings the forecast closer to the target.
pub spec fn corrects_in_whole_steps(advice: Advice, step: F64) -> Bool {
  :adjust(correction) = advice.action else return true
  correction.steps != 0
    and identical(correction.amount, F64(correction.steps) * step)
    and correction.amount.is_finite()
    and correction.error_after.abs() < advice.forecast_error.abs()
}

// Nothing is adjusted while a measurement is in doubt, a clear doubt is never missed, and a second
// look is asked for only if there's a doubt.
pub spec fn obeys_doubt(advice: Advice, step: F64) -> Bool {
  match advice.in_doubt {
    some(at) =>
      advice.action is :hold and could_be_in_doubt(at, advice.untouched, advice.strays, step)
    none => not advice.is_awaiting_repeat
      and not must_have_doubt(unlisted(advice.untouched, advice.strays), step)
  }
}

// No correction is larger than the limit, and without one, nothing is cut short or held back.
pub spec fn obeys_limit(advice: Advice, limit: F64?) -> Bool {
  furthest = limit else return not advice.is_cut_short and not advice.is_awaiting_measurement
  0.0 < furthest < F64.infinity()
    and if advice.action is :adjust(correction) { is_within_limit(correction.amount, furthest) }
}

// With a limit, there's a measurement between any confirmed correction and the next one advised.
// A correction is held back only if another has been confirmed since the last measurement.
pub spec fn measures_between_corrections(advice: Advice, log: [Event], limit: F64?) -> Bool {
  count = advice.untouched.size
  (if limit is not none and advice.action is :adjust(_) {
    every made in corrections_in(log) { made.after < count }
  })
    and if advice.is_awaiting_measurement {
      advice.action is :hold and any made in corrections_in(log) { made.after == count }
    }
}

// The comparison with doing nothing is of the action that's really advised.
pub spec fn has_costs_of_its_action(advice: Advice, costs: Costs, response: [F64]) -> Bool {
  scatter = costs.of_error(advice.process.uncertainty)
  error_left = advice.action.error_left(advice.forecast_error)
  drifting = costs.of_error(advice.process.drift)
  advice.wait == shares_below_one(response)
    and identical(
      advice.cost_if_left,
      after_wait(costs.of_error(advice.forecast_error) + scatter, advice.wait, drifting),
    )
    and identical(
      advice.cost_if_followed,
      after_wait(costs.of_error(error_left) + scatter, advice.wait, drifting),
    )
    and advice.cost_if_left.is_finite()
}

// The action is the forecast's own. This calls the code that decides, so it's no check on that
// code, but it lets the rules in proved.stet compare two calls.
pub spec fn is_decided_by_its_forecast(
  advice: Advice,
  log: [Event],
  machine: Machine,
  costs: Costs,
  response: [F64],
  limit: F64?,
) -> Bool {
  if advice.process.levels.is_empty() { return false }

  forecast = Forecast(advice.process, machine, confirmed_steps(log), response)
  has_doubt = advice.in_doubt is not none
  has_moved = has_unmeasured(corrections_in(log), advice.untouched.size)
  forecast.decide(advice.band, costs, limit, has_doubt, has_moved) returns decision
    and identical(decision.action, advice.action)
}

// A cost for the next measurement, with that of drifting for a wait added.
spec fn after_wait(cost: F64, wait: Size, cost_of_drift: F64) -> F64 {
  if wait == 0 { cost } else { cost + F64(wait) * cost_of_drift }
}

// An error that's outside the band beyond any doubt from rounding.
pub spec fn is_clearly_outside(error: F64, band: F64) -> Bool { error.abs() > 1.000_000_002 * band }

// Whether floats are fine enough to find the nearest step: it's one of the first billion.
pub spec fn is_in_reach(error: F64, step: F64) -> Bool {
  1e-30 <= step.abs() <= 1e30 and error.abs() <= 1e9 * step.abs()
}

// No machine can be sure to get nearer than half a step. The rest is room for rounding.
pub spec fn is_within_half_step(error: F64, step: F64) -> Bool {
  error.abs() <= 0.500_001 * step.abs()
}
