// Tells a drifting, noisy process when a correction is worth its cost and how large to make it, and
// shows when past corrections made things worse.

pub module

must only panic explicitly

import ./core/advice { Decision, Forecast }
import ./core/advice_spec {
  accounts_for_log, corrects_in_whole_steps, has_costs_of_its_action, measures_between_corrections,
  is_decided_by_its_forecast, obeys_band, obeys_doubt, obeys_limit,
}
import ./core/band as bands
import ./core/doubt
import ./core/drift as drifts
import ./core/history { History }
import ./core/history_spec { confirmed_steps, distance_moved, is_readable, without_corrections }
import ./core/limit { check_limit }
import ./core/problem
import ./core/response {
  check_response, is_response, measurements_before_all_shows, measurements_before_half_shows,
  shares_below_half,
}
import ./core/review as reviews
import ./core/review_spec { is_review_of }
import ./core/setup
import ./core/showing
import ./core/strays { Strays, could_be_stray, unlisted }

pub type Event = history.Event
pub type Machine = setup.Machine
pub type Costs = setup.Costs
pub type Problem = problem.Problem
pub type Advice = advice.Advice
pub type Action = advice.Action
pub type Correction = advice.Correction
pub type Process = drifts.Process
pub type Review = reviews.Review
pub type Move = reviews.Move
pub type Comparison = reviews.Comparison
pub type Verdict = reviews.Verdict

// Says whether to correct the machine now, and by how much, given its log so far. Strays, such
// as mistyped measurements, are left out, and the advice lists them. While a measurement is in
// doubt, the advice is always to hold.
//
// A correction has `horizon` measurements in which to pay for itself. If the run ends soon, pass
// the number that are left. By default it's as many as the log has without its strays, since a
// short log is no evidence about a long future.
//
// `response` is as for `reconstruct`. A horizon that you pass loses a measurement for each share
// below a half.
//
// `limit` is the furthest that one correction may move the measurement, up or down. A larger one is
// cut short, to as many whole steps as fit. Once any correction is confirmed, the next waits for a
// measurement.
pub fn advise(
  log: [Event],
  machine: Machine,
  costs: Costs,
  horizon: Int? = none,
  response: [F64] = [],
  limit: F64? = none,
) -> Advice fails Problem {
  // core/advice_spec.stet says what these mean.
  claim if succeeds { accounts_for_log(result, log, machine.step, response) }
  claim if succeeds { obeys_band(result, machine) }
  claim if succeeds { corrects_in_whole_steps(result, machine.step) }
  claim if succeeds { obeys_doubt(result, machine.step) }
  claim if succeeds { obeys_limit(result, limit) }
  claim if succeeds { measures_between_corrections(result, log, limit) }
  claim if succeeds { has_costs_of_its_action(result, costs, response) }
  claim if succeeds {
    is_decided_by_its_forecast(result, log, machine, costs, response, limit)
  }

  claim if succeeds {
    identical(result.review, review(log, machine, costs, response))
  }

  // The forecast and the band rest on every measurement that isn't listed, and on no other.
  claim if succeeds {
    kept = unlisted(result.untouched, result.strays)
    fitted = separate(kept, machine.step)
    identical(Process { ..result.process, levels: fitted.levels }, fitted)
      and identical(result.band, match horizon {
        some(given) => band(fitted.drift, machine, costs, given, response)
        none => band(fitted.drift, machine, costs, kept.size)
      })
      and identical(
        result.forecast_error,
        fitted.levels[kept.size - 1]
          - machine.target
          + distance_moved(confirmed_steps(log), machine.step),
      )
  }

  machine.check()
  costs.check()
  check_limit(limit)
  past = History.of(log, machine.step, response)
  prove is_response(response)  // It's a long search if it's left to the end.
  strays = Strays.find(past.untouched, machine.step)
  believed = strays.leave_out(past.untouched)
  process = Process.fit(believed, machine.step)
  half_width = match horizon {
    some(given) => band(process.drift, machine, costs, given, response)
    none => band(process.drift, machine, costs, believed.size)
  }

  forecast = Forecast(process, machine, past.setting, response)
  past_review = reviews.review(past, strays, machine, costs, response)
  Decision { action, is_awaiting_repeat, is_cut_short, is_awaiting_measurement } = forecast.decide(
    half_width,
    costs,
    limit,
    has_doubt: past_review.in_doubt is not none,
    has_moved: past.ends_with_correction(),
  )

  forecast_error = forecast.error_at(past.setting)
  error_if_followed = match action {
    :hold => forecast_error
    :adjust(correction) => correction.error_after
  }

  Advice {
    action,
    is_awaiting_repeat,
    is_cut_short,
    is_awaiting_measurement,
    forecast_error,
    wait: measurements_before_all_shows(response),
    on_its_way: showing.on_its_way(past.corrections, past.untouched.size, machine.step, response),
    band: half_width,
    cost_if_left: forecast.expected_cost(forecast_error, costs),
    cost_if_followed: forecast.expected_cost(error_if_followed, costs),
    untouched: past.untouched,
    strays: strays.positions(),
    in_doubt: past_review.in_doubt,
    process: Process { ..process, levels: strays.line_up(process.levels) },
    review: past_review,
  }
}

// Returns what each measurement would have been if no correction had been made. `step` is how far
// one step of the machine moves the measurement.
//
// If corrections take time to show, `response` lists the share of one that shows in the first
// measurement after it, in the second, and so on. After the list ends, all of it shows.
pub fn reconstruct(log: [Event], step: F64, response: [F64] = []) -> List<F64> fails Problem {
  claim succeeds == is_readable(log, step, response)
  claim if succeeds { identical(result, without_corrections(log, step, response)) }

  History.of(log, step, response).untouched
}

// Separates lasting drift from passing noise, in measurements of a process that wasn't corrected.
// It believes them all. A lasting jump is neither drift nor noise, and the level starts afresh
// there. If they come from `reconstruct`, pass the same `step`, so that its rounding errors aren't
// taken for drift, and a change of five steps or less isn't taken for a lasting jump.
pub fn separate(untouched: [F64], step: F64? = none) -> Process fails Problem {
  if step is some(size) and (not size.is_finite() or size == 0.0) { fail :bad_step }
  Process.fit(untouched, step else 0.0)
}

// Compares the corrections in a log with doing nothing, both as a whole and one at a time. Strays
// are left out, and the review lists them. A measurement in doubt counts, and the review names it.
// `response` is as for `reconstruct`.
pub fn review(log: [Event], machine: Machine, costs: Costs, response: [F64] = []) -> Review
    fails Problem {
  claim if succeeds { is_response(response) }
  claim if succeeds { is_review_of(result, log, machine, costs, response) }
  claim if succeeds {
    untouched = without_corrections(log, machine.step, response)
    every at in result.strays { could_be_stray(at, untouched, machine.step) }
  }

  claim if succeeds {
    untouched = without_corrections(log, machine.step, response)
    match result.in_doubt {
      some(at) => doubt.could_be_in_doubt(at, untouched, result.strays, machine.step)
      none => not doubt.must_have_doubt(unlisted(untouched, result.strays), machine.step)
    }
  }

  machine.check()
  costs.check()
  past = History.of(log, machine.step, response)
  reviews.review(past, Strays.find(past.untouched, machine.step), machine, costs, response)
}

// Returns how far the forecast may be from the target, on either side, before a correction is worth
// its cost. `drift` is as in a Process, and a correction has `horizon` measurements to pay back.
// The horizon loses a measurement for each share of the `response` that's below a half, and if none
// of it is left, the band is infinite.
pub fn band(drift: F64, machine: Machine, costs: Costs, horizon: Int, response: [F64] = []) -> F64
    fails Problem {
  claim if succeeds { is_response(response) }
  claim if succeeds {
    if horizon > shares_below_half(response) {
      result.is_finite()
    } else {
      result == F64.infinity()
    }
  }

  machine.check()
  costs.check()
  if not drift.is_finite() or drift < 0.0 { fail :bad_drift }
  if horizon < 1 { fail :bad_horizon }
  check_response(response)

  left = horizon - measurements_before_half_shows(response)
  if left < 1 { F64.infinity() } else { bands.half_width(drift, machine.step, costs, left) }
}
