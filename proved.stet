// Rules that compare two calls of the package. This file is only here for its proofs.

import ./core/band as bands
import ./core/history {
  History, measurements_in, unconfirmed_are_ignored, without_corrections, without_unconfirmed,
}
import ./core/review_spec { cost_of, no_closer_is_no_cheaper, none_is_closer }
import ./core/strays { listed_values_are_ignored, unlisted }
import ./deadband { Costs, Event, Machine, advise, band, review }

pub fn higher_cost_never_narrows_band(
  drift: F64,
  machine: Machine,
  costs: Costs,
  higher: F64,
  horizon: Int,
) -> Bool {
  require costs.adjustment <= higher

  claim if succeeds { result }

  cheap = band(drift, machine, costs, horizon)
  dear = band(drift, machine, Costs { ..costs, adjustment: higher }, horizon)
  proof bands.never_narrows(drift, machine.step, costs, higher, horizon)
  cheap <= dear
}

// Nor does it ever turn a hold into an adjustment.
pub fn higher_cost_never_narrows_advice(
  log: [Event],
  machine: Machine,
  costs: Costs,
  higher: F64,
  horizon: Int?,
) -> Bool {
  require costs.adjustment <= higher

  claim if succeeds { result }

  cheap = advise(log, machine, costs, horizon)
  dear = advise(log, machine, Costs { ..costs, adjustment: higher }, horizon)
  proof bands.never_narrows(
    cheap.process.drift,
    machine.step,
    costs,
    higher,
    horizon else cheap.untouched.size - cheap.strays.size,
  )
  cheap.band <= dear.band and (cheap.action is :adjust(_) or dear.action is :hold)
}

// And the forecast error is then the one that the advice promised.
pub fn confirmed_advice_is_not_repeated(
  log: [Event],
  machine: Machine,
  costs: Costs,
  horizon: Int?,
) -> Bool {
  claim if succeeds { result }

  :adjust(correction) = advise(log, machine, costs, horizon).action else return true
  next = advise(log + [:confirmed(correction.steps)], machine, costs, horizon)
  next.action is :hold and next.forecast_error == correction.error_after
}

// If two logs differ only in their unconfirmed corrections, and one gets advice, the other gets the
// same advice in every part.
pub proof fn unconfirmed_corrections_change_no_advice(
  log: [Event],
  other: [Event],
  machine: Machine,
  costs: Costs,
  horizon: Int?,
) {
  require identical(without_unconfirmed(log), without_unconfirmed(other))

  claim if advise(log, machine, costs, horizon) returns advice {
    identical(advise(other, machine, costs, horizon), advice)
  }

  unconfirmed_are_ignored(log, machine.step)
  unconfirmed_are_ignored(other, machine.step)
}

pub proof fn unconfirmed_corrections_change_no_review(
  log: [Event],
  other: [Event],
  machine: Machine,
  costs: Costs,
) {
  require identical(without_unconfirmed(log), without_unconfirmed(other))

  claim if review(log, machine, costs) returns found {
    identical(review(other, machine, costs), found)
  }

  unconfirmed_are_ignored(log, machine.step)
  unconfirmed_are_ignored(other, machine.step)
}

// Corrections paid off only if the log's measurements cost less than they would have untouched.
pub proof fn paying_off_means_costing_less(log: [Event], machine: Machine, costs: Costs) {
  claim if review(log, machine, costs) returns found and found.overall.verdict() == :paid_off {
    actual = unlisted(measurements_in(log), found.strays)
    untouched = unlisted(without_corrections(log, machine.step), found.strays)
    cost_of(actual, machine.target, costs) + found.overall.spent
      < cost_of(untouched, machine.target, costs)
  }
}

// Whatever the costs, and however they round, corrections that brought no measurement closer to the
// target didn't pay off.
pub proof fn harm_is_never_called_help(log: [Event], machine: Machine, costs: Costs) {
  claim if review(log, machine, costs) returns found {
    actual = unlisted(measurements_in(log), found.strays)
    untouched = unlisted(without_corrections(log, machine.step), found.strays)
    if none_is_closer(actual, untouched, machine.target) { found.overall.verdict() != :paid_off }
  }

  if review(log, machine, costs) returns found {
    no_closer_is_no_cheaper(
      unlisted(measurements_in(log), found.strays),
      unlisted(without_corrections(log, machine.step), found.strays),
      machine.target,
      costs,
    )
  }
}

// Two logs get the same advice and the same overall comparison if they have the same corrections
// and the same strays, and differ only in how far out those lie.
pub fn size_of_strays_changes_nothing(
  log: [Event],
  other: [Event],
  machine: Machine,
  costs: Costs,
  horizon: Int?,
) -> ProofOnly<Bool> {
  claim if succeeds { result }

  a = advise(log, machine, costs, horizon)
  b = advise(other, machine, costs, horizon)
  past_a = History.of(log, machine.step)
  past_b = History.of(other, machine.step)
  spec are_alike = a.strays == b.strays
    and past_a.corrections == past_b.corrections
    and past_a.setting == past_b.setting
    and agree_except(past_a.measurements, past_b.measurements, a.strays)
    and agree_except(a.untouched, b.untouched, a.strays)

  prove if are_alike {
    identical(unlisted(a.untouched, a.strays), unlisted(b.untouched, a.strays))
  } by {
    listed_values_are_ignored(0, a.untouched, b.untouched, a.strays)
  }

  prove if are_alike {
    identical(unlisted(past_a.measurements, a.strays), unlisted(past_b.measurements, a.strays))
  } by {
    listed_values_are_ignored(0, past_a.measurements, past_b.measurements, a.strays)
  }

  prove if are_alike {
    past_a.corrections.count(made => made.after < past_a.measurements.size)
      == past_b.corrections.count(made => made.after < past_b.measurements.size)
  }

  prove if are_alike { identical(a.review.overall, b.review.overall) }
  proof_only(
    if are_alike {
      identical(a.action, b.action)
        and a.is_awaiting_repeat == b.is_awaiting_repeat
        and identical(a.forecast_error, b.forecast_error)
        and identical(a.band, b.band)
        and identical(a.review.overall, b.review.overall)
    }
  )
}

spec fn agree_except(a: [F64], b: [F64], positions: [Size]) -> Bool {
  a.size == b.size and every at in 0..a.size { positions.has(at) or identical(a[at], b[at]) }
}
