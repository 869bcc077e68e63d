// Rules that compare two calls of the package, or that follow from its claims. This file is only
// here for its proofs.

import ./core/advice_spec { is_in_reach }
import ./core/band as bands
import ./core/history { Made }
import ./core/history_spec {
  confirmed_steps, corrections_explain_reconstruction, corrections_in, distance_moved,
  has_unmeasured, measurements_in, no_wait_shows_all, steps_before, unconfirmed_are_ignored,
  without_corrections, without_unconfirmed,
}
import ./core/lasting_jumps { LastingJumps, stretch_start }
import ./core/limit { has_no_room_for_more, is_within_limit }
import ./core/lone_jumps { ends_with_clear_lone_jump }
import ./core/response {
  counts_mark_showing, measurements_before_half_shows, share_shown, shares_below_half,
  shares_below_one,
}
import ./core/review_spec {
  cost_of, first_showing, has_one_move_for_each_place, is_judged, next_place,
  no_closer_is_no_cheaper, none_is_closer, without_move,
}
import ./core/strays { Strays, is_listed, listed_values_are_ignored, unlisted }
import ./core/ties { margin_keeps_order }
import ./deadband {
  Advice, Costs, Event, Machine, Move, advise, band, reconstruct, review, separate,
}

pub fn higher_cost_never_narrows_band(
  drift: F64,
  machine: Machine,
  costs: Costs,
  higher: F64,
  horizon: Int,
  response: [F64],
) -> Bool {
  require costs.adjustment <= higher

  claim if succeeds { result }

  cheap = band(drift, machine, costs, horizon, response)
  dear = band(drift, machine, Costs { ..costs, adjustment: higher }, horizon, response)
  proof bands.never_narrows(
    drift,
    machine.step,
    costs,
    higher,
    horizon - measurements_before_half_shows(response),
  )
  cheap <= dear
}

// Nor does it ever turn a hold into an adjustment.
pub fn higher_cost_never_narrows_advice(
  log: [Event],
  machine: Machine,
  costs: Costs,
  higher: F64,
  horizon: Int?,
  response: [F64],
  limit: F64?,
) -> Bool {
  require costs.adjustment <= higher

  claim if succeeds { result }

  cheap = advise(log, machine, costs, horizon, response, limit)
  dear = advise(log, machine, Costs { ..costs, adjustment: higher }, horizon, response, limit)
  proof bands.never_narrows(
    cheap.process.drift,
    machine.step,
    costs,
    higher,
    if horizon is some(given) {
      given - measurements_before_half_shows(response)
    } else {
      cheap.untouched.size - cheap.strays.size
    },
  )
  proof margin_keeps_order(cheap.band, dear.band)
  cheap.band <= dear.band and (cheap.action is :adjust(_) or dear.action is :hold)
}

// And the forecast error is then the one that the advice promised.
pub fn confirmed_advice_is_not_repeated(
  log: [Event],
  machine: Machine,
  costs: Costs,
  horizon: Int?,
  response: [F64],
  limit: F64?,
) -> Bool {
  claim if succeeds { result }

  first = advise(log, machine, costs, horizon, response, limit)
  :adjust(correction) = first.action else return true
  longer = log + [:confirmed(correction.steps)]
  next = advise(longer, machine, costs, horizon, response, limit)

  // Without these steps the search is long, and a harmless edit elsewhere can lose the proof.
  prove identical(next.untouched, first.untouched)
    and confirmed_steps(longer) == confirmed_steps(log) + correction.steps
  prove identical(next.band, first.band) and identical(next.process, first.process)
  prove next.forecast_error == correction.error_after
  prove if limit is none { next.action is :hold }

  next.action is :hold and next.forecast_error == correction.error_after
}

// The machine is never moved on the word of one wild measurement. This follows from the claim on
// doubt, but would still have to hold if the rule for doubt were changed.
pub proof fn clear_lone_jump_brings_a_hold(
  log: [Event],
  machine: Machine,
  costs: Costs,
  horizon: Int?,
  response: [F64],
  limit: F64?,
) {
  claim if advise(log, machine, costs, horizon, response, limit) returns advice
      and ends_with_clear_lone_jump(unlisted(advice.untouched, advice.strays), machine.step) {
    advice.action is :hold
  }
}

// A limit changes no forecast, band, stray, doubt or review.
pub proof fn limit_changes_only_the_action(
  log: [Event],
  machine: Machine,
  costs: Costs,
  horizon: Int?,
  response: [F64],
  limit: F64,
) {
  claim if advise(log, machine, costs, horizon, response, limit) returns limited
      and advise(log, machine, costs, horizon, response) returns free {
    identical(free, Advice {
      ..limited,
      action: free.action,
      cost_if_followed: free.cost_if_followed,
      is_cut_short: false,
      is_awaiting_measurement: false,
    })
  }
}

// A hold stays a hold. Unless it waits for a measurement, a correction within the limit stays as it
// is, and a larger one is cut short to as many steps as fit, in the same direction.
pub proof fn limit_cuts_only_what_is_over_it(
  log: [Event],
  machine: Machine,
  costs: Costs,
  horizon: Int?,
  response: [F64],
  limit: F64,
) {
  claim if advise(log, machine, costs, horizon, response, limit) returns limited
      and advise(log, machine, costs, horizon, response) returns free {
    match free.action {
      :hold => identical(limited, free)
      :adjust(_) if limited.is_awaiting_measurement => not limited.is_cut_short
      :adjust(wanted) if is_within_limit(wanted.amount, limit) => identical(limited, free)
      :adjust(wanted) => {
        steps = if limited.action is :adjust(cut) { cut.steps } else { 0 }
        limited.is_cut_short
          and (steps == 0 or (steps < 0) == (wanted.steps < 0))
          and if is_in_reach(limit, machine.step) {
            has_no_room_for_more(steps.abs(), machine.step, limit)
          }
      }
    }
  }
}

// What's on its way is never corrected again: with the same reconstruction, confirmed steps and
// default horizon, a slow machine gets the same action as a prompt one. Only its payback is later.
// With a limit, both or neither must have had a correction since the last measurement.
pub proof fn slow_machine_gets_same_action(
  slow_log: [Event],
  prompt_log: [Event],
  machine: Machine,
  costs: Costs,
  response: [F64],
  limit: F64?,
) {
  require confirmed_steps(slow_log) == confirmed_steps(prompt_log)

  claim if advise(slow_log, machine, costs, none, response, limit) returns slow
      and advise(prompt_log, machine, costs, limit: limit) returns prompt
      and identical(slow.untouched, prompt.untouched)
      and (limit is none
        or has_unmeasured(corrections_in(slow_log), slow.untouched.size)
          == has_unmeasured(corrections_in(prompt_log), slow.untouched.size)) {
    slow.is_awaiting_repeat == prompt.is_awaiting_repeat
      and slow.is_awaiting_measurement == prompt.is_awaiting_measurement
      and match prompt.action {
        :hold => slow.action is :hold
        :adjust(at_once) => slow.action is :adjust(later) and later.steps == at_once.steps
      }
  }
}

pub proof fn horizon_loses_shares_below_half(
  drift: F64,
  machine: Machine,
  costs: Costs,
  horizon: Int,
  response: [F64],
) {
  claim if band(drift, machine, costs, horizon, response) returns slow
      and horizon > measurements_before_half_shows(response) {
    identical(band(drift, machine, costs, horizon - measurements_before_half_shows(response)), slow)
  }
}

// The words say that a correction would come too late only if the band is infinite. It never is if
// half of one that's made now would show in some measurement within the horizon.
pub proof fn half_in_time_is_not_too_late(
  log: [Event],
  machine: Machine,
  costs: Costs,
  horizon: Int?,
  response: [F64],
  limit: F64?,
  at: Int,
) {
  require if horizon is some(given) { at < given and share_shown(0, at, response) >= 0.5 }

  claim if advise(log, machine, costs, horizon, response, limit) returns advice {
    advice.band.is_finite()
  }

  if advise(log, machine, costs, horizon, response, limit) returns _ {
    counts_mark_showing(0, at, response)
  }
}

// No correction is advised that couldn't half show within the horizon, and no second look either.
pub proof fn too_late_is_a_plain_hold(
  log: [Event],
  machine: Machine,
  costs: Costs,
  horizon: Int,
  response: [F64],
  limit: F64?,
) {
  require horizon <= shares_below_half(response)

  claim if advise(log, machine, costs, horizon, response, limit) returns advice {
    advice.action is :hold
      and not advice.is_awaiting_repeat
      and not advice.is_cut_short
      and not advice.is_awaiting_measurement
  }
}

// With no wait, the reconstruction is each measurement less the corrections confirmed before it.
pub proof fn no_wait_takes_out_whole_corrections(
  log: [Event],
  step: F64,
  response: [F64],
  at: Int,
) {
  require shares_below_one(response) == 0

  claim if reconstruct(log, step, response) returns untouched and 0 <= at < untouched.size {
    identical(
      untouched[at],
      measurements_in(log)[at] - distance_moved(steps_before(at, corrections_in(log)), step),
    )
  }

  no_wait_shows_all(at, corrections_in(log), step, response)
}

// If two logs differ only in their unconfirmed corrections, and one gets advice, the other gets the
// same advice in every part.
pub proof fn unconfirmed_corrections_change_no_advice(
  log: [Event],
  other: [Event],
  machine: Machine,
  costs: Costs,
  horizon: Int?,
  response: [F64],
  limit: F64?,
) {
  require identical(without_unconfirmed(log), without_unconfirmed(other))

  claim if advise(log, machine, costs, horizon, response, limit) returns advice {
    identical(advise(other, machine, costs, horizon, response, limit), advice)
  }

  unconfirmed_are_ignored(log, machine.step, response)
  unconfirmed_are_ignored(other, machine.step, response)
}

pub proof fn unconfirmed_corrections_change_no_review(
  log: [Event],
  other: [Event],
  machine: Machine,
  costs: Costs,
  response: [F64],
) {
  require identical(without_unconfirmed(log), without_unconfirmed(other))

  claim if review(log, machine, costs, response) returns found {
    identical(review(other, machine, costs, response), found)
  }

  unconfirmed_are_ignored(log, machine.step, response)
  unconfirmed_are_ignored(other, machine.step, response)
}

// Corrections paid off only if the log's measurements cost less than they would have untouched.
pub proof fn paying_off_means_costing_less(
  log: [Event],
  machine: Machine,
  costs: Costs,
  response: [F64],
) {
  claim if review(log, machine, costs, response) returns found
      and found.overall.verdict() == :paid_off {
    actual = unlisted(measurements_in(log), found.strays)
    untouched = unlisted(without_corrections(log, machine.step, response), found.strays)
    cost_of(actual, machine.target, costs) + found.overall.spent
      < cost_of(untouched, machine.target, costs)
  }
}

// Whatever the costs, and however they round, corrections that brought no measurement closer to the
// target didn't pay off.
pub proof fn harm_is_never_called_help(
  log: [Event],
  machine: Machine,
  costs: Costs,
  response: [F64],
) {
  claim if review(log, machine, costs, response) returns found {
    actual = unlisted(measurements_in(log), found.strays)
    untouched = unlisted(without_corrections(log, machine.step, response), found.strays)
    if none_is_closer(actual, untouched, machine.target) { found.overall.verdict() != :paid_off }
  }

  if review(log, machine, costs, response) returns found {
    no_closer_is_no_cheaper(
      unlisted(measurements_in(log), found.strays),
      unlisted(without_corrections(log, machine.step, response), found.strays),
      machine.target,
      costs,
    )
  }
}

// A review judges a move from `first_showing` on. Those are just the measurements in which some of
// it had shown, so it's never credited or blamed for any other.
pub proof fn moves_are_judged_once_they_show(
  log: [Event],
  machine: Machine,
  costs: Costs,
  response: [F64],
  at: Int,
) {
  spec count = measurements_in(log).size

  claim if review(log, machine, costs, response) returns found and at < count {
    every move in found.moves {
      (at >= first_showing(move.after, count, response))
        == (share_shown(move.after, at, response) > 0.0)
    }
  }

  if review(log, machine, costs, response) returns found and at < count {
    prove every move in found.moves {
      (at >= first_showing(move.after, count, response))
        == (share_shown(move.after, at, response) > 0.0)
    } by {
      counts_mark_showing(move.after, at, response)
    }
  }
}

// A move that shows in no measurement gets no verdict.
pub proof fn unseen_move_has_nothing_to_judge(
  log: [Event],
  machine: Machine,
  costs: Costs,
  response: [F64],
  index: Int,
) {
  spec last = measurements_in(log).size - 1

  claim if review(log, machine, costs, response) returns found
      and found.moves.get(index) is some(move) {
    if share_shown(move.after, last, response) == 0.0 {
      move.comparison.verdict() == :nothing_to_judge
    }
  }

  moves_are_judged_once_they_show(log, machine, costs, response, last)
}

// Two lists have the same drift and noise if they have lasting jumps in the same places, and differ
// only in how large those are. Advice claims to get both from `separate`, without the strays.
pub proof fn size_of_jumps_changes_no_drift_or_noise(a: [F64], b: [F64], step: F64?) {
  claim if separate(a, step) returns ours
      and separate(b, step) returns theirs
      and LastingJumps.find(a, step else 0.0) returns jumps
      and LastingJumps.find(b, step else 0.0) returns others
      and jumps.marks == others.marks
      and differ_only_in_jumps(jumps.marks, a, b) {
    identical(ours.drift, theirs.drift) and identical(ours.noise, theirs.noise)
  }
}

// Whether each measurement is as far from the first of its stretch in one list as in the other.
spec fn differ_only_in_jumps(marks: [Bool], a: [F64], b: [F64]) -> Bool {
  a.size == b.size and every at in 0..a.size {
    start = stretch_start(at, marks)
    identical(a[at] - a[start], b[at] - b[start])
  }
}

// Two logs get the same review, down to each move's verdict, if they have the same corrections and
// the same strays, and differ only in how far out those lie.
pub proof fn size_of_strays_changes_no_review(
  log: [Event],
  other: [Event],
  machine: Machine,
  costs: Costs,
  response: [F64],
) {
  claim if review(log, machine, costs, response) returns a
      and review(other, machine, costs, response) returns b {
    if a.strays == b.strays and differ_only_at(a.strays, log, other) { identical(a, b) }
  }

  if review(log, machine, costs, response) returns a
      and review(other, machine, costs, response) returns b
      and a.strays == b.strays
      and differ_only_at(a.strays, log, other) {
    same_values_are_kept(log, other, machine.step, response, a.strays)
    same_places(a.moves, b.moves, corrections_in(log))
    prove every at in 0..a.moves.size { identical(a.moves[at], b.moves[at]) } by {
      same_judgment(a.moves[at], b.moves[at], log, other, a.strays, machine, costs, response)
    }
  }
}

// They also get the same advice, in everything but the reconstruction, which keeps the strays.
pub proof fn size_of_strays_changes_no_advice(
  log: [Event],
  other: [Event],
  machine: Machine,
  costs: Costs,
  horizon: Int?,
  response: [F64],
  limit: F64?,
) {
  claim if advise(log, machine, costs, horizon, response, limit) returns a
      and advise(other, machine, costs, horizon, response, limit) returns b {
    if a.strays == b.strays and differ_only_at(a.strays, log, other) {
      identical(Advice { ..a, untouched: b.untouched }, b)
    }
  }

  if advise(log, machine, costs, horizon, response, limit) returns a
      and advise(other, machine, costs, horizon, response, limit) returns b
      and a.strays == b.strays
      and differ_only_at(a.strays, log, other) {
    same_values_are_kept(log, other, machine.step, response, a.strays)
    size_of_strays_changes_no_review(log, other, machine, costs, response)
    marks = Strays.find(a.untouched, machine.step).marks
    prove every at in 0..marks.size {
      marks[at] == Strays.find(b.untouched, machine.step).marks[at]
    }

    prove marks == Strays.find(b.untouched, machine.step).marks
  }
}

// Whether two logs have the same corrections, and the same measurements except where listed.
spec fn differ_only_at(listed: [Size], log: [Event], other: [Event]) -> Bool {
  a = measurements_in(log)
  b = measurements_in(other)
  corrections_in(log) == corrections_in(other)
    and a.size == b.size
    and every at in 0..a.size { is_listed(at, listed) or identical(a[at], b[at]) }
}

proof fn same_values_are_kept(
  log: [Event],
  other: [Event],
  step: F64,
  response: [F64],
  listed: [Size],
) {
  require differ_only_at(listed, log, other), log.size <= 1 << 48, other.size <= 1 << 48

  spec a = without_corrections(log, step, response)
  spec b = without_corrections(other, step, response)

  claim confirmed_steps(log) == confirmed_steps(other)
  claim identical(unlisted(measurements_in(log), listed), unlisted(measurements_in(other), listed))
  claim identical(unlisted(a, listed), unlisted(b, listed))

  corrections_explain_reconstruction(log, step, response)
  corrections_explain_reconstruction(other, step, response)
  listed_values_are_ignored(0, measurements_in(log), measurements_in(other), listed)
  listed_values_are_ignored(0, a, b, listed)
}

proof fn same_places(a: [Move], b: [Move], corrections: [Made]) {
  require has_one_move_for_each_place(a, corrections), has_one_move_for_each_place(b, corrections)

  claim a.size == b.size and every at in 0..a.size { a[at].after == b[at].after }

  same_members_sorted(a.map(move => move.after), b.map(move => move.after), (x, y) => x < y)
}

proof fn same_judgment(
  a: Move,
  b: Move,
  log: [Event],
  other: [Event],
  listed: [Size],
  machine: Machine,
  costs: Costs,
  response: [F64],
) {
  require a.after == b.after, differ_only_at(listed, log, other)
  require is_judged(a, measurements_in(log), corrections_in(log), listed, machine, costs, response)
  require is_judged(
    b,
    measurements_in(other),
    corrections_in(other),
    listed,
    machine,
    costs,
    response,
  )

  claim identical(a, b)

  count = measurements_in(log).size
  start = first_showing(a.after, count, response)
  end = first_showing(next_place(a.after, corrections_in(log)) else count, count, response)
  ours = measurements_in(log)[start..end]
  theirs = measurements_in(other)[start..end]
  listed_values_are_ignored(start, ours, theirs, listed)
  listed_values_are_ignored(
    start,
    without_move(a.after, a.steps, start, ours, machine.step, response),
    without_move(b.after, b.steps, start, theirs, machine.step, response),
    listed,
  )
}
