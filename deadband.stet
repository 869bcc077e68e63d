// Tells a drifting, noisy process when a correction is worth its cost and how large to make it, and
// shows when past corrections made things worse.

pub module

must only panic explicitly

import ./core/band as bands
import ./core/drift as drifts
import ./core/history { History }
import ./core/problem
import ./core/review as reviews
import ./core/setup

pub type Event = history.Event
pub type Machine = setup.Machine
pub type Costs = setup.Costs
pub type Problem = problem.Problem
pub type Process = drifts.Process
pub type Review = reviews.Review
pub type Move = reviews.Move
pub type Comparison = reviews.Comparison
pub type Verdict = reviews.Verdict

// Returns what each measurement would have been if no correction had been made. `step` is how far
// one step of the machine moves the measurement.
pub fn reconstruct(log: [Event], step: F64) -> List<F64> fails Problem {
  claim if succeeds { identical(result, history.without_corrections(log, step)) }

  History.of(log, step).untouched
}

// Separates lasting drift from passing noise, in measurements of a process that wasn't corrected,
// such as those that `reconstruct` returns.
pub fn separate(untouched: [F64]) -> Process fails Problem { Process.fit(untouched) }

// Compares the corrections in a log with doing nothing, both as a whole and one at a time.
pub fn review(log: [Event], machine: Machine, costs: Costs) -> Review fails Problem {
  machine.check()
  costs.check()
  reviews.review(History.of(log, machine.step), machine, costs)
}

// Returns how far the forecast may be from the target, on either side, before a correction is worth
// its cost. `drift` is as in a Process, and a correction has `horizon` measurements to pay back.
pub fn band(drift: F64, machine: Machine, costs: Costs, horizon: Int) -> F64 fails Problem {
  machine.check()
  costs.check()
  if not drift.is_finite() or drift < 0.0 { fail :bad_drift }
  if horizon < 1 { fail :bad_horizon }
  bands.half_width(drift, machine.step, costs, horizon)
}
