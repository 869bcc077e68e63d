// Turns a forecast and a band into advice.

import ./advice_spec { is_clearly_outside, is_in_reach, is_within_half_step }
import ./drift { Process }
import ./limit { steps_within }
import ./problem { Problem }
import ./report
import ./response { measurements_before_all_shows, measurements_before_half_shows }
import ./review { Review }
import ./setup { Costs, Machine }
import ./ties { negligible_steps, with_margin }

pub type Action = hold | adjust(Correction)

pub data Correction {
  // How many steps to move the machine, up or down. Log it as `:confirmed(steps)` once it's done.
  steps: Int,
  // How far those steps move the measurement.
  amount: F64,
  // The forecast error that's left afterward.
  error_after: F64,
  // How many measurements it's expected to take to earn back the cost of adjusting, with those that
  // show less than half of it.
  payback: F64,
}

pub data Advice {
  action: Action,
  // Whether the action is to hold only because a measurement is in doubt.
  is_awaiting_repeat: Bool,
  // Whether the limit cut the correction short. If it's less than one step, the action is to hold.
  is_cut_short: Bool = false,
  // Whether the action is to hold only because there's a limit, and a correction has been confirmed
  // since the last measurement.
  is_awaiting_measurement: Bool = false,
  // How far above the target the process is forecast to be, if nothing more is done, once every
  // confirmed correction has shown in full.
  forecast_error: F64,
  // How many measurements after a correction don't show all of it.
  wait: Size = 0,
  // The signed total of the confirmed corrections, less what showed in the last measurement.
  on_its_way: F64 = 0.0,
  // The machine is left alone while the forecast error is from -band to +band. It's infinite if
  // a correction would come too late for the horizon.
  band: F64,
  // What being off target is expected to cost at the first measurement after the wait, if nothing
  // is done and if the advice is followed. Neither includes the cost of adjusting.
  cost_if_left: F64,
  cost_if_followed: F64,
  // What each measurement would have been without any corrections.
  untouched: List<F64>,
  // The positions in `untouched`, from 0, of the measurements that were left out as strays.
  strays: List<Size>,
  // The position in `untouched` of a measurement that may be a misreading, but still counts.
  in_doubt: Size?,
  // The drift and noise, without the strays. Its levels line up with `untouched`, strays included.
  process: Process,
  // How past corrections compare with doing nothing.
  review: Review,
}

pub Advice is Shown {
  fn text(self) -> Text { report.describe_advice(self) }
}

// A setting is a count of steps from where the machine was when its log began.
pub type Forecast {
  untouched_error: F64,
  uncertainty: F64,
  drift: F64,
  step: F64,
  setting: Int,
  wait: Size,
  before_half_shows: Size,
}

pub fn Forecast.new(process: Process, machine: Machine, setting: Int, response: [F64]) -> Forecast {
  proved require process.levels.size >= 1

  Forecast {
    untouched_error: process.levels[process.levels.size - 1] - machine.target,
    uncertainty: process.uncertainty,
    drift: process.drift,
    step: machine.step,
    setting,
    wait: measurements_before_all_shows(response),
    before_half_shows: measurements_before_half_shows(response),
  }
}

pub fn Forecast.error_at(self, setting: Int) -> F64 { @untouched_error + F64(setting) * @step }

// An action, and what kept it from being a full correction. Advice has the same fields.
pub data Decision {
  action: Action,
  is_awaiting_repeat: Bool = false,
  is_cut_short: Bool = false,
  is_awaiting_measurement: Bool = false,
}

// Every reason to hold is here, and the first that applies is the one that's given. `has_moved` is
// whether a correction has been confirmed since the last measurement.
pub fn Forecast.decide(
  self,
  band: F64,
  costs: Costs,
  limit: F64?,
  has_doubt: Bool,
  has_moved: Bool,
) -> Decision fails Problem {
  proved require @step.is_finite(), if limit is some(size) { 0.0 < size < F64.infinity() }

  // A correction leaves the error of its new setting, which is closer to the target.
  claim if succeeds and result.action is :adjust(correction) {
    correction.steps != 0
      and @setting.checked_add(correction.steps) is some(after)
      and identical(correction.error_after, @error_at(after))
      and correction.error_after.abs() < @error_at(@setting).abs()
  }

  // With no limit, a correction ends at the best setting, and none is ever made from there.
  claim if succeeds and result.action is :adjust(correction) {
    @best_setting() is some(best)
      and best != @setting
      and (limit is not none or best == @setting + correction.steps)
  }

  // Unless doubt or the limit is in the way, an error outside the band ends within half a step.
  claim if succeeds
      and is_clearly_outside(@error_at(@setting), band)
      and is_in_reach(@untouched_error, @step)
      and not (result.is_awaiting_repeat or result.is_cut_short or result.is_awaiting_measurement) {
    is_within_half_step(result.action.error_left(@error_at(@setting)), @step)
  }

  if not @is_outside(band) { return Decision { action: :hold } }
  if has_doubt { return Decision { action: :hold, is_awaiting_repeat: true } }

  wanted = @full_correction(costs) else return Decision { action: :hold }
  furthest = limit else return Decision { action: :adjust(wanted) }
  steps = steps_within(furthest, wanted.steps, @step)
  if steps == 0 { return Decision { action: :hold, is_cut_short: true } }

  // Two corrections with no measurement between them are one move, which could be over the limit.
  if has_moved {
    return Decision { action: :hold, is_awaiting_measurement: true }
  }

  if steps == wanted.steps { return Decision { action: :adjust(wanted) } }
  Decision { action: :adjust(@cut_correction(steps, costs)), is_cut_short: true }
}

fn Forecast.is_outside(self, band: F64) -> Bool {
  distance = @error_at(@setting).abs()
  distance > band and distance > with_margin(band)
}

// The correction to the best setting, or none if that gets no closer.
fn Forecast.full_correction(self, costs: Costs) -> Correction? fails Problem {
  claim if succeeds and is_in_reach(@untouched_error, @step) {
    match result {
      some(correction) => is_within_half_step(correction.error_after, @step)
      none => @error_at(@setting).is_nan() or is_within_half_step(@error_at(@setting), @step)
    }
  }

  best = @best_setting() else fail :overflow
  error_after = @error_at(best)
  prove if is_in_reach(@untouched_error, @step) { is_within_half_step(error_after, @step) }
  if not (error_after.abs() < @error_at(@setting).abs()) { return none }

  @correction(best.checked_sub(@setting) else fail :overflow, error_after, costs)
}

// The setting that's nearest the target, or of two that are equally near, the one further from 0.
// It doesn't depend on the present setting. If the error itself were rounded, a tie could send the
// machine back and forth between two settings.
fn Forecast.best_setting(self) -> Int? {
  ideal = -@untouched_error / @step
  (if ideal < 0.0 { ideal - negligible_steps } else { ideal + negligible_steps }).round().to_int()
}

fn Forecast.cut_correction(self, steps: Int, costs: Costs) -> Correction fails Problem {
  // An error can be so much larger than the limit that a float can't show the correction.
  error_after = @error_at(@setting.checked_add(steps) else fail :overflow)
  if not (error_after.abs() < @error_at(@setting).abs()) { fail :overflow }
  @correction(steps, error_after, costs)
}

fn Forecast.correction(self, steps: Int, error_after: F64, costs: Costs) -> Correction
    fails Problem {
  amount = F64(steps) * @step
  if not amount.is_finite() { fail :overflow }

  saving = costs.of_error(@error_at(@setting)) - costs.of_error(error_after)
  earning = if costs.adjustment == 0.0 { 0.0 } else { costs.adjustment / saving }
  Correction { steps, amount, error_after, payback: earning + F64(@before_half_shows) }
}

// What being off target is expected to cost at the first measurement after the wait, given its
// forecast error. The process goes on drifting during the wait.
pub fn Forecast.expected_cost(self, error: F64, costs: Costs) -> F64 fails Problem {
  var cost = costs.of_error(error) + costs.of_error(@uncertainty)
  if @wait > 0 { cost += F64(@wait) * costs.of_error(@drift) }
  if not cost.is_finite() { fail :overflow }
  cost
}

// The forecast error once the action has been taken.
pub spec fn Action.error_left(self, error: F64) -> F64 {
  if self is :adjust(correction) { correction.error_after } else { error }
}
