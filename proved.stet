// Rules that compare two calls of the package. This file is only here for its proofs.

import ./core/band as bands
import ./deadband { Costs, Event, Machine, advise, band }

pub fn higher_cost_never_narrows_band(
  drift: F64,
  machine: Machine,
  costs: Costs,
  higher: F64,
  horizon: Int,
) -> Bool {
  require costs.adjustment <= higher

  claim if succeeds { result }

  cheap = band(drift, machine, costs, horizon)
  dear = band(drift, machine, Costs { ..costs, adjustment: higher }, horizon)
  proof bands.never_narrows(drift, machine.step, costs, higher, horizon)
  cheap <= dear
}

// Nor does it ever turn a hold into an adjustment.
pub fn higher_cost_never_narrows_advice(
  log: [Event],
  machine: Machine,
  costs: Costs,
  higher: F64,
  horizon: Int?,
) -> Bool {
  require costs.adjustment <= higher

  claim if succeeds { result }

  cheap = advise(log, machine, costs, horizon)
  dear = advise(log, machine, Costs { ..costs, adjustment: higher }, horizon)
  proof bands.never_narrows(
    cheap.process.drift,
    machine.step,
    costs,
    higher,
    horizon else cheap.untouched.size - cheap.strays.size,
  )
  cheap.band <= dear.band and (cheap.action is :adjust(_) or dear.action is :hold)
}

// And the forecast error is then the one that the advice promised.
pub fn confirmed_advice_is_not_repeated(
  log: [Event],
  machine: Machine,
  costs: Costs,
  horizon: Int?,
) -> Bool {
  claim if succeeds { result }

  :adjust(correction) = advise(log, machine, costs, horizon).action else return true
  next = advise(log + [:confirmed(correction.steps)], machine, costs, horizon)
  next.action is :hold and next.forecast_error == correction.error_after
}
