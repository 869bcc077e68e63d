// Runs simulated machines by the package's advice, from their first measurements on, and compares
// the total cost with what other operators would have paid on the same days.

import deadband { Costs, Event, Machine, advise, band }
import ./helpers { wandering }
import ./machines { oven_costs }

const machine = Machine { target: 0.0, step: 0.25 }
const run_length = 300
const runs = 20

// Every process here has noise of 1. The last operator is told its true drift, which nobody knows.
type Operator = advised | idle | eager | informed(F64)

fn steps_to_cancel(error: F64) -> Int {
  (-error / machine.step).round().to_int() else panic("the error is small")
}

fn cost_of_run(operator: Operator, untouched: [F64], costs: Costs) -> F64 {
  var log = List<Event>(), setting = 0, forecast = 0.0, total = 0.0
  for at, natural in untouched {
    value = natural + F64(setting) * machine.step
    log.push(:measured(value))
    total += value * value
    steps = match operator {
      :idle => 0
      :eager => steps_to_cancel(value)
      :advised => if at >= 2 and advise(log, machine, costs).action is :adjust(correction) {
        correction.steps
      } else {
        0
      }
      :informed(drift) => {
        gain = drift * ((drift * drift + 4.0).sqrt() - drift) / 2.0
        forecast += gain * (natural - forecast)
        error = forecast + F64(setting) * machine.step
        if error.abs() > band(drift, machine, costs, run_length) {
          steps_to_cancel(error)
        } else {
          0
        }
      }
    }

    if steps != 0 {
      log.push(:confirmed(steps))
      setting += steps
      total += costs.adjustment
    }
  }

  total
}

// The average cost of a measurement. `wear` is a steady trend, on top of the random drift.
fn average_cost(operator: Operator, adjustment: F64, drift: F64, wear: F64 = 0.0) -> F64 {
  var total = 0.0
  for seed in 0..runs {
    var untouched = wandering(seed, run_length, drift, 1.0)
    for at in 0..run_length { untouched[at] += wear * F64(at) }
    total += cost_of_run(operator, untouched, Costs { adjustment, off_target: 1.0 })
  }

  total / F64(runs * run_length)
}

test "following the advice costs within 10% of knowing the true drift, and beats tampering" {
  set_time_limit(120s)
  adjustment = each(0.0, 5.0, 100.0)
  drift = each(0.0, 0.2, 1.0)
  advised = average_cost(:advised, adjustment, drift)
  expect advised < 1.1 * average_cost(:informed(drift), adjustment, drift)
  expect advised < average_cost(:eager, adjustment, drift)
  if drift > 0.0 { expect advised < average_cost(:idle, adjustment, drift) }
}

test "the advice also keeps up with steady wear, which its model doesn't have" {
  set_time_limit(120s)
  adjustment = each(0.0, 100.0)
  advised = average_cost(:advised, adjustment, 0.0, wear: 0.05)
  expect advised < 0.7 * average_cost(:eager, adjustment, 0.0, wear: 0.05)
  expect advised < 0.1 * average_cost(:idle, adjustment, 0.0, wear: 0.05)
}

// The average cost of a measurement on a machine with one response, whose advice assumes another.
fn cost_when_slow(real: [F64], assumed: [F64]) -> F64 {
  var total = 0.0
  for seed in 0..runs {
    var log = List<Event>(), values = wandering(seed, 100, 0.5, 1.0)
    for at in 0..values.size {
      log.push(:measured(values[at]))
      total += values[at] * values[at]
      if at >= 2
          and advise(log, machine, oven_costs, response: assumed).action is :adjust(correction) {
        log.push(:confirmed(correction.steps))
        total += oven_costs.adjustment
        for age, edit value in values[at + 1..] {
          value += (real.get(age) else 1.0) * correction.amount
        }
      }
    }
  }

  total / F64(runs * 100)
}

test "a slow machine that's run on the advice costs little more than its drift during the wait" {
  set_time_limit(120s)
  response = each(List.filled(1, 0.0), List.filled(2, 0.0), List.filled(2, 0.0) + [0.25, 0.75])
  advised = cost_when_slow(response, response)
  expect advised < 1.1 * (cost_when_slow([], []) + F64(response.size) * 0.5 * 0.5)
  expect 2.0 * advised < cost_when_slow(response, [])
}
