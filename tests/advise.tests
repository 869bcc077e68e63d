import deadband { Correction, Costs, Event, Machine, advise }
import ./helpers { Line, is_within, log_of, steady, steps_of, wandering }
import ./machines { press, press_costs }

test "a process that has drifted away is brought back, and the advice says what that saves" {
  advice = advise(log_of([10.0, 11.0, 12.0]), press, press_costs)
  expect advice.forecast_error == 2.0
  expect advice.action
    == :adjust(Correction { steps: -4, amount: -2.0, error_after: 0.0, payback: 0.5 })
  expect advice.cost_if_left == 5.0 and advice.cost_if_followed == 1.0
}

test "what's saved allows for the error that a whole number of steps leaves" {
  // Two steps down take the error from 2.5 to -0.5, and so its cost from 75 to 3.
  coarse = Machine { target: 10.0, step: 1.5 }
  quoted = Costs { adjustment: 18.0, off_target: 3.0, distance: 0.5 }
  log = steady(12.5)
  advice = advise(log, coarse, quoted)
  expect advice.action
    == :adjust(Correction { steps: -2, amount: -3.0, error_after: -0.5, payback: 0.25 })
  expect advice.cost_if_left == 75.0 and advice.cost_if_followed == 3.0

  free = advise(log, coarse, Costs { ..quoted, adjustment: 0.0 })
  expect free.action is :adjust(correction) and correction.payback == 0.0
}

test "one high measurement among noisy ones is no reason to adjust" {
  advice = advise(log_of([9.0, 11.0, 9.5, 10.5, 8.5, 10.0, 9.0, 12.0]), press, press_costs)
  expect advice.action == :hold and advice.cost_if_followed == advice.cost_if_left
}

test "the amount is rounded to the nearest step, whichever way a step moves the measurement" {
  (level, steps) = each((12.2, -4), (12.3, -5), (7.8, 4), (7.7, 5))
  log = steady(level)
  expect steps_of(advise(log, press, press_costs)) == steps
  expect steps_of(advise(log, Machine { ..press, step: -0.5 }, press_costs)) == -steps
}

test "an error on the edge of the band is left alone" {
  free = Costs { ..press_costs, adjustment: 0.0 }
  expect advise(steady(10.25), press, free).action == :hold
  expect steps_of(advise(steady(10.26), press, free)) == -1
}

// In floats, 10.05 is a little more than 0.05 above 10.
test "an error on the edge of the band is left alone in decimals too" {
  (step, adjustment) = each((0.1, 0.0), (0.01, 12.0))
  quoted = Costs { adjustment, off_target: 4.0, distance: 0.05 }
  advice = advise(steady(10.05), Machine { ..press, step }, quoted)
  expect advice.band.is_near(0.05, 1e-15) and advice.action == :hold
}

// A gauge reads in thousandths, and the right answer is worked out in whole numbers of them.
test "a steady offset is corrected just when that saves more than it costs, however it's rounded" (
  target: i16,
  offset: i8,
  gearing: u8,
  horizon: u8,
) {
  error = Int(offset).abs()
  step = each(Int(gearing) + 1, max(2 * error, 1))
  left = min(error % step, step - error % step)
  saving = (error * error - left * left) * (Int(horizon) + 1)
  price = each(0, max(saving - 1, 0), saving, saving + 1)

  advice = advise(
    log_of(List.filled(3, F64(Int(target) + Int(offset)) / 1000.0)),
    Machine { target: F64(target) / 1000.0, step: F64(step) / 1000.0 },
    Costs { adjustment: F64(price), off_target: 1.0, distance: 0.001 },
    Int(horizon) + 1,
  )
  expect (advice.action is :adjust(_)) == (saving > price)
}

test "advice stands until it's confirmed, and then it isn't repeated" {
  log = log_of([10.0, 11.0, 12.0])
  expect steps_of(advise(log + [:unconfirmed(-4)], press, press_costs)) == -4
  expect advise(log + [:confirmed(-4)], press, press_costs).action == :hold
}

test "a correction that was made the wrong way is undone" {
  log = log_of([10.0, 11.0, 12.0]) + [:confirmed(4)]
  expect steps_of(advise(log, press, press_costs)) == -8
}

test "a steady offset is corrected once the log or the horizon is long enough for that to pay" {
  dear = Costs { ..press_costs, adjustment: 20.5 }
  expect advise(log_of(List.filled(20, 11.0)), press, dear).action == :hold
  expect steps_of(advise(log_of(List.filled(21, 11.0)), press, dear)) == -2
  expect steps_of(advise(log_of(List.filled(3, 11.0)), press, dear, horizon: 21)) == -2
  expect advise(log_of(List.filled(99, 11.0)), press, dear, horizon: 20).action == :hold
}

test "advice that can't be given is refused" {
  log = log_of([10.0, 11.0, 12.0])
  expect advise(log[..each(0..3)], press, press_costs) fails :too_few_measurements
  expect advise(log, press, press_costs, horizon: 0) fails :bad_horizon
  expect advise(log, Machine { ..press, target: F64.nan() }, press_costs) fails :bad_target
  expect advise(log, press, Costs { ..press_costs, adjustment: -1.0 }) fails :bad_adjustment_cost
  expect advise(log, Machine { ..press, step: 1e-30 }, press_costs) fails :overflow
}

test "of several things that are wrong, a refusal names the first" {
  var machine = Machine { target: F64.nan(), step: 0.0 }
  var costs = Costs { adjustment: -1.0, off_target: 0.0 }
  log = log_of([F64.nan()])
  expect advise(log, machine, costs, 0, [2.0], 0.0) fails :bad_target
  machine.target = 200.0
  expect advise(log, machine, costs, 0, [2.0], 0.0) fails :bad_step
  machine.step = 1.0
  expect advise(log, machine, costs, 0, [2.0], 0.0) fails :bad_adjustment_cost
  costs.adjustment = 5.0
  expect advise(log, machine, costs, 0, [2.0], 0.0) fails :bad_off_target_cost
  costs.off_target = 1.0
  expect advise(log, machine, costs, 0, [2.0], 0.0) fails :bad_limit
  expect advise(log, machine, costs, 0, [2.0]) fails :bad_response
  expect advise(log, machine, costs, 0) fails :bad_measurement(0)
  expect advise(log_of([200.0]), machine, costs, 0) fails :too_few_measurements
  expect advise(steady(200.0), machine, costs, 0) fails :bad_horizon
}

test "an expected cost that's too large for a float is refused" {
  // The measurements cost nothing, and only the next one is out of range.
  expect advise(
    steady(10.0) + [:confirmed(1)],
    Machine { ..press, step: 1e200 },
    press_costs,
  ) fails :overflow
}

// Takes a line's measurement as so many tenths above 10.
fn in_tenths(line: Line) -> Event {
  if line is :measured(tenths) { :measured(10.0 + F64(tenths) / 10.0) } else { line.event() }
}

test "an ordinary log always gets sound advice" (
  lines: List<Line>,
  price: u8,
  tenths: u8,
  horizon: u8,
) {
  log = log_of([10.0, 10.1, 9.9]) + lines.map(line => in_tenths(line))
  step = (F64(tenths) + 1.0) / 10.0
  geared = Machine { ..press, step }
  priced = Costs { ..press_costs, adjustment: F64(price) / 8.0 }
  advice = advise(log, geared, priced, Int(horizon) + 1)
  expect advice
    == advise(log.filter(event => event is not :unconfirmed(_)), geared, priced, Int(horizon) + 1)

  match advice.action {
    :hold if advice.is_awaiting_repeat => {
      expect advice.forecast_error.abs() > advice.band
      repeated = advise(log_of(advice.untouched + advice.untouched.last_items(1)), geared, priced)
      expect not repeated.is_awaiting_repeat
    }
    :hold => expect advice.forecast_error.abs() <= advice.band + 1e-9
    :adjust(correction) => {
      expect correction.error_after.is_near(advice.forecast_error + correction.amount, 1e-9)
      expect correction.error_after.abs() <= step / 2.0 + 1e-9
      expect correction.payback <= F64(Int(horizon) + 1) + 1e-6
    }
  }
}

test "any input at all gets finite advice, or is refused" (
  log: List<Event>,
  wild: Machine,
  any_costs: Costs,
) {
  advice = advise(log, each(press, wild), each(press_costs, any_costs)) catch _ { return }
  expect [advice.forecast_error, advice.band, advice.cost_if_left, advice.cost_if_followed].all(
    number => number.is_finite()
  )
  expect advice.cost_if_followed <= advice.cost_if_left
}

test "any log and response at all get finite advice, or are refused" (
  log: List<Event>,
  shares: List<F64>,
) {
  response = each(copy shares, shares.filter(share => 0.0 <= share <= 1.0).sorted())
  advice = advise(log, press, press_costs, response: response) catch _ { return }
  expect [advice.forecast_error, advice.band, advice.on_its_way, advice.cost_if_left].all(
    number => number.is_finite()
  )
  expect advice.cost_if_followed <= advice.cost_if_left
}

test "the expected cost of the next measurement is what it costs on average" {
  var expected = 0.0, actual = 0.0
  for seed in 0..1000 {
    values = wandering(seed, 61, 0.3, 1.0)
    expected += advise(
      log_of(values[..60]),
      Machine { target: 0.0, step: 0.1 },
      press_costs,
    ).cost_if_left
    actual += values[60] * values[60]
  }

  expect is_within(actual, expected, 0.05)
}

test "the expected cost of the first measurement after a wait is what it costs on average" {
  var expected = 0.0, actual = 0.0
  for seed in 0..1000 {
    values = wandering(seed, 71, 0.5, 1.0)
    on_target = Machine { target: values[59], step: 0.1 }
    expected += advise(
      log_of(values[..60]),
      on_target,
      press_costs,
      response: List.filled(10, 0.5),
    ).cost_if_left
    actual += (values[70] - on_target.target).powi(2)
  }

  expect is_within(actual, expected, 0.1)
}

test "every measurement has a say in the fit, even the first of thousands" {
  values = wandering(1, 5_000, 0.05, 1.0)
  var nudged = copy values
  nudged[each(0, 1, 2_500, 4_998, 4_999)] += 0.5

  advice = advise(log_of(values), press, press_costs)
  other = advise(log_of(nudged), press, press_costs)
  expect advice.strays.is_empty() and other.strays.is_empty()
  expect not advice.process.noise.is_near(other.process.noise, 1e-7)
}

// In floats, 10.2 + 0.1 isn't 10.3, so the reconstruction of this log isn't quite level.
test "a steady machine that moves just as it was corrected has no drift" {
  log = log_of(List.filled(10, 10.3)) + [:confirmed(-1)] + log_of(List.filled(10, 10.2))
  process = advise(log, Machine { target: 10.2, step: 0.1 }, press_costs).process
  expect not process.has_clear_drift
  expect process.drift == 0.0 and process.noise == 0.0 and process.gain == 0.0
}

// So many readings in a row, after a correction. Most of the time the process stays where it is.
type Shift = Int where -4 <= it <= 4
type Repeats = Int where 1 <= it <= 12
data Stretch { correction: i8, shift: Shift, readings: Repeats }

// The gauge reads whole steps, and there are `steps_per_unit` of them in its unit.
fn log_in_unit(start: Int, stretches: [Stretch], steps_per_unit: F64) -> List<Event> {
  var level = start, log = log_of(List.filled(3, F64(start) / steps_per_unit))
  for stretch in stretches {
    level += Int(stretch.correction) + stretch.shift / 4
    log.push(:confirmed(stretch.correction))
    log.append(log_of(List.filled(stretch.readings, F64(level) / steps_per_unit)))
  }

  log
}

test "a log in decimals has the same drift and noise as in whole steps, which don't round" (
  start: i16,
  stretches: List<Stretch>,
) {
  steps_per_unit = each(10.0, 1000.0, -100.0)
  step = 1.0 / steps_per_unit
  whole =
    advise(log_in_unit(start, stretches, 1.0), Machine { ..press, step: 1.0 }, press_costs).process
  decimal = advise(
    log_in_unit(start, stretches, steps_per_unit),
    Machine { ..press, step },
    press_costs,
  ).process

  expect decimal.has_clear_drift == whole.has_clear_drift
  expect is_within(decimal.gain, whole.gain, 1e-3)
  expect is_within(decimal.drift, whole.drift * step.abs(), 1e-3)
  expect is_within(decimal.uncertainty, whole.uncertainty * step.abs(), 1e-3)
  expect is_within(decimal.noise, whole.noise * step.abs(), 1e-3)
}
