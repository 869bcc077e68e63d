// A limit on how far one correction may move the machine.

import deadband { Advice, Correction, Costs, Event, Machine, Problem, advise }
import ./helpers {
  Line, corrected, expect_correction, expect_plain_hold, expect_second_look, log_of,
  response_in_eighths, steady, steps_of, wandering,
}
import ./machines { coarse_lathe, lathe, lathe_costs, oven, oven_costs, two_late }

fn expect_cut(advice: Advice, steps: Int, left: F64) -> Correction {
  correction = expect_correction(advice, steps)
  expect advice.is_cut_short and correction.error_after.is_near(left, 1e-9)
  correction
}

// The limit changes nothing, and the advice is to move these steps, or to hold if they're 0.
fn expect_as_with_no_limit(log: [Event], machine: Machine, costs: Costs, limit: F64, steps: Int) {
  advice = advise(log, machine, costs, limit: limit)
  expect advice == advise(log, machine, costs) and not advice.is_cut_short
  match advice.action {
    :hold => expect steps == 0
    :adjust(correction) => expect correction.steps == steps
  }
}

test "a correction that's over the limit is cut short, with the figures of what's really advised" {
  (level, steps, left) = each((210.0, -4, 6.0), (190.0, 4, -6.0))
  advice = advise(steady(level), oven, oven_costs, limit: 4.0)
  correction = expect_cut(advice, steps, left)
  expect correction.amount == F64(steps) and correction.payback == 5.0 / 64.0
  expect advice.cost_if_followed == 36.0 and advice.cost_if_left == 100.0
  expect advice.band.is_near(1.33, 0.005)
    and advice.band == advise(steady(level), oven, oven_costs).band
}

test "a large error is corrected in stages, and the last isn't cut short" {
  log = steady(210.0) + [:confirmed(-4), :measured(206.0)]
  _ = expect_cut(advise(log, oven, oven_costs, limit: 4.0), -4, 2.0)
  expect_as_with_no_limit(log + [:confirmed(-4), :measured(202.0)], oven, oven_costs, 4.0, -2)
}

test "a correction on the limit isn't cut short, and one a step over it is" {
  expect_as_with_no_limit(steady(204.0), oven, oven_costs, 4.0, -4)
  expect_as_with_no_limit(steady(201.0), oven, oven_costs, 4.0, 0)
  _ = expect_cut(advise(steady(205.0), oven, oven_costs, limit: 4.0), -4, 1.0)
}

test "a confirmed correction counts in full, however large it was" {
  log = steady(220.0) + [:confirmed(-20), :measured(200.0)]
  expect_as_with_no_limit(log, oven, oven_costs, 4.0, 0)

  advice = advise(log, oven, oven_costs, limit: 4.0)
  overall = advice.review.overall
  expect advice.untouched == List.filled(4, 220.0)
  expect (overall.off_target_with, overall.spent, overall.off_target_without)
    == (1200.0, 5.0, 1600.0)
}

test "the limit is in the measurement's units, whichever way a step moves it" {
  advice = advise(steady(210.0), Machine { ..oven, step: -2.0 }, oven_costs, limit: 4.0)
  expect expect_cut(advice, 2, 6.0).amount == -4.0
}

test "a correction that's cut short is advised even if it won't pay back within the horizon" {
  advice = advise(steady(210.0), oven, Costs { ..oven_costs, adjustment: 80.0 }, 1, limit: 4.0)
  expect expect_cut(advice, -4, 6.0).payback == 1.25
}

// In floats, 3 times 0.1 is a little more than 0.3.
test "rounding doesn't take a step from the limit" {
  _ = expect_cut(advise(steady(10.8), coarse_lathe, lathe_costs, limit: 0.3), -3, 0.5)
  expect_as_with_no_limit(steady(10.3), coarse_lathe, lathe_costs, 0.3, -3)
}

test "a correction is on the limit only if it's over by less than one part in a billion" {
  expect_as_with_no_limit(steady(204.0), oven, oven_costs, 4.0 - 3.9e-9, -4)
  _ = expect_cut(advise(steady(204.0), oven, oven_costs, limit: 4.0 - 4.1e-9), -3, 1.0)

  // Here a part in a billion is ten steps, and a cut is still to the limit itself.
  expect_as_with_no_limit(steady(200.0 + 1e10 + 9.0), oven, oven_costs, 1e10, -10_000_000_009)
  advice = advise(steady(200.0 + 1e10 + 10.0), oven, oven_costs, limit: 1e10)
  _ = expect_cut(advice, -10_000_000_000, 10.0)
}

test "two mistyped readings move the machine no further than the limit" {
  log = log_of([10.0, 10.0, 10.0, 10.0, 100.0])
  expect_as_with_no_limit(log, lathe, lathe_costs, 0.1, 0)
  expect advise(log, lathe, lathe_costs, limit: 0.1).is_awaiting_repeat

  twice = log + [:measured(100.0)]
  _ = expect_cut(advise(twice, lathe, lathe_costs, limit: 0.1), -10, 89.9)
  expect_as_with_no_limit(twice, lathe, lathe_costs, 90.0, -9_000)
}

test "a slow machine's correction is cut short, and so is the next while that's on its way" {
  first = advise(steady(210.0), oven, oven_costs, response: two_late, limit: 4.0)
  expect expect_cut(first, -4, 6.0).payback == 2.0 + 5.0 / 64.0
  expect first.wait == 2 and first.cost_if_followed == 36.0 and first.cost_if_left == 100.0

  log = steady(210.0) + [:confirmed(-4), :measured(210.0)]
  next = advise(log, oven, oven_costs, response: two_late, limit: 4.0)
  _ = expect_cut(next, -4, 2.0)
  expect next.forecast_error == 6.0 and next.on_its_way == -4.0
}

test "the limit is on a correction's full amount, however slowly it shows" {
  advice = advise(steady(210.0), oven, oven_costs, response: [0.25, 0.5, 0.75], limit: 4.0)
  _ = expect_cut(advice, -4, 6.0)
}

test "a limit that isn't a whole number of steps is rounded down" {
  _ = expect_cut(advise(steady(210.0), oven, oven_costs, limit: each(4.1, 4.5, 4.999)), -4, 6.0)
}

test "a limit of less than one step cuts a correction to nothing" {
  limit = each(0.999, 0.4, 5e-324)
  advice = advise(steady(210.0), oven, oven_costs, limit: limit)
  expect advice.action == :hold and advice.is_cut_short and not advice.is_awaiting_repeat
  expect advice.cost_if_followed == 100.0
  expect_as_with_no_limit(steady(201.0), oven, oven_costs, limit, 0)
}

test "a limit may be more steps than a number can hold" {
  expect_as_with_no_limit(steady(210.0), oven, oven_costs, each(1e30, F64.max_value()), -10)
}

test "a correction that a float can't show beside its error is refused" {
  expect advise(steady(1e18), oven, oven_costs, limit: 4.0) fails :overflow
}

test "a limit that isn't a finite number above 0 is refused, even if no correction is needed" {
  limit = each(0.0, -1.0, F64.infinity(), F64.nan())
  expect advise(steady(each(200.0, 210.0)), oven, oven_costs, limit: limit) fails :bad_limit
  expect "{Problem.bad_limit}" == "the limit on a correction must be finite and above 0"
}

fn expect_to_await_measurement(advice: Advice, forecast_error: F64) {
  expect advice.action == :hold and advice.is_awaiting_measurement
  expect not advice.is_cut_short and not advice.is_awaiting_repeat
  expect advice.forecast_error == forecast_error and advice.cost_if_followed == advice.cost_if_left
}

test "once a correction that was cut short is confirmed, the rest waits for a measurement" {
  // The rest may be over the limit too, or within it.
  (level, steps, left) = each((210.0, -4, 6.0), (206.0, -4, 2.0), (190.0, 4, -6.0))
  response = List.filled(each(0, 2), 0.0)
  log = steady(level) + [:confirmed(steps)]
  expect_to_await_measurement(advise(log, oven, oven_costs, response: response, limit: 4.0), left)
}

test "it waits however that was logged, and whatever corrections came before it" {
  endings: List<List<Event>> = [
    [:confirmed(-4), :confirmed(0), :unconfirmed(-4)],
    [:confirmed(-1), :confirmed(-3)],
    [:confirmed(-5), :confirmed(1)],
  ]
  ending = endings[each(0..3)]
  expect_to_await_measurement(advise(steady(210.0) + ending, oven, oven_costs, limit: 4.0), 6.0)

  log = steady(210.0) + [:confirmed(7)] + ending
  expect_to_await_measurement(advise(log, oven, oven_costs, limit: 4.0), 13.0)
}

test "any other confirmed correction is followed by a measurement too" {
  (steps, left) = each((-3, 17.0), (-5, 15.0), (2, 22.0))
  log = steady(220.0) + [:confirmed(steps)]
  expect_to_await_measurement(advise(log, oven, oven_costs, limit: 4.0), left)

  twice = steady(220.0) + [:confirmed(-4), :confirmed(-1)]
  expect_to_await_measurement(advise(twice, oven, oven_costs, limit: 4.0), 15.0)
}

test "it waits even if the next correction is within the limit, or those confirmed cancel out" {
  (level, steps, left) = each((210.0, -7, 3.0), (202.0, -4, -2.0))
  log = steady(level) + [:confirmed(steps)]
  expect_to_await_measurement(advise(log, oven, oven_costs, limit: 4.0), left)

  undone = steady(220.0) + [:confirmed(-3), :confirmed(3)]
  expect_to_await_measurement(advise(undone, oven, oven_costs, limit: 4.0), 20.0)
}

test "if the rest is inside the band, it's a plain hold" {
  expect_as_with_no_limit(steady(205.0) + [:confirmed(-4)], oven, oven_costs, 4.0, 0)
  expect_as_with_no_limit(steady(203.0) + [:confirmed(-3)], oven, oven_costs, 4.0, 0)
}

test "a correction that's been measured, isn't confirmed or has no steps is nothing to wait for" {
  measured = steady(220.0) + [:confirmed(-3), :measured(217.0)]
  _ = expect_cut(advise(measured, oven, oven_costs, limit: 4.0), -4, 13.0)
  _ = expect_cut(advise(steady(210.0) + [:unconfirmed(-4)], oven, oven_costs, limit: 4.0), -4, 6.0)

  event = each(Event.unconfirmed(-3), Event.confirmed(0))
  _ = expect_cut(advise(steady(220.0) + [event], oven, oven_costs, limit: 4.0), -4, 16.0)
}

test "nor is there a wait with no limit, or with one that no step fits in" {
  log = steady(220.0) + [:confirmed(-3)]
  _ = expect_correction(advise(log, oven, oven_costs), -17)

  advice = advise(log, oven, oven_costs, limit: 0.5)
  expect advice.action == :hold and advice.is_cut_short and not advice.is_awaiting_measurement
}

test "a lasting jump on a slow machine is corrected in stages, with a measurement between them" {
  response = [0.0, 0.5]
  var log = log_of(List.filled(8, 200.0) + [220.0, 220.0])
  first = advise(log, oven, oven_costs, response: response, limit: 4.0)
  expect expect_cut(first, -4, 16.0).payback.is_near(1.03, 0.005)
  expect first.band.is_near(0.75, 1e-12)

  log.push(:confirmed(-4))
  held = advise(log, oven, oven_costs, response: response, limit: 4.0)
  expect_to_await_measurement(held, 16.0)
  expect held.on_its_way == -4.0 and "{held}".starts_with("Hold, and measure again.")

  log.push(:measured(220.0))
  second = advise(log, oven, oven_costs, response: response, limit: 4.0)
  _ = expect_cut(second, -4, 12.0)

  log.append([:confirmed(-4), :measured(218.0)])
  third = advise(log, oven, oven_costs, response: response, limit: 4.0)
  _ = expect_cut(third, -4, 8.0)
  overall = third.review.overall
  expect third.on_its_way == -6.0 and overall.verdict() == :paid_off
  expect (overall.off_target_with, overall.spent, overall.off_target_without)
    == (1524.0, 5.0, 1600.0)

  for advice in [first, held, second, third] {
    expect advice.process.drift == 0.0 and advice.process.noise == 0.0
  }
}

test "a hold for a second look comes before either of the limit's holds" {
  (limit, corrections) = each((4.0, 1), (0.5, 0))
  log = log_of([200.0, 200.0, 200.0, 230.0]) + List.filled(corrections, Event.confirmed(-4))
  advice = advise(log, oven, oven_costs, limit: limit)
  expect_second_look(advice, 3)
  expect not advice.is_cut_short and not advice.is_awaiting_measurement
  expect "{advice}".starts_with("Hold, and measure again. The last measurement jumped")
}

test "if a correction would come too late, it's a plain hold even after a confirmed one" {
  advice = advise(corrected(220.0, -4, []), oven, oven_costs, 2, two_late, 4.0)
  expect_plain_hold(advice, 16.0)
  expect advice.cost_if_left == 256.0 and advice.cost_if_followed == 256.0
  expect "{advice}".contains("a correction would come too late")
}

// The rule for a limit, slowly and in whole numbers: take off a step at a time until it fits.
fn steps_that_fit(steps: Int, step: Int, limit: Int) -> Int {
  var fitting = steps
  while (fitting * step).abs() > limit { fitting -= fitting.sign() }
  fitting
}

test "a limit in decimals cuts a correction as it would in whole numbers, and changes nothing else" (
  lines: List<Line>,
  level: i8,
  shares: List<u8>,
  gearing: u8,
  room: u8,
) {
  // The step and the limit are in tenths.
  step = each(1, -1) * (Int(gearing) % 20 + 1)
  limit = each(Int(room) + 1, step.abs() * (Int(room) % 9 + 1))
  machine = Machine { target: 0.0, step: F64(step) / 10.0 }
  (_, response) = response_in_eighths(shares.first_items(3))
  log = lines.map(line => line.event()) + steady(F64(level))

  free = advise(log, machine, oven_costs, response: response)
  advice = advise(log, machine, oven_costs, response: response, limit: F64(limit) / 10.0)
  wanted = steps_of(free)
  steps = steps_that_fit(wanted, step, limit)
  if steps == wanted {
    expect advice == free
    return
  }

  left = free.forecast_error + F64(steps * step) / 10.0
  if steps == 0 { expect advice.action == :hold } else { _ = expect_cut(advice, steps, left) }
  saving = free.forecast_error * free.forecast_error - left * left
  expect advice.cost_if_followed.is_near(free.cost_if_left - saving, 1e-9 * free.cost_if_left)
  expect advice == Advice {
    ..free,
    action: advice.action,
    is_cut_short: true,
    cost_if_followed: advice.cost_if_followed,
  }
}

test "any input at all gets a correction within the limit that isn't repeated, or is refused" (
  events: List<Event>,
  level: F64,
  step: F64,
  limit: F64,
) {
  log = steady(level) + events.first_items(each(0, events.size))
  machine = Machine { ..oven, step: each(1.0, step) }
  advice = advise(log, machine, oven_costs, limit: limit.abs()) catch _ { return }
  expect advice.cost_if_followed <= advice.cost_if_left
  :adjust(correction) = advice.action else return
  expect correction.amount.abs() / limit.abs() <= 1.0 + 1e-9

  next = advise(
    log + [:confirmed(correction.steps)],
    machine,
    oven_costs,
    limit: limit.abs(),
  ) catch _ {
    return
  }

  expect next.action == :hold
}

test "a machine that takes every correction it's offered never moves too far between measurements" {
  response = List.filled(each(0, 2), 0.0)
  var log = List<Event>(), values = wandering(each(0..5), 60, 0.1, 0.5).map(noise => 250.0 + noise)
  for at in 0..values.size {
    log.push(:measured(values[at]))
    if at < 2 { continue }

    var moved = 0.0
    while advise(log, oven, oven_costs, response: response, limit: 4.0).action
        is :adjust(correction) {
      log.push(:confirmed(correction.steps))
      moved += correction.amount.abs()
      expect moved <= 4.0
      for age, edit value in values[at + 1..] {
        value += (response.get(age) else 1.0) * correction.amount
      }
    }
  }

  // It takes 13 corrections to get there, and it doesn't overshoot.
  expect values[20..].all(value => value.is_near(oven.target, 3.0))
}
