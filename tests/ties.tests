// Decimals round in floats, and that mustn't decide a tie.

import deadband { Advice, Costs, Event, Machine, advise, review }

const costs = Costs { adjustment: 5.0, off_target: 4.0, distance: 0.05 }

fn steps_of(advice: Advice) -> Int {
  if advice.action is :adjust(correction) { correction.steps } else { 0 }
}

test "an error of three and a half steps gets four, and no more once they're confirmed" {
  (target, level, steps) = each((10.0, 10.35, -4), (1.0, 1.35, -4), (10.0, 9.65, 4), (1.0, 0.65, 4))
  machine = Machine { target, step: 0.1 }
  log = List.filled(3, Event.measured(level))
  expect steps_of(advise(log, machine, costs)) == steps

  next = advise(log + [:confirmed(steps)], machine, costs)
  expect next.action == :hold and not next.is_awaiting_repeat and not next.is_awaiting_measurement

  limited = advise(log, machine, costs, limit: 0.3)
  expect steps_of(limited) == 3 * steps.sign() and limited.is_cut_short
}

test "of two equally harmful moves, the earlier is called the worst" {
  (target, low, high) = each((1.0, 0.9, 1.1), (10.0, 9.9, 10.1))
  log = List.filled(3, Event.measured(target)) + [
    :confirmed(-1),
    :measured(low),
    :confirmed(1),
    :measured(target),
    :confirmed(1),
    :measured(high),
  ]
  expect "{review(log, Machine { target, step: 0.1 }, costs)}".ends_with(
    "The worst was 1 step down, after 3 measurements."
  )
}
