// Decimals round in floats, and that mustn't decide a tie.

import deadband { Advice, Costs, Event, Machine, advise, review }
import ./helpers { corrected, expect_correction, steady, steps_of }
import ./machines { lathe_costs, oven, oven_at_zero, oven_costs }

test "an error of three and a half steps gets four, and no more once they're confirmed" {
  (target, level, steps) = each((10.0, 10.35, -4), (1.0, 1.35, -4), (10.0, 9.65, 4), (1.0, 0.65, 4))
  machine = Machine { target, step: 0.1 }
  log = steady(level)
  expect steps_of(advise(log, machine, lathe_costs)) == steps

  next = advise(log + [:confirmed(steps)], machine, lathe_costs)
  expect next.action == :hold and not next.is_awaiting_repeat and not next.is_awaiting_measurement

  limited = advise(log, machine, lathe_costs, limit: 0.3)
  expect steps_of(limited) == 3 * steps.sign() and limited.is_cut_short
}

test "a half step goes to the same setting, whichever side of it the machine has been moved to" {
  (made, steps) = each((-10, 6), (-2, -2))
  advice = advise(corrected(203.5, made, []), oven, oven_costs)
  expect expect_correction(advice, steps).error_after == -0.5
}

test "what's left to rounding is a billionth of a step, however many steps the error is" {
  whole = each(3, 3_000, -3)
  (shortfall, extra) = each((0.5e-9, 1), (2e-9, 0))
  log = List.filled(3, Event.measured(F64(whole) + F64(whole.sign()) * (0.5 - shortfall)))
  expect steps_of(advise(log, oven_at_zero, lathe_costs)) == -whole - extra * whole.sign()
}

test "a later move is the worst if it did more harm by over a billionth of its cost" {
  (excess, after) = each((0.4e-9, "0 measurements"), (0.6e-9, "2 measurements"))
  log: List<Event> = [
    :confirmed(1),
    :measured(1.0),
    :confirmed(-1),
    :measured(0.0),
    :confirmed(1),
    :measured(1.0 + excess),
  ]
  expect "{review(log, oven_at_zero, lathe_costs)}".contains("up, after {after}.")
}

test "of two equally harmful moves, the earlier is called the worst" {
  (target, low, high) = each((1.0, 0.9, 1.1), (10.0, 9.9, 10.1))
  log = steady(target) + [
    :confirmed(-1),
    :measured(low),
    :confirmed(1),
    :measured(target),
    :confirmed(1),
    :measured(high),
  ]
  expect "{review(log, Machine { target, step: 0.1 }, lathe_costs)}".ends_with(
    "The worst was 1 step down, after 3 measurements."
  )
}

// A correction, and then so many readings. Small numbers make ties common.
type Steps = Int where -3 <= it <= 3
type Repeats = Int where 1 <= it <= 3
data Turn { steps: Steps, readings: Repeats }

// A steady machine whose gauge reads in half steps, of which there are `per_unit` in its unit.
fn advice_in_unit(per_unit: F64, target: Int, offset: Int, turns: [Turn], limit: Int?) -> Advice {
  var level = target + offset, log = List.filled(3, Event.measured(F64(level) / per_unit))
  for turn in turns {
    level += 2 * turn.steps
    log.push(:confirmed(turn.steps))
    log.grow_by(turn.readings, :measured(F64(level) / per_unit))
  }

  advise(
    log,
    Machine { target: F64(target) / per_unit, step: 2.0 / per_unit },
    Costs { adjustment: 4.0, off_target: 1.0, distance: 1.0 / per_unit.abs() },
    limit: limit.map(halves => F64(halves) / per_unit.abs()),
  )
}

// All that the advice decides, as against what it estimates.
fn decisions_of(advice: Advice) -> List<Text> {
  verdicts = advice.review.moves.map(move => move.comparison.verdict())
  [
    "{steps_of(advice)} {advice.is_cut_short} {advice.is_awaiting_repeat} {advice.strays}",
    "{advice.review.overall.verdict()} {verdicts}",
    "{advice}".cut_text("did harm").1 else "",
  ]
}

test "every decision in decimals is the same as in whole numbers, which don't round" (
  target: i16,
  offset: i8,
  turns: List<Turn>,
  room: u8,
) {
  // The target may be a million steps from 0.
  far = each(1, 61) * Int(target)
  near = Int(offset) % each(4, 128)
  limit: Int? = if room % 2 == 0 { none } else { Int(room) % 16 }
  whole = advice_in_unit(1.0, far, near, turns, limit)
  decimal = advice_in_unit(each(20.0, 2000.0, -200.0), far, near, turns, limit)
  expect decisions_of(decimal) == decisions_of(whole)
}
