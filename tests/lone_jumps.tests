// A lone jump, which only the last measurement has shown.

import deadband { Costs, Event, Machine, advise }
import ./helpers { log_of, steps_of, wandering }
import ./machines { press, press_costs }

// Every log here is far from this target, so only a lone jump can make its advice a hold.
const far_off = Machine { target: -1000.0, step: 1.0 }
const cheap_costs = Costs { adjustment: 1.0, off_target: 1.0 }

fn is_held(log: [Event], step: F64 = far_off.step) -> Bool {
  advice = advise(log, Machine { ..far_off, step }, cheap_costs)
  expect advice.is_awaiting_repeat == (advice.action == :hold)
  advice.is_awaiting_repeat
}

test "a last change of twice the largest before it is believed, and one just over that isn't" {
  (last, is_jump) = each((1.999, false), (2.0, false), (2.001, true))
  direction = each(1.0, -1.0)

  // The largest earlier change is 1, up or down, and comes first, in the middle or just before.
  earlier = each([1.0, 0.0, 0.5, 0.0], [-0.5, -0.75, 0.25, 0.0], [-0.5, -0.75, -1.0, 0.0])
  expect is_held(log_of(earlier[..] + [direction * last])) == is_jump
}

test "the edge of a jump is the same in the shortest log" {
  expect not is_held(log_of([0.0, 1.0, 3.0]))
  expect is_held(log_of([0.0, 1.0, 3.001]))
}

test "the edge of a jump isn't moved by corrections or strays" {
  (last, is_jump) = each((2.0, false), (2.001, true))
  log = log_of([0.0, 1.0, 0.0]) + [:confirmed(50)] + log_of([50.0, 50.0, 900.0, 50.0 + last])
  expect is_held(log) == is_jump
}

test "one real jump raises the bar for the rest of the log" {
  since = List.filled(120, 10.5) + [11.4]
  expect is_held(log_of([10.5] + since), 0.01)
  expect not is_held(log_of([10.0, 10.0, 10.0] + since), 0.01)
}

test "a jump inside the band isn't waited for, since there's nothing to hold back" {
  near = Machine { target: 0.0, step: 100.0 }
  advice = advise(log_of([0.0, 1.0, 9.0]), near, cheap_costs)
  expect advice.action == :hold and not advice.is_awaiting_repeat
}

test "exactly twice is believed, however it's rounded" {
  tenths = each(0..200)
  (last, is_jump) = each((3, false), (-1, false), (4, true), (-2, true))
  values = [0, 1, last].map(offset => F64(tenths + offset) / 10.0)
  expect is_held(log_of(values), each(0.1, -0.1)) == is_jump
}

// In floats, 10.2 + 0.1 isn't 10.3, so the reconstruction of such a log isn't quite level.
test "a steady machine that moves just as it was corrected hasn't jumped" {
  tenths = each(0..200)
  steps = each(-1, 3)
  gearing = each(1, -1)
  earlier = log_of(List.filled(3, F64(tenths) / 10.0)) + [:confirmed(steps)]
  expect not is_held(
    earlier + [:measured(F64(tenths + gearing * steps) / 10.0)],
    F64(gearing) / 10.0,
  )
}

test "after no change at all, even a small part of a step is a jump" {
  expect is_held(log_of([5.0, 5.0, 5.0, 5.000_000_01]))
}

test "what's left to rounding is one part in a billion, even of a change of many steps" {
  expect not is_held(log_of([0.0, 1000.0, 3000.000_001]))
  expect is_held(log_of([0.0, 1000.0, 3000.000_004]))
}

test "a gauge's code for an overload gets a second look like any other jump" {
  expect is_held(log_of([10.01, 9.99, 10.02, 10.0, 9.98, 10.01, 9.9e37]), 0.01)
}

test "a wild last reading gets a second look at any size whose cost fits in a float" (
  readings: List<i8>,
  correction: i8,
  fineness: u8,
) {
  log = log_of([0.0, 1.0] + readings.map(reading => F64(reading))) + [:confirmed(correction)]
  step = each(1.0, -1.0) / 10.0.powi(Int(fineness) % 10)
  for power in 4..150 by 5 {
    expect is_held(log + [:measured(10.0.powi(power))], step)
    expect is_held(log + [:measured(-(10.0.powi(power)))], step)
  }
}

fn steady_then(latest: [F64]) -> List<Event> {
  log_of(wandering(1, 100, 0.0, 0.2).map(noise => press.target + noise) + latest)
}

test "the machine isn't moved on the word of one wild measurement, such as a misplaced point" {
  advice = advise(steady_then([each(100.5, 1.005)]), press, press_costs)
  expect advice.action == :hold
  expect advice.is_awaiting_repeat and advice.cost_if_followed == advice.cost_if_left
}

test "a jump is corrected once a second measurement shows it too" {
  advice = advise(steady_then([30.0, 30.0]), press, press_costs)
  expect not advice.is_awaiting_repeat
  expect -40 <= steps_of(advice) <= -36
}

test "a jump that a confirmed correction explains isn't wild" {
  advice = advise(steady_then([]) + [:confirmed(40), :measured(30.0)], press, press_costs)
  expect steps_of(advice) == -40
}
