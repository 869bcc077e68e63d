import deadband { Action, Event, Machine, advise, review, separate }
import ./helpers { expect_correction, expect_plain_hold, log_of, strays_in }
import ./machines { lathe, lathe_costs, oven, oven_at_zero, oven_costs }

// Shafts from a machine that's best left alone.
const good: List<F64> = [10.01, 9.99, 10.02, 10.0, 9.98, 10.01]

test "one mistyped reading doesn't move a good machine" {
  advice = advise(log_of(good + [100.1, 10.0]), lathe, lathe_costs)
  expect advice.action == :hold and not advice.is_awaiting_repeat
  expect advice.forecast_error.is_near(0.00143, 0.000005)
  expect advice.band.is_near(0.0212, 0.00005)
  expect advice.untouched == good + [100.1, 10.0]
  expect advice.strays == [6]
}

test "one mistyped reading doesn't make a harmful correction look as if it paid off" {
  log = log_of([10.0, 10.01, 9.99]) + [:confirmed(-5)] + log_of([9.95, 99.6, 9.94, 9.95])
  found = review(log, lathe, lathe_costs)
  expect found.overall.verdict() == :made_worse
  expect found.strays == [4] and found.overall.measurements == 6
  expect found.overall.off_target_with.is_near(14.08, 1e-9)
  expect found.overall.off_target_without.is_near(0.48, 1e-9)

  advice = advise(log, lathe, lathe_costs)
  _ = expect_correction(advice, 5)
  expect advice.review == found
}

test "a jump at the end still gets a second look, though an earlier stray was larger" {
  advice = advise(log_of(good + [100.1, 10.0, 10.01, 1.002]), lathe, lathe_costs)
  expect advice.strays == [6]
  expect advice.action == :hold and advice.is_awaiting_repeat
}

test "a drifting machine is corrected in spite of a stray" {
  advice =
    advise(log_of([10.0, 10.01, 10.03, 10.04, 1.005, 10.07, 10.08, 10.10]), lathe, lathe_costs)
  expect advice.strays == [4]
  _ = expect_correction(advice, -10)
}

test "the first measurement is compared with the next two" {
  first = advise(log_of([100.1] + good), lathe, lathe_costs)
  expect first.strays == [0] and first.action == :hold and first.band.is_near(0.023, 0.00005)

  second = advise(log_of([10.01, 100.1, 9.99, 10.02, 10.0, 9.98]), lathe, lathe_costs)
  expect second.strays == [1] and second.action == :hold
}

test "a wild first measurement is believed if the third is wilder, on the same side" {
  expect advise(log_of([100.1, 10.0, 50.0] + good), lathe, lathe_costs).strays == [0, 1, 2]
  expect advise(log_of([100.1, 10.0, 200.0] + good), lathe, lathe_costs).strays == [1, 2]
}

test "of two misreadings in a row on the same side, the milder is believed" {
  expect advise(log_of(good + [20.01, 100.1, 10.0]), lathe, lathe_costs).strays == [7]
}

test "two misreadings that make most of a short log's changes are both believed" {
  advice = advise(log_of([9.99, 9.99, 99.7, 10.01, 9.98, 100.1]), lathe, lathe_costs)
  expect advice.strays.is_empty() and advice.in_doubt is none
}

test "the flicker of a gauge that's much coarser than a step is left out" {
  log = log_of([10.0, 10.0, 10.0, 10.01, 10.0, 10.0, 10.0])
  advice = advise(log, Machine { ..lathe, step: 0.0005 }, lathe_costs)
  expect advice.strays == [3] and advice.process.noise == 0.0
}

test "a fault that keeps coming back is left out of the noise and the expected cost" {
  values = List.filled_by(101, at => if at % 5 == 4 { 230.0 } else { 200.0 })
  advice = advise(log_of(values), oven, oven_costs)
  expect_plain_hold(advice, 0.0)
  expect advice.strays == List.filled_by(20, count => 5 * count + 4)
  expect advice.process.noise == 0.0 and advice.cost_if_left == 0.0
  expect "{advice}".ends_with("Left out 20 stray measurements. The latest was measurement 100.")
}

test "a jump that lasts isn't a stray" {
  advice = advise(log_of(good + [10.5, 10.5]), lathe, lathe_costs)
  expect advice.strays.is_empty()
  _ = expect_correction(advice, -50)
}

test "a jump that corrections explain isn't a stray" {
  log = log_of(good) + [:confirmed(50), :measured(10.5), :confirmed(-50), :measured(10.0)]
  advice = advise(log, lathe, lathe_costs)
  expect advice.strays.is_empty() and advice.action == :hold
  expect advice.review.overall.verdict() == :made_worse
}

test "ten usual changes are believed, and eleven aren't" {
  ten = advise(log_of([0.0, 0.0, 0.0, 10.0, 0.0, 0.0]), oven_at_zero, oven_costs)
  expect ten.strays.is_empty()
  _ = expect_correction(ten, -2)

  eleven = advise(log_of([0.0, 0.0, 0.0, 11.0, 0.0, 0.0]), oven_at_zero, oven_costs)
  expect eleven.strays == [3] and eleven.action == :hold and eleven.forecast_error == 0.0
}

test "exactly ten steps are believed, however they're rounded" {
  hundredths = each(100, 250, 1000, 49_999)
  (steps, count) = each((10, 0), (-10, 0), (11, 1), (-11, 1))
  values = [0, 0, steps, 0, 0].map(offset => F64(hundredths + offset) / 100.0)
  expect review(log_of(values), lathe, lathe_costs).strays.size == count
}

test "what's left to rounding is one part in a billion of the threshold for a stray" {
  (offset, count) = each((10.000_000_005, 0), (10.000_000_02, 1))
  log = log_of([0.0, 0.0, offset, 0.0, 0.0])
  expect review(log, oven_at_zero, lathe_costs).strays.size == count
}

test "however wild a short log is, enough of it is kept to advise on" {
  readings = [10.0, 10.01, -50.0, 50.0, 5_000.0]
  values = List.filled_by(5, _ => each(readings))
  expect advise(log_of(values), lathe, lathe_costs).strays.size <= 2
}

test "a log of four measurements has no strays, and one of five can" {
  expect advise(log_of([100.1] + good[..3]), lathe, lathe_costs).strays.is_empty()
  expect advise(log_of([100.1] + good[..4]), lathe, lathe_costs).strays == [0]
}

test "even the largest number is just a stray" {
  typo = each(F64.max_value(), -F64.max_value())
  log = log_of(good) + [:confirmed(1)] + log_of([typo, -typo, 10.0])
  advice = advise(log, lathe, lathe_costs)
  expect advice.strays == [6, 7] and advice.action == :hold
}

test "the default horizon doesn't count strays" {
  // Being a step off costs 0.16 a measurement, so it takes 32 of them to earn back 5.
  expect advise(log_of([100.1] + List.filled(31, 10.01)), lathe, lathe_costs).action == :hold
  expect advise(log_of([100.1] + List.filled(32, 10.01)), lathe, lathe_costs).action is :adjust(_)
}

test "corrections on either side of a stray are separate moves, and both are paid for" {
  log = log_of(good) + [:confirmed(2), :measured(100.1), :confirmed(3), :measured(10.05)]
  found = review(log, lathe, lathe_costs)
  expect found.moves.map(move => (move.after, move.steps, move.comparison.verdict()))
    == [(6, 2, :nothing_to_judge), (7, 3, :made_worse)]
  expect found.overall.spent == 10.0
}

test "separating a bare list believes every number" {
  expect separate(good + [100.1, 10.0]).noise > 10.0
}

// Changes are mostly small, so that medians, ties and strays beside strays all come up.
type Spot = near(Change) | far(i8)

test "strays are those that the rule names, and advice is that of the rest" (spots: List<Spot>) {
  steps = [0, 0, 0].list() + spots.map(spot => match spot {
    :near(offset) => offset / 3
    :far(offset) => Int(offset)
  })

  // The padding goes at either end, so that the first and last measurements are drawn too.
  whole = if each(false, true) { steps } else { steps.reversed() }
  machine = Machine { target: 0.0, step: each(0.25, -0.25) }
  values = whole.map(count => F64(count) * 0.25)
  advice = advise(log_of(values), machine, lathe_costs)
  expect advice.strays == strays_in(whole)
  expect advice.untouched == values and advice.process.levels.size == values.size

  var rest = copy values
  for at in reverse 0..advice.strays.size { _ = rest.remove(advice.strays[at]) }
  process = separate(rest, machine.step)
  expect advice.process.drift == process.drift and advice.process.noise == process.noise
  expect advice.forecast_error == process.levels[rest.size - 1]
  expect advice.review.overall.measurements == rest.size
}

// A reading that's this many steps from the one before, and the corrections that came between them.
type Change = Int where -5 <= it <= 5
data Reading { corrections: List<i8>, change: Change }

fn ordinary_log(start: [F64], readings: [Reading]) -> List<Event> {
  var log = log_of(start), steps = 0
  for reading in readings {
    for correction in reading.corrections {
      log.push(:confirmed(correction))
      steps += correction
    }

    steps += reading.change
    log.push(:measured(lathe.target + F64(steps) * lathe.step))
  }

  log
}

fn with_typo(log: [Event], at: Int, power: Int, is_low: Bool) -> List<Event> {
  // Every event moves the readings by less than 2, so this is far from them all.
  distance = 2.0 * F64(log.size) * 10.0.powi(power)
  typo = if is_low { lathe.target - distance } else { lathe.target + distance }
  log[..at] + [:measured(typo)] + log[at..]
}

test "a wild reading of any size, anywhere but last, changes no advice and no verdict" (
  readings: List<Reading>,
  place: u16,
  power: u8,
  is_low: Bool,
) {
  log = ordinary_log(good[..4], readings)
  at = Int(place) % log.size
  mistyped = with_typo(log, at, power, is_low)

  expected = advise(log, lathe, lathe_costs)
  advice = advise(mistyped, lathe, lathe_costs)
  expect advice.action == expected.action
  expect advice.is_awaiting_repeat == expected.is_awaiting_repeat
  expect advice.forecast_error == expected.forecast_error and advice.band == expected.band
  expect advice.cost_if_left == expected.cost_if_left
  expect advice.process.drift == expected.process.drift
  expect advice.process.noise == expected.process.noise
  expect advice.review.overall == expected.review.overall
  expect review(mistyped, lathe, lathe_costs) == advice.review
  expect review(log[..at] + [:measured(1e300)] + log[at..], lathe, lathe_costs) == advice.review

  position = log[..at].count(event => event is :measured(_))
  expect advice.strays == [position] and advice.review.strays == [position]
  var levels = copy advice.process.levels
  expect levels.remove(position) == expected.process.levels[max(position - 1, 0)]
  expect levels == expected.process.levels
}

// The cost of a reading that's wild by this power of ten still fits in a float.
type Power = Int where 0 <= it <= 140

test "one wild reading, anywhere in a log of any length, never brings an adjustment of its own" (
  first: Reading,
  second: Reading,
  later: List<Reading>,
  power: Power,
  is_low: Bool,
) {
  log = ordinary_log([], [first, second] + later.first_items(each(0, 1, 2, 3, 12)))
  without_typo = advise(log, lathe, lathe_costs).action catch :too_few_measurements { Action.hold }
  for at in 0..=log.size {
    action = advise(with_typo(log, at, power, is_low), lathe, lathe_costs).action
    expect action == :hold or action == without_typo
  }
}

test "one wild reading, anywhere in a log of any length, is left out of a verdict or warned of" (
  first: Reading,
  second: Reading,
  later: List<Reading>,
  power: Power,
  is_low: Bool,
) {
  log = ordinary_log([], [first, second] + later.first_items(each(0, 1, 2, 3, 12)))
  for at in 0..=log.size {
    mistyped = with_typo(log, at, power, is_low)
    found = review(mistyped, lathe, lathe_costs)
    position = log[..at].count(event => event is :measured(_))
    if found.strays.has(position) or found.overall.verdict() == :nothing_to_judge { continue }

    for words in ["{found}", "{advise(mistyped, lathe, lathe_costs)}"] {
      expect words.count("may change") == 1
      expect words.contains("measurement {position + 1} is in doubt")
    }
  }
}
