import deadband { Costs, Event, Machine, advise, review }

const lathe = Machine { target: 10.0, step: 0.01 }
const costs = Costs { adjustment: 5.0, off_target: 4.0, distance: 0.05 }

// Shafts from a machine that's best left alone.
const good: List<F64> = [10.01, 9.99, 10.02, 10.0, 9.98, 10.01]

fn log_of(values: [F64]) -> List<Event> { values.map(value => Event.measured(value)) }

test "one mistyped reading doesn't move a good machine" {
  advice = advise(log_of(good + [100.1, 10.0]), lathe, costs)
  expect advice.action == :hold and not advice.is_awaiting_repeat
  expect advice.forecast_error.is_near(0.00143, 0.000005)
  expect advice.band.is_near(0.0212, 0.00005)
  expect advice.untouched == good + [100.1, 10.0]
  expect advice.strays == [6]
}

test "one mistyped reading doesn't make a harmful correction look as if it paid off" {
  log = log_of([10.0, 10.01, 9.99]) + [:confirmed(-5)] + log_of([9.95, 99.6, 9.94, 9.95])
  found = review(log, lathe, costs)
  expect found.overall.verdict() == :made_worse
  expect found.strays == [4] and found.overall.measurements == 6
  expect found.overall.off_target_with.is_near(14.08, 1e-9)
  expect found.overall.off_target_without.is_near(0.48, 1e-9)

  advice = advise(log, lathe, costs)
  expect advice.action is :adjust(correction) and correction.steps == 5
  expect advice.review == found
}

// A reading that's this many steps from the one before, and the corrections that came between them.
type Change = Int where -5 <= it <= 5
data Reading { corrections: List<i8>, change: Change }

fn ordinary_log(readings: [Reading]) -> List<Event> {
  var log = log_of(good[..4]), steps = 0
  for reading in readings {
    for correction in reading.corrections {
      log.push(:confirmed(correction))
      steps += correction
    }

    steps += reading.change
    log.push(:measured(lathe.target + F64(steps) * lathe.step))
  }

  log
}

test "a wild reading of any size, anywhere but last, changes no advice and no verdict" (
  readings: List<Reading>,
  place: u16,
  power: u8,
  is_low: Bool,
) {
  log = ordinary_log(readings)
  at = Int(place) % log.size

  // Every event moves the readings by less than 2, so this is far from them all.
  distance = 2.0 * F64(log.size) * 10.0.powi(power)
  typo = if is_low { lathe.target - distance } else { lathe.target + distance }
  mistyped = log[..at] + [:measured(typo)] + log[at..]

  expected = advise(log, lathe, costs)
  advice = advise(mistyped, lathe, costs)
  expect advice.action == expected.action
  expect advice.is_awaiting_repeat == expected.is_awaiting_repeat
  expect advice.forecast_error == expected.forecast_error and advice.band == expected.band
  expect advice.cost_if_left == expected.cost_if_left
  expect advice.process.drift == expected.process.drift
  expect advice.process.noise == expected.process.noise
  expect advice.review.overall == expected.review.overall
  expect review(mistyped, lathe, costs) == advice.review

  position = log[..at].count(event => event is :measured(_))
  expect advice.strays == [position] and advice.review.strays == [position]
  var levels = copy advice.process.levels
  expect levels.remove(position) == expected.process.levels[max(position - 1, 0)]
  expect levels == expected.process.levels
}
