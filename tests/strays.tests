import deadband { Costs, Event, Machine, advise, review }

const lathe = Machine { target: 10.0, step: 0.01 }
const costs = Costs { adjustment: 5.0, off_target: 4.0, distance: 0.05 }

// Shafts from a machine that's best left alone.
const good: List<F64> = [10.01, 9.99, 10.02, 10.0, 9.98, 10.01]

fn log_of(values: [F64]) -> List<Event> { values.map(value => Event.measured(value)) }

test "one mistyped reading doesn't move a good machine" {
  advice = advise(log_of(good + [100.1, 10.0]), lathe, costs)
  expect advice.action == :hold and not advice.is_awaiting_repeat
  expect advice.forecast_error.is_near(0.00143, 0.000005)
  expect advice.band.is_near(0.0212, 0.00005)
  expect advice.untouched == good + [100.1, 10.0]
}

test "one mistyped reading doesn't make a harmful correction look as if it paid off" {
  log = log_of([10.0, 10.01, 9.99]) + [:confirmed(-5)] + log_of([9.95, 99.6, 9.94, 9.95])
  found = review(log, lathe, costs)
  expect found.overall.verdict() == :made_worse
  expect found.overall.measurements == 6
  expect found.overall.off_target_with.is_near(14.08, 1e-9)
  expect found.overall.off_target_without.is_near(0.48, 1e-9)

  advice = advise(log, lathe, costs)
  expect advice.action is :adjust(correction) and correction.steps == 5
  expect advice.review == found
}
