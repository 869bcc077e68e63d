import deadband { Costs, Event, Machine, advise }

const lathe = Machine { target: 10.0, step: 0.01 }
const costs = Costs { adjustment: 5.0, off_target: 4.0, distance: 0.05 }

fn log_of(values: [F64]) -> List<Event> { values.map(value => Event.measured(value)) }

test "measuring again after a mistyped third reading doesn't move a good machine" {
  advice = advise(log_of([10.0, 10.01, 100.1, 10.0]), lathe, costs)
  expect advice.action == :hold and advice.is_awaiting_repeat
  expect advice.strays.is_empty() and advice.forecast_error.is_near(22.5, 0.05)
}
