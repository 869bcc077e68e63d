test "a confirmed correction is taken out of every later measurement" {
  log: List<Event> = [
    :measured(11.0),
    :confirmed(-2),
    :measured(10.0),
    :measured(10.25),
    :confirmed(3),
    :measured(12.0),
  ]

  expect reconstruct(log, 0.5) == [11.0, 11.0, 11.25, 11.5]
}

test "an unconfirmed correction is left out of the reconstruction" {
  expect reconstruct([:measured(11.0), :unconfirmed(-2), :measured(10.0)], 0.5) == [11.0, 10.0]
}

test "a step up may lower the measurement" {
  expect reconstruct([:confirmed(2), :measured(10.0)], -0.5) == [11.0]
}

test "an empty log has an empty reconstruction" { expect reconstruct([], 1.0).is_empty() }

test "a step that's 0 or isn't finite is refused" {
  expect reconstruct([:measured(1.0)], each(0.0, F64.nan(), F64.infinity())) fails :bad_step
}

test "a measurement that isn't finite is refused, with its position" {
  bad = each(F64.nan(), F64.infinity(), -F64.infinity())
  expect reconstruct([:measured(1.0), :confirmed(1), :measured(bad)], 1.0) fails :bad_measurement(1)
}

test "corrections that add up to more than a number can hold are refused" {
  expect reconstruct([:confirmed(Int.max_value()), :confirmed(1)], 1.0) fails :overflow
  expect reconstruct([:confirmed(1000), :measured(0.0)], 1e308) fails :overflow
}
