import deadband { Machine, advise, review }
import ./helpers { doubts_in, expect_correction, expect_second_look, log_of }
import ./machines { lathe, lathe_costs, oven, oven_at_zero, oven_costs }

test "measuring again after a mistyped third reading doesn't move a good machine" {
  advice = advise(log_of([10.0, 10.01, 100.1, 10.0]), lathe, lathe_costs)
  expect advice.action == :hold and advice.is_awaiting_repeat
  expect advice.strays.is_empty() and advice.forecast_error.is_near(22.5, 0.05)
  expect advice.in_doubt == 2

  fifth = advise(log_of([10.0, 10.01, 100.1, 10.0, 10.01]), lathe, lathe_costs)
  expect fifth.strays == [2] and fifth.in_doubt is none
  expect fifth.action == :hold and not fifth.is_awaiting_repeat
}

test "a mistyped second reading gets a second look, even if it's a gauge's code for an overload" {
  expect_second_look(advise(log_of([10.0, each(100.1, 9.9e37), 10.01]), lathe, lathe_costs), 1)
}

test "inside the band it's a plain hold, though a measurement is in doubt" {
  advice = advise(log_of([100.1, 10.0, 10.01]), lathe, lathe_costs)
  expect advice.in_doubt == 0 and advice.action == :hold and not advice.is_awaiting_repeat
  expect "{advice}".starts_with("Hold. The next measurement")
}

test "a short log in which no measurement stands apart is corrected" {
  _ = expect_correction(advise(log_of([10.0, 10.01, 10.5, 10.5]), lathe, lathe_costs), -50)
  _ = expect_correction(advise(log_of([10.3, 10.31, 10.3]), lathe, lathe_costs), -30)
}

test "a real change right after the first reading waits until the fifth" {
  expect_second_look(advise(log_of([10.0, 10.5, 10.5, 10.51]), lathe, lathe_costs), 0)
  _ = expect_correction(advise(log_of([10.0, 10.5, 10.5, 10.51, 10.5]), lathe, lathe_costs), -50)
}

test "each reading of a runaway is in doubt while it's the last" {
  count = each(3..=6)
  log = log_of([201.0, 202.0, 205.0, 212.0, 230.0, 270.0][..count])
  expect_second_look(advise(log, oven, oven_costs), count - 1)
}

test "a second look that clears the machine can still release an order" {
  log = log_of([200.0, 200.0, 200.0, 209.0])
  expect_second_look(advise(log, oven, oven_costs), 3)

  next = advise(log + [:measured(200.0)], oven, oven_costs)
  _ = expect_correction(next, -2)
  expect next.forecast_error.is_near(1.8, 1e-9) and next.strays.is_empty()
}

test "ten spreads are believed, and more are in doubt" {
  _ = expect_correction(advise(log_of([0.0, 22.0, 2.0]), oven_at_zero, oven_costs), -8)
  _ = expect_correction(advise(log_of([0.0, 0.0, 10.0, 0.0]), oven_at_zero, oven_costs), -3)
  expect_second_look(advise(log_of([0.0, 23.0, 2.0]), oven_at_zero, oven_costs), 1)
  expect_second_look(advise(log_of([0.0, 0.0, 11.0, 0.0]), oven_at_zero, oven_costs), 2)
}

test "exactly ten spreads are believed, however they're rounded" {
  hundredths = each(100, 250, 1000, 49_999)
  (spread, far, is_in_doubt) = each((0, 10, false), (0, 11, true), (3, 33, false), (3, 34, true))
  side = each(1, -1)
  values = [0, far, spread].map(offset => F64(hundredths + side * offset) / 100.0)
  expect (advise(log_of(values), lathe, lathe_costs).in_doubt == 1) == is_in_doubt
}

test "what's left to rounding is one part in a billion of ten spreads" {
  expect advise(log_of([0.0, 10.000_000_005, 0.0]), oven_at_zero, oven_costs).in_doubt is none
  expect advise(log_of([0.0, 10.000_000_02, 0.0]), oven_at_zero, oven_costs).in_doubt == 1
}

test "strays don't count toward a short log's length, but do count in a position" {
  advice = advise(log_of([9_000.0, 10.0, 10.01, 10.5, 10.0]), lathe, lathe_costs)
  expect advice.strays == [0]
  expect_second_look(advice, 3)
}

test "in every small log, the measurement in doubt is the only one that the rule names" {
  set_time_limit(120s)
  readings = [0, 1, 11, 12, -11, 300]
  count = each(3..=6)
  machine = Machine { ..lathe, step: each(0.01, -0.01) }
  for number in 0..readings.size.pow(count) by if count < 6 { 1 } else { 7 } {
    steps = List.filled_by(count, at => readings[number / readings.size.pow(at) % readings.size])
    advice = advise(log_of(steps.map(step => F64(1000 + step) / 100.0)), machine, lathe_costs)
    expected = doubts_in(steps)
    expect expected.size <= 1 and advice.in_doubt == expected.first()
    if advice.in_doubt is not none { expect advice.action == :hold }
  }
}

fn expect_one_warning(words: Str, number: Int) {
  expect words.count("may change") == 1 and words.contains("measurement {number} is in doubt")
}

test "a harmful correction that a mistyped last reading makes look good comes with a warning" {
  log = log_of([10.0, 10.01, 9.99]) + [:confirmed(-5)] + log_of([9.95, 9.94, 9.95, 99.6])
  found = review(log, lathe, lathe_costs)
  expect found.overall.verdict() == :paid_off and found.in_doubt == 6
  expect_one_warning("{found}", 7)
  expect_one_warning("{advise(log, lathe, lathe_costs)}", 7)

  next = advise(log + [:measured(9.95)], lathe, lathe_costs)
  expect next.in_doubt is none and next.review.overall.verdict() == :made_worse
  expect not "{next}".contains("may change")
}

test "a verdict on a short log warns of a measurement in doubt that isn't the last" {
  log = log_of([10.0, 10.01]) + [:confirmed(-5)] + log_of([99.5, 9.95])
  advice = advise(log, lathe, lathe_costs)
  expect_second_look(advice, 2)
  expect_one_warning("{advice}", 3)
  expect_one_warning("{review(log, lathe, lathe_costs)}", 3)
}

test "a verdict comes with its warning even when the advice is a plain hold" {
  advice = advise([:confirmed(1)] + log_of([100.1, 10.0, 10.01]), lathe, lathe_costs)
  expect advice.action == :hold and not advice.is_awaiting_repeat
  expect_one_warning("{advice}", 1)
}

test "a measurement that corrections explain isn't in doubt" {
  log = log_of([10.0, 10.01]) + [:confirmed(50), :measured(10.5), :confirmed(-50), :measured(10.0)]
  advice = advise(log, lathe, lathe_costs)
  expect advice.in_doubt is none and advice.action == :hold and not advice.is_awaiting_repeat
  expect advice.review.overall.verdict() == :made_worse and not "{advice}".contains("may change")
}

test "with no verdict there's nothing to warn of" {
  log = log_of([10.01, 9.99, 10.02, 10.0, 9.98, 10.01, 100.1]) + [:confirmed(each(0, 1))]
  advice = advise(log, lathe, lathe_costs)
  expect_second_look(advice, 6)
  expect advice.review.in_doubt == 6
  expect "{advice.review}" == "There are no past corrections to judge yet."
  expect "{advice}".lines()[0]
    == "Hold, and measure again. The last measurement jumped, so check that it was read correctly."
}

test "of fewer than three measurements, none is in doubt" {
  log = [:confirmed(-5)] + log_of([9.95, 99.6]).first_items(each(0..=2))
  expect review(log, lathe, lathe_costs).in_doubt is none
}
