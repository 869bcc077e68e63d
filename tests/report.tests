import deadband { Costs, Event, Machine, Problem, advise, review }
import ./helpers { log_of, steady }
import ./machines { coarse_lathe, two_late }

// One step off target costs as much as one adjustment, which keeps the words' figures round.
const steep_costs = Costs { adjustment: 1.0, off_target: 100.0 }

test "advice to adjust gives the direction, the amount and the comparison" {
  advice = advise([:measured(10.1), :measured(10.2), :measured(10.3)], coarse_lathe, steep_costs)
  expect "{advice}".lines() == [
    "Adjust 3 steps down, which moves the measurement by -0.3.",
    "The next measurement is then expected to cost 1, against 10 if nothing is done.",
    "Measurements until it has paid for itself: 0.111.",
    "The forecast is +0.3 from the target, and the band is ±0.0957.",
    "Drift is 0.1 a measurement, and noise is 0. There's no clear evidence of drift.",
    "There are no past corrections to judge yet.",
  ]
}

test "on a machine that's geared the other way, the direction is that of its steps" {
  reversed = Machine { ..coarse_lathe, step: -0.3 }
  advice = advise([:measured(10.1), :measured(10.2), :measured(10.3)], reversed, steep_costs)
  expect "{advice}".starts_with("Adjust 1 step up, which moves the measurement by -0.3.\n")
}

test "advice to hold gives no amount" {
  advice = advise([:measured(10.0), :measured(10.0), :measured(10.0)], coarse_lathe, steep_costs)
  expect "{advice}".starts_with(
    "Hold. The next measurement is expected to cost 0.\nThe forecast is 0 "
  )
}

test "a review names the move that did the most harm" {
  log: List<Event> = [
    :measured(10.1),
    :confirmed(-1),
    :measured(9.8),
    :confirmed(2),
    :measured(10.3),
    :confirmed(-3),
    :measured(10.0),
  ]

  expect "{review(log, coarse_lathe, steep_costs)}".lines() == [
    "Past corrections made things worse. The typical error was 0.187, against 0.158 untouched.",
    "Being off target cost 14 and adjusting cost 3, against 10 for doing nothing.",
    "Of 3 moves, 2 did harm. The worst was 2 steps up, after 2 measurements.",
  ]
}

test "a review tells corrections that paid from those that only helped" {
  (adjustment, words) = each((1.0, "paid off."), (5.0, "weren't worth their cost."))
  found =
    review([:confirmed(-2), :measured(10.0)], coarse_lathe, Costs { ..steep_costs, adjustment })
  expect "{found}".starts_with("Past corrections {words}")
}

test "advice to hold for a second measurement says so" {
  advice = advise([:measured(10.0), :measured(10.1), :measured(101.0)], coarse_lathe, steep_costs)
  expect "{advice}".starts_with("Hold, and measure again. The last measurement jumped")
}

test "a second look at an earlier measurement names it, counting from 1" {
  advice = advise([:measured(10.0), :measured(101.0), :measured(10.1)], coarse_lathe, steep_costs)
  expect "{advice}".lines()[0]
    == "Hold, and measure again. Check that measurement 2 was read correctly, since it's far from the others."
}

test "advice and reviews say once how many strays were left out, and which was the latest" {
  (first, words) = each(
    (10.0, "Left out 1 stray measurement. The latest was measurement 7."),
    (1.0, "Left out 2 stray measurements. The latest was measurement 7."),
  )
  var log = log_of([first, 10.0, 10.1, 10.0, 9.9, 10.0, 100.0, 10.0])
  log.insert(3, :confirmed(each(0, 1)))  // With 0, there are no corrections to judge.
  for text in [
    "{advise(log, coarse_lathe, steep_costs)}",
    "{review(log, coarse_lathe, steep_costs)}",
  ] {
    expect text.ends_with(".\n{words}") and text.count("stray") == 1
  }
}

test "a warning comes after the verdicts that it's about, and counts strays in its position" {
  var log = log_of([1.0, 10.0, 10.1, 10.0, 9.9, 10.0, 12.0])
  log.insert(6, :confirmed(1))
  expect "{review(log, coarse_lathe, steep_costs)}".lines()[2..] == [
    "Of 1 move, 1 did harm. The worst was 1 step up, after 6 measurements.",
    "The verdict may change, since measurement 7 is in doubt.",
    "Left out 1 stray measurement. The latest was measurement 1.",
  ]
}

test "an amount is given in full, though the estimates around it are rounded" {
  fine = Machine { target: 10.0, step: 0.000_125 }
  advice = advise(steady(11.234_5), fine, steep_costs)
  expect "{advice}".starts_with(
    "Adjust 9,876 steps down, which moves the measurement by -1.2345.\n"
  )
}

test "one step down is singular too" {
  advice = advise(steady(10.1), coarse_lathe, steep_costs)
  expect "{advice}".starts_with("Adjust 1 step down, which moves the measurement by -0.1.\n")
}

test "advice to hold below the target gives its cost and its sign" {
  advice = advise(steady(9.96), coarse_lathe, steep_costs)
  expect "{advice}".starts_with(
    "Hold. The next measurement is expected to cost 0.16.\nThe forecast is -0.04 from the target"
  )
}

test "clear drift comes with no caution" {
  ramp = List.filled_by(20, at => Event.measured(10.0 + F64(at) / 10.0))
  expect "{advise(ramp, coarse_lathe, steep_costs)}".contains(
    "\nDrift is 0.1 a measurement, and noise is 0.\n"
  )
}

test "the worst move is the one that added the most cost, and a harmless one isn't counted" {
  log: List<Event> = [
    :confirmed(1),
    :measured(10.6),  // It costs 36 against 25, which is the highest cost.
    :confirmed(-4),
    :measured(9.6),  // It costs 16 against 0, which is the most harm.
    :confirmed(1),
    :measured(10.0),  // It costs 0 against 1, which only just covers the adjustment.
    :confirmed(5),
  ]

  expect "{review(log, coarse_lathe, steep_costs)}".ends_with(
    "Of 4 moves, 2 did harm. The worst was 4 steps down, after 1 measurement."
  )
}

test "a refusal counts measurements from 1" {
  expect "{Problem.bad_measurement(0)}" == "measurement number 1 isn't a finite number"
}

test "with a wait, advice says which measurement its costs are for, and that it allows for the wait" {
  log: List<Event> = [:measured(10.1), :measured(10.2), :measured(10.3)]
  expect "{advise(log, coarse_lathe, steep_costs, response: two_late)}".lines() == [
    "Adjust 3 steps down, which moves the measurement by -0.3.",
    "The 3rd measurement from now is then expected to cost 3, against 12 if nothing is done.",
    "Measurements until it has paid for itself: 2.11.",
    "The forecast is +0.3 from the target, and the band is ±0.0957.",
    "The forecast allows for a wait of 2 measurements.",
    "Drift is 0.1 a measurement, and noise is 0. There's no clear evidence of drift.",
    "There are no past corrections to judge yet.",
  ]
}

test "with a wait, advice says how much is on its way" {
  (level, steps, amount) = each((10.5, -5, "-0.5"), (-113.5, 1235, "+123.5"))
  log = steady(level) + [:confirmed(steps)]
  lines = "{advise(log, coarse_lathe, steep_costs, response: [0.0])}"
  expect lines.starts_with("Hold. The 2nd measurement from now is expected to cost 0.\n")
  expect lines.lines()[2]
    == "The forecast allows for a wait of 1 measurement, and {amount} is on its way."
}

test "with no wait, the words are the same as with no response, and nothing is said to be on its way" {
  log = steady(10.5) + [:confirmed(each(-5, -1))]
  advice = advise(log, coarse_lathe, steep_costs, response: [1.0, 1.0])
  expect "{advice}" == "{advise(log, coarse_lathe, steep_costs)}"
  expect advice.on_its_way < 0.0 and not "{advice}".contains("way")
}

test "if a correction would come too late, the words say so in place of the band" {
  advice = advise(steady(10.5), coarse_lathe, steep_costs, each(1, 2), two_late)
  expect "{advice}".lines()[..2] == [
    "Hold. The 3rd measurement from now is expected to cost 25.",
    "The forecast is +0.5 from the target, and a correction would come too late.",
  ]
}

test "the measurement after any wait has its English ending" {
  (wait, name) =
    each((3, "4th"), (10, "11th"), (12, "13th"), (20, "21st"), (111, "112th"), (1001, "1,002nd"))
  advice = advise(steady(10.0), coarse_lathe, steep_costs, response: List.filled(wait, 0.0))
  expect "{advice}".starts_with("Hold. The {name} measurement from now is")
}

test "advice that's cut short says so, and gives the forecast error that will be left" {
  advice = advise(steady(10.8), coarse_lathe, steep_costs, limit: 0.3)
  expect "{advice}".lines() == [
    "Adjust 3 steps down, which moves the measurement by -0.3.",
    "The correction was cut short by the limit, which leaves a forecast error of +0.5.",
    "The next measurement is then expected to cost 25, against 64 if nothing is done.",
    "Measurements until it has paid for itself: 0.0256.",
    "The forecast is +0.8 from the target, and the band is ±0.0667.",
    "Drift is 0 a measurement, and noise is 0. There's no clear evidence of drift.",
    "There are no past corrections to judge yet.",
  ]

  below = advise(steady(9.2), coarse_lathe, steep_costs, limit: 0.3)
  expect "{below}".lines()[1].ends_with(" leaves a forecast error of -0.5.")
}

test "if a limit leaves no room for a step, the words say why it's a hold" {
  advice = advise(steady(10.8), coarse_lathe, steep_costs, limit: 0.05)
  expect "{advice}".lines()[..2] == [
    "Hold. The next measurement is expected to cost 64.",
    "The correction was cut short by the limit, which leaves a forecast error of +0.8. Even one step is over the limit.",
  ]
}

test "a limit that isn't in the way isn't mentioned" {
  log = steady(each(10.0, 10.1, 10.3))
  expect "{advise(log, coarse_lathe, steep_costs, limit: 0.3)}"
    == "{advise(log, coarse_lathe, steep_costs)}"
}

test "advice to wait for a measurement says why, in the same words whatever was confirmed" {
  (steps, error) = each((-3, "+0.5"), (-1, "+0.7"), (-5, "+0.3"), (2, "+1"))
  log = steady(10.8) + [:confirmed(steps)]
  expect "{advise(log, coarse_lathe, steep_costs, limit: 0.3)}".lines()[..2] == [
    "Hold, and measure again. With a limit, a confirmed correction must be followed by a measurement.",
    "The forecast is {error} from the target, and the band is ±0.0667.",
  ]
}
