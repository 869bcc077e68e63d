// Machines whose corrections take time to show.

import deadband {
  Comparison, Correction, Costs, Event, Machine, Problem, advise, band, reconstruct, review,
}
import ./helpers {
  Line, corrected, eighths_shown, expect_correction, expect_plain_hold, log_of, response_in_eighths,
  steady,
}
import ./machines { oven, oven_at_zero, oven_costs, two_late }

fn bad_response() -> List<F64> {
  responses: List<List<F64>> = [
    [0.5, 0.4],
    [-0.1],
    [1.2],
    [F64.nan()],
    [0.0, 1.0, 0.5],
    [1.0, F64.infinity()],
  ]
  responses[each(0..6)]
}

test "a late correction is taken out of a measurement only once it has shown" {
  log = corrected(206.0, -6, [206.0, 206.0, 200.0])
  expect reconstruct(log, 1.0, two_late) == List.filled(6, 206.0)
}

test "a gradual correction is taken out a share at a time" {
  log = corrected(208.0, -8, [204.0, 202.0, 200.0])
  expect reconstruct(log, 1.0, [0.5, 0.75]) == List.filled(6, 208.0)

  geared = corrected(194.0, -3, [194.0, 197.0])
  expect reconstruct(geared, -2.0, [0.0, 0.5]) == List.filled(5, 194.0)
}

test "overlapping corrections add up" {
  log = corrected(204.0, -8, [204.0]) + [:confirmed(4)] + log_of([200.0, 198.0, 200.0])
  expect reconstruct(log, 1.0, [0.0, 0.5]) == List.filled(7, 204.0)
}

test "a response is refused unless its shares rise from 0 to 1" {
  response = bad_response()
  expect reconstruct([], 1.0, response) fails :bad_response
  expect review([], oven, oven_costs, response) fails :bad_response
  expect band(0.0, oven, oven_costs, 9, response) fails :bad_response
  expect advise(steady(200.0), oven, oven_costs, response: response) fails :bad_response
  expect "{Problem.bad_response}"
    == "each share of a response must be from 0 to 1, and no less than the one before"
}

test "a reconstruction agrees with taking each correction out of each measurement" (
  lines: List<Line>,
  shares: List<u8>,
) {
  (eighths, response) = response_in_eighths(shares)
  var expected = List<F64>()
  for at, line in lines {
    if line is :measured(value) {
      expected.push(F64(8 * Int(value) - eighths_shown(lines, at, eighths)) / 8.0)
    }
  }

  expect reconstruct(lines.map(line => line.event()), 1.0, response) == expected
}

// How many measurements count, what they cost, what was spent, and what they would have cost.
fn figures(comparison: Comparison) -> (Size, F64, F64, F64) {
  (
    comparison.measurements,
    comparison.off_target_with,
    comparison.spent,
    comparison.off_target_without,
  )
}

test "a correction isn't judged or paid for until it begins to show" {
  found = review(corrected(206.0, -6, List.filled(each(0..=2), 206.0)), oven, oven_costs, two_late)
  expect found.overall.verdict() == :nothing_to_judge and found.overall.spent == 0.0
  expect found.moves.map(move => (move.after, move.comparison.verdict()))
    == [(3, :nothing_to_judge)]
}

test "a late move is placed where it was made, and judged from where it shows" {
  found = review(corrected(206.0, -6, [206.0, 206.0, 200.0]), oven, oven_costs, two_late)
  expect found.overall.verdict() == :paid_off and figures(found.overall) == (6, 180.0, 5.0, 216.0)
  expect found.moves.map(move => (move.after, figures(move.comparison)))
    == [(3, (1, 0.0, 5.0, 36.0))]
}

test "a stray is left out of a review, and still counts toward the wait" {
  found = review(corrected(206.0, -6, [2060.0, 206.0, 200.0]), oven, oven_costs, two_late)
  expect found.strays == [3] and found.overall.verdict() == :paid_off
  expect figures(found.overall) == (5, 144.0, 5.0, 180.0)
}

test "a gradual move is judged on the part of it that had shown" {
  found = review(corrected(208.0, -8, [204.0, 202.0, 200.0]), oven, oven_costs, [0.5, 0.75])
  expect found.moves.map(move => figures(move.comparison)) == [(3, 20.0, 5.0, 192.0)]
}

test "a move is judged until the next one begins to show, and other moves stay in" {
  log = corrected(204.0, -8, [204.0]) + [:confirmed(4)] + log_of([200.0, 198.0, 200.0])
  found = review(log, oven, oven_costs, [0.0, 0.5])
  expect found.moves.map(move => figures(move.comparison))
    == [(1, 0.0, 5.0, 16.0), (2, 4.0, 5.0, 32.0)]
  expect figures(found.overall) == (7, 68.0, 10.0, 112.0)
}

test "a late correction that does harm is blamed once it shows" {
  overall = review(corrected(200.0, 5, [200.0, 205.0]), oven, oven_costs, [0.0]).overall
  expect overall.verdict() == :made_worse and figures(overall) == (5, 25.0, 5.0, 0.0)
}

test "the band's horizon loses a late machine's wait, and the band is infinite if nothing is left" {
  expect band(0.0, oven, oven_costs, 4, two_late).is_near(1.625, 1e-12)
  expect band(0.0, oven, oven_costs, 3, two_late).is_near(2.25, 1e-12)
  expect band(0.0, oven, oven_costs, each(2, 1), two_late) == F64.infinity()
  expect band(0.0, oven, oven_costs, each(0, Int.min_value()), two_late) fails :bad_horizon
}

test "every share below a half takes a measurement from the horizon, and no other does" {
  drift = each(0.0, 0.3)
  expect band(drift, oven, oven_costs, 5, [0.0, 0.499, 0.5, 0.99, 1.0])
    == band(drift, oven, oven_costs, 3)
}

test "a late machine is corrected, and its payback includes the wait" {
  advice = advise(steady(206.0), oven, oven_costs, response: two_late)
  expect expect_correction(advice, -6).payback.is_near(2.14, 0.005)
  expect advice.wait == 2 and advice.cost_if_followed == 0.0 and advice.cost_if_left == 36.0

  free = Costs { ..oven_costs, adjustment: 0.0 }
  expect expect_correction(advise(steady(206.0), oven, free, response: two_late), -6).payback == 2.0
}

test "a late correction isn't made again while it's on its way" {
  log = corrected(206.0, -6, [206.0, 206.0, 200.0].first_items(each(0..=3)))
  advice = advise(log, oven, oven_costs, response: two_late)
  expect_plain_hold(advice, 0.0)
  expect advice.untouched == reconstruct(log, 1.0, two_late)
  expect advice.review == review(log, oven, oven_costs, two_late)
}

test "nor is the rest of a gradual one" {
  log = corrected(208.0, -8, [204.0, 202.0, 200.0].first_items(each(1..=3)))
  advice = advise(log, oven, oven_costs, response: [0.5, 0.75])
  expect_plain_hold(advice, 0.0)
  expect advice.untouched.all(value => value == 208.0)
}

test "a stray during the wait changes no advice" {
  advice =
    advise(corrected(206.0, -6, [2060.0, 206.0, 200.0]), oven, oven_costs, response: two_late)
  expect_plain_hold(advice, 0.0)
  expect advice.strays == [3] and advice.on_its_way == 0.0
}

test "a wrong correction is undone before it has shown" {
  overdone = advise(corrected(204.0, -8, [204.0]), oven, oven_costs, response: [0.0, 0.5])
  expect overdone.forecast_error == -4.0 and overdone.on_its_way == -8.0
  _ = expect_correction(overdone, 4)

  needless = advise(corrected(200.0, 5, [200.0]), oven, oven_costs, response: [0.0])
  expect needless.review.overall.verdict() == :nothing_to_judge and needless.on_its_way == 5.0
  _ = expect_correction(needless, -5)
}

test "a horizon that's given loses a late machine's wait, and the default one doesn't" {
  log = steady(202.0)
  four = advise(log, oven, oven_costs, 4, two_late)
  expect four.band.is_near(1.625, 1e-12) and expect_correction(four, -2).payback == 3.25

  horizon = each(1..=3)
  shorter = advise(log, oven, oven_costs, horizon, two_late)
  expect_plain_hold(shorter, 2.0)
  expect shorter.band == band(0.0, oven, oven_costs, horizon, two_late)

  expect advise(log, oven, oven_costs, 0, two_late) fails :bad_horizon
  expect advise(log, oven, oven_costs, response: List.filled(9, 0.0)).band
    == advise(log, oven, oven_costs).band
}

test "a correction isn't too late if nearly all of it would show within the horizon" {
  advice = advise(steady(250.0), oven, oven_costs, 3, [0.9, 0.99, 0.999])
  expect expect_correction(advice, -50).payback == 0.002
  expect advice.band.is_near(1.33, 0.005) and advice.wait == 3
  expect advice.band == band(0.0, oven, oven_costs, 3, [0.9, 0.99, 0.999])
}

test "half a correction counts as all of it, in the band and in its payback" {
  (response, half_width, payback) = each(([0.5, 0.75], 1.625, 0.002), ([0.25, 0.5], 2.25, 1.002))
  advice = advise(steady(250.0), oven, oven_costs, 2, response)
  expect expect_correction(advice, -50).payback == payback and advice.wait == 2
  expect advice.band.is_near(half_width, 1e-12)
  expect advice.band == band(0.0, oven, oven_costs, 2, response)
}

test "less than half counts as none" {
  (response, horizon) = each(([0.25, 0.5], 1), ([0.0, 0.0], 2), ([0.499, 0.499], 2))
  advice = advise(steady(250.0), oven, oven_costs, horizon, response)
  expect_plain_hold(advice, 50.0)
  expect "{advice}".contains("too late")
  expect band(0.0, oven, oven_costs, horizon, response) == F64.infinity()
}

test "if a correction would come too late, it's a plain hold even after a jump" {
  advice = advise(log_of([200.0, 201.0, 290.0]), oven, oven_costs, 2, two_late)
  expect advice.in_doubt == 2 and advice.action == :hold and not advice.is_awaiting_repeat
}

test "both expected costs allow for drift during the wait" {
  log = log_of([200.0, 201.0, 202.0, 203.0, 204.0])
  slow = advise(log, oven, oven_costs, response: two_late)
  _ = expect_correction(slow, -4)
  expect slow.cost_if_followed == 3.0 and slow.cost_if_left == 19.0
  expect advise(log, oven, oven_costs, response: [0.0, 0.0, 1.0]) == slow

  prompt = advise(log, oven, oven_costs, response: List.filled(each(0, 1), 1.0))
  expect prompt.cost_if_followed == 1.0 and prompt.cost_if_left == 17.0
  expect prompt == advise(log, oven, oven_costs)

  // One drift off target costs 12 here, and so does the forecast's uncertainty.
  quoted = Costs { ..oven_costs, off_target: 3.0, distance: 0.5 }
  expect advise(log, oven, quoted, response: two_late).cost_if_followed == 36.0
}

test "advice gives the amount that's on its way" {
  since = each(0..=3)
  late = corrected(206.0, -6, [206.0, 206.0, 200.0][..since])
  expect advise(late, oven, oven_costs, response: two_late).on_its_way
    == [-6.0, -6.0, -6.0, 0.0][since]

  gradual = corrected(208.0, -8, [204.0, 202.0, 200.0][..since])
  expect advise(gradual, oven, oven_costs, response: [0.5, 0.75]).on_its_way
    == [-8.0, -4.0, -2.0, 0.0][since]
}

test "the amount on its way is signed, and in the measurement's units" {
  advice = advise(
    corrected(194.0, -3, [194.0, 197.0]),
    Machine { ..oven, step: -2.0 },
    oven_costs,
    response: [0.0, 0.5],
  )
  expect_plain_hold(advice, 0.0)
  expect advice.on_its_way == 3.0
}

test "an unconfirmed correction isn't on its way" {
  log = steady(206.0) + [:unconfirmed(-6)] + log_of([206.0, 206.0])
  advice = advise(log, oven, oven_costs, response: two_late)
  _ = expect_correction(advice, -6)
  expect advice.on_its_way == 0.0
}

test "nothing is on its way if what's left of two corrections cancels out, however it's rounded" {
  log = corrected(200.0, 3, [200.3]) + [:confirmed(-1), :measured(202.0)]
  expect advise(log, oven, oven_costs, response: [0.1, 0.7]).on_its_way == 0.0
}

test "a slow machine gets the same action as a prompt one with the same reconstruction" (
  later: List<Line>,
  shares: List<u8>,
) {
  (eighths, response) = response_in_eighths(shares.first_items(each(2, shares.size)))
  lines = [Line.measured(0), Line.measured(1), Line.measured(0)] + later

  // Each line gives a measurement as it would be untouched, and both machines add their
  // corrections.
  var slow_log = List<Event>(), prompt_log = List<Event>(), last_shown = 0
  for at, line in lines {
    if line is :measured(value) {
      last_shown = eighths_shown(lines, at, eighths)
      slow_log.push(:measured(F64(8 * Int(value) + last_shown) / 8.0))
      prompt_log.push(:measured(F64(8 * Int(value) + eighths_shown(lines, at, [])) / 8.0))
    } else {
      slow_log.push(line.event())
      prompt_log.push(line.event())
    }
  }

  slow = advise(slow_log, oven_at_zero, oven_costs, response: response)
  prompt = advise(prompt_log, oven_at_zero, oven_costs)
  expect slow.untouched == prompt.untouched and slow.forecast_error == prompt.forecast_error
  expect slow.is_awaiting_repeat == prompt.is_awaiting_repeat
  expect slow.on_its_way * 8.0 == F64(eighths_shown(lines, lines.size, []) - last_shown)

  before_half_shows = F64(eighths.count(share => share < 4))
  match prompt.action {
    :hold => expect slow.action == :hold
    :adjust(correction) => expect slow.action
      == :adjust(Correction { ..correction, payback: correction.payback + before_half_shows })
  }
}
