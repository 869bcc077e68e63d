// Machines whose corrections take time to show.

import deadband { Comparison, Costs, Event, Machine, Problem, band, reconstruct, review }
import ./helpers { Line, eighths_shown, response_in_eighths }

const oven = Machine { target: 200.0, step: 1.0 }
const costs = Costs { adjustment: 5.0, off_target: 1.0 }
const two_late: List<F64> = [0.0, 0.0]

fn log_of(values: [F64]) -> List<Event> { values.map(value => Event.measured(value)) }

// Three measurements at one level, a confirmed correction, and the measurements since.
fn corrected(level: F64, steps: Int, since: [F64]) -> List<Event> {
  log_of([level, level, level]) + [:confirmed(steps)] + log_of(since)
}

fn bad_response() -> List<F64> {
  responses: List<List<F64>> = [
    [0.5, 0.4],
    [-0.1],
    [1.2],
    [F64.nan()],
    [0.0, 1.0, 0.5],
    [1.0, F64.infinity()],
  ]
  responses[each(0..6)]
}

test "a late correction is taken out of a measurement only once it has shown" {
  log = corrected(206.0, -6, [206.0, 206.0, 200.0])
  expect reconstruct(log, 1.0, two_late) == List.filled(6, 206.0)
}

test "a gradual correction is taken out a share at a time" {
  log = corrected(208.0, -8, [204.0, 202.0, 200.0])
  expect reconstruct(log, 1.0, [0.5, 0.75]) == List.filled(6, 208.0)

  geared = corrected(194.0, -3, [194.0, 197.0])
  expect reconstruct(geared, -2.0, [0.0, 0.5]) == List.filled(5, 194.0)
}

test "overlapping corrections add up" {
  log = corrected(204.0, -8, [204.0]) + [:confirmed(4)] + log_of([200.0, 198.0, 200.0])
  expect reconstruct(log, 1.0, [0.0, 0.5]) == List.filled(7, 204.0)
}

test "a response is refused unless its shares rise from 0 to 1" {
  response = bad_response()
  expect reconstruct([], 1.0, response) fails :bad_response
  expect review([], oven, costs, response) fails :bad_response
  expect band(0.0, oven, costs, 9, response) fails :bad_response
  expect "{Problem.bad_response}"
    == "each share of a response must be from 0 to 1, and no less than the one before"
}

test "a reconstruction agrees with taking each correction out of each measurement" (
  lines: List<Line>,
  shares: List<u8>,
) {
  (eighths, response) = response_in_eighths(shares)
  var expected = List<F64>()
  for at, line in lines {
    if line is :measured(value) {
      expected.push(F64(8 * Int(value) - eighths_shown(lines, at, eighths)) / 8.0)
    }
  }

  expect reconstruct(lines.map(line => line.event()), 1.0, response) == expected
}

// How many measurements count, what they cost, what was spent, and what they would have cost.
fn figures(comparison: Comparison) -> (Size, F64, F64, F64) {
  (
    comparison.measurements,
    comparison.off_target_with,
    comparison.spent,
    comparison.off_target_without,
  )
}

test "a correction isn't judged or paid for until it begins to show" {
  found = review(corrected(206.0, -6, List.filled(each(0..=2), 206.0)), oven, costs, two_late)
  expect found.overall.verdict() == :nothing_to_judge and found.overall.spent == 0.0
  expect found.moves.map(move => (move.after, move.comparison.verdict()))
    == [(3, :nothing_to_judge)]
}

test "a late move is placed where it was made, and judged from where it shows" {
  found = review(corrected(206.0, -6, [206.0, 206.0, 200.0]), oven, costs, two_late)
  expect found.overall.verdict() == :paid_off and figures(found.overall) == (6, 180.0, 5.0, 216.0)
  expect found.moves.map(move => (move.after, figures(move.comparison)))
    == [(3, (1, 0.0, 5.0, 36.0))]
}

test "a stray is left out of a review, and still counts toward the wait" {
  found = review(corrected(206.0, -6, [2060.0, 206.0, 200.0]), oven, costs, two_late)
  expect found.strays == [3] and found.overall.verdict() == :paid_off
  expect figures(found.overall) == (5, 144.0, 5.0, 180.0)
}

test "a gradual move is judged on the part of it that had shown" {
  found = review(corrected(208.0, -8, [204.0, 202.0, 200.0]), oven, costs, [0.5, 0.75])
  expect found.moves.map(move => figures(move.comparison)) == [(3, 20.0, 5.0, 192.0)]
}

test "a move is judged until the next one begins to show, and other moves stay in" {
  log = corrected(204.0, -8, [204.0]) + [:confirmed(4)] + log_of([200.0, 198.0, 200.0])
  found = review(log, oven, costs, [0.0, 0.5])
  expect found.moves.map(move => figures(move.comparison))
    == [(1, 0.0, 5.0, 16.0), (2, 4.0, 5.0, 32.0)]
  expect figures(found.overall) == (7, 68.0, 10.0, 112.0)
}

test "a late correction that does harm is blamed once it shows" {
  overall = review(corrected(200.0, 5, [200.0, 205.0]), oven, costs, [0.0]).overall
  expect overall.verdict() == :made_worse and figures(overall) == (5, 25.0, 5.0, 0.0)
}

test "the band's horizon loses the wait, and the band is infinite if nothing is left" {
  expect band(0.0, oven, costs, 4, two_late).is_near(1.625, 1e-12)
  expect band(0.0, oven, costs, 3, two_late).is_near(2.25, 1e-12)
  expect band(0.0, oven, costs, each(2, 1), two_late) == F64.infinity()
  expect band(0.0, oven, costs, each(0, Int.min_value()), two_late) fails :bad_horizon
}

test "every share below 1 takes a measurement from the horizon, and no other does" {
  drift = each(0.0, 0.3)
  expect band(drift, oven, costs, 5, [0.0, 0.5, 0.99, 1.0, 1.0]) == band(drift, oven, costs, 2)
}
