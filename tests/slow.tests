// Machines whose corrections take time to show.

import deadband { Event, Problem, reconstruct }
import ./helpers { Line, eighths_shown, response_in_eighths }

const two_late: List<F64> = [0.0, 0.0]

fn log_of(values: [F64]) -> List<Event> { values.map(value => Event.measured(value)) }

// Three measurements at one level, a confirmed correction, and the measurements since.
fn corrected(level: F64, steps: Int, since: [F64]) -> List<Event> {
  log_of([level, level, level]) + [:confirmed(steps)] + log_of(since)
}

fn bad_response() -> List<F64> {
  responses: List<List<F64>> = [
    [0.5, 0.4],
    [-0.1],
    [1.2],
    [F64.nan()],
    [0.0, 1.0, 0.5],
    [1.0, F64.infinity()],
  ]
  responses[each(0..6)]
}

test "a late correction is taken out of a measurement only once it has shown" {
  log = corrected(206.0, -6, [206.0, 206.0, 200.0])
  expect reconstruct(log, 1.0, two_late) == List.filled(6, 206.0)
}

test "a gradual correction is taken out a share at a time" {
  log = corrected(208.0, -8, [204.0, 202.0, 200.0])
  expect reconstruct(log, 1.0, [0.5, 0.75]) == List.filled(6, 208.0)

  geared = corrected(194.0, -3, [194.0, 197.0])
  expect reconstruct(geared, -2.0, [0.0, 0.5]) == List.filled(5, 194.0)
}

test "overlapping corrections add up" {
  log = corrected(204.0, -8, [204.0]) + [:confirmed(4)] + log_of([200.0, 198.0, 200.0])
  expect reconstruct(log, 1.0, [0.0, 0.5]) == List.filled(7, 204.0)
}

test "a response is refused unless its shares rise from 0 to 1" {
  response = bad_response()
  expect reconstruct([], 1.0, response) fails :bad_response
  expect "{Problem.bad_response}"
    == "each share of a response must be from 0 to 1, and no less than the one before"
}

test "a reconstruction agrees with taking each correction out of each measurement" (
  lines: List<Line>,
  shares: List<u8>,
) {
  (eighths, response) = response_in_eighths(shares)
  var expected = List<F64>()
  for at, line in lines {
    if line is :measured(value) {
      expected.push(F64(8 * Int(value) - eighths_shown(lines, at, eighths)) / 8.0)
    }
  }

  expect reconstruct(lines.map(line => line.event()), 1.0, response) == expected
}
