// A real jump, such as a tool change, which more than one measurement has shown.

import deadband { Advice, Costs, Event, Machine, advise }
import ./helpers { Run, is_within, jumps_in, shifting, strays_in, wandering }

const oven = Machine { target: 200.0, step: 1.0 }
const costs = Costs { adjustment: 5.0, off_target: 1.0 }

fn log_of(values: [F64]) -> List<Event> { values.map(value => Event.measured(value)) }

// Readings that are below the oven's target by `swing`, then above it, and so on.
fn zigzag(count: Size, swing: F64) -> List<F64> {
  List.filled_by(count, at => if at % 2 == 0 { oven.target - swing } else { oven.target + swing })
}

fn expect_steps(advice: Advice, steps: Int) {
  expect advice.action is :adjust(correction) and correction.steps == steps
}

fn expect_plain_hold(advice: Advice) {
  expect advice.action == :hold and not advice.is_awaiting_repeat
  expect advice.forecast_error.is_near(0.0, 1e-9)
}

test "a lasting jump after a long steady run is corrected in full" {
  advice = advise(log_of(zigzag(1_000, 1.0) + [220.0, 220.0]), oven, costs)
  expect_steps(advice, -20)
  expect advice.forecast_error == 20.0
  expect advice.process.drift == 0.0 and advice.process.noise.is_near(1.0, 1e-9)
}

test "a right correction of a lasting jump isn't ordered undone" {
  log = log_of(zigzag(1_000, 1.0) + [220.0, 220.0]) + [:confirmed(-20)]
  expect_plain_hold(advise(log, oven, costs))

  advice = advise(log + [:measured(200.0)], oven, costs)
  expect_plain_hold(advice)
  overall = advice.review.overall
  expect (overall.off_target_with, overall.spent, overall.off_target_without)
    == (1800.0, 5.0, 2200.0)
}

test "an old jump that was corrected is neither drift nor noise" {
  jump = each(50, 100)
  jumped = zigzag(2, 3.0).map(value => value + F64(jump))
  log = log_of(zigzag(10, 3.0) + jumped) + [:confirmed(-jump)] + log_of(zigzag(20, 3.0))
  advice = advise(log, oven, costs)
  expect_plain_hold(advice)
  expect advice.process.drift == 0.0 and advice.process.noise.is_near(3.1, 0.005)
  expect advice.band.is_near(0.578, 0.0005)
}

// What 20 ovens with a noise of 3 cost over the 300 readings after their twelfth, if they jump
// after their tenth and are run on the advice.
fn cost_after(jump: F64) -> F64 {
  var total = 0.0
  for seed in 0..20 {
    var log = List<Event>(), moved = 0.0
    for at, noise in wandering(seed, 312, 0.0, 3.0) {
      error = noise + moved + if at >= 10 { jump } else { 0.0 }
      log.push(:measured(oven.target + error))
      if at >= 12 { total += error * error }
      if at >= 2 and advise(log, oven, costs).action is :adjust(correction) {
        log.push(:confirmed(correction.steps))
        moved += correction.amount
        if at >= 12 { total += costs.adjustment }
      }
    }
  }

  total
}

test "an oven that once jumped then costs within 10% of one that never did" {
  set_time_limit(120s)
  expect cost_after(50.0) < 1.1 * cost_after(0.0)
}

fn log_of_whole(values: [Int]) -> List<Event> { log_of(values.map(value => F64(value))) }

fn without_strays(values: [Int]) -> List<Int> {
  var kept = copy values
  for at in strays_in(values).reversed() { _ = kept.remove(at) }
  kept
}

test "however long the run before a lasting jump, the forecast is among the readings since" (
  runs: List<Run>,
  seed: u8,
  steady: u8,
) {
  values = zigzag(4 * Int(steady), 1.0).map(value => if value < oven.target { -1 } else { 1 })
    + shifting(runs, seed)
  kept = without_strays(values)
  since = kept[(jumps_in(kept).last() else return)..].sorted()

  // The operator puts the machine right by the last reading.
  last = kept[kept.size - 1]
  advice =
    advise(log_of_whole(values) + [:confirmed(-last)], Machine { ..oven, target: 0.0 }, costs)
  expect F64(since[0] - last) - 1e-9 <= advice.forecast_error
  expect advice.forecast_error <= F64(since[since.size - 1] - last) + 1e-9
}

test "how large a lasting jump is changes neither the drift nor the noise" (
  runs: List<Run>,
  seed: u8,
  place: u8,
) {
  values = shifting(runs, seed)
  jumps = jumps_in(without_strays(values))
  if jumps.is_empty() { return }

  // The jump is placed among the readings that count.
  var start = Int(jumps[Int(place) % jumps.size]), other = copy values
  for stray in strays_in(values) {
    if stray <= start { start += 1 }
  }

  extra = each(-300, -1, 7, 1_000_000_000_000)
  for edit value in other[start..] { value += extra }
  if strays_in(other) != strays_in(values) or jumps_in(without_strays(other)) != jumps { return }

  process = advise(log_of_whole(values), oven, costs).process
  changed = advise(log_of_whole(other), oven, costs).process
  expect is_within(changed.drift, process.drift, 1e-9)
  expect is_within(changed.noise, process.noise, 1e-9)
}
