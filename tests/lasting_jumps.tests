// A real jump, such as a tool change, which more than one measurement has shown.

import deadband { Event, Machine, advise, separate }
import ./helpers {
  Run, expect_correction, expect_plain_hold, is_within, lasting_jumps_in, log_of, shifting,
  strays_in, wandering,
}
import ./machines { lathe, oven, oven_at_zero, oven_costs }

// Readings that are below the oven's target by `swing`, then above it, and so on.
fn zigzag(count: Size, swing: F64) -> List<F64> {
  List.filled_by(count, at => if at % 2 == 0 { oven.target - swing } else { oven.target + swing })
}

test "a lasting jump after a long steady run is corrected in full" {
  advice = advise(log_of(zigzag(1_000, 1.0) + [220.0, 220.0]), oven, oven_costs)
  _ = expect_correction(advice, -20)
  expect advice.forecast_error == 20.0
  expect advice.process.drift == 0.0 and advice.process.noise.is_near(1.0, 1e-9)
}

test "a right correction of a lasting jump isn't ordered undone" {
  log = log_of(zigzag(1_000, 1.0) + [220.0, 220.0]) + [:confirmed(-20)]
  expect_plain_hold(advise(log, oven, oven_costs), 0.0, tolerance: 1e-9)

  advice = advise(log + [:measured(200.0)], oven, oven_costs)
  expect_plain_hold(advice, 0.0, tolerance: 1e-9)
  overall = advice.review.overall
  expect (overall.off_target_with, overall.spent, overall.off_target_without)
    == (1800.0, 5.0, 2200.0)
}

test "a right correction is undone if the change was just too small to be a lasting jump" {
  run = zigzag(1_000, 1.0)
  under = log_of(run + [211.0, 211.0]) + [:confirmed(-11), :measured(200.0)]
  _ = expect_correction(advise(under, oven, oven_costs), 11)

  over = log_of(run + [212.0, 212.0]) + [:confirmed(-12), :measured(200.0)]
  expect_plain_hold(advise(over, oven, oven_costs), 0.0)
}

test "an old jump that was corrected is neither drift nor noise" {
  jump = each(50, 100)
  jumped = zigzag(2, 3.0).map(value => value + F64(jump))
  log = log_of(zigzag(10, 3.0) + jumped) + [:confirmed(-jump)] + log_of(zigzag(20, 3.0))
  advice = advise(log, oven, oven_costs)
  expect_plain_hold(advice, 0.0, tolerance: 1e-9)
  expect advice.process.drift == 0.0 and advice.process.noise.is_near(3.1, 0.005)
  expect advice.band.is_near(0.578, 0.0005)
}

test "a jump of five average changes is drift, and one of more is a lasting jump" {
  on_the_threshold = advise(log_of(List.filled(4, 200.0) + [220.0, 220.0]), oven, oven_costs)
  _ = expect_correction(on_the_threshold, -20)
  expect on_the_threshold.process.drift.is_near(8.94, 0.005)

  over = advise(log_of(List.filled(5, 200.0) + [220.0, 220.0]), oven, oven_costs)
  _ = expect_correction(over, -20)
  expect over.process.drift == 0.0 and over.process.noise == 0.0
  expect over.band.is_near(0.857, 0.0005)
}

test "the average change is at least a step, and rounding doesn't put a jump over five of them" {
  machine = Machine { ..lathe, step: each(0.01, -0.01) }
  (level, drift) = each((10.05, 0.0109), (9.95, 0.0109), (10.06, 0.0), (9.94, 0.0))
  advice = advise(log_of(List.filled(20, 10.0) + [level, level]), machine, oven_costs)
  expect is_within(advice.process.drift, drift, 0.005)
}

test "what's left to rounding is one part in a billion of five average changes" {
  (level, is_jump) = each((5.000_000_004, false), (5.000_000_006, true))
  expect (separate(List.filled(20, 0.0) + [level, level], 1.0).drift == 0.0) == is_jump
}

test "the level starts afresh at each lasting jump, in a log or in a bare list" {
  values = List.filled(10, 200.0) + List.filled(10, 220.0) + List.filled(10, 190.0)
  advice = advise(log_of(values), oven, oven_costs)
  _ = expect_correction(advice, 10)
  expect advice.process.drift == 0.0 and advice.process.noise == 0.0
  expect advice.process.levels == values and separate(values) == advice.process
}

test "two lasting jumps in a row leave a stretch of one measurement" {
  values = List.filled(20, 200.0) + [220.0, 240.0, 240.0]
  process = separate(values)
  expect process.drift == 0.0 and process.noise == 0.0 and process.levels == values
}

test "a stray on either side of a lasting jump doesn't hide it" {
  var values = zigzag(100, 1.0) + [220.0, 220.0]
  values.insert(each(99, 100, 101), 2_200.0)
  advice = advise(log_of(values), oven, oven_costs)
  expect advice.strays.size == 1 and advice.forecast_error == 20.0 and advice.process.drift == 0.0
}

test "the forecast after a lasting jump is only as sure as the readings since make it" {
  process = separate(zigzag(1_000, 1.0) + [220.0, 220.0])
  expect is_within(process.uncertainty, 1.5.sqrt(), 1e-9) and not process.has_clear_drift
}

test "drift and noise are still found among thousands of lasting jumps" {
  var values = wandering(1, 40_000, 0.3, 1.0)
  for at, edit value in values { value += 50.0 * F64(at / 20 % 2) }
  process = separate(values)
  expect is_within(process.drift, 0.3, 0.1) and is_within(process.noise, 1.0, 0.05)
  expect process.has_clear_drift
}

// What 20 ovens with a noise of 3 cost over the 300 readings after their twelfth, if they jump
// after their tenth and are run on the advice.
fn cost_after(jump: F64) -> F64 {
  var total = 0.0
  for seed in 0..20 {
    var log = List<Event>(), moved = 0.0
    for at, noise in wandering(seed, 312, 0.0, 3.0) {
      error = noise + moved + if at >= 10 { jump } else { 0.0 }
      log.push(:measured(oven.target + error))
      if at >= 12 { total += error * error }
      if at >= 2 and advise(log, oven, oven_costs).action is :adjust(correction) {
        log.push(:confirmed(correction.steps))
        moved += correction.amount
        if at >= 12 { total += oven_costs.adjustment }
      }
    }
  }

  total
}

test "an oven that once jumped then costs within 10% of one that never did" {
  set_time_limit(120s)
  expect is_within(cost_after(50.0), cost_after(0.0), 0.1)
}

fn log_of_whole(values: [Int]) -> List<Event> { log_of(values.map(value => F64(value))) }

fn without_strays(values: [Int]) -> List<Int> {
  var kept = copy values
  for at in strays_in(values).reversed() { _ = kept.remove(at) }
  kept
}

test "however long the run before a lasting jump, the forecast is among the readings since" (
  runs: List<Run>,
  seed: u8,
  length: u8,
) {
  values = zigzag(4 * Int(length), 1.0).map(value => if value < oven.target { -1 } else { 1 })
    + shifting(runs, seed)
  kept = without_strays(values)
  since = kept[(lasting_jumps_in(kept).last() else return)..].sorted()

  // The operator puts the machine right by the last reading.
  last = kept[kept.size - 1]
  advice = advise(log_of_whole(values) + [:confirmed(-last)], oven_at_zero, oven_costs)
  expect F64(since[0] - last) - 1e-9 <= advice.forecast_error
  expect advice.forecast_error <= F64(since[since.size - 1] - last) + 1e-9
}

test "how large a lasting jump is changes neither the drift nor the noise" (
  runs: List<Run>,
  seed: u8,
  place: u8,
) {
  values = shifting(runs, seed)
  jumps = lasting_jumps_in(without_strays(values))
  if jumps.is_empty() { return }

  // The jump is placed among the readings that count.
  var start = Int(jumps[Int(place) % jumps.size]), other = copy values
  for stray in strays_in(values) {
    if stray <= start { start += 1 }
  }

  extra = each(-300, -1, 7, 1_000_000_000_000)
  for edit value in other[start..] { value += extra }
  if strays_in(other) != strays_in(values) or lasting_jumps_in(without_strays(other)) != jumps {
    return
  }

  process = advise(log_of_whole(values), oven, oven_costs).process
  changed = advise(log_of_whole(other), oven, oven_costs).process
  expect is_within(changed.drift, process.drift, 1e-9)
  expect is_within(changed.noise, process.noise, 1e-9)
}
