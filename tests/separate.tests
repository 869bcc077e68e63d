import deadband { Event, reconstruct, separate }
import ./helpers { Run, is_within, lasting_jumps_in, shifting, wandering }

test "the drift and the noise that made a long series are found" {
  (drift, noise) = each((0.05, 1.0), (0.3, 1.0), (2.0, 3.0), (1.0, 0.5))
  process = separate(wandering(1, 20_000, drift, noise))
  expect is_within(process.drift, drift, 0.15) and is_within(process.noise, noise, 0.05)
  expect process.has_clear_drift
}

test "pure noise is seldom taken for drift" {
  count = each(10, 30, 200)
  var alarms = 0
  for seed in 0..400 {
    if separate(wandering(seed, count, 0.0, 1.0)).has_clear_drift { alarms += 1 }
  }

  expect alarms < 400 / 20
}

test "a zigzag is all noise, and its level is its mean" {
  process = separate([9.0, 11.0, 9.0, 11.0])
  expect process.drift == 0.0 and is_within(process.noise, (4.0 / 3.0).sqrt(), 1e-12)
  expect process.levels.all(level => is_within(level, 10.0, 1e-12))
  expect is_within(process.uncertainty, process.noise * (1.0 + 1.0 / 4.0).sqrt(), 1e-12)
}

test "a ramp is all drift" {
  process = separate([1.0, 2.0, 3.0, 4.0, 5.0])
  expect process.drift == 1.0 and process.noise == 0.0 and process.uncertainty == 1.0
  expect process.levels == [1.0, 2.0, 3.0, 4.0, 5.0]
}

test "a constant has neither drift nor noise" {
  process = separate([7.0, 7.0, 7.0])
  expect process.drift == 0.0 and process.noise == 0.0 and process.levels == [7.0, 7.0, 7.0]
  expect process.gain == 0.0 and not process.has_clear_drift
}

test "given the step, a reconstruction's rounding isn't drift" {
  log = List.filled(10, Event.measured(0.0))
    + [:confirmed(3)]
    + List.filled(10, Event.measured(0.3))
  process = separate(reconstruct(log, 0.1), 0.1)
  expect process.drift == 0.0 and process.noise == 0.0 and not process.has_clear_drift
}

test "what's left to rounding is a billionth of a step, and nothing if no step is given" {
  step = each(100.0, -100.0)
  expect separate([0.0, 0.25e-7, 0.5e-7], step).drift == 0.0
  expect separate([0.0, 1e-7, 2e-7], step).drift == 1e-7
  expect separate([0.0, 1e-20, 2e-20]).drift == 1e-20
}

test "the unit of measurement and its zero don't matter" {
  unit = each(1e-200, 25.4, 1e200)
  values = wandering(2, 100, 0.3, 1.0)
  plain = separate(values)
  converted = separate(values.map(value => (value + 1e6) * unit))
  expect is_within(converted.drift, plain.drift * unit, 1e-3)
  expect is_within(converted.noise, plain.noise * unit, 1e-3)
}

test "measurements that can't be separated are refused" {
  expect separate([]) fails :too_few_measurements
  expect separate([1.0, 2.0]) fails :too_few_measurements
  expect separate([1.0, 2.0, F64.nan()]) fails :bad_measurement(2)
  expect separate([1e308, -1e308, 0.0]) fails :overflow
  expect separate([1.0, 2.0, 3.0], each(0.0, F64.nan(), F64.infinity())) fails :bad_step
}

test "any measurements give finite answers, or are refused" (values: List<F64>) {
  process = separate(values) catch _ { return }
  expect process.drift.is_finite() and process.noise.is_finite() and 0.0 <= process.gain <= 1.0
  expect process.levels.all(level => level.is_finite())
}

// The rest compares the filter with the textbook's formulas, which use whole matrices.

// Solves a positive definite system by elimination. Also returns the log of its determinant.
fn solve(take matrix: List<List<F64>>, take right: List<F64>) -> (List<F64>, F64) {
  var log_determinant = 0.0
  for i in 0..right.size {
    log_determinant += matrix[i][i].ln()
    for j in 0..right.size {
      if j == i { continue }
      factor = matrix[j][i] / matrix[i][i]
      for k in 0..right.size { matrix[j][k] -= factor * matrix[i][k] }
      right[j] -= factor * right[i]
    }
  }

  (List.filled_by(right.size, i => right[i] / matrix[i][i]), log_determinant)
}

fn changes_of(values: [F64]) -> List<F64> {
  List.filled_by(values.size - 1, i => values[i + 1] - values[i])
}

// A change is one step of drift and two doses of noise, and shares a dose with each neighbor.
fn covariance(size: Size, drift: F64, noise: F64) -> List<List<F64>> {
  List.filled_by(size, i => List.filled_by(size, j => match (i - j).abs() {
    0 => drift * drift + 2.0 * noise * noise
    1 => -noise * noise
    else => 0.0
  }))
}

fn log_likelihood(values: [F64], drift: F64, noise: F64) -> F64 {
  changes = changes_of(values)
  (weights, log_determinant) = solve(covariance(changes.size, drift, noise), changes)
  var squares = 0.0
  for i, change in changes { squares += change * weights[i] }
  -(log_determinant + squares) / 2.0
}

test "no other drift and noise explain the measurements better" {
  values = wandering(each(0..6), each(3, 12), 0.5, 1.0)
  process = separate(values)
  found = log_likelihood(values, process.drift, process.noise)
  for drift in 0..=20 {
    for noise in 0..=20 {
      if drift + noise == 0 { continue }
      expect log_likelihood(values, F64(drift) / 10.0, F64(noise) / 10.0) <= found + 1e-6
    }
  }
}

test "nor does any drift or noise that's close to the fit" {
  values = wandering(each(0..60), each(6, 20), each(0.1, 0.5), 1.0)
  process = separate(values)
  found = log_likelihood(values, process.drift, process.noise)
  for factor in [0.999, 1.001] {
    expect log_likelihood(values, process.drift * factor, process.noise) <= found + 1e-9
    expect log_likelihood(values, process.drift, process.noise * factor) <= found + 1e-9
  }

  // A fit with no drift has no neighbors by that measure, so this adds a little.
  expect log_likelihood(values, process.drift + 0.01 * process.noise, process.noise) <= found + 1e-6
}

// A scan of gains that's coarser, or that stops sooner, takes each of these for pure noise.
test "a narrow peak of the likelihood is found, and so is a very slight drift" {
  (seed, gain) = each((15, 0.73), (1571, 0.46), (1027, 0.06))
  values = wandering(seed, 12, 0.5, 1.0)
  process = separate(values)
  expect process.gain.is_near(gain, 0.01)
  expect log_likelihood(values, process.drift, process.noise) > likelihood_as_noise(values)
}

// The log of the likelihood, with no drift and the noise that fits best.
fn likelihood_as_noise(values: [F64]) -> F64 {
  mean = values.sum() / F64(values.size)
  squares = values.sum(value => (value - mean).powi(2))
  log_likelihood(values, 0.0, (squares / F64(values.size - 1)).sqrt())
}

test "drift is clear when it passes the likelihood ratio test against pure noise" {
  values = wandering(each(0..200), 12, 0.7, 1.0)
  process = separate(values)
  ratio = log_likelihood(values, process.drift, process.noise) - likelihood_as_noise(values)
  expect process.has_clear_drift == (2.0 * ratio > 2.71)
}

test "the gain is the share of a surprise that lasts, given the drift and the noise" {
  process = separate(wandering(each(0..5), 200, 0.5, 1.0))
  ratio = process.drift / process.noise
  expect is_within(process.gain, ratio * ((ratio * ratio + 4.0).sqrt() - ratio) / 2.0, 1e-9)
}

// Each measurement, less the noise that's expected in it.
fn levels_of(values: [F64], drift: F64, noise: F64) -> List<F64> {
  changes = changes_of(values)
  (weights, _) = solve(covariance(changes.size, drift, noise), changes)
  List.filled_by(values.size, i => {
    values[i] - noise * noise * ((weights.get(i - 1) else 0.0) - (weights.get(i) else 0.0))
  })
}

fn expect_levels(actual: [F64], expected: [F64]) {
  expect actual.size == expected.size
  for i, level in actual { expect level.is_near(expected[i], 1e-9) }
}

test "each level is its measurement, less the noise that's expected in it" {
  values = wandering(each(0..10), 25, 0.5, 1.0)
  process = separate(values)
  expect_levels(process.levels, levels_of(values, process.drift, process.noise))
}

test "one drift and noise explain the stretches between lasting jumps, each with its own levels" (
  runs: List<Run>,
  seed: u8,
) {
  whole = shifting(runs.first_items(4), seed)
  values = whole.map(count => F64(count))
  step = each(0, 1, 4)
  process = if step == 0 { separate(values) } else { separate(values, F64(step)) }

  ends = [0].list() + lasting_jumps_in(whole, step).map(at => Int(at)) + [values.size]
  stretches = List.filled_by(ends.size - 1, i => copy values[ends[i]..ends[i + 1]])
  if stretches.all(stretch => stretch.min() == stretch.max()) {
    expect process.drift == 0.0 and process.noise == 0.0 and process.levels == values
    return
  }

  (drift, noise) = (process.drift, process.noise)
  expect_levels(process.levels, stretches.flat_map(stretch => levels_of(stretch, drift, noise)))

  found = stretches.sum(stretch => log_likelihood(stretch, drift, noise))
  for (other_drift, other_noise) in [
    (0.99 * drift, noise),
    (1.01 * drift + 0.01 * noise, noise),
    (0.0, drift + noise),
    (drift, 0.99 * noise),
    (drift, 1.01 * noise + 0.01 * drift),
    (drift + noise, 0.0),
  ] {
    expect stretches.sum(stretch => log_likelihood(stretch, other_drift, other_noise))
      <= found + 1e-6
  }
}
