// Separates lasting drift from passing noise.
//
// The process has a hidden level, which takes a random step between measurements, and each
// measurement is that level plus noise. This is the local level model, or IMA(1,1). It's tracked by
// a Kalman filter, and fitted by maximum likelihood.
//
// One number, the gain, sets the mix. It's the share of a surprising measurement that lasts. If
// surprises have a variance of 1, the drift's variance is gain * gain and the noise's is 1 - gain.
//
// At a lasting jump the filter starts again, so the jump is no surprise and adds to neither. One
// gain and one variance are fitted to all the stretches between jumps.

import ./lasting_jumps { LastingJumps }
import ./problem { Problem }
import ./ties { negligible_steps }

// Drift and noise are two unknowns, so they take two differences between measurements.
const fewest_measurements = 3

// By chance, pure noise improves a fit's deviance by this much in fewer than one log in twenty.
const clear_evidence = 2.71

pub data Process {
  // The standard deviation of the lasting change between one measurement and the next, other than
  // a lasting jump.
  drift: F64,
  // The standard deviation of the part of a measurement that's gone by the next one.
  noise: F64,
  // The share of a surprising measurement that lasts, from 0 for pure noise to 1 for pure drift.
  gain: F64,
  // Whether there's more drift than noise alone would be likely to mimic.
  has_clear_drift: Bool,
  // The estimated level at each measurement, without its noise. The last is also the forecast.
  levels: List<F64>,
  // The standard deviation of the next measurement around the forecast.
  uncertainty: F64,
}

// `step` is that of the corrections that were taken out of the measurements, or 0 if none were.
pub fn Process.fit(measurements: [F64], step: F64) -> Process fails Problem {
  claim if succeeds {
    result.levels.size == measurements.size >= fewest_measurements
  }

  if measurements.find_where(value => not value.is_finite()) is some(at) {
    fail :bad_measurement(at)
  }

  if measurements.size < fewest_measurements { fail :too_few_measurements }

  // Each stretch is measured from its own beginning, so the size of a jump never reaches the fit.
  jumps = LastingJumps.find(measurements, step)
  origins = jumps.origins(measurements)
  offsets = List.filled_by(measurements.size, at => measurements[at] - origins[at])
  var scale = 0.0
  for offset in offsets { scale = max(scale, offset.abs()) }
  if not scale.is_finite() { fail :overflow }
  if scale <= negligible_steps * step.abs() {
    return Process {
      drift: 0.0,
      noise: 0.0,
      gain: 0.0,
      has_clear_drift: false,
      levels: measurements,
      uncertainty: 0.0,
    }
  }

  // Values from -1 to 1 can be squared safely, whatever unit they were measured in.
  values = offsets.map(offset => offset / scale)
  best = best_fit(values, jumps)
  surprise = best.variance.sqrt() * scale
  uncertainty = best.next_variance.sqrt() * scale
  smoothed = smoothed_levels(values, jumps, best.gain)
  levels = List.filled_by(values.size, at => origins[at] + smoothed[at] * scale)
  if not uncertainty.is_finite() or levels.any(level => not level.is_finite()) { fail :overflow }

  Process {
    drift: best.gain * surprise,
    noise: (1.0 - best.gain).sqrt() * surprise,
    gain: best.gain,
    has_clear_drift: Fit.of(values, jumps, 0.0).deviance - best.deviance > clear_evidence,
    levels,
    uncertainty,
  }
}

// What's known of the level so far. Its variances are in units of the surprises' variance.
type Filter { drift_variance: F64, noise_variance: F64, level: F64, level_variance: F64 }

fn Filter.new(gain: F64, first: F64) -> Filter {
  noise_variance = 1.0 - gain
  Filter {
    drift_variance: gain * gain,
    noise_variance,
    level: first,
    level_variance: noise_variance,
  }
}

// Takes in a value. Returns how far it was from its forecast, and that forecast's variance.
fn Filter.observe(edit self, value: F64) -> (F64, F64) {
  drifted_variance = @level_variance + @drift_variance
  forecast_variance = drifted_variance + @noise_variance
  weight = drifted_variance / forecast_variance
  surprise = value - @level
  @level += weight * surprise
  @level_variance = weight * @noise_variance
  (surprise, forecast_variance)
}

// How well one gain explains the values. The deviance is -2 times the log of the likelihood, less a
// constant, so lower is better. `variance` is the surprises' variance in the long run, and
// `next_variance` is that of the next one, which is larger while the level is still being learned.
type Fit { gain: F64, variance: F64, next_variance: F64, deviance: F64 }

fn Fit.of(values: [F64], jumps: LastingJumps, gain: F64) -> Fit {
  require 1 <= values.size == jumps.marks.size

  // A stretch's product is at most its number of values, so it needs just one logarithm.
  var filter = Filter.new(gain, values[0]), count = 0.0, squares = 0.0, product = 1.0, logs = 0.0
  for at in 1..values.size {
    if jumps.marks[at] {
      filter = Filter.new(gain, values[at])
      logs += product.ln()
      product = 1.0
    } else {
      (surprise, forecast_variance) = filter.observe(values[at])
      count += 1.0
      squares += surprise * surprise / forecast_variance
      product *= forecast_variance
    }
  }

  logs += product.ln()
  variance = squares / count
  next_variance = variance * (filter.level_variance + filter.drift_variance + filter.noise_variance)
  Fit { gain, variance, next_variance, deviance: count * variance.ln() + logs }
}

fn Fit.or_better(self, other: Fit) -> Fit {
  if other.deviance < @deviance { other } else { self }
}

// The likelihood can have several peaks, so this scans all gains before it closes in on the best.
fn best_fit(values: [F64], jumps: LastingJumps) -> Fit {
  require 1 <= values.size == jumps.marks.size

  // A gain far below one over the number of values can't be told from 0. For any list that fits in
  // memory, the scan gets there in fewer than 200 rungs.
  var best = Fit.of(values, jumps, 0.0), spacing = 1.25
  for rung in 0..200 {
    gain = spacing.powi(-rung)
    if gain * F64(values.size) < 0.1 { break }
    best = best.or_better(Fit.of(values, jumps, gain))
  }

  if best.gain == 0.0 { return best }

  // Each round halves the spacing, which leaves the gain within 0.01% of its peak.
  for _ in 0..12 {
    spacing = spacing.sqrt()
    lower = Fit.of(values, jumps, best.gain / spacing)
    higher = Fit.of(values, jumps, min(best.gain * spacing, 1.0))
    best = best.or_better(lower).or_better(higher)
  }

  best
}

// Estimates each level from its stretch's values, both before and after it (Rauch, Tung and
// Striebel).
fn smoothed_levels(values: [F64], jumps: LastingJumps, gain: F64) -> List<F64> {
  require 1 <= values.size == jumps.marks.size

  claim result.size == values.size

  var filter = Filter.new(gain, values[0])
  var levels = List.filled(values.size, filter.level), pulls = List.filled(values.size, 0.0)
  for at in 1..values.size {
    if jumps.marks[at] {
      filter = Filter.new(gain, values[at])
    } else {
      pulls[at - 1] = filter.level_variance / (filter.level_variance + filter.drift_variance)
      _ = filter.observe(values[at])
    }

    levels[at] = filter.level
  }

  for at in reverse 0..values.size - 1 { levels[at] += pulls[at] * (levels[at + 1] - levels[at]) }

  levels
}
