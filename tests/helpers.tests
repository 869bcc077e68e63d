import deadband { Advice, Correction, Event }
import random

pub fn log_of(values: [F64]) -> List<Event> { values.map(value => Event.measured(value)) }

// Three measurements at one level, which is the shortest log that gets advice.
pub fn steady(level: F64) -> List<Event> { log_of([level, level, level]) }

// Three measurements at one level, a confirmed correction, and the measurements since.
pub fn corrected(level: F64, steps: Int, since: [F64]) -> List<Event> {
  steady(level) + [:confirmed(steps)] + log_of(since)
}

// The steps that are advised, or 0 for a hold.
pub fn steps_of(advice: Advice) -> Int {
  if advice.action is :adjust(correction) { correction.steps } else { 0 }
}

pub fn expect_correction(advice: Advice, steps: Int) -> Correction {
  :adjust(correction) = advice.action else panic("the advice is to hold")
  expect correction.steps == steps
  expect advice.in_doubt is none and not advice.is_awaiting_repeat
  correction
}

// A hold with nothing in doubt, and none of the three flags.
pub fn expect_plain_hold(advice: Advice, forecast_error: F64, tolerance: F64 = 0.0) {
  expect advice.action == :hold and advice.in_doubt is none
  expect not (advice.is_awaiting_repeat or advice.is_cut_short or advice.is_awaiting_measurement)
  expect (advice.forecast_error - forecast_error).abs() <= tolerance
}

pub fn expect_second_look(advice: Advice, at: Size) {
  expect advice.in_doubt == at and advice.action == :hold and advice.is_awaiting_repeat
}

// Measurements of a process that starts at 0 and is never corrected.
pub fn wandering(seed: Int, count: Size, drift: F64, noise: F64) -> List<F64> {
  var rng = random.new(seed), level = 0.0, values = List<F64>()
  for _ in 0..count {
    level += drift * rng.normal()
    values.push(level + noise * rng.normal())
  }

  values
}

// Whether `actual` is within this share of `expected`.
pub fn is_within(actual: F64, expected: F64, share: F64) -> Bool {
  (actual - expected).abs() <= share * expected.abs()
}

// The rule for strays, slowly and in whole numbers. It returns their positions.
pub fn strays_in(values: [Int], step: Int = 1) -> List<Size> {
  if values.size < 5 { return [] }

  var changes = List<Int>(), found = List<Size>()
  for at in 1..values.size { changes.push((values[at] - values[at - 1]).abs()) }
  changes.sort()
  usual = max(changes[changes.size.ceil_div(2) - 1], step)

  for at in 0..values.size - 1 {
    others = if at == 0 { [values[1], values[2]] } else { [values[at - 1], values[at + 1]] }
    is_high = others.all(other => values[at] > other + 10 * usual)
    is_low = others.all(other => values[at] < other - 10 * usual)
    if is_high or is_low { found.push(at) }
  }

  found
}

// The rule for a measurement in doubt, slowly and in whole steps. It returns all that meet it.
pub fn doubts_in(values: [Int]) -> List<Size> {
  strays = strays_in(values)
  var kept = List<Size>()
  for at in 0..values.size {
    if not strays.has(at) { kept.push(at) }
  }

  if kept.size < 3 { return [] }

  changes = List.filled_by(kept.size - 1, i => (values[kept[i + 1]] - values[kept[i]]).abs())
  last_change = changes[changes.size - 1]
  is_jump = last_change > 0 and changes[..changes.size - 1].all(change => last_change > 2 * change)
  kept.filter(at => {
    others = kept.filter(other => other != at).map(other => values[other]).sorted()
    threshold = 10 * max(others[others.size - 1] - others[0], 1)
    is_high = others.all(other => values[at] > other + threshold)
    is_low = others.all(other => values[at] < other - threshold)
    (at == values.size - 1 and is_jump) or (kept.size <= 4 and (is_high or is_low))
  })
}

// The rule for lasting jumps, slowly and in whole numbers. It returns the position of the first
// measurement after each.
pub fn lasting_jumps_in(values: [Int], step: Int = 1) -> List<Size> {
  changes = values.size - 1
  var total = 0, found = List<Size>()
  for at in 1..values.size { total += (values[at] - values[at - 1]).abs() }
  total = max(total, changes * step)

  for at in 2..values.size - 1 {
    gaps = values[at..at + 2].flat_map(after => values[at - 2..at].map(before => after - before))
    is_up = gaps.all(gap => gap * changes > 5 * total)
    is_down = gaps.all(gap => -gap * changes > 5 * total)
    if is_up or is_down { found.push(at) }
  }

  found
}

// So many readings in a row, after the process has shifted. Some shifts are lasting jumps.
pub data Run { shift: i8, readings: Readings }
pub type Readings = Int where 1 <= it <= 12

// Three readings near 0 and then the runs, in whole numbers, with noise of up to 0, 1 or 2.
pub fn shifting(runs: [Run], seed: u8) -> List<Int> {
  var rng = random.new(seed), level = 0, values = List.filled(3, 0)
  for run in runs {
    level += run.shift
    values.grow_by(run.readings, level)
  }

  noise = Int(seed) % 3
  for edit value in values { value += rng.below(2 * noise + 1) - noise }
  values
}

// A line of a log in whole numbers, for a machine whose target is 0 and whose step is 1.
pub type Line = measured(i8) | confirmed(i8) | unconfirmed(i8)

pub fn Line.event(self) -> Event {
  match self {
    :measured(value) => :measured(F64(value))
    :confirmed(steps) => :confirmed(steps)
    :unconfirmed(steps) => :unconfirmed(steps)
  }
}

// Makes a response out of any numbers, both in eighths and as shares. Eighths don't round.
pub fn response_in_eighths(numbers: [u8]) -> (List<Int>, List<F64>) {
  eighths = numbers.map(number => Int(number) % 9).sorted()
  (eighths, eighths.map(share => F64(share) / 8.0))
}

// How many eighths of a step show in the measurement on line `at`, from the lines before it.
pub fn eighths_shown(lines: [Line], at: Size, eighths: [Int]) -> Int {
  var total = 0
  for made, line in lines[..at] {
    if line is :confirmed(steps) {
      measured_since = lines[made..at].count(later => later is :measured(_))
      total += Int(steps) * (eighths.get(measured_since) else 8)
    }
  }

  total
}
