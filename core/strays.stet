// Finds the measurements that are too far from their neighbors to be believed, such as mistyped
// ones, and leaves them out.

import sorted
import ./ties { with_margin }

// In a shorter log, one wild measurement can make most of the changes.
const fewest_measurements = 5

// A stray is more than this many usual changes from both its neighbors.
const usual_changes_allowed = 10.0

// For each measurement of a log, whether it's a stray.
pub type Strays { pub readonly marks: List<Bool> }

// `untouched` is the reconstruction, so a jump that a confirmed correction explains isn't a stray.
pub fn Strays.find(untouched: [F64], step: F64) -> Strays {
  claim result.marks.size == untouched.size
  claim every at in 0..untouched.size {
    if result.marks[at] { could_be_stray(at, untouched, step) }
  }

  var marks = List.filled(untouched.size, false)
  if untouched.size >= fewest_measurements {
    threshold = with_margin(usual_changes_allowed * usual_change(untouched, step))
    prove if step.is_finite() { not (threshold < 10.0 * step.abs()) }
    marks[0] = stands_out(untouched[0], untouched[1], untouched[2], threshold)
    for at in 1..untouched.size - 1 {
      marks[at] = stands_out(untouched[at], untouched[at - 1], untouched[at + 1], threshold)
    }
  }

  Strays { marks }
}

// The median size of a change (the smaller, of two middle ones), or one step if that's larger.
fn usual_change(values: [F64], step: F64) -> F64 {
  require values.size >= 2

  claim not (result < step.abs())

  var changes = List.filled_by(values.size - 1, at => (values[at + 1] - values[at]).abs())
  middle = (changes.size - 1) / 2
  sorted.select_nth(edit changes, middle, (a, b) => a < b)
  max(changes[middle], step.abs())
}

fn stands_out(value: F64, one: F64, other: F64, threshold: F64) -> Bool {
  (value - one > threshold and value - other > threshold)
    or (one - value > threshold and other - value > threshold)
}

// The least that it takes to be a stray, whatever the usual change is: a measurement that isn't the
// last, in a log of five or more, and is over ten steps to one side of both its neighbors.
pub spec fn could_be_stray(at: Int, values: [F64], step: F64) -> Bool {
  if values.size < 5 or not (0 <= at < values.size - 1) { return false }

  value = values[at]
  one = values[at + 1]
  other = if at == 0 { values[2] } else { values[at - 1] }
  ten_steps = 10.0 * step.abs()
  (value - one > ten_steps and value - other > ten_steps)
    or (one - value > ten_steps and other - value > ten_steps)
}

// Where the strays are among the measurements, from 0 and in order.
pub fn Strays.positions(self) -> List<Size> {
  claim every at in 0..@marks.size { result.has(at) == @marks[at] }
  claim result.size == @marks.count(is_stray => is_stray)
  claim every at in result { at < @marks.size }
  claim every i in 1..result.size { result[i - 1] < result[i] }

  var positions = List<Size>()
  for at, is_stray in @marks {
    if is_stray { positions.push(at) }
  }

  positions
}

// Returns `values` without the strays. They're a stretch of the log that begins at `start`.
pub fn Strays.leave_out(self, values: [F64], start: Size = 0) -> List<F64> {
  proved require start + values.size <= @marks.size

  claim result.size == @marks[start..start + values.size].count(is_stray => not is_stray)
  claim identical(result, unlisted_from(start, values, @positions()))

  var kept = List<F64>()
  for at, value in values {
    if not @marks[start + at] { kept.push(value) }
  }

  kept
}

// Where a measurement is in the log, given its index among those that were kept.
pub fn Strays.position_of(self, index: Size) -> Size {
  proved require index < @marks.count(is_stray => not is_stray)

  claim result < @marks.size and not @marks[result]
  claim @marks[..result].count(is_stray => not is_stray) == index

  var kept = List<Size>()
  for at, is_stray in @marks {
    if not is_stray { kept.push(at) }
  }

  kept[index]
}

// Every one of a log's `values` whose position isn't listed, in order.
pub spec fn unlisted(values: [F64], listed: [Size]) -> [F64] { unlisted_from(0, values, listed) }

// The same for a stretch of the log that begins at `start`.
pub spec fn unlisted_from(start: Int, values: [F64], listed: [Size]) -> [F64] {
  last = values.last() else return []
  earlier = unlisted_from(start, values[..values.size - 1], listed)
  if is_listed(start + values.size - 1, listed) { earlier } else { earlier + [last] }
}

pub spec fn is_listed(at: Int, listed: [Size]) -> Bool {
  any each in listed { each == at }
}

pub proof fn listed_values_are_ignored(start: Int, a: [F64], b: [F64], listed: [Size]) {
  require a.size == b.size
  require every at in 0..a.size { is_listed(start + at, listed) or identical(a[at], b[at]) }

  claim identical(unlisted_from(start, a, listed), unlisted_from(start, b, listed))

  if a.size > 0 {
    listed_values_are_ignored(start, a[..a.size - 1], b[..b.size - 1], listed)
  }
}

// Takes a level for each measurement that was kept, and returns one for every measurement. A stray
// gets the level before it, or the first level if there's none before.
pub fn Strays.line_up(self, levels: [F64]) -> List<F64> {
  proved require 1 <= levels.size == @marks.count(is_stray => not is_stray)

  claim result.size == @marks.size
  claim identical(result.last(), levels.last())

  var lined_up = List<F64>(), level = levels[0], next = 0
  for is_stray in @marks {
    invariant next == 0
      or (identical(level, levels[next - 1]) and identical(lined_up.last(), level))

    if not is_stray {
      level = levels[next]
      next += 1
    }

    lined_up.push(level)
  }

  lined_up
}
