// Finds the lasting jumps, such as a tool change makes. They cut a log into stretches, and the
// level starts afresh in each. For a jump that only the last measurement shows, see
// lone_jumps.stet.

import ./ties { with_margin }

// A lasting jump is more than this many average changes.
const average_changes_allowed = 5.0

// For each measurement, whether it's the first after a lasting jump.
pub type LastingJumps { pub readonly marks: List<Bool> }

pub fn LastingJumps.find(values: [F64], step: F64) -> LastingJumps {
  claim result.marks.size == values.size

  threshold = with_margin(average_changes_allowed * average_change(values, step))
  var marks = List.filled(values.size, false)
  for at in 2..values.size - 1 {
    rise = min(values[at], values[at + 1]) - max(values[at - 2], values[at - 1])
    fall = min(values[at - 2], values[at - 1]) - max(values[at], values[at + 1])
    marks[at] = rise > threshold or fall > threshold
  }

  LastingJumps { marks }
}

// The mean size of a change, or one step if that's larger.
fn average_change(values: [F64], step: F64) -> F64 {
  // Each change is divided first, since their plain sum could overflow.
  var mean = 0.0
  for at in 1..values.size {
    mean += (values[at] - values[at - 1]).abs() / F64(values.size - 1)
  }

  max(mean, step.abs())
}

// For each of `values`, the first one of its stretch.
pub fn LastingJumps.origins(self, values: [F64]) -> List<F64> {
  proved require values.size == @marks.size

  claim result.size == values.size
  claim every at in 0..values.size { identical(result[at], values[stretch_start(at, @marks)]) }

  var origins = copy values
  for at in 1..values.size {
    if not @marks[at] { origins[at] = origins[at - 1] }
  }

  origins
}

// The position of the first measurement since the last lasting jump, or 0 if there's been none.
pub spec fn stretch_start(at: Int, marks: [Bool]) -> Int {
  claim 0 <= result <= max(at, 0)

  if at <= 0 { return 0 }
  if at < marks.size and marks[at] { at } else { stretch_start(at - 1, marks) }
}
