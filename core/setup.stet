// What the caller says about the machine and its costs.

import ./problem { Problem }

pub data Machine {
  // What the measurements should be.
  target: F64,
  // How far one step up moves the measurement. It's negative if a step up lowers it.
  step: F64,
}

pub fn Machine.check(self) fails Problem {
  if not @target.is_finite() { fail :bad_target }
  if not @step.is_finite() or @step == 0.0 { fail :bad_step }
}

pub data Costs {
  // What one correction costs, whatever its size.
  adjustment: F64,
  // What it costs to run from one measurement to the next at `distance` from the target. Twice as
  // far costs four times as much.
  off_target: F64,
  distance: F64 = 1.0,
}

pub fn Costs.check(self) fails Problem {
  if not @adjustment.is_finite() or @adjustment < 0.0 { fail :bad_adjustment_cost }
  if not is_positive(@off_target) or not is_positive(@distance) { fail :bad_off_target_cost }
}

// What one measurement costs if it's this far from the target.
pub fn Costs.of_error(self, error: F64) -> F64 {
  distances = error / @distance
  @off_target * distances * distances
}

fn is_positive(number: F64) -> Bool { number.is_finite() and number > 0.0 }
