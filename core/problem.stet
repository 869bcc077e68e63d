// Why a call was refused.

pub type Problem =
  | bad_target
  | bad_step
  | bad_adjustment_cost
  | bad_off_target_cost
  | bad_horizon
  | bad_drift
  | bad_measurement(Size)  // Its position among the measurements, from 0.
  | too_few_measurements
  | overflow
  | bad_response
  | bad_limit

pub Problem is Shown {
  fn text(self) -> Text {
    match self {
      :bad_target => "the target must be finite"
      :bad_step => "the machine's step must be finite, and can't be 0"
      :bad_adjustment_cost => "the cost of adjusting must be finite, and can't be negative"
      :bad_off_target_cost =>
        "the cost of being off target and its distance must be finite and above 0"
      :bad_horizon => "a correction needs at least 1 measurement in which to pay for itself"
      :bad_drift => "the drift must be finite, and can't be negative"
      :bad_measurement(at) => "measurement number {at + 1} isn't a finite number"
      :too_few_measurements => "it takes at least 3 measurements to tell drift from noise"
      :overflow => "the numbers are too large, or too far apart in size, to compute with"
      :bad_response =>
        "each share of a response must be from 0 to 1, and no less than the one before"
      :bad_limit => "the limit on a correction must be finite and above 0"
    }
  }
}
