// Keeps rounding from deciding a tie. Decimals round in floats, so 10.05 is a little more than 0.05
// from 10, and 3 steps of 0.1 are a little more than 0.3. Any difference of less than one part in a
// billion is put down to that.

const share = 1e-9

// How far a value may be over a threshold, and still be on it.
pub fn margin(threshold: F64) -> F64 { share * threshold }

// A threshold with its margin. Whatever is more than this is really over it.
pub fn with_margin(threshold: F64) -> F64 { (1.0 + share) * threshold }

// A number of steps that's as good as none. This is for where there's no threshold to take a share
// of, as when corrections should cancel out: 10.2 + 0.1 isn't 10.3.
pub const negligible_steps = share

// The margin never puts two thresholds out of order.
pub proof fn margin_keeps_order(low: F64, high: F64) {
  claim if low <= high { with_margin(low) <= with_margin(high) }
}
