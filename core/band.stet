// Derives the band within which a process is best left alone (Box and Jenkins, 1963).
//
// Correcting an error is worth what it saves on each measurement, times the number of measurements
// that the saving lasts. The band ends where that equals the cost of adjusting.

import ./setup { Costs }

// Halving a range of floats on a logarithmic scale gets down to neighbors in this many rounds.
const search_rounds = 64

// All that a correction's worth depends on. The cost of adjusting is deliberately not here.
type Stakes { drift: F64, step: F64, off_target: F64, distance: F64, horizon: F64 }

fn Stakes.new(drift: F64, step: F64, costs: Costs, horizon: Int) -> Stakes {
  Stakes {
    drift,
    step: step.abs(),
    off_target: costs.off_target,
    distance: costs.distance,
    horizon: F64(horizon),
  }
}

pub fn half_width(drift: F64, step: F64, costs: Costs, horizon: Int) -> F64 {
  claim if step.is_finite() { result.is_finite() }

  stakes = Stakes(drift, step, costs, horizon)
  prove if step.is_finite() { 0.0 < stakes.narrowest() <= F64.max_value() }
  break_even(stakes, costs.adjustment, stakes.narrowest(), F64.max_value(), search_rounds)
}

// Within half a step of the target, no correction gets any closer.
fn Stakes.narrowest(self) -> F64 { max(@step / 2.0, F64.smallest_normal()) }

// The most that's worth paying to correct an error, which is at least half a step.
fn Stakes.worth(self, error: F64) -> F64 {
  overshoot = error.floor_mod(@step)
  left = min(overshoot, @step - overshoot)
  saving = @off_target * ((error - left) / @distance) * ((error + left) / @distance)
  saving * min(@lifetime(error), @horizon)
}

// For how many measurements a correction's saving counts, before drift would have undone the error
// or made a correction necessary anyway.
//
// The square term is exact where the band is much wider than the drift, and 1 is exact where it's
// much narrower. The other two terms are fitted to the exact solution between those, and come
// within 5% of it.
fn Stakes.lifetime(self, error: F64) -> F64 {
  if @drift == 0.0 { return F64.infinity() }

  // An error of less than a step is corrected to the far side of the target, so it takes less
  // drift to make that correction a mistake.
  reach = min(error, 2.0 * error - @step) / @drift
  max(1.0, 0.6 + 0.39 * reach + reach * reach / 6.0)
}

// Finds the largest error from `low` to `high` that's worth no more than `price` to correct.
//
// The price is only ever compared, and never computed with. So two prices take the same turns until
// the higher goes up and the lower goes down, and rounding can't put their answers out of order.
// allow(deep-input): Each call has one round fewer, and the first has `search_rounds`.
fn break_even(stakes: Stakes, price: F64, low: F64, high: F64, rounds: Size) -> F64 {
  claim terminates
  claim if low <= high { low <= result <= high }

  middle = low.sqrt() * high.sqrt()
  if rounds == 0 or not (low < middle < high) { return low }
  if stakes.worth(middle) <= price {
    break_even(stakes, price, middle, high, rounds - 1)
  } else {
    break_even(stakes, price, low, middle, rounds - 1)
  }
}

proof fn break_even_rises(
  stakes: Stakes,
  cheap: F64,
  dear: F64,
  low: F64,
  high: F64,
  rounds: Size,
) {
  require cheap <= dear, low <= high

  claim break_even(stakes, cheap, low, high, rounds) <= break_even(stakes, dear, low, high, rounds)

  middle = low.sqrt() * high.sqrt()
  if rounds > 0 and low < middle < high {
    break_even_rises(stakes, cheap, dear, middle, high, rounds - 1)
    break_even_rises(stakes, cheap, dear, low, middle, rounds - 1)
  }
}

pub proof fn never_narrows(drift: F64, step: F64, costs: Costs, higher: F64, horizon: Int) {
  require step.is_finite(), costs.adjustment <= higher

  claim half_width(drift, step, costs, horizon)
    <= half_width(drift, step, Costs { ..costs, adjustment: higher }, horizon)

  stakes = Stakes(drift, step, costs, horizon)
  break_even_rises(
    stakes,
    costs.adjustment,
    higher,
    stakes.narrowest(),
    F64.max_value(),
    search_rounds,
  )
}
