import deadband { Costs, Machine, band }
import ./helpers { is_within }

const forever = Int.max_value()

// The band for a process that costs 1 at a distance of 1.
fn band_for(drift: F64, step: F64, adjustment: F64, horizon: Int = forever) -> F64 {
  band(drift, Machine { target: 0.0, step }, Costs { adjustment, off_target: 1.0 }, horizon)
}

// The exact bands come from solving the integral equations for a Gaussian random walk.
test "with fine steps, the band is within 2% of the exact one" {
  (adjustment, exact) =
    each((0.0906, 0.3), (1.004, 0.93), (7.845, 2.0), (96.45, 4.3), (9844.0, 15.0))
  expect is_within(band_for(1.0, 1e-6, adjustment), exact, 0.02)
}

test "if adjusting is free, the band is half a step" {
  expect band_for(each(0.0, 0.1, 10.0), each(0.5, -0.5), 0.0) == 0.25
}

test "without drift, a correction has to pay for itself within the horizon" {
  expect is_within(band_for(0.0, 1.0, 400.0, horizon: 100), 2.0, 1e-12)
  expect is_within(band_for(0.0, 1.0, 400.0, horizon: 1), 20.0, 1e-12)

  // One step would take this error from 0.7 to -0.3, which saves 0.4 a measurement.
  expect is_within(band_for(0.0, 1.0, 4.0, horizon: 10), 0.7, 1e-12)
}

test "the unit of measurement doesn't matter" {
  unit = each(1e-200, 25.4, 1e200)
  costs = Costs { adjustment: 30.0, off_target: 1.0, distance: unit }
  converted = band(0.2 * unit, Machine { target: 0.0, step: 0.1 * unit }, costs, forever)
  expect is_within(converted, band_for(0.2, 0.1, 30.0) * unit, 1e-12)
}

test "the band widens with the cost, and even the smallest rise doesn't narrow it" {
  drift = each(0.0, 0.01, 1.0)
  step = each(0.001, 1.0)
  for power in -20..40 {
    cost = 1.5.powi(power)
    expect band_for(drift, step, cost, 500) <= band_for(drift, step, cost.nextafter(1e300), 500)
    expect band_for(drift, step, cost, 500) < band_for(drift, step, cost * 1.5, 500)
  }
}

// An error outside the band is proved to be corrected, which is no use if the band is too wide.
test "an error isn't left inside the band if correcting it would pay at the next measurement" (
  drift: u8,
  step: u8,
  price: u8,
  horizon: u8,
) {
  sizes = [drift, step, price].map(power => 1.25.powi(Int(power) - 128))
  width = band_for(each(0.0, sizes[0]), each(sizes[1], -sizes[1]), sizes[2], Int(horizon) + 1)

  // A correction leaves at most half a step of the error.
  half_step = sizes[1] / 2.0
  expect half_step <= width <= half_step.hypot(sizes[2].sqrt()) * (1.0 + 1e-12)
}

test "a drift or a horizon that makes no sense is refused" {
  expect band_for(each(-1.0, F64.nan(), F64.infinity()), 1.0, 1.0) fails :bad_drift
  expect band_for(1.0, 1.0, 1.0, horizon: each(0, -1)) fails :bad_horizon
  expect band_for(1.0, 0.0, 1.0) fails :bad_step
}

// The rest compares the band with the best of all policies, which is found by dynamic programming.

// The forecast error is put on a grid, with this many cells to one standard deviation of drift.
const cells_per_drift = 5
const edge = 70

// Returns the long-run cost of a measurement. With no band, each error gets the best of holding and
// every whole number of steps.
fn long_run_cost(step_cells: Int, adjustment: F64, half_width: F64?) -> F64 {
  size = 2 * edge + 1
  error_at = List.filled_by(size, cell => F64(cell - edge) / F64(cells_per_drift))
  odds = List.filled_by(41, i => (-(F64(i - 20) / F64(cells_per_drift)).powi(2) / 2.0).exp())
  var future = List.filled(size, 0.0), cost = 0.0
  for _ in 0..150 {
    held = List.filled_by(size, cell => {
      var total = 0.0
      for i, chance in odds { total += chance * future[(cell + i - 20).clamp(0, size - 1)] }
      error_at[cell].powi(2) + total / odds.sum()
    })

    for cell in 0..size {
      reachable = List.filled_by(
        (size - cell % step_cells).ceil_div(step_cells),
        i => cell % step_cells + i * step_cells,
      )
      if half_width is some(width) {
        nearest = reachable.min_by(other => error_at[other].abs()) else panic("the cell is there")
        future[cell] = if error_at[cell].abs() <= width {
          held[cell]
        } else {
          adjustment + held[nearest]
        }
      } else {
        best = reachable.min_by(other => held[other]) else panic("the cell is there")
        future[cell] = min(held[cell], adjustment + held[best])
      }
    }

    cost = future[edge]
    for edit value in future { value -= cost }
  }

  cost
}

test "the band costs within 1% of the best policy, with fine steps or coarse ones" {
  step_cells = each(1, 5, 15, 40)
  adjustment = each(0.3, 3.0, 30.0, 300.0)
  half_width = band_for(1.0, F64(step_cells) / F64(cells_per_drift), adjustment)
  best = long_run_cost(step_cells, adjustment, none)
  expect is_within(long_run_cost(step_cells, adjustment, half_width), best, 0.01)
}
