// What a review's numbers mean, in terms of a log and of the strays that the review lists. It's
// only for claims, and calls none of the code that makes a review.

import ./history { Event, Made }
import ./history_spec { corrections_in, measurements_in, without_corrections }
import ./response { share_shown, shares_of_zero }
import ./review { Comparison, Move, Review }
import ./rounding { quotient_rises, square_rises, sum_rises }
import ./setup { Costs, Machine }
import ./strays { unlisted, unlisted_from }

pub spec fn is_review_of(
  found: Review,
  log: [Event],
  machine: Machine,
  costs: Costs,
  response: [F64],
) -> Bool {
  measurements = measurements_in(log)
  corrections = corrections_in(log)
  compares(
    found.overall,
    unlisted(measurements, found.strays),
    unlisted(without_corrections(log, machine.step, response), found.strays),
    corrections.count(made => made.after + shares_of_zero(response) < measurements.size),
    machine.target,
    costs,
  )
    and has_one_move_for_each_place(found.moves, corrections)
    and every move in found.moves {
      is_judged(move, measurements, corrections, found.strays, machine, costs, response)
    }
}

// Wherever corrections were made there's just one move, and the moves are in order.
pub spec fn has_one_move_for_each_place(moves: [Move], corrections: [Made]) -> Bool {
  (every made in corrections {
    any move in moves { move.after == made.after }
  })
    and (every move in moves {
      any made in corrections { made.after == move.after }
    })
    and every i in 1..moves.size { moves[i - 1].after < moves[i].after }
}

// Whether a move is all the corrections in its place, and is compared on every measurement from
// when it begins to show until the next correction does, other than those that are listed.
pub spec fn is_judged(
  move: Move,
  measurements: [F64],
  corrections: [Made],
  listed: [Size],
  machine: Machine,
  costs: Costs,
  response: [F64],
) -> Bool {
  count = measurements.size
  start = first_showing(move.after, count, response)
  end = first_showing(next_place(move.after, corrections) else count, count, response)
  if not (0 <= start <= end <= count) { return false }

  without =
    without_move(move.after, move.steps, start, measurements[start..end], machine.step, response)
  move.steps == steps_at(move.after, corrections)
    and compares(
      move.comparison,
      unlisted_from(start, measurements[start..end], listed),
      unlisted_from(start, without, listed),
      corrections.count(made => made.after == move.after),
      machine.target,
      costs,
    )
}

// The first of `count` measurements to show any of a move in this place, or `count` if none does.
pub spec fn first_showing(place: Int, count: Int, response: [F64]) -> Int {
  min(place + shares_of_zero(response), count)
}

// A stretch of measurements that begins at `start`, each less the part of a move that showed in it.
pub spec fn without_move(
  after: Size,
  steps: Int,
  start: Int,
  values: [F64],
  step: F64,
  response: [F64],
) -> [F64] {
  if not (Int.min_value() <= steps <= Int.max_value()) { return [] }

  range_list(0, values.size)
    .map(i => values[i] - share_shown(after, start + i, response) * F64(steps) * step)
}

// Whether the correction at a position is the first in its place, or the list ends there.
pub spec fn begins_a_place(at: Int, all: [Made]) -> Bool {
  0 <= at <= all.size and (at == all.size or every i in 0..at { all[i].after < all[at].after })
}

pub spec fn steps_at(place: Int, corrections: [Made]) -> Int {
  corrections.sum(made => if made.after == place { made.steps } else { 0 })
}

pub spec fn next_place(place: Int, corrections: [Made]) -> Int? {
  corrections[try corrections.find_where(made => made.after > place)].after
}

// Whether these are the numbers for measurements as they were, and without so many corrections.
pub spec fn compares(
  comparison: Comparison,
  actual: [F64],
  without: [F64],
  corrections: Int,
  target: F64,
  costs: Costs,
) -> Bool {
  comparison.measurements == actual.size
    and comparison.corrections == corrections
    and identical(comparison.error_with, root_mean_square(actual, target))
    and identical(comparison.error_without, root_mean_square(without, target))
    and identical(comparison.off_target_with, cost_of(actual, target, costs))
    and identical(comparison.off_target_without, cost_of(without, target, costs))
    and identical(comparison.spent, costs.adjustment * F64(comparison.corrections))
}

// Each measurement costs in proportion to the square of its distance from the target.
pub spec fn cost_of(values: [F64], target: F64, costs: Costs) -> F64 {
  last = values.last() else return 0.0
  distances = (last - target) / costs.distance
  cost_of(values[..values.size - 1], target, costs) + costs.off_target * distances * distances
}

pub spec fn root_mean_square(values: [F64], target: F64) -> F64 {
  count = Size.of(values.size) else return F64.nan()
  if count == 0 { 0.0 } else { root_sum_square(values, target) / F64(count).sqrt() }
}

pub spec fn root_sum_square(values: [F64], target: F64) -> F64 {
  last = values.last() else return 0.0
  root_sum_square(values[..values.size - 1], target).hypot(last - target)
}

pub spec fn none_is_closer(actual: [F64], without: [F64], target: F64) -> Bool {
  actual.size == without.size
    and every at in 0..actual.size { (actual[at] - target).abs() >= (without[at] - target).abs() }
}

pub proof fn no_closer_is_no_cheaper(actual: [F64], without: [F64], target: F64, costs: Costs) {
  require 0.0 < costs.off_target < F64.infinity(), 0.0 < costs.distance < F64.infinity()

  claim if none_is_closer(actual, without, target) {
    cost_of(actual, target, costs) >= cost_of(without, target, costs) >= 0.0
  }

  last = actual.size - 1
  if last >= 0 and none_is_closer(actual, without, target) {
    no_closer_is_no_cheaper(actual[..last], without[..last], target, costs)
    far = (actual[last] - target) / costs.distance
    near = (without[last] - target) / costs.distance
    quotient_rises(actual[last] - target, without[last] - target, costs.distance)
    square_rises(costs.off_target, far, near)
    sum_rises(
      cost_of(actual[..last], target, costs),
      cost_of(without[..last], target, costs),
      costs.off_target * far * far,
      costs.off_target * near * near,
    )
  }
}
