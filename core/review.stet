// Compares past corrections with doing nothing. This needs no model of the process, since what
// would have happened without a correction is just the measurements, less that correction.

import ./doubt
import ./history { History }
import ./problem { Problem }
import ./report
import ./response { delay_of, share_at, share_shown }
import ./review_spec {
  compares, cost_of, has_one_move_for_each_place, is_judged, next_place, root_mean_square,
  root_sum_square, steps_at, without_move,
}
import ./setup { Costs, Machine }
import ./strays { Strays }

// Costs that differ by less than this share are a tie. Otherwise rounding would decide the verdict
// on a correction that moved the process from 0.1 too high to 0.1 too low.
const tie = 1e-9

pub type Verdict =
  | paid_off          // It saved more than it cost.
  | not_worth_it      // It did no harm, but didn't save more than it cost.
  | made_worse        // It left the process further from the target, whatever it cost to make.
  | nothing_to_judge  // No correction has shown in a measurement, other than a stray.

// A stretch of measurements as they were, beside the same stretch without some corrections.
// Strays are left out of both.
pub data Comparison {
  measurements: Size,
  corrections: Size,
  // The root mean square of the distances from the target, or 0 if there are no measurements.
  error_with: F64,
  error_without: F64,
  // The total cost of being off target.
  off_target_with: F64,
  off_target_without: F64,
  // The total cost of making the corrections.
  spent: F64,
}

// What the corrections saved, less what they cost. It's negative if they lost money.
pub fn Comparison.net_saving(self) -> F64 { @off_target_without - (@off_target_with + @spent) }

pub fn Comparison.verdict(self) -> Verdict {
  claim if result == :paid_off { @off_target_with + @spent < @off_target_without }
  claim if result == :made_worse { @off_target_with > @off_target_without }

  // Nor is real harm, or a real saving, passed off as a tie.
  claim if result == :not_worth_it
      and is_ordinary(@off_target_with)
      and is_ordinary(@off_target_without)
      and is_ordinary(@spent) {
    @off_target_with <= 1.000_000_002 * @off_target_without + 1e-50
      and @off_target_without <= 1.000_000_002 * (@off_target_with + @spent) + 1e-50
  }

  claim (result == :nothing_to_judge) == (@measurements == 0 or @corrections == 0)

  if @measurements == 0 or @corrections == 0 { return :nothing_to_judge }
  if clearly_exceeds(@off_target_with, @off_target_without) { return :made_worse }
  if clearly_exceeds(@off_target_without, @off_target_with + @spent) { return :paid_off }
  :not_worth_it
}

spec fn is_ordinary(cost: F64) -> Bool { 0.0 <= cost <= 1e50 }

fn clearly_exceeds(a: F64, b: F64) -> Bool { a > b and a - b > tie * a }

// The corrections that were made between one measurement and the next. There's usually just one.
pub data Move {
  // How many measurements came before it, strays included.
  after: Size,
  steps: Int,
  // The measurements from when this move begins to show until the next one does, with it and
  // without it. Other moves stay in.
  comparison: Comparison,
}

// The move that added the most to the cost of being off target, or the earliest of a tie.
pub fn worst_of(moves: [Move]) -> Move? {
  most = (try moves.max_by(move => harm(move.comparison))).comparison
  moves.first_where(move => not is_clearly_worse(most, move.comparison))
}

// A harm is a difference of two costs, so it has their rounding, however small it is.
fn is_clearly_worse(a: Comparison, b: Comparison) -> Bool {
  harm(a) - harm(b) > tie * max(a.off_target_with, b.off_target_with)
}

fn harm(comparison: Comparison) -> F64 {
  comparison.off_target_with - comparison.off_target_without
}

pub data Review {
  // The whole log, beside the untouched process. It leaves out any corrections that haven't begun
  // to show, since they've had no chance to pay.
  overall: Comparison,
  moves: List<Move>,
  // The positions, from 0, of the measurements that every comparison leaves out.
  strays: List<Size>,
  // The position of a measurement that may be a misreading. It still counts, so any verdict that
  // rests on it may change.
  in_doubt: Size?,
}

pub Review is Shown {
  fn text(self) -> Text { report.describe_review(self) }
}

pub fn review(
  history: History,
  strays: Strays,
  machine: Machine,
  costs: Costs,
  response: [F64],
) -> Review fails Problem {
  proved require history.is_in_order(), strays.marks.size == history.measurements.size

  claim if succeeds {
    identical(result.overall, compare_overall(history, strays, machine, costs, response))
  }

  claim if succeeds { result.strays == strays.positions() }
  claim if succeeds {
    result.in_doubt == doubt.find(history.untouched, strays, machine.step)
  }

  claim if succeeds {
    result.overall.measurements + result.strays.size == history.measurements.size
  }

  claim if succeeds {
    has_one_move_for_each_place(result.moves, history.corrections)
  }

  claim if succeeds {
    every move in result.moves {
      is_judged(
        move, history.measurements, history.corrections, result.strays, machine, costs, response,
      )
    }
  }

  spec all = history.corrections
  spec listed = strays.positions()
  prove every i in 0..all.size {
    every j in i..all.size { all[i].after <= all[j].after }
  }

  count = history.measurements.size
  delay = delay_of(response)
  var moves = List<Move>(), steps = 0, first = 0
  var undone = List<F64>()  // Every move reuses this, since there may be a million of them.
  for at, made in history.corrections {
    // The corrections from `first` on are in the same place as this one, and add up to `steps`.
    invariant 0 <= first <= at and (first == at or at < all.size)
    invariant every i in first..at { all[i].after == all[at].after }
    invariant at == all.size or every i in 0..first { all[i].after < all[at].after }
    invariant at == all.size or steps == steps_at(all[at].after, all[..at])
    invariant at == all.size or at - first == all[..at].count(each => each.after == all[at].after)
    invariant has_one_move_for_each_place(moves, all[..first])

    steps = steps.checked_add(made.steps) else fail :overflow
    next = history.corrections.get(at + 1)?.after
    if next == made.after { continue }

    start = min(made.after + delay, count)
    measured = history.measurements[start..min((next else count) + delay, count)]
    undone.clear()
    for i, value in measured {
      invariant undone.size == i and every j in 0..i {
        identical(
          undone[j],
          measured[j] - share_shown(made.after, start + j, response) * F64(steps) * machine.step,
        )
      }

      undone.push(value - share_at(delay + i, response) * F64(steps) * machine.step)
    }

    actual = strays.leave_out(measured, start)
    without = strays.leave_out(undone, start)
    comparison = compare(actual, without, at + 1 - first, machine.target, costs)
    prove identical(
      undone,
      without_move(
        Move { after: made.after, steps, comparison },
        start,
        measured,
        machine.step,
        response,
      ),
    )
    prove is_judged(
      Move { after: made.after, steps, comparison },
      history.measurements,
      all,
      listed,
      machine,
      costs,
      response,
    )
    moves.push(Move { after: made.after, steps, comparison })
    steps = 0
    first = at + 1
  }

  overall = compare_overall(history, strays, machine, costs, response)
  in_doubt = doubt.find(history.untouched, strays, machine.step)
  Review { overall, moves, strays: strays.positions(), in_doubt }
}

fn compare_overall(
  history: History,
  strays: Strays,
  machine: Machine,
  costs: Costs,
  response: [F64],
) -> Comparison fails Problem {
  proved require history.is_in_order(), strays.marks.size == history.measurements.size

  actual = strays.leave_out(history.measurements)
  without = strays.leave_out(history.untouched)
  delay = delay_of(response)
  judged = history.corrections.count(made => made.after + delay < history.measurements.size)
  compare(actual, without, judged, machine.target, costs)
}

fn compare(
  actual: [F64],
  without: [F64],
  corrections: Size,
  target: F64,
  costs: Costs,
) -> Comparison fails Problem {
  claim if succeeds {
    compares(result, actual, without, corrections, target, costs)
  }

  comparison = Comparison {
    measurements: actual.size,
    corrections,
    error_with: typical_error(actual, target),
    error_without: typical_error(without, target),
    off_target_with: off_target_cost(actual, target, costs),
    off_target_without: off_target_cost(without, target, costs),
    spent: costs.adjustment * F64(corrections),
  }

  if not comparison.net_saving().is_finite() { fail :overflow }
  comparison
}

fn off_target_cost(values: [F64], target: F64, costs: Costs) -> F64 {
  claim identical(result, cost_of(values, target, costs))

  var total = 0.0
  for value in values { total += costs.of_error(value - target) }
  total
}

fn typical_error(values: [F64], target: F64) -> F64 {
  claim identical(result, root_mean_square(values, target))

  if values.is_empty() { return 0.0 }

  // Unlike a sum of squares, this doesn't overflow or vanish in very large or very small units.
  var length = 0.0
  for at, value in values {
    invariant identical(length, root_sum_square(values[..at], target))

    length = length.hypot(value - target)
  }

  length / F64(values.size).sqrt()
}
