// Compares past corrections with doing nothing. This needs no model of the process, since what
// would have happened without a correction is just the measurements, less that correction.

import ./doubt
import ./history { History, Made }
import ./history_spec { is_in_order }
import ./problem { Problem }
import ./report
import ./response { measurements_before_any_shows, share_at, shares_of_zero }
import ./review_spec {
  begins_a_place, compares, cost_of, has_one_move_for_each_place, is_judged, next_place,
  root_mean_square, root_sum_square, steps_at, without_move,
}
import ./setup { Costs, Machine }
import ./strays { Strays, unlisted_from }
import ./ties { margin }

pub type Verdict =
  | paid_off          // It saved more than it cost.
  | not_worth_it      // It did no harm, but didn't save more than it cost.
  | made_worse        // It left the process further from the target, whatever it cost to make.
  | nothing_to_judge  // No correction has shown in a measurement, other than a stray.

// A stretch of measurements as they were, beside the same stretch without some corrections.
// Strays are left out of both.
pub data Comparison {
  measurements: Size,
  corrections: Size,
  // The root mean square of the distances from the target, or 0 if there are no measurements.
  error_with: F64,
  error_without: F64,
  // The total cost of being off target.
  off_target_with: F64,
  off_target_without: F64,
  // The total cost of making the corrections.
  spent: F64,
}

// What the corrections saved, less what they cost. It's negative if they lost money.
pub fn Comparison.net_saving(self) -> F64 { @off_target_without - (@off_target_with + @spent) }

pub fn Comparison.verdict(self) -> Verdict {
  claim if result == :paid_off { @off_target_with + @spent < @off_target_without }
  claim if result == :made_worse { @off_target_with > @off_target_without }

  // Nor is real harm, or a real saving, passed off as a tie.
  claim if result == :not_worth_it
      and is_ordinary(@off_target_with)
      and is_ordinary(@off_target_without)
      and is_ordinary(@spent) {
    @off_target_with <= 1.000_000_002 * @off_target_without + 1e-50
      and @off_target_without <= 1.000_000_002 * (@off_target_with + @spent) + 1e-50
  }

  claim (result == :nothing_to_judge) == (@measurements == 0 or @corrections == 0)

  if @measurements == 0 or @corrections == 0 { return :nothing_to_judge }
  if clearly_exceeds(@off_target_with, @off_target_without) { return :made_worse }
  if clearly_exceeds(@off_target_without, @off_target_with + @spent) { return :paid_off }
  :not_worth_it
}

spec fn is_ordinary(cost: F64) -> Bool { 0.0 <= cost <= 1e50 }

fn clearly_exceeds(a: F64, b: F64) -> Bool { a > b and a - b > margin(a) }

// The corrections that were made between one measurement and the next. There's usually just one.
pub data Move {
  // How many measurements came before it, strays included.
  after: Size,
  steps: Int,
  // The measurements from when this move begins to show until the next one does, with it and
  // without it. Other moves stay in.
  comparison: Comparison,
}

// The move that added the most to the cost of being off target, or the earliest of a tie.
pub fn worst_of(moves: [Move]) -> Move? {
  most = (try moves.max_by(move => harm(move.comparison))).comparison
  moves.first_where(move => not is_clearly_worse(most, move.comparison))
}

// A harm is a difference of two costs, so it has their rounding, however small it is.
fn is_clearly_worse(a: Comparison, b: Comparison) -> Bool {
  harm(a) - harm(b) > margin(max(a.off_target_with, b.off_target_with))
}

fn harm(comparison: Comparison) -> F64 {
  comparison.off_target_with - comparison.off_target_without
}

pub data Review {
  // The whole log, beside the untouched process. It leaves out any corrections that haven't begun
  // to show, since they've had no chance to pay.
  overall: Comparison,
  moves: List<Move>,
  // The positions, from 0, of the measurements that every comparison leaves out.
  strays: List<Size>,
  // The position of a measurement that may be a misreading. It still counts, so any verdict that
  // rests on it may change.
  in_doubt: Size?,
}

pub Review is Shown {
  fn text(self) -> Text { report.describe_review(self) }
}

pub fn review(
  history: History,
  strays: Strays,
  machine: Machine,
  costs: Costs,
  response: [F64],
) -> Review fails Problem {
  proved require is_in_order(history), strays.marks.size == history.measurements.size

  claim if succeeds {
    identical(result.overall, compare_overall(history, strays, machine, costs, response))
  }

  claim if succeeds { result.strays == strays.positions() }
  claim if succeeds {
    result.in_doubt == doubt.find(history.untouched, strays, machine.step)
  }

  claim if succeeds {
    result.overall.measurements + result.strays.size == history.measurements.size
  }

  claim if succeeds {
    has_one_move_for_each_place(result.moves, history.corrections)
  }

  claim if succeeds {
    every move in result.moves {
      is_judged(
        move, history.measurements, history.corrections, result.strays, machine, costs, response,
      )
    }
  }

  moves = judge_moves(history, strays, machine, costs, response)
  overall = compare_overall(history, strays, machine, costs, response)
  in_doubt = doubt.find(history.untouched, strays, machine.step)
  Review { overall, moves, strays: strays.positions(), in_doubt }
}

fn judge_moves(
  history: History,
  strays: Strays,
  machine: Machine,
  costs: Costs,
  response: [F64],
) -> List<Move> fails Problem {
  proved require is_in_order(history), strays.marks.size == history.measurements.size

  spec all = history.corrections
  spec listed = strays.positions()

  claim if succeeds { has_one_move_for_each_place(result, all) }
  claim if succeeds {
    every move in result {
      is_judged(move, history.measurements, all, listed, machine, costs, response)
    }
  }

  before_any_shows = measurements_before_any_shows(response)
  var moves = List<Move>(), first = 0
  while first < history.corrections.size {
    invariant begins_a_place(first, all) and has_one_move_for_each_place(moves, all[..first])
    decreases all.size - first

    group = Group.starting_at(first, history.corrections)
    moves.push(judge(group, history, strays, machine, costs, response, before_any_shows))
    first += group.corrections
  }

  moves
}

// A move that's yet to be judged, and how many measurements came before the next, if there is one.
type Group { after: Size, steps: Int, corrections: Size, next_after: Size? } where corrections >= 1

// The correction at `first`, and those that follow it with no measurement between.
fn Group.starting_at(first: Size, all: [Made]) -> Group fails Problem {
  proved require first < all.size, begins_a_place(first, all)
  proved require every i in 1..all.size { all[i - 1].after <= all[i].after }

  claim if succeeds { result.is_whole(all) }
  claim if succeeds {
    end = first + result.corrections
    first < end
      and begins_a_place(end, all)
      and every i in first..end { all[i].after == result.after }
  }

  after = all[first].after
  var steps = all[first].steps, end = first + 1
  while end < all.size and all[end].after == after {
    invariant first < end <= all.size and every i in first..end { all[i].after == after }
    invariant steps == steps_at(after, all[..end])
    invariant end - first == all[..end].count(made => made.after == after)
    decreases all.size - end

    steps = steps.checked_add(all[end].steps) else fail :overflow
    end += 1
  }

  prove every i in end..all.size { all[end].after <= all[i].after }
  Group { after, steps, corrections: end - first, next_after: all.get(end)?.after }
}

// Compares the measurements from when a move begins to show until the next one does, as they were
// and without that move. `before_any_shows` is passed in, since counting it for each move is slow.
fn judge(
  group: Group,
  history: History,
  strays: Strays,
  machine: Machine,
  costs: Costs,
  response: [F64],
  before_any_shows: Size,
) -> Move fails Problem {
  proved require is_in_order(history), strays.marks.size == history.measurements.size
  proved require group.is_whole(history.corrections), group.after <= history.measurements.size
  proved require before_any_shows == shares_of_zero(response)

  claim if succeeds {
    result.after == group.after
      and is_judged(
        result,
        history.measurements,
        history.corrections,
        strays.positions(),
        machine,
        costs,
        response,
      )
  }

  count = history.measurements.size
  start = min(group.after + before_any_shows, count)
  measured =
    history.measurements[start..min((group.next_after else count) + before_any_shows, count)]
  actual = strays.leave_out(measured, start)
  without = group.undo(measured, start, strays, machine.step, response)
  comparison = compare(actual, without, group.corrections, machine.target, costs)
  Move { after: group.after, steps: group.steps, comparison }
}

// Takes a stretch of measurements that begins at `start`, and returns those that count, each less
// the part of this move that showed in it. It skips the strays itself, since a second list for each
// of a million moves would be slower.
fn Group.undo(
  self,
  measured: [F64],
  start: Size,
  strays: Strays,
  step: F64,
  response: [F64],
) -> List<F64> {
  proved require @after <= start, start + measured.size <= strays.marks.size

  spec undone = without_move(@after, @steps, start, measured, step, response)

  claim identical(result, unlisted_from(start, undone, strays.positions()))

  var kept = List<F64>()
  for i, value in measured {
    invariant identical(kept, unlisted_from(start, undone[..i], strays.positions()))

    if strays.marks[start + i] { continue }
    kept.push(value - share_at(start + i - @after, response) * F64(@steps) * step)
  }

  kept
}

fn compare_overall(
  history: History,
  strays: Strays,
  machine: Machine,
  costs: Costs,
  response: [F64],
) -> Comparison fails Problem {
  proved require is_in_order(history), strays.marks.size == history.measurements.size

  actual = strays.leave_out(history.measurements)
  without = strays.leave_out(history.untouched)
  before_any_shows = measurements_before_any_shows(response)
  judged =
    history.corrections.count(made => made.after + before_any_shows < history.measurements.size)
  compare(actual, without, judged, machine.target, costs)
}

fn compare(
  actual: [F64],
  without: [F64],
  corrections: Size,
  target: F64,
  costs: Costs,
) -> Comparison fails Problem {
  claim if succeeds {
    compares(result, actual, without, corrections, target, costs)
  }

  comparison = Comparison {
    measurements: actual.size,
    corrections,
    error_with: typical_error(actual, target),
    error_without: typical_error(without, target),
    off_target_with: off_target_cost(actual, target, costs),
    off_target_without: off_target_cost(without, target, costs),
    spent: costs.adjustment * F64(corrections),
  }

  if not comparison.net_saving().is_finite() { fail :overflow }
  comparison
}

fn off_target_cost(values: [F64], target: F64, costs: Costs) -> F64 {
  claim identical(result, cost_of(values, target, costs))

  var total = 0.0
  for value in values { total += costs.of_error(value - target) }
  total
}

fn typical_error(values: [F64], target: F64) -> F64 {
  claim identical(result, root_mean_square(values, target))

  if values.is_empty() { return 0.0 }

  // Unlike a sum of squares, this doesn't overflow or vanish in very large or very small units.
  var length = 0.0
  for at, value in values {
    invariant identical(length, root_sum_square(values[..at], target))

    length = length.hypot(value - target)
  }

  length / F64(values.size).sqrt()
}

// Whether a group is all the corrections in its place, and knows where the next place is.
spec fn Group.is_whole(self, all: [Made]) -> Bool {
  @steps == steps_at(@after, all)
    and @corrections == all.count(made => made.after == @after)
    and @next_after == next_place(@after, all)
}
