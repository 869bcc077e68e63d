import deadband { Comparison, Costs, Event, Machine, Verdict, review }
import ./helpers { Line, eighths_shown, is_within, response_in_eighths, strays_in, wandering }
import ./machines { oven_at_zero, press }

// The slow models below charge 3 for a correction too.
const review_costs = Costs { adjustment: 3.0, off_target: 1.0 }

test "each move is judged on the measurements until the next one" {
  log: List<Event> = [
    :measured(12.0),
    :confirmed(-4),
    :measured(10.0),
    :measured(11.0),
    :confirmed(-1),
    :measured(10.5),
    :confirmed(-6),
    :measured(8.0),
    :confirmed(4),
  ]

  found = review(log, press, review_costs)
  expect found.moves.map(move => (move.after, move.steps, move.comparison.verdict()))
    == [(1, -4, :paid_off), (3, -1, :not_worth_it), (4, -6, :made_worse), (5, 4, :nothing_to_judge)]

  // Untouched, the errors would have been 2, 2, 3, 3 and 3.5.
  expect is_within(found.overall.off_target_without, 38.25, 1e-12)
  expect is_within(found.overall.off_target_with, 9.25, 1e-12)
  expect found.overall.spent == 9.0 and is_within(found.overall.net_saving(), 20.0, 1e-12)
  expect found.overall.verdict() == :paid_off
}

// This is the second rule of Deming's funnel experiment.
test "correcting a steady process after every measurement doubles its variance" {
  fine = Machine { target: 0.0, step: 0.001 }
  var log = List<Event>(), setting = 0
  for untouched in wandering(1, 5_000, 0.0, 1.0) {
    value = untouched + F64(setting) * fine.step
    steps = (-value / fine.step).round().to_int() else panic("the value is small")
    log.append([:measured(value), :confirmed(steps)])
    setting += steps
  }

  overall = review(log, fine, Costs { adjustment: 0.0, off_target: 1.0 }).overall
  expect overall.verdict() == :made_worse
  expect is_within(overall.off_target_with, 2.0 * overall.off_target_without, 0.05)
}

test "corrections between the same two measurements are one move, and each is paid for" {
  found = review([:confirmed(3), :confirmed(-3), :measured(11.0)], press, review_costs)
  expect found.moves.map(move => (move.steps, move.comparison.spent)) == [(0, 6.0)]
  expect found.overall.verdict() == :not_worth_it
}

test "a log with no corrections has nothing to judge" {
  found =
    review([:measured(11.0), :confirmed(0), :unconfirmed(-2), :measured(12.0)], press, review_costs)
  expect found.moves.is_empty() and found.overall.spent == 0.0
  expect found.overall.verdict() == :nothing_to_judge
  expect review([], press, review_costs).overall.verdict() == :nothing_to_judge
}

test "crossing to the same distance on the other side is a tie, however it's rounded" {
  target = F64(each(1..40)) / 10.0
  free = Costs { adjustment: 0.0, off_target: 1.0 }
  found = review([:confirmed(-2), :measured(target - 0.1)], Machine { target, step: 0.1 }, free)
  expect found.overall.verdict() == :not_worth_it
}

test "costs are a tie within one part in a billion, and not beyond" {
  (share, harm, help) =
    each((0.5e-9, Verdict.not_worth_it, Verdict.not_worth_it), (2e-9, :made_worse, :paid_off))
  free = Costs { adjustment: 0.0, off_target: 1.0 }
  wide = Machine { target: 0.0, step: 2.0 }

  // The two errors are near 1 and -1, and their squares differ by this share.
  expect review([:confirmed(1), :measured(1.0 + share / 4.0)], wide, free).overall.verdict() == harm
  expect review([:confirmed(1), :measured(1.0 - share / 4.0)], wide, free).overall.verdict() == help
}

test "the cost of being off target is given at a distance, and grows with its square" {
  quoted = Costs { adjustment: 0.0, off_target: 5.0, distance: 0.25 }
  expect review([:measured(10.5)], press, quoted).overall.off_target_with == 20.0
}

test "the unit of measurement changes no cost and no verdict" {
  unit = each(1e-200, 25.4, 1e200)
  log: List<Event> = [:measured(unit), :confirmed(2), :measured(3.0 * unit)]
  found = review(
    log,
    Machine { target: 0.0, step: unit },
    Costs { ..review_costs, distance: unit },
  ).overall
  expect is_within(found.off_target_with, 10.0, 1e-12)
    and is_within(found.off_target_without, 2.0, 1e-12)
  expect is_within(found.error_without, unit, 1e-12) and found.verdict() == :made_worse
}

test "a target or a cost that makes no sense is refused" {
  bad = each(F64.nan(), F64.infinity(), -F64.infinity())
  expect review([], Machine { ..press, target: bad }, review_costs) fails :bad_target
  expect review([], press, Costs { ..review_costs, adjustment: bad }) fails :bad_adjustment_cost
  expect review([], press, Costs { ..review_costs, off_target: bad }) fails :bad_off_target_cost
  expect review([], press, Costs { ..review_costs, distance: bad }) fails :bad_off_target_cost
  expect review([], press, Costs { ..review_costs, adjustment: -1.0 }) fails :bad_adjustment_cost
  expect review([], press, Costs { ..review_costs, off_target: 0.0 }) fails :bad_off_target_cost
  expect review([], press, Costs { ..review_costs, distance: 0.0 }) fails :bad_off_target_cost
  expect review([:measured(1e200)], press, review_costs) fails :overflow
}

fn strays_of(lines: [Line]) -> List<Size> {
  var untouched = List<Int>(), setting = 0
  for line in lines {
    if line is :confirmed(steps) { setting += steps }
    if line is :measured(value) { untouched.push(Int(value) - setting) }
  }

  strays_in(untouched)
}

// Runs the log again without the corrections in `undone`, and adds up the squared errors of the
// measurements in `counted`, other than strays. Both are given as counts of earlier measurements,
// up to but not including the second.
fn replay(lines: [Line], undone: (Int, Int), counted: (Int, Int)) -> Int {
  strays = strays_of(lines)
  var seen = 0, removed = 0, total = 0
  for line in lines {
    if line is :confirmed(steps) and undone.0 <= seen < undone.1 { removed += steps }
    if line is :measured(value) {
      if counted.0 <= seen < counted.1 and not strays.has(seen) {
        total += (Int(value) - removed).pow(2)
      }

      seen += 1
    }
  }

  total
}

fn expect_totals(comparison: Comparison, actual: Int, without: Int) {
  expect comparison.off_target_with == F64(actual) and comparison.off_target_without == F64(without)
  expect comparison.spent == F64(3 * comparison.corrections)

  count = F64(comparison.measurements)
  expect is_within(comparison.error_with.powi(2) * count, F64(actual), 1e-12)
  expect is_within(comparison.error_without.powi(2) * count, F64(without), 1e-12)
  expect (comparison.verdict() == :made_worse) == (actual > without)
  expect (comparison.verdict() == :paid_off) == (actual + 3 * comparison.corrections < without)
}

test "a review agrees with running the log again in whole numbers" (lines: List<Line>) {
  log = lines.map(line => line.event())
  found = review(log, oven_at_zero, review_costs)
  expect found.strays == strays_of(lines)

  all = (0, lines.size)
  expect_totals(found.overall, replay(lines, (0, 0), all), replay(lines, all, all))
  expect found.moves.sum(move => move.comparison.corrections)
    == lines.count(line => line is :confirmed(steps) and steps != 0)

  for at, move in found.moves {
    span = (move.after, found.moves.get(at + 1)?.after else lines.size)
    expect_totals(move.comparison, replay(lines, (0, 0), span), replay(lines, span, span))
  }
}

// The rest is the same for a slow machine, in eighths of a step.

// The log's measurements without the corrections that came after a count of them in `undone`.
fn slow_replay(lines: [Line], undone: (Int, Int), eighths: [Int]) -> List<Int> {
  var only_undone = List<Line>(), values = List<Int>()
  for line in lines {
    if line is :measured(value) {
      values.push(8 * Int(value) - eighths_shown(only_undone, only_undone.size, eighths))
    }

    if line is :measured(_) or undone.0 <= values.size < undone.1 { only_undone.push(line) }
  }

  values
}

fn has_begun(after: Int, at: Int, eighths: [Int]) -> Bool {
  at >= after and (eighths.get(at - after) else 8) > 0
}

fn expect_slow_totals(comparison: Comparison, counted: [Size], actual: [Int], without: [Int]) {
  expect comparison.measurements == counted.size
  expect comparison.off_target_with * 64.0 == F64(counted.sum(at => actual[at].pow(2)))
  expect comparison.off_target_without * 64.0 == F64(counted.sum(at => without[at].pow(2)))
  expect comparison.spent == F64(3 * comparison.corrections)
}

test "a slow machine's review agrees with running the log again" (
  lines: List<Line>,
  shares: List<u8>,
) {
  (eighths, response) = response_in_eighths(shares.first_items(each(2, shares.size)))
  found = review(lines.map(line => line.event()), oven_at_zero, review_costs, response)
  actual = slow_replay(lines, (0, 0), eighths)
  untouched = slow_replay(lines, (0, lines.size), eighths)
  expect found.strays == strays_in(untouched, step: 8)

  var places = List<Size>(), counted = List<Size>()
  for at, line in lines {
    if line is :confirmed(steps) and steps != 0 {
      places.push(lines[..at].count(earlier => earlier is :measured(_)))
    }
  }

  for at in 0..actual.size {
    if not found.strays.has(at) { counted.push(at) }
  }

  expect_slow_totals(found.overall, counted, actual, untouched)
  expect found.overall.corrections
    == places.count(after => has_begun(after, actual.size - 1, eighths))
  expect found.moves.map(move => move.after) == Set.of(places).keys()

  for move in found.moves {
    later = places.filter(after => after > move.after)
    own = counted.filter(
      at => has_begun(move.after, at, eighths)
        and not later.any(after => has_begun(after, at, eighths))
    )
    without = slow_replay(lines, (move.after, move.after + 1), eighths)
    expect_slow_totals(move.comparison, own, actual, without)
    expect move.comparison.corrections == places.count(after => after == move.after)
  }
}
