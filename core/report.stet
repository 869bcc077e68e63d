// Puts advice and reviews into words for an operator.

import ./advice { Advice }
import ./review { Comparison, Review }

pub fn describe_advice(advice: Advice) -> Text {
  claim result.ends_with(describe_review(advice.review))

  sign = if advice.forecast_error > 0.0 { "+" } else { "" }
  position = "The forecast is {sign}{brief(advice.forecast_error)} from the target, and the band is ±{brief(advice.band)}."
  caution = if advice.process.has_clear_drift { "" } else { " There's no clear evidence of drift." }
  sources = "Drift is {brief(advice.process.drift)} a measurement, and noise is {brief(advice.process.noise)}.{caution}"
  "{describe_action(advice)}\n{position}\n{sources}\n{describe_review(advice.review)}"
}

fn describe_action(advice: Advice) -> Text {
  if_left = brief(advice.cost_if_left)
  match advice.action {
    :hold if advice.is_awaiting_repeat and advice.in_doubt is some(at) =>
      "Hold, and measure again. {describe_doubt(at, advice.untouched.size)}"
    :hold => "Hold. The next measurement is expected to cost {if_left}."
    :adjust(correction) => {
      // An amount is exact, so it only loses the rounding error of a float.
      order = "Adjust {describe_steps(correction.steps)}, which moves the measurement by {rounded(correction.amount, 14)}."
      gain = "The next measurement is then expected to cost {brief(advice.cost_if_followed)}, against {if_left} if nothing is done."
      "{order}\n{gain}\nMeasurements until it has paid for itself: {brief(correction.payback)}."
    }
  }
}

fn describe_doubt(at: Size, measurements: Size) -> Text {
  if at == measurements - 1 {
    "The last measurement jumped, so check that it was read correctly."
  } else {
    "Check that {name_measurement(at)} was read correctly, since it's far from the others."
  }
}

// Advice ends with its review, so this is also where advice tells of its strays.
pub fn describe_review(review: Review) -> Text {
  claim if review.in_doubt is some(at) and review.overall.verdict() != :nothing_to_judge {
    result.contains(warning(at))
  }

  corrections = describe_corrections(review)
  latest = review.strays.last() else return corrections
  count = review.strays.size.with_noun("stray measurement")
  "{corrections}\nLeft out {count}. The latest was {name_measurement(latest)}."
}

fn describe_corrections(review: Review) -> Text {
  claim if review.in_doubt is some(at) and review.overall.verdict() != :nothing_to_judge {
    result.ends_with(warning(at))
  }

  overall = review.overall
  verdict = match overall.verdict() {
    :nothing_to_judge => return "There are no past corrections to judge yet."
    :paid_off => "paid off"
    :not_worth_it => "weren't worth their cost"
    :made_worse => "made things worse"
  }

  var lines: List<Text> = [
    "Past corrections {verdict}. The typical error was {brief(overall.error_with)}, against {brief(overall.error_without)} untouched.",
    "Being off target cost {brief(overall.off_target_with)} and adjusting cost {brief(overall.spent)}, against {brief(overall.off_target_without)} for doing nothing.",
  ]

  harmful = review.moves.filter(move => move.comparison.verdict() == :made_worse)
  if harmful.max_by(move => harm(move.comparison)) is some(worst) {
    moves = review.moves.size.with_noun("move", "moves")
    lines.push(
      "Of {moves}, {harmful.size.with_commas()} did harm. The worst was {describe_steps(worst.steps)}, after {worst.after.with_noun("measurement")}."
    )
  }

  if review.in_doubt is some(at) { lines.push(warning(at)) }

  lines.join("\n")
}

fn warning(in_doubt: Size) -> Text {
  "The verdict may change, since {name_measurement(in_doubt)} is in doubt."
}

fn harm(comparison: Comparison) -> F64 {
  comparison.off_target_with - comparison.off_target_without
}

// An operator counts from 1.
fn name_measurement(at: Size) -> Text { "measurement {(at + 1).with_commas()}" }

fn describe_steps(steps: Int) -> Text {
  count = steps.with_commas()
  noun = if steps == 1 or steps == -1 { "step" } else { "steps" }
  "{count.trim_prefix("-")} {noun} {if steps < 0 { "down" } else { "up" }}"
}

fn brief(number: F64) -> Text { rounded(number, 3) }

// Writes a number with at most this many significant digits.
fn rounded(number: F64, significant: Size) -> Text {
  require 1 <= significant <= 17

  (digits, exponent) = number.decimal_digits() else return "{number}"
  extra = "{digits.abs()}".size - significant
  if extra <= 0 { return "{F64.from_decimal(digits, exponent)}" }
  if extra >= 17 { panic("a float has at most 17 digits") }

  kept =
    digits.mul_div(1, 10.pow(extra), :half_even) else panic("a quotient of at most 17 digits fits")
  "{F64.from_decimal(kept, exponent + extra)}"
}
