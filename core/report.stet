// Puts advice and reviews into words for an operator.

import ./advice { Advice }
import ./review { Review, worst_of }

pub fn describe_advice(advice: Advice) -> Text {
  claim result.ends_with(describe_review(advice.review))

  caution = if advice.process.has_clear_drift { "" } else { " There's no clear evidence of drift." }
  sources = "Drift is {brief(advice.process.drift)} a measurement, and noise is {brief(advice.process.noise)}.{caution}"
  "{describe_action(advice)}\n{describe_forecast(advice)}\n{sources}\n{describe_review(advice.review)}"
}

fn describe_action(advice: Advice) -> Text {
  if_left = brief(advice.cost_if_left)
  measurement = name_first_after(advice.wait)
  match advice.action {
    :hold if advice.is_awaiting_repeat and advice.in_doubt is some(at) =>
      "Hold, and measure again. {describe_doubt(at, advice.untouched.size)}"
    :hold if advice.is_awaiting_measurement => "Hold, and measure again. With a limit, a confirmed correction must be followed by a measurement."
    :hold if advice.is_cut_short => "Hold. The {measurement} is expected to cost {if_left}.\n{describe_cut(advice.forecast_error)} Even one step is over the limit."
    :hold => "Hold. The {measurement} is expected to cost {if_left}."
    :adjust(correction) => {
      // An amount is exact, so it only loses the rounding error of a float.
      order = "Adjust {describe_steps(correction.steps)}, which moves the measurement by {rounded(correction.amount, 14)}."
      cut: Text = if advice.is_cut_short { "\n{describe_cut(correction.error_after)}" } else { "" }
      gain = "The {measurement} is then expected to cost {brief(advice.cost_if_followed)}, against {if_left} if nothing is done."
      "{order}{cut}\n{gain}\nMeasurements until it has paid for itself: {brief(correction.payback)}."
    }
  }
}

fn describe_cut(error_left: F64) -> Text {
  "The correction was cut short by the limit, which leaves a forecast error of {plus(error_left)}{brief(error_left)}."
}

fn describe_forecast(advice: Advice) -> Text {
  band: Text = if advice.band.is_finite() {
    "the band is ±{brief(advice.band)}"
  } else {
    "a correction would come too late"
  }

  position = "The forecast is {plus(advice.forecast_error)}{brief(advice.forecast_error)} from the target, and {band}."
  if advice.wait == 0 { return position }

  allowance = "The forecast allows for a wait of {advice.wait.with_noun("measurement")}"
  if advice.on_its_way == 0.0 { return "{position}\n{allowance}." }

  // An operator will compare this with the amount that they ordered, so it keeps more digits.
  "{position}\n{allowance}, and {plus(advice.on_its_way)}{rounded(advice.on_its_way, 6)} is on its way."
}

fn describe_doubt(at: Size, measurements: Size) -> Text {
  if at == measurements - 1 {
    "The last measurement jumped, so check that it was read correctly."
  } else {
    "Check that {name_measurement(at)} was read correctly, since it's far from the others."
  }
}

// Advice ends with its review, so this is also where advice tells of its strays.
pub fn describe_review(review: Review) -> Text {
  claim if review.in_doubt is some(at) and review.overall.verdict() != :nothing_to_judge {
    result.contains(warning(at))
  }

  corrections = describe_corrections(review)
  latest = review.strays.last() else return corrections
  count = review.strays.size.with_noun("stray measurement")
  "{corrections}\nLeft out {count}. The latest was {name_measurement(latest)}."
}

fn describe_corrections(review: Review) -> Text {
  claim if review.in_doubt is some(at) and review.overall.verdict() != :nothing_to_judge {
    result.ends_with(warning(at))
  }

  overall = review.overall
  verdict = match overall.verdict() {
    :nothing_to_judge => return "There are no past corrections to judge yet."
    :paid_off => "paid off"
    :not_worth_it => "weren't worth their cost"
    :made_worse => "made things worse"
  }

  var lines: List<Text> = [
    "Past corrections {verdict}. The typical error was {brief(overall.error_with)}, against {brief(overall.error_without)} untouched.",
    "Being off target cost {brief(overall.off_target_with)} and adjusting cost {brief(overall.spent)}, against {brief(overall.off_target_without)} for doing nothing.",
  ]

  harmful = review.moves.filter(move => move.comparison.verdict() == :made_worse)
  if worst_of(harmful) is some(worst) {
    moves = review.moves.size.with_noun("move", "moves")
    lines.push(
      "Of {moves}, {harmful.size.with_commas()} did harm. The worst was {describe_steps(worst.steps)}, after {worst.after.with_noun("measurement")}."
    )
  }

  if review.in_doubt is some(at) { lines.push(warning(at)) }

  lines.join("\n")
}

fn warning(in_doubt: Size) -> Text {
  "The verdict may change, since {name_measurement(in_doubt)} is in doubt."
}

// An operator counts from 1.
fn name_measurement(at: Size) -> Text { "measurement {(at + 1).with_commas()}" }

// The first measurement that would show all of a correction that's made now.
fn name_first_after(wait: Size) -> Text {
  if wait == 0 { return "next measurement" }

  ahead = wait + 1
  "{ahead.with_commas()}{ordinal_ending(ahead / 10 % 10, ahead % 10)} measurement from now"
}

table ordinal_ending(tens: Int, ones: Int) -> Str {
  1 | _ => "th"
  _ | 1 => "st"
  _ | 2 => "nd"
  _ | 3 => "rd"
  _ | _ => "th"
}

fn describe_steps(steps: Int) -> Text {
  count = steps.with_commas()
  noun = if steps == 1 or steps == -1 { "step" } else { "steps" }
  "{count.trim_prefix("-")} {noun} {if steps < 0 { "down" } else { "up" }}"
}

fn plus(number: F64) -> Str {
  if number > 0.0 { "+" } else { "" }
}

fn brief(number: F64) -> Text { rounded(number, 3) }

// Writes a number with at most this many significant digits.
fn rounded(number: F64, significant: Size) -> Text {
  require 1 <= significant <= 17

  (digits, exponent) = number.decimal_digits() else return "{number}"
  extra = "{digits.abs()}".size - significant
  if extra <= 0 { return "{F64.from_decimal(digits, exponent)}" }
  if extra >= 17 { panic("a float has at most 17 digits") }

  kept =
    digits.mul_div(1, 10.pow(extra), :half_even) else panic("a quotient of at most 17 digits fits")
  "{F64.from_decimal(kept, exponent + extra)}"
}
