// Works out how much of a log's corrections has shown in its measurements, and how much is still on
// its way.

import ./history { History, Made }
import ./history_spec {
  adds_up, distance_shown, has_totals_that_fit, is_in_order, no_wait_shows_all,
  settled_are_not_in_part, steps_before, steps_in_part,
}
import ./response { measurements_before_all_shows, share_at, shares_below_one }
import ./ties { negligible_steps }

// Follows a log as it's read. Its first `settled` corrections have shown in full, and their steps
// are added up as integers, so that rounding errors don't build up over a long log.
pub type Showing { wait: Size, settled: Size = 0, settled_steps: Int = 0 }

pub fn Showing.new(response: [F64]) -> Showing {
  Showing { wait: measurements_before_all_shows(response) }
}

// How far the corrections so far move the measurement that comes next.
pub fn Showing.in_next_measurement(edit self, history: History, step: F64, response: [F64]) -> F64 {
  proved require is_in_order(history), adds_up(history), @keeps_up_with(history, response)

  claim @keeps_up_with(history, response)
  claim identical(
    result,
    distance_shown(history.measurements.size, history.corrections, step, response),
  )

  // Most machines have no wait, and they needn't pay for keeping track of one.
  position = history.measurements.size
  if @wait == 0 {
    proof no_wait_shows_all(position, history.corrections, step, response)
    return F64(history.setting) * step
  }

  @catch_up(history.corrections, position - @wait)
  proof settled_are_not_in_part(position, history.corrections, @settled, response)
  (F64(@settled_steps) + partly_shown(position, history.corrections[@settled..], response)) * step
}

// Takes in every correction that was made after no more than `place` measurements.
fn Showing.catch_up(edit self, corrections: [Made], place: Int) {
  proved require @has_settled_among(corrections, place), has_totals_that_fit(corrections)
  proved require every i in 1..corrections.size { corrections[i - 1].after <= corrections[i].after }

  claim @has_settled_among(corrections, place)
    and @settled_steps == steps_before(place, corrections)
  claim every made in corrections[@settled..] { made.after > place }

  while @settled < corrections.size and corrections[@settled].after <= place {
    decreases corrections.size - @settled

    @settled_steps += corrections[@settled].steps
    @settled += 1
  }

  prove every i in @settled..corrections.size {
    corrections[@settled].after <= corrections[i].after
  }
}

// How many steps show in the measurement at `position`, of corrections that are still waiting.
fn partly_shown(position: Size, waiting: [Made], response: [F64]) -> F64 {
  proved require every made in waiting { 0 <= position - made.after < shares_below_one(response) }

  claim identical(result, steps_in_part(position, waiting, response))

  var steps = 0.0
  for made in waiting { steps += response[position - made.after] * F64(made.steps) }
  steps
}

// How far the corrections have still to move the process, after `count` measurements.
pub fn on_its_way(corrections: [Made], count: Size, step: F64, response: [F64]) -> F64 {
  var steps = 0.0
  for made in corrections {
    shown = if made.after < count { share_at(count - 1 - made.after, response) } else { 0.0 }
    steps += (1.0 - shown) * F64(made.steps)
  }

  if steps.abs() <= negligible_steps { 0.0 } else { steps * step }
}

// Whether the wait is the response's, and it's over for each settled correction.
pub spec fn Showing.keeps_up_with(self, history: History, response: [F64]) -> Bool {
  @wait == shares_below_one(response)
    and @has_settled_among(history.corrections, history.measurements.size - @wait)
}

spec fn Showing.has_settled_among(self, corrections: [Made], place: Int) -> Bool {
  @settled <= corrections.size
    and @settled_steps == corrections[..@settled].sum(made => made.steps)
    and every i in 0..@settled { corrections[i].after <= place }
}
