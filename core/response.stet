// How soon a machine's corrections show. A response lists the share of a correction that shows in
// the first measurement after it, in the second, and so on. After the list ends, all of it shows.

import ./problem { Problem }

pub fn check_response(response: [F64]) fails Problem {
  claim succeeds == is_response(response)

  var before = 0.0
  for share in response {
    if not (before <= share <= 1.0) { fail :bad_response }
    before = share
  }
}

// How many measurements after a correction don't show all of it. Advice calls this the wait.
pub fn measurements_before_all_shows(response: [F64]) -> Size {
  response.count(share => share < 1.0)
}

// How many measurements after a correction show less than half of it. It earns nothing in those,
// and earns in full from then on.
pub fn measurements_before_half_shows(response: [F64]) -> Size {
  response.count(share => share < 0.5)
}

// How many measurements after a correction show none of it.
pub fn measurements_before_any_shows(response: [F64]) -> Size {
  response.count(share => share == 0.0)
}

// The share of a correction that shows in a measurement, if `age` others came between them.
pub fn share_at(age: Size, response: [F64]) -> F64 { response.get(age) else 1.0 }

// Whether each share is from 0 to 1, and no less than the one before.
pub spec fn is_response(response: [F64]) -> Bool {
  (every share in response { 0.0 <= share <= 1.0 })
    and every i in 1..response.size { response[i - 1] <= response[i] }
}

pub spec fn shares_below_one(response: [F64]) -> Int { response.count(share => share < 1.0) }

pub spec fn shares_below_half(response: [F64]) -> Int { response.count(share => share < 0.5) }

pub spec fn shares_of_zero(response: [F64]) -> Int { response.count(share => share == 0.0) }

// The share of a correction, made after so many measurements, that shows in the one at a position.
pub spec fn share_shown(after: Int, at: Int, response: [F64]) -> F64 {
  if at < after { 0.0 } else if at - after < response.size { response[at - after] } else { 1.0 }
}

// The counts of shares mark where a correction begins to show, where half does, and where all does.
pub proof fn counts_mark_showing(after: Int, at: Int, response: [F64]) {
  require is_response(response)

  claim (share_shown(after, at, response) > 0.0) == (at >= after + shares_of_zero(response))
  claim (share_shown(after, at, response) >= 0.5) == (at >= after + shares_below_half(response))
  claim (share_shown(after, at, response) == 1.0) == (at >= after + shares_below_one(response))
}
