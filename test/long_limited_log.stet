// Gets advice within a limit on a million measurements, and again once that advice has been
// confirmed as a million single steps.

import deadband { Costs, Event, Machine, advise }
import random

fn main() -> u8 {
  machine = Machine { target: 0.0, step: 0.000_001 }
  costs = Costs { adjustment: 10.0, off_target: 1.0 }
  var rng = random.new(1), log = List<Event>()
  for _ in 0..1_000_000 { log.push(:measured(50.0 + rng.normal())) }

  first = advise(log, machine, costs, limit: 1.0)
  log.grow_by(1_000_000, :confirmed(-1))
  next = advise(log, machine, costs, limit: 1.0)
  Console.print("{first}\n\n{next}")
  is_right = first.is_cut_short
    and first.action is :adjust(correction)
    and correction.steps == -1_000_000
    and next.is_awaiting_measurement
    and next.forecast_error.is_near(49.0, 0.1)
  if is_right { 0 } else { 1 }
}
