// Gets advice on a million measurements, with a correction after each and a typo in every thousand.

import deadband { Costs, Event, Machine, advise }
import random

fn main() -> u8 {
  var rng = random.new(1), level = 0.0, log = List<Event>()
  for at in 0..1_000_000 {
    level += 0.01 * rng.normal()
    typo = if at % 1_000 == 500 { 900.0 } else { 0.0 }
    log.push(:measured(level + rng.normal() + typo))
    steps = if at % 2 == 0 { 1 } else { -1 }
    level += F64(steps) * 0.5
    log.push(:confirmed(steps))
  }

  advice =
    advise(log, Machine { target: 0.0, step: 0.5 }, Costs { adjustment: 10.0, off_target: 1.0 })
  Console.print("{advice}")
  is_right = advice.process.drift.is_near(0.01, 0.001)
    and advice.process.noise.is_near(1.0, 0.01)
    and advice.review.moves.size == 1_000_000
    and advice.strays == List.filled_by(1_000, count => 1_000 * count + 500)
  if is_right { 0 } else { 1 }
}
