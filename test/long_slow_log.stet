// Gets advice on a million measurements, with a correction after every tenth and 50 shares.

import deadband { Costs, Event, Machine, advise }
import random

fn main() -> u8 {
  response = List.filled_by(50, age => F64(age) / 50.0)
  var rng = random.new(1), level = 0.0, log = List<Event>()

  // How far the corrections so far will move the level just before each measurement.
  var arriving = List.filled(1_000_051, 0.0)
  for at in 0..1_000_000 {
    level += 0.01 * rng.normal() + arriving[at]
    log.push(:measured(level + rng.normal()))
    if at % 10 == 9 {
      steps = if at / 100 % 2 == 0 { 10 } else { -10 }
      log.push(:confirmed(steps))
      for age in 1..=50 { arriving[at + 1 + age] += F64(steps) * 0.5 / 50.0 }
    }
  }

  advice = advise(
    log,
    Machine { target: 0.0, step: 0.5 },
    Costs { adjustment: 10.0, off_target: 1.0 },
    response: response,
  )
  Console.print("{advice}")
  is_right = advice.process.drift.is_near(0.01, 0.001)
    and advice.process.noise.is_near(1.0, 0.01)
    and advice.on_its_way.is_near(arriving[1_000_000..].sum(), 1e-9)
    and advice.review.moves.size == 100_000
    and advice.review.overall.corrections == 99_999
  if is_right { 0 } else { 1 }
}
