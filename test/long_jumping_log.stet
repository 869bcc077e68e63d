// Gets advice on a million measurements, with a lasting jump before every tenth.

import deadband { Costs, Event, Machine, advise }
import random

fn main() -> u8 {
  var rng = random.new(1), log = List<Event>()
  for at in 0..1_000_000 { log.push(:measured(100.0 * F64(at / 10 % 2) + rng.normal())) }

  advice =
    advise(log, Machine { target: 0.0, step: 0.5 }, Costs { adjustment: 10.0, off_target: 1.0 })
  Console.print("{advice}")
  is_right = advice.process.drift < 0.1
    and advice.process.noise.is_near(1.0, 0.01)
    and advice.forecast_error.is_near(100.0, 1.0)
  if is_right { 0 } else { 1 }
}
