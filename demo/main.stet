// A filler should put 500 g in each bag, and its dial moves that by 0.5 g a click. On the first
// shift, the operator turns the dial after every bag that's weighed. On the second, they ask first.

import deadband { Costs, Event, Machine, advise, review }
import random

const filler = Machine { target: 500.0, step: 0.5 }

// Stopping to turn the dial costs $6. A batch that's 2 g off costs $3.
const costs = Costs { adjustment: 6.0, off_target: 3.0, distance: 2.0 }

const weighings_per_shift = 200

// The real filler, which the package never sees.
type Plant { rng: random.Rng, level: F64 = filler.target }

fn Plant.weigh(edit self) -> F64 {
  @level += 0.15 * @rng.normal()
  @level + 2.0 * @rng.normal()
}

fn Plant.turn_dial(edit self, steps: Int) { @level += F64(steps) * filler.step }

fn main() {
  var plant = Plant { rng: random.new(1) }, log = List<Event>()

  for _ in 0..weighings_per_shift {
    weight = plant.weigh()
    log.push(:measured(weight))
    steps = ((filler.target - weight) / filler.step).round().to_int()
      else panic("a bag is near its target")
    plant.turn_dial(steps)
    log.push(:confirmed(steps))
  }

  Console.print("After a shift of correcting every time:\n{advise(log, filler, costs)}\n")

  second_shift = log.size
  for weighing in 1..=weighings_per_shift {
    log.push(:measured(plant.weigh()))
    if advise(log, filler, costs).action is :adjust(correction) {
      Console.print("Weighing {weighing}: move the dial by {correction.amount} g.")
      plant.turn_dial(correction.steps)
      log.push(:confirmed(correction.steps))  // Only once the dial has really been turned.
    }
  }

  Console.print("\nAfter a shift of asking first:\n{review(log[second_shift..], filler, costs)}")
}
