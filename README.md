# deadband
Tells a drifting, noisy process when a correction is worth its cost and how large to make it, and shows when past corrections made things worse.

You give it a log of measurements and corrections, and your costs. It reconstructs what the process would have done untouched, separates lasting drift from passing noise, and derives a band within which to leave the machine alone. It keeps no state, and reads no files.

## Using it
Add it to your program with `stet add PATH_TO_THIS_FOLDER local/deadband`.

```stet
import local/deadband { Costs, Event, Machine, advise }

fn main() {
  // Shafts should be 10 mm across, and one step of the tool moves that by 0.01 mm.
  lathe = Machine { target: 10.0, step: 0.01 }

  // An adjustment costs $5. Running 0.05 mm off target costs $4 a measurement.
  costs = Costs { adjustment: 5.0, off_target: 4.0, distance: 0.05 }

  log: List<Event> = [
    :measured(10.01), :measured(9.97),
    :confirmed(3),
    :measured(10.05), :measured(10.03), :measured(10.07),
    :unconfirmed(-7),  // Ordered, but nobody has said that it was done.
    :measured(10.05), :measured(10.09), :measured(10.08), :measured(10.11),
  ]

  advice = advise(log, lathe, costs)
  Console.print("{advice}")

  match advice.action {
    :hold => {}
    :adjust(correction) => Console.print("Once it's done, log :confirmed({correction.steps}).")
  }
}
```
```text
Adjust 10 steps down, which moves the measurement by -0.1.
The next measurement is then expected to cost 1.34, against 16.5 if nothing is done.
Measurements until it has paid for itself: 0.331.
The forecast is +0.0973 from the target, and the band is ±0.0376.
Drift is 0.0174 a measurement, and noise is 0.0182.
Past corrections made things worse. The typical error was 0.0653, against 0.042 untouched.
Being off target cost 61.4 and adjusting cost 5, against 25.4 for doing nothing.
Of 1 move, 1 did harm. The worst was 3 steps up, after 2 measurements.
Once it's done, log :confirmed(-10).
```
demo/main.stet runs a simulated filler for two shifts, one corrected after every measurement and one by the advice.

| Call | What it returns |
|-|-|
| `advise(log, machine, costs)` | `:hold` or `:adjust`, with the steps, the forecast error, the band, and the next measurement's expected cost with and without acting. It includes the next three results too, and the `strays` that it left out. |
| `reconstruct(log, step)` | What each measurement would have been without any corrections. |
| `separate(untouched)` | The size of the drift and of the noise, and the level under each measurement. It leaves nothing out. |
| `review(log, machine, costs)` | Past corrections against doing nothing, `overall` and for each of the `moves`. Each comparison's `verdict()` is `:paid_off`, `:not_worth_it`, `:made_worse` or `:nothing_to_judge`. |
| `band(drift, machine, costs, horizon)` | The band alone, to see what another cost or a finer step would change. |

Bad input fails with a `Problem` that says what's wrong, such as a number that isn't finite, or fewer than 3 measurements to advise on. A million measurements take about a second.

## What to know
- **A correction has to pay for itself within a horizon.** By default that's as many measurements as the log has, less its strays. If the run ends after 20 more, pass `horizon: 20` to `advise`.
- **Measurements should be evenly spaced,** and a correction should take its full effect before the next one. Estimates from fewer than about 30 are rough.
- **A lone jump gets a second look.** If the last change is more than twice any before it, leaving corrections and strays aside, the advice is to hold and `is_awaiting_repeat` is set. Measure again: a jump that lasts is corrected, and a wild one that doesn't becomes a stray.
- **Strays, such as mistyped readings, are left out.** They're found once, over the whole reconstruction.
  - The usual change is the median size of the changes between successive measurements (the smaller, of two middle ones), or one step if that's larger. A stray is more than ten usual changes above both its neighbors, or more than ten below both. The first measurement is compared with the next two, and the last is never a stray.
  - The action, forecast, band, drift and noise are as if the strays had been deleted, and every comparison of past corrections leaves them out on both sides. Corrections beside them still count.
  - Advice and reviews list their positions in `strays`, from 0. Their words say how many there were and which was the latest, from 1. The reconstruction keeps every measurement, and positions and levels line up with it.
- **Not every misreading is a stray, nor every stray a misreading.** Small misreadings are believed, and so are two alike in a row, and everything in a log of fewer than five measurements. A review believes the last measurement too. Correct those in the log yourself. One truly wild part is left out just as a typo is, and so is a good reading between two wild ones on the same side. A wild first measurement is believed if the third is as wild or wilder, on the same side.
- **Drift is modeled as a random walk under noise** (Box and Jenkins's bounded adjustment). Steady wear is followed with some lag, and isn't anticipated. Nor are cycles.
- **One move's verdict may be luck,** since it rests on the measurements until the next move, and there may be just one. The overall verdict says more.

## What's proved
For every call that returns an answer:
- No adjustment is advised while the forecast error is inside the band, or on its edge.
- An amount is a whole number of steps, other than 0, times the machine's step (as a product of floats).
- With all else the same, a higher adjustment cost never narrows the band, even by a rounding error, and never turns a hold into an adjustment.
- The reconstruction is each measurement less the corrections that were confirmed before it, and nothing else.
- An advised correction brings the forecast closer to the target. If you confirm it and ask again, the advice is to hold.
- A verdict is `:paid_off` only if the comparison's costs with the corrections are below its cost without them, and `:made_worse` only if being off target cost more with them. Working out those costs is only tested.
- The strays that advice or a review lists are as many as the measurements that its overall comparison leaves out. Advice lists the same ones as its review, and has a level for every measurement.
- If two logs have the same corrections and the same strays, and differ only in how far out those lie, their advice has the same action, forecast error, band and overall comparison. Finding the strays is only tested.

## What's only tested
- That ordinary input gets an answer, that an error outside the band is corrected to the nearest step (after a second look at a jump), and that unconfirmed corrections change no other part of the advice.
- Which measurements are strays, against a slow version of the rule in whole numbers, and that the fit and each move's comparison leave out just those.
- That adding one wild reading to an ordinary log, of any size and anywhere but last, changes no advice and no overall verdict, and that its size changes no move's verdict.
- The drift, noise and levels, against the textbook's matrix formulas and simulated processes.
- That the band costs within 1% of the best policy found by dynamic programming, for 16 mixes of step and cost.
- That simulated machines run on the advice cost within 10% of ones whose true drift is known, and less than ones corrected every time.
- Reviews, against running the log again in whole numbers, and the wording of reports.

Two assumptions about a float's digits, in formatting a report, are checked at run time.
