# deadband
Tells a drifting, noisy process when a correction is worth its cost and how large to make it, and shows when past corrections made things worse.

You give it a log of measurements and corrections, and your costs. It reconstructs what the process would have done untouched, separates lasting drift from passing noise, and derives a band within which to leave the machine alone. It keeps no state, and reads no files.

## Using it
Add it to your program with `stet add PATH_TO_THIS_FOLDER local/deadband`.

```stet
import local/deadband { Costs, Event, Machine, advise }

fn main() {
  // Shafts should be 10 mm across, and one step of the tool moves that by 0.01 mm.
  lathe = Machine { target: 10.0, step: 0.01 }

  // An adjustment costs $5. Running 0.05 mm off target costs $4 a measurement.
  costs = Costs { adjustment: 5.0, off_target: 4.0, distance: 0.05 }

  log: List<Event> = [
    :measured(10.01), :measured(9.97),
    :confirmed(3),
    :measured(10.05), :measured(10.03), :measured(10.07),
    :unconfirmed(-7),  // Ordered, but nobody has said that it was done.
    :measured(10.05), :measured(10.09), :measured(10.08), :measured(10.11),
  ]

  advice = advise(log, lathe, costs)
  Console.print("{advice}")

  match advice.action {
    :hold => {}
    :adjust(correction) => Console.print("Once it's done, log :confirmed({correction.steps}).")
  }
}
```
```text
Adjust 10 steps down, which moves the measurement by -0.1.
The next measurement is then expected to cost 1.34, against 16.5 if nothing is done.
Measurements until it has paid for itself: 0.331.
The forecast is +0.0973 from the target, and the band is ±0.0376.
Drift is 0.0174 a measurement, and noise is 0.0182.
Past corrections made things worse. The typical error was 0.0653, against 0.042 untouched.
Being off target cost 61.4 and adjusting cost 5, against 25.4 for doing nothing.
Of 1 move, 1 did harm. The worst was 3 steps up, after 2 measurements.
Once it's done, log :confirmed(-10).
```
demo/main.stet runs a simulated filler for two shifts, one corrected after every measurement and one by the advice.

| Call | What it returns |
|-|-|
| `advise(log, machine, costs)` | `:hold` or `:adjust`, with the steps, the forecast error, the band, the amount that's `on_its_way`, and the expected cost, with and without acting, of the next measurement (or the first after a slow machine's `wait`). It includes the next three results too, the `strays` that it left out, and any measurement that's `in_doubt`. It says whether a `limit` cut the correction short. |
| `reconstruct(log, step)` | What each measurement would have been without any corrections. |
| `separate(untouched, step)` | The size of the drift and of the noise, and the level under each measurement. It leaves nothing out, and starts the level afresh at each lasting jump. The step is optional. It keeps a reconstruction's rounding from being taken for drift, and is the least that an average change can be. |
| `review(log, machine, costs)` | Past corrections against doing nothing, `overall` and for each of the `moves`. Each comparison's `verdict()` is `:paid_off`, `:not_worth_it`, `:made_worse` or `:nothing_to_judge`. It gives `strays` and `in_doubt` too. |
| `band(drift, machine, costs, horizon)` | The band alone, to see what another cost or a finer step would change. |

Bad input fails with a `Problem` that says what's wrong, such as a number that isn't finite, or fewer than 3 measurements to advise on. A million measurements take about a second.

## A slow machine
An oven warms slowly, and a gauge down the line sees a correction several parts late. Describe that with a **response**: the share of a correction that shows in the first measurement after it, in the second, and so on. After the list ends, all of it shows. So `[0.0, 0.0]` is two measurements late, and `[0.5, 0.75]` is gradual. The **wait** is the number of shares below 1.

`advise`, `review`, `reconstruct` and `band` each take an optional `response`, so pass the same one to each. Without it there's no wait. Each share must be from 0 to 1, and no less than the one before, or the call fails with `:bad_response`.

```stet
import local/deadband { Costs, Event, Machine, advise }

fn main() {
  oven = Machine { target: 200.0, step: 1.0 }
  costs = Costs { adjustment: 5.0, off_target: 1.0 }

  // Half of a correction shows in the first measurement after it, and three quarters in the second.
  response = [0.5, 0.75]

  log: List<Event> = [
    :measured(208.0), :measured(208.0), :measured(208.0),
    :confirmed(-8),  // Log it where it was made, and not where it shows.
    :measured(204.0),
  ]

  Console.print("{advise(log, oven, costs, response: response)}")
}
```
```text
Hold. The 3rd measurement from now is expected to cost 0.
The forecast is 0 from the target, and the band is ±1.12.
The forecast allows for a wait of 2 measurements, and -4 is on its way.
Drift is 0 a measurement, and noise is 0. There's no clear evidence of drift.
Past corrections paid off. The typical error was 7.21, against 8 untouched.
Being off target cost 208 and adjusting cost 5, against 256 for doing nothing.
```

**To find your response,** make one test correction while the process is steady, much larger than its noise, and leave the machine alone until the measurements settle. Divide each measurement's change from the old level by the correction's full amount. If the oven reads 208, and after 8 down it reads 204, 202, 200 and 200, the shares are 4/8, 6/8 and then 1, so the response is `[0.5, 0.75]`. Noise can put a share below 0, above 1 or below the one before, so even those out, and write 0 for a measurement that only noise has moved.

**The response is taken on your word.** It's never checked against the log, and it's the same for every correction, up or down. If the machine is slower than you say, the rest of the wait is taken for drift, and you may be told to correct twice. A wrong response misleads the verdicts too. A machine that overshoots can't be described.

- **The forecast error** is where the process will be once every confirmed correction has shown in full. You may be told to adjust while one is on its way, but only for what it won't put right.
- **`on_its_way`** is the signed total of the confirmed corrections, less what showed in the last measurement, in the measurement's units. Overlapping corrections add up, and every measurement counts toward the wait, even a stray.
- **The expected costs** are for the first measurement that would show all of a correction made now. Each adds the wait times the cost of being one drift off target.
- **A horizon that you give loses a measurement for each share below a half,** and payback adds that many. If nothing is left, the band is infinite, it's a plain hold, and the words say that a correction would come too late. The default horizon loses nothing.
- **In the horizon and in payback, half a correction counts as all of it, and less as none.** So with shares of 0.5 it may pay back later than you're told, and with shares of 0.49 it may be called too late though it would have paid.
- **A review** counts a correction, and pays for it, once any of it has shown. A move is placed where you made it, and judged from the first measurement that shows any of it until the next move begins to show. Without the move, each of those lacks just the part of it that had shown.

## A limit
A machine can only take so much at once. Pass `advise` a `limit`: the furthest that one correction may move the measurement, up or down, in the measurement's units. By default there's none. One that isn't a finite number above 0 fails with `:bad_limit`.

```stet
import local/deadband { Costs, Event, Machine, advise }

fn main() {
  oven = Machine { target: 200.0, step: 1.0 }
  costs = Costs { adjustment: 5.0, off_target: 1.0 }
  log: List<Event> = [:measured(210.0), :measured(210.0), :measured(210.0)]

  // Turning the oven by more than 4 degrees in one go would crack its load.
  advice = advise(log, oven, costs, limit: 4.0)
  Console.print("{advice}")
  if advice.is_cut_short { Console.print("Measure again once it's done, and ask for the rest.") }
}
```
```text
Adjust 4 steps down, which moves the measurement by -4.
The correction was cut short by the limit, which leaves a forecast error of +6.
The next measurement is then expected to cost 36, against 100 if nothing is done.
Measurements until it has paid for itself: 0.0781.
The forecast is +10 from the target, and the band is ±1.33.
Drift is 0 a measurement, and noise is 0. There's no clear evidence of drift.
There are no past corrections to judge yet.
Measure again once it's done, and ask for the rest.
```

- **A larger correction is cut short** to as many whole steps as fit, and `is_cut_short` is set. One that's over the limit by less than one part in a billion is on it. The error that's left, the expected cost and the payback are those of the shorter correction, which is advised even if it won't pay back within the horizon.
- **The next correction waits for a measurement.** Once you've confirmed any correction since the last measurement, whatever its size or direction, advice that would be to adjust is to hold. `is_awaiting_measurement` is set, and the words say to measure again.
- **A limit of less than one step allows no correction.** Where one is called for, the advice is to hold, `is_cut_short` is set, and the words say why.
- **On a slow machine,** the limit is on each correction's full amount. The next may be advised after one measurement, while others are still on their way, so far more than the limit can be: with a response of four 0s and a limit of 4, an oven that's 20 off is moved all 20 before any of it shows.
- **With a tight limit and dear adjustments, the advice can cost more than doing nothing.** The band is for a full correction, so short ones are paid for again and again at its edge. With a drift and noise of 1 and adjusting at 5,000, a simulated oven cost 41,100 with a limit of 1, against 25,800 untouched and 15,000 with no limit.
- **It changes nothing else:** not the forecast, the band, strays, doubt or reviews. A correction that you confirmed counts in full, however large it was.

## What to know
- **A correction has to pay for itself within a horizon.** By default that's as many measurements as the log has, less its strays. If the run ends after 20 more, pass `horizon: 20` to `advise`.
- **Measurements should be evenly spaced,** and unless you give a response, a correction should take its full effect before the next one. Estimates from fewer than about 30 are rough.
- **A measurement in doubt gets a second look.** It still counts in every figure and verdict. `in_doubt` gives its position, counted as a stray's is. There's at most one, and none among fewer than three. In the reconstruction, strays aside, a measurement is in doubt if:
  - it's the last, and is a lone jump: its change is more than twice any before it; or
  - there are only three or four, and it's above all the others, or below them all, by more than ten times their spread. The spread is their highest less their lowest, or one step if that's larger.
- **You're never told to adjust while one is in doubt.** Outside the band, the advice is to hold and `is_awaiting_repeat` is set, and its words say which measurement to check. Inside the band it's a plain hold. Measure again: a jump that lasts is believed, and a wild one that doesn't stays in doubt until the log has five measurements, when it can be a stray. So a real change right after the first reading may wait until the fifth.
- **A verdict may change while one is in doubt.** The words of a review, and of advice, say so once and name the measurement. If you pass on a `verdict()` in words of your own, look at the review's `in_doubt` too.
- **The level starts afresh at a lasting jump,** so the forecast rests on the measurements since. The jump itself is neither drift nor noise, which are still estimated from the whole log.
  - In the reconstruction, strays aside, a lasting jump is where two measurements in a row are both above the two before them, or both below, by more than five average changes.
  - The average change is the mean size of all changes between successive measurements, or one step if that's larger. Jumps count toward it, so a log of fewer than seven has none, and a very large one can hide another.
- **A smaller jump is still followed slowly, and correcting it by hand may be partly undone.** It's taken for drift or noise. After a long steady run, the first order may undo all of your correction: after 1,000 readings of 199 and 201, two of 211 are no lasting jump, and 11 down and a 200 get 11 steps up. Begin a new log if you know that the change was real.
- **One real jump raises the bar for a lone jump for the rest of the log.** After a lasting jump of 0.5, a last reading that's mistyped by 0.9 can be acted on at once, however much later it comes. So begin a new log after a tool change.
- **Strays, such as mistyped readings, are left out.** They're found once, over the whole reconstruction.
  - The usual change is the median size of the changes between successive measurements (the smaller, of two middle ones), or one step if that's larger. A stray is more than ten usual changes above both its neighbors, or more than ten below both. The first measurement is compared with the next two, and the last is never a stray.
  - The action, forecast, band, drift and noise are as if the strays had been deleted, and every comparison of past corrections leaves them out on both sides. Corrections beside them still count.
  - Advice and reviews list their positions in `strays`, from 0. Their words say how many there were and which was the latest, from 1. The reconstruction keeps every measurement, and positions and levels line up with it.
- **Not every misreading is a stray.** One that's believed can bring a large, wrong adjustment or verdict, so correct it in the log yourself.
  - Small misreadings are believed, and so are two alike in a row.
  - Of two in a row on the same side, the milder is believed. In 20.01, 100.1 among readings near 10, only the 100.1 is a stray.
  - A wild first measurement is believed if the third is about as wild or wilder, on the same side. If a log begins 100.1, 10.0, 50 and stays near 10, the 100.1 is a stray, but with 200 for the 50 it isn't.
  - A log of fewer than five has no strays. In one that's only a little longer, two misreadings can make most of the changes, and then both are believed, as in 9.99, 9.99, 99.7, 10.01, 9.98, 100.1.
- **Not every stray is a misreading.** One truly wild part is left out just as a typo is, and so is a good reading between two wild ones on the same side.
- **A coarse gauge's flicker can be left out as strays,** since the rule doesn't know how finely the gauge reads. If it reads in 0.01, a step is 0.0005 and most readings repeat, every lone 10.01 among 10.0s is a stray, and the noise is given as 0. That can happen whenever one unit of the gauge is more than ten steps.
- **Rounding doesn't decide a tie,** such as an error on the edge of the band or halfway between two steps, or which move is called the worst, while measurements are within about a million steps of 0. Beyond that, as with 10 MHz trimmed in mHz, give the measurements and the target as offsets from a nominal value.
- **Drift is modeled as a random walk under noise** (Box and Jenkins's bounded adjustment). Steady wear is followed with some lag, and isn't anticipated. Nor are cycles.
- **One move's verdict may be luck,** since it rests on the measurements until the next move shows, and there may be just one. The overall verdict says more.

## Where it can mislead you
These are limits too, besides those above. The oven and the lathe are those of the examples, with no wait and no limit unless a line gives one.
- **A runaway is never corrected.** While each change is more than twice any before it, the last reading is always in doubt. The oven's 201, 202, 205, 212, 230, 270 is told each time to hold and check the reading.
- **A second look that clears the machine can release an order.** The oven's 200, 200, 200, 209 is told to measure again, and after a 200 it gets 2 steps down. The 209 is no longer in doubt, and is too small to be a stray.
- **Two misreadings can bring a huge order, with no warning.** After eight readings near 10, the lathe's 100.1, 100.1 is a lasting jump, and gets 9,010 steps down. And 20.01, 100.1, 10 gets 152 down, though the last reading is on target. A `limit` keeps such an order small.
- **A fault that keeps coming back is left out of the costs.** If every fifth reading of the oven is really 230 and the rest are 200, those are all strays. The words count them, but give the noise and the next measurement's expected cost as 0.
- **The advice carries on while its own review says that it's doing harm.** If a step really moves the oven ten times as far as you said, following the advice from 203 takes it to 173, 443, -1,987 and on. A cycle on a slow machine can be made worse too. The verdict comes below the order and never stops it, so read it.
- **A step with the wrong sign runs away, and is reported as paying off.** The oven's 210, 210, 210, a confirmed 10 down, 220, 220 gets 20 more down. A dial that does nothing gets 10 more, and the same verdict. The log can't tell either from a change in the process.
- **A mistyped correction is believed, and credited.** If the lathe was moved 10 steps and you log 100, it's credited with saving an error that there never was. And if a correction doesn't show at all, the words say that the last measurement jumped, though only the reconstruction did. So check the correction as well as the reading.
- **The words' three digits can hide a cut, or show rounding.** With a limit of 4, a forecast of +1,004 is given as "+1000", and so is the error that the cut leaves. A machine that's on target may be "+6.66e-16" from it. The advice's fields have every digit.

## What's proved
These hold for every call that returns an answer, with any response and any limit. They share some gaps:
- **Your log, step and response are taken on your word.** "Untouched" means the reconstruction. If your step has the wrong sign, corrections that drive the machine away can be reported as paying off.
- **That the forecast is good and the band is the right width is only tested.** So is that ordinary input gets an answer.
- **Sums and products are those of floats.** A rule marked † is proved only for ordinary sizes: a step from 1e-30 to 1e30, an untouched error and a limit of up to a billion steps, and other numbers up to 1e50.

Below, a measurement **counts** unless it's listed as a stray.

**The action**
- No adjustment is advised while the forecast error is inside the band, or on its edge.
- An error that's outside the band by more than two parts in a billion is corrected to the nearest step, give or take a millionth of a step.† The exceptions are a measurement in doubt, and a correction that a limit cuts short or holds until the next measurement.
- An amount is a whole number of the machine's steps, and never 0.
- An advised correction brings the forecast closer to the target. If you confirm it and ask again, the forecast error is the one that was promised, and the advice is to hold.
- The two expected costs are those of the forecast error as it is, and as the advice leaves it. Each adds the cost of the forecast's uncertainty, and of drifting during the wait.
- With all else the same, a higher adjustment cost never narrows the band, and never turns a hold into an adjustment.

**Limits**
- No advised correction is over the limit by as much as one part in a billion.
- With a limit, no adjustment is advised if you've confirmed a correction since the last measurement.
- A correction within the limit is advised just as with no limit. A larger one is marked as cut short, keeps its direction, and has as many steps as fit.† Either may be held until the next measurement instead.
- A correction is held like that only if you've confirmed another since the last measurement.
- A limit changes only the action, the cost of following it, `is_cut_short` and `is_awaiting_measurement`. If the advice without it is to hold, it changes nothing.
- With no limit, nothing is cut short or held until the next measurement.
- A limit that isn't a finite number above 0 never gets advice.

**Corrections**
- The reconstruction is each measurement less the part of each confirmed correction that had shown in it. With no wait, that's all of each one before it.
- `reconstruct` refuses a log only for a step of 0, a bad response, a number that isn't finite, or an overflow.
- Unconfirmed corrections change no part of the advice or of a review, and never decide whether there is one.

**Slow machines**
- You're never told to correct again for what's on its way: with the default horizon, a slow machine gets the same action as a prompt one with the same reconstruction and total of confirmed steps. With a limit, both or neither must have had a correction since the last measurement.
- A move is judged only on measurements in which some of it had shown. One that has shown in none has nothing to judge.
- If you give a horizon, the band is a prompt machine's for that horizon less the number of shares below a half. It's infinite just when nothing is left, and the advice is then a plain hold.
- The band is never infinite if half of a correction would show within your horizon, or if you give none. That the words say "too late" only of an infinite band is only tested.
- A bad response never gets advice, a review, a reconstruction or a band.

**Reviews**
- Advice includes the same review that `review` gives, with the same strays and the same measurement in doubt.
- The overall comparison has the cost of every measurement that counts, as it was and untouched. It charges for every confirmed correction that had begun to show by the last measurement.
- Each confirmed correction, other than of 0 steps, is in just one move, which is charged for it.
- A move is compared on every measurement that counts, from when it begins to show until the next move does. Each is costed as it was, and without the part of the move that had shown.
- A verdict is `:paid_off` only if the corrections saved more than they cost, and `:made_worse` only if being off target cost more with them.
- It's `:not_worth_it` only if there was no harm and no net saving, give or take two parts in a billion and 1e-50.†
- If no measurement that counts is closer to the target than it would have been untouched, the overall verdict is never `:paid_off`, whatever the costs.

**Doubt**
- No adjustment is advised while a measurement is given as in doubt, and a second look is asked for only then.
- A measurement that's given as in doubt isn't a stray, and meets the rule in "What to know".
- A clear doubt is never missed.† If three or more measurements count, one is given as in doubt in each case below. That no second one can meet the rule is only tested.
  - In the reconstruction, their last change is more than 2.001 times any before it, and more than a thousandth of a step.
  - Just three or four count, and one is more than 10.001 spreads from the others.
- If a review has a measurement in doubt and an overall verdict, its words include the warning, and so do those of the advice. What the warning says, and that it's there just once, are only tested.

**Strays**
- The forecast, drift, noise and band rest on every measurement that counts, and on no other. They come from `separate` on that part of the reconstruction, and from `band` on its drift. Advice still has a level for every measurement.
- In the reconstruction, a stray is more than ten steps above both its neighbors or below both (the next two, for the first). It's never the last measurement, nor in a log of fewer than five. The rest of the rule for finding strays is only tested.
- How far out a stray lies changes nothing but the reconstruction, so long as the same measurements are strays. That they stay the same is only tested, and is false in one corner: a wild first and third measurement, as in "What to know".

**Lasting jumps**
- How large they are changes neither the drift nor the noise, so long as they're in the same places, and each measurement that counts is as far from the first of its stretch as it was. Finding them is only tested.

## What's only tested
- That ordinary input gets advice and a review, even with a wild last reading, and which `Problem` bad input gets.
- That rounding doesn't decide a tie, or pass for drift, against the same logs in whole numbers.
- A correction's payback, a last change from 2 to 2.001 times the largest before it, and a measurement from 10 to 10.001 spreads from the others.
- Which measurements are strays, against a slow version of the rule in whole numbers, and the level that a stray is given.
- That adding one wild reading to an ordinary log of four or more, of any size and anywhere but last, changes no advice and no overall verdict. Anywhere in a log of any length, it brings no adjustment of its own, and no verdict counts it without a warning.
- Which measurement is in doubt, against a slow version of the rule in whole numbers, and that only one can meet the rule.
- The drift, noise, levels and uncertainty, and whether drift is clear, against the textbook's matrix formulas and simulated processes.
- Where the lasting jumps are, against a slow version of the rule in whole numbers, and that the level starts afresh at each.
- That the forecast after a lasting jump is among the measurements since, and that a simulated machine that once jumped then costs within 10% of one that never did.
- That the band costs within 1% of the best policy found by dynamic programming, for 16 mixes of step and cost, and never holds an error that's sure to repay its correction at the next measurement.
- That simulated machines run on the advice cost within 10% of ones whose true drift is known, and less than ones corrected every time.
- The amount that's on its way, against a slow version in whole numbers, and that shares of 1 change no answer and no words.
- That simulated slow machines run on the advice cost within 10% of a prompt one plus their drift during the wait, and under half of what they cost if their response isn't given.
- That an ordinary log gets advice with a limit, and that rounding takes no step from it, against a slow version in whole numbers.
- That simulated machines that take every correction they're offered move no further than the limit between two measurements, and still reach the target.
- The wording of reports, including that they mention the strays, the wait, what's on its way and a correction that's cut short.

Two assumptions about a float's digits, in formatting a report, are checked at run time.
