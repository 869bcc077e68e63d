# deadband
An operator who corrects a machine after every measurement often adds more variation than they remove. This package says when a correction is worth its cost and how large to make it, and shows when past corrections made things worse.

You give it a log of measurements and corrections, and your costs. It works out what the process would have done untouched, separates lasting drift from passing noise, and derives a band within which to leave the machine alone. It keeps no state, and reads no files.

## Getting advice
Make a program with `stet new shafts tool empty`. In its folder, add this package with `stet add PATH_TO_THIS_FOLDER local/deadband`, put this in src/main.stet, and run it with `stet run src/main.stet`.

```stet
import local/deadband { Costs, Event, Machine, advise }

fn main() {
  // Shafts should be 10 mm across, and one step of the tool moves that by 0.01 mm.
  lathe = Machine { target: 10.0, step: 0.01 }

  // An adjustment costs $5. Running 0.05 mm off target costs $4 a measurement.
  costs = Costs { adjustment: 5.0, off_target: 4.0, distance: 0.05 }

  log: List<Event> = [
    :measured(10.01), :measured(9.97),
    :confirmed(3),
    :measured(10.05), :measured(10.03), :measured(10.07),
    :unconfirmed(-7),  // Ordered, but nobody has said that it was done.
    :measured(10.05), :measured(10.09), :measured(10.08), :measured(10.11),
  ]

  advice = advise(log, lathe, costs)
  Console.print("{advice}")

  match advice.action {
    :hold => {}
    :adjust(correction) => Console.print("Once it's done, log :confirmed({correction.steps}).")
  }
}
```
```text
Adjust 10 steps down, which moves the measurement by -0.1.
The next measurement is then expected to cost 1.34, against 16.5 if nothing is done.
Measurements until it has paid for itself: 0.331.
The forecast is +0.0973 from the target, and the band is ±0.0376.
Drift is 0.0174 a measurement, and noise is 0.0182.
Past corrections made things worse. The typical error was 0.0653, against 0.042 untouched.
Being off target cost 61.4 and adjusting cost 5, against 25.4 for doing nothing.
Of 1 move, 1 did harm. The worst was 3 steps up, after 2 measurements.
Once it's done, log :confirmed(-10).
```

Call `advise` again after each measurement, with the longer log. Each figure in the words is also a field of the advice. Bad input, such as a number that isn't finite or a log of fewer than three measurements, fails with a `Problem` that says what's wrong. A million measurements take about a second.

For a longer example, `stet run demo/main.stet` runs a simulated filler for two shifts, one corrected after every measurement and one by the advice.

## How it decides
1. It takes your confirmed corrections out of the measurements. The result is the **reconstruction**, which is what the process would have done untouched.
2. It leaves out each **stray**, such as a mistyped reading, and lists it in `strays`. A stray is above both its neighbors, or below both, by more than ten times the usual change from one measurement to the next. Every other measurement **counts**.
3. It estimates the drift, the noise and the present level. The level starts afresh at a **lasting jump**, such as a tool change makes. That's where two measurements in a row are above the two before them, or below, by more than five average changes.
4. It works out the **forecast error**, which is how far from the target the process will be once every confirmed correction has shown in full.
5. It holds if that error is inside the **band**, where a correction wouldn't pay for itself within the **horizon**. By default, the horizon is as many measurements as count in the log. If your run ends after 20 more, pass `horizon: 20`.
6. Outside the band, it asks for a second look if a measurement is **in doubt**, and sets `is_awaiting_repeat`. Check the reading that `in_doubt` names, and measure again. The last measurement is in doubt if it's a **lone jump**, whose change is more than twice any before it. If only three or four count, so is one that's further from the others than ten times their spread.
7. Otherwise it advises the whole number of steps that gets nearest the target.

The advice ends with a **review**, which compares past corrections with doing nothing, both overall and for each **move**. A move is the corrections between one measurement and the next. Each comparison's `verdict()` is `:paid_off`, `:not_worth_it`, `:made_worse` or `:nothing_to_judge`. NOTES.md has the finer points of all these rules.

You can also call the parts by themselves.

| Call | What it returns |
|-|-|
| `review(log, machine, costs)` | It returns the review, with its `strays` and any measurement that's `in_doubt`. |
| `reconstruct(log, step)` | It returns the reconstruction, strays included. |
| `separate(untouched, step)` | It returns the drift, the noise and each measurement's level, and leaves nothing out. The step is optional, and keeps rounding from being taken for drift. |
| `band(drift, machine, costs, horizon)` | It returns the band, so that you can see what another cost or a finer step would change. |

## Slow machines and limits
An oven warms slowly, and a gauge down the line sees a correction several parts late. Describe that with a **response**, which lists the share of a correction that shows in the first measurement after it, in the second, and so on. After the list ends, all of it shows. The **wait** is the number of shares below 1, and what has yet to show is **on its way**. Pass the same `response` to `advise`, `review`, `reconstruct` and `band`. A horizon that you give loses a measurement for each share below a half, and if none is left, the words say that a correction would come too late.

To find your response, make one correction that's much larger than the noise while the process is steady, and let the measurements settle. If the oven reads 208, and after 8 down it reads 204, 202, 200 and 200, the response is `[0.5, 0.75]`. Each share must be from 0 to 1 and no less than the one before, so even out what noise does to them, and write 0 where only noise has moved a measurement.

If your machine can only take so much at once, pass `advise` a **limit**, which is the furthest that one correction may move the measurement. A larger correction is cut short to as many whole steps as fit, and `is_cut_short` is set. Once you've confirmed any correction, the next one waits for a measurement, and `is_awaiting_measurement` is set.

```stet
import local/deadband { Costs, Event, Machine, advise }

fn main() {
  oven = Machine { target: 200.0, step: 1.0 }
  costs = Costs { adjustment: 5.0, off_target: 1.0 }

  log: List<Event> = [
    :measured(210.0), :measured(210.0), :measured(210.0),
    :confirmed(-4),  // Log it where it was made, and not where it shows.
    :measured(208.0),
  ]

  // Turning the oven by more than 4 degrees in one go would crack its load.
  Console.print("{advise(log, oven, costs, response: [0.5, 0.75], limit: 4.0)}")
}
```
```text
Adjust 4 steps down, which moves the measurement by -4.
The correction was cut short by the limit, which leaves a forecast error of +2.
The 3rd measurement from now is then expected to cost 4, against 36 if nothing is done.
Measurements until it has paid for itself: 0.156.
The forecast is +6 from the target, and the band is ±1.12.
The forecast allows for a wait of 2 measurements, and -2 is on its way.
Drift is 0 a measurement, and noise is 0. There's no clear evidence of drift.
Past corrections paid off. The typical error was 9.54, against 10 untouched.
Being off target cost 364 and adjusting cost 5, against 400 for doing nothing.
```

## Where the advice can mislead you
The worst come first. The lathe and the oven are those of the examples, with no response and no limit unless a line gives one.

**It can drive the machine away from its target.**
- **A step with the wrong sign runs away, and is reported as paying off.** The oven's 210, 210, 210, a confirmed 10 down, 220, 220 gets 20 more down. A dial that does nothing gets 10 more, and the same verdict. The log can't tell either from a change in the process.
- **The advice carries on while its own review says that it's doing harm,** so read the verdict below the order. If a step moves the oven ten times as far as you said, the advice takes it from 203 to 173, 443, -1,987 and on. A cycle on a slow machine can be made worse too.
- **A misreading that isn't a stray is believed,** and can bring a huge order or a wrong verdict with no warning. Correct it in the log yourself. A limit keeps such an order small.
  - Small misreadings are believed, and so are two alike in a row. After eight readings near 10, the lathe's 100.1, 100.1 gets 9,010 steps down.
  - Of two in a row on the same side, the milder is believed. There, 20.01, 100.1, 10 gets 152 down.
  - A wild first measurement is believed if the third is about as wild or wilder on the same side, as when a log begins 100.1, 10, 200.
  - A log of fewer than five has no strays. In a slightly longer one, two misreadings can hide each other, as in 9.99, 9.99, 99.7, 10.01, 9.98, 100.1.
- **A mistyped correction is believed, and credited** with saving an error that there never was. If a correction doesn't show at all, the words say that the last measurement jumped. So check the correction as well as the reading.
- **One real jump raises the bar for a lone jump for the rest of the log.** After a jump of 0.5, a last reading that's mistyped by 0.9 can be acted on at once. Begin a new log after a tool change.
- **A change that's too small to be a lasting jump is followed slowly, and your own correction of it may be undone.** After 1,000 readings of 199 and 201, the oven's 211, 211, a confirmed 11 down and a 200 get 11 steps up. Begin a new log if you know that a change was real. Jumps also count toward the average change, so a log of fewer than seven has no lasting jump, and a very large one can hide another.
- **The response is never checked against the log.** If the machine is slower than you say, or you give no response, you may be told to correct twice, and the verdicts are misled too. One response serves every correction, up or down, and it can't describe an overshoot.
- **A second look that clears the machine can release an order.** The oven's 200, 200, 200, 209 is told to measure again, and after a 200 it gets 2 steps down, since the 209 is too small to be a stray.

**It can miss a real fault.**
- **A runaway is never corrected** while each change is more than twice any before it. The oven's 201, 202, 205, 212, 230, 270 is told each time to check the reading.
- **A real reading can be left out as a stray.** That happens to one truly wild part, and to a good reading between two wild ones on the same side. If every fifth reading of the oven is really 230 and the rest are 200, the words count the strays, but give the noise and the expected cost as 0.
- **A coarse gauge's flicker can be left out too,** if one unit of the gauge is more than ten steps. With a step of 0.0005, each lone 10.01 among 10.0s is a stray, and the noise is given as 0.
- **A real change right after the first reading may wait until the fifth,** since the first is in doubt until then.

**It can cost more than it should.**
- **With a tight limit and dear adjustments, the advice can cost more than doing nothing.** The band is for a full correction, and a shorter one is advised even if it won't pay back within the horizon. With a drift and noise of 1 and adjusting at 5,000, a simulated oven cost 41,100 with a limit of 1, against 25,800 untouched and 15,000 with no limit.
- **On a slow machine, far more than the limit can be on its way.** With a response of four 0s and a limit of 4, an oven that's 20 off is moved all 20 before any of it shows.
- **In the horizon and in payback, half a correction counts as all of it, and less as none.** With shares of 0.5 it may pay back later than you're told, and with shares of 0.49 it may be called too late though it would have paid.
- **Drift is modeled as a random walk under noise,** as in Box and Jenkins's bounded adjustment. Steady wear is followed with some lag, and neither wear nor cycles are anticipated. Measurements should be evenly spaced, and estimates from fewer than about 30 are rough.

**Its report can be misread.**
- **A verdict may change while a measurement is in doubt,** since that measurement still counts. The words warn of it, but if you pass on a `verdict()` in your own words, look at `in_doubt` too.
- **One move's verdict may be luck,** since it may rest on a single measurement. The overall verdict says more.
- **The words' three digits can hide a cut, or show rounding.** With a limit of 4, a forecast of +1,004 and the error that's left are both "+1000". A machine that's on target may be "+6.66e-16" from it. The fields have every digit.
- **Rounding can decide a tie if measurements are more than about a million steps from 0,** as with 10 MHz trimmed in mHz. Give the measurements and the target as offsets from a nominal value.

## What's proved
These hold for every call that returns an answer, with any response and any limit. They take your log, step and response on your word, and their arithmetic is that of floats. A rule marked † is proved only for ordinary sizes, which are a step from 1e-30 to 1e30, an untouched error and a limit of up to a billion steps, and other numbers up to 1e50.

**The action**
- No adjustment is advised while the forecast error is inside the band, or on its edge.
- An error that's outside the band by more than two parts in a billion is corrected to the nearest step, give or take a millionth of one, unless `is_awaiting_repeat`, `is_cut_short` or `is_awaiting_measurement` is set.†
- An amount is a whole number of steps, is never 0, and brings the forecast closer to the target. If you confirm it and ask again, the forecast error is the one that was promised, and the advice is to hold.
- The two expected costs are those of the forecast error as it is and as the advice leaves it, plus the cost of uncertainty and of drifting during the wait.
- A higher adjustment cost never narrows the band, and never turns a hold into an adjustment.

**The log**
- The reconstruction is each measurement less the part of each confirmed correction that had shown in it. `reconstruct` refuses a log only for a step of 0, a bad response, a number that isn't finite, or an overflow.
- Unconfirmed corrections change no part of the advice or of a review, and never decide whether there is one.
- The forecast, drift, noise and band rest on every measurement that counts, and on no other.
- A stray is more than ten steps above both its neighbors or below both (the next two, for the first). It's never the last measurement, nor in a log of fewer than five.
- How far out a stray lies changes nothing but the reconstruction, so long as the same measurements are strays.
- How large the lasting jumps are changes neither the drift nor the noise, so long as they're in the same places, and each measurement that counts is as far as it was from the first of its stretch between them.

**Doubt**
- No adjustment is advised while a measurement is given as in doubt, and a second look is asked for only then. That measurement isn't a stray, and meets the rule for doubt.
- If three or more measurements count, a clear doubt is never missed.† That's a last change of more than 2.001 times any before it and more than a thousandth of a step, or one of three or four measurements that's more than 10.001 spreads from the others.
- If a review has a measurement in doubt and an overall verdict, its words include a warning, and so do those of the advice.

**Reviews**
- Advice includes the same review that `review` gives.
- The overall comparison costs every measurement that counts, as it was and untouched, and charges for every confirmed correction that had begun to show.
- Each confirmed correction, other than of 0 steps, is in just one move, which is charged for it. A move is compared on just the measurements that count from when it begins to show until the next move does, as they were and without the part of it that had shown. One that has shown in none has nothing to judge.
- A verdict is `:paid_off` only if the corrections saved more than they cost, and `:made_worse` only if being off target cost more with them. It's `:not_worth_it` only if there was no harm and no net saving, give or take two parts in a billion and 1e-50.†
- If no measurement that counts is closer to the target than it would have been untouched, the overall verdict is never `:paid_off`.

**Slow machines and limits**
- You're never told to correct again for what's on its way. With the default horizon, a slow machine gets the same action as a prompt one with the same reconstruction and total of confirmed steps. With a limit, both or neither must have had a correction since the last measurement.
- If you give a horizon, the band is a prompt machine's for that horizon less the number of shares below a half. The band is infinite just when that leaves nothing, and the advice is then a plain hold.
- No advised correction is over the limit by as much as one part in a billion. With a limit, none is advised if you've confirmed one since the last measurement, and `is_awaiting_measurement` is set only then.
- Unless it's held like that, a correction within the limit is just as with no limit. A larger one is marked as cut short, keeps its direction, and has as many steps as fit.†
- A limit changes only the action, the cost of following it, `is_cut_short` and `is_awaiting_measurement`. Those two are never set without one. A limit changes nothing if the advice without it is to hold.
- A bad response never gets an answer, and nor does a limit that isn't a finite number above 0.

## What's only tested
That the forecast is good and the band is the right width is only tested.
- The drift, noise, levels and uncertainty, and whether drift is clear, are compared with the textbook's matrix formulas and with simulated processes. The forecast after a lasting jump is among the measurements since.
- The band costs within 1% of the best policy found by dynamic programming, for 16 mixes of step and cost. It never holds an error that's sure to repay its correction at the next measurement.
- Simulated machines that are run on the advice cost within 10% of ones whose true drift is known, and less than ones corrected every time. One that once jumped then costs within 10% of one that never did.
- Slow ones cost within 10% of a prompt one plus their drift during the wait, and under half of what they cost if their response isn't given. With a limit, they move no further than it between two measurements, and still reach the target.

The tests also cover these, which no proof does.
- Ordinary input gets advice and a review, even with a limit or a wild last reading, and bad input gets the right `Problem`.
- The strays, the lasting jumps, the measurement in doubt, the amount on its way and the steps that fit a limit agree with slow versions of their rules in whole numbers. Only one measurement can meet the rule for doubt.
- One wild reading brings no adjustment of its own, and no verdict counts it without a warning. Anywhere but last in an ordinary log of four or more, it changes no advice and no overall verdict, whatever its size.
- Rounding doesn't decide a tie, or pass for drift, and shares of 1 change no answer.
- Payback, the level that a stray is given, a doubt that's just over its threshold and which reason to hold comes first are checked on examples.
- So is the wording, including the warning, and that it says "too late" only of an infinite band.

Two assumptions about a float's digits, in formatting a report, are checked at run time.
