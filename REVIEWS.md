# Reviews

## 2027-01-09: a second look, at long logs and at processes that don't fit the model
Two bugs. The first sends a machine that's on target off it, and the second is only in the words. Nothing panicked.

The **oven** and the **lathe** are as in the review below, whose bug and gaps are all still open. A **steady run** is the oven reading 199, 201, 199, 201 and so on.

### What I tried
- The package added to another project with `stet add`. README.md's three examples print just what it shows.
- Lasting jumps of 5 to 50 times the noise, after 20 to 10,000 steady readings, left alone or corrected by hand.
- Simulated machines run on the advice, with pure noise, an old jump, cycles, a runaway, and a true step of 0.3 to 10 times the one given.
- 60,000 random logs against a model in exact fractions, for each move's measurements, costs and verdict, and which is called the worst. I also checked the figures in their words, and that payback is within a given horizon when there's no limit. The only differences were at the tie in bug 2.
- Long gradual responses, a coarse gauge, a mistyped correction, a change of target, and corrections before the first measurement.
- A million measurements in 11 shapes. The slowest took 4 s, with a correction after each one and a wait of 5,000.

### Bugs
1. **After a long steady run, a right correction of a real jump is ordered undone, with no warning.**
   - Input: a steady run of 1,000 readings, then 220, 220, a confirmed 20 down, 200.
   - Right answer: hold, or at most measure again. The jump lasted, the operator took out just that much, and the next reading is on target. The reconstruction ends 220, 220, 220, and README.md says that "a jump that lasts is believed". After a steady run of 20, it's a hold. README.md allows that a jump "may be corrected in several stages", but not that the machine is sent back the way it came.
   - What it did: "Adjust 9 steps up", with a forecast of -9.39, and the next measurement "expected to cost 2.2, against 90.3 if nothing is done". It would really cost about 81, against about 1. There's no stray and no doubt, and the same words say "Past corrections paid off". Asked before the 200, it's 20 steps up, which undoes all of it. After two, three and four readings of 200, it's still 5, 3 and 2 up.
   - It also happens with random noise of 1. With a jump of 10, the order was to go back up in 23 of 200 runs after 100 steady readings, in 168 after 300, and in all 200 after 1,000 (a median of 8 steps).
2. **Rounding decides which of two equally harmful moves is called the worst.** Minor, and the same kind as the bug in the review below.
   - Input: a step of 0.1, the lathe's costs and a target of 1. The log is 1, 1, 1, a confirmed 1 down, 0.9, a confirmed 1 up, 1, a confirmed 1 up, 1.1. The other input is the same with 9 added to the target and to each reading.
   - Right answer: the same move for both, since README.md says that rounding doesn't decide a tie. Where nothing rounds (a step of 1), it's the first.
   - What it did: "The worst was 1 step up, after 5 measurements" for a target of 1, and "1 step down, after 3 measurements" for 10.

### For the owner to decide
These follow the tickets or the documents, but could hurt a user. The worst is first.

1. **One old jump makes the advice chase noise, which is what the package is meant to stop.** The oven has a noise of 3 and no drift. It jumps by 50 after 10 readings, and that's corrected. Over the next 300 it's adjusted 126 times, and costs 5,100, against 2,770 if left alone and 2,930 with a new log (means of 20 runs). The review says "paid off" in every run, on the strength of the first correction. README.md suggests a new log after a tool change, but only because of misreadings. Should a single jump count as drift?
2. **A runaway is never corrected.** While each change is more than twice the last, every reading is in doubt. The oven's log 201, 202, 205, 212, 230, 270, 360, 560 gets "Hold, and measure again" six times running, and is told each time to check the reading. Should a second jump in the same direction confirm the first?
3. **A second look that clears the machine can release an order.** The oven's 200, 200, 200, 209 is told to measure again. After a 200 it gets 2 steps down, and after three more it still gets 1. With 211 for the 209 it's a hold. README.md says that small misreadings are believed, but here the package had itself doubted this one.
4. **The last traces of a gradual response make a correction "come too late".** The oven reads 250, 250, 250. With a response of 0.9, 0.99, 0.999 and a horizon of 3, it's a hold that costs 7,500, where correcting would cost 30. With shares computed as 1 - exp(-k/2) for k from 1 to 100, 95% shows by the sixth measurement, yet the wait is 74, so a horizon of 50 is too late as well. Should a correction be credited with the part that shows in time?
5. **The advice carries on while its own review says that it's doing harm.**
   - If a step really moves the oven ten times as far as was given, following the advice from 203 takes it to 173, 443 and -1,987, and on without end.
   - A slow oven with a cycle of ±5 every 24 measurements and a response of eight 0s costs 13,300 over 300 measurements, against 3,830 untouched.
   - Both say "made things worse", but only below the next order. Should that verdict bring a warning beside the order, or a hold?
6. **A fault that keeps coming back is left out of the costs.** If every fifth reading of the oven is really 230 and the rest are 200, all 20 in a log of 101 are strays. The words count them, but give the noise as 0 and the next measurement's expected cost as 0, where it averages 180. A coarse gauge's flicker does the same, as README.md says. Should there be a warning when strays are common?
7. **A mistyped correction is believed, and credited.** The lathe's 10.1, 10.1, 10.1, a confirmed 100 down (for 10), 10, 10, 10 "paid off" at 48 and 5 spent, against 4,850, where the true figure is 96. And when a correction doesn't show at all, as in the oven's 210, 210, 210, a confirmed 10 down, 210, the words say "The last measurement jumped", though it hasn't moved. Should they ask for the correction to be checked too?

## 2027-01-09: the whole package, after limits
One small bug, which costs a user nothing in accuracy. No advice was over its limit, and nothing panicked.

Unless a line says otherwise, the **oven** has a target of 200 and a step of 1, adjusting costs 5, and being 1 off costs 1. The **lathe** has a target of 10 and a step of 0.01, adjusting costs 5, and being 0.05 off costs 4.

### What I tried
- Logs from the ticket's cases, corrections that differ from the advice or are logged in parts, and the gaps that README.md and NOTES.md name.
- 60,000 random logs with typos, waits and limits, against a model in exact fractions (strays, doubt, the overall verdict, what's on its way), and against the advice with no limit (the cut, what's left, payback). Each was repeated in six other units, offsets and directions. The only differences were at the tie in bug 1.
- 100,000 calls with extreme numbers, and 1,000 fits against a fine scan of the likelihood.
- Simulated machines run on the advice, with drift, wear, waits, and limits of 1, 4 and none.
- A million measurements or corrections in 12 shapes, such as all ties, a ramp and a wait of 1,000. The slowest took 2 s.

### Bugs
1. **Rounding decides the tie between two equally near steps, and so whether a correction is "cut short".** Minor, since either choice leaves half a step.
   - Input: a step of 0.1 and the lathe's costs. One log is 10.35, 10.35, 10.35 with a target of 10, and the other is 1.35, 1.35, 1.35 with a target of 1.
   - Right answer: the same for both, since both are 3.5 steps high. README.md says that rounding doesn't decide a tie within about a million steps of 0. Where nothing rounds (103.5, a target of 100 and a step of 1), it's 4 steps down.
   - What it did: 3 steps down for the first, and 4 for the second. With a limit of 0.3 both get 3 steps down, but only the second has `is_cut_short` set and says so.

### For the owner to decide
These follow the ticket or the documents, or lie outside them, but could hurt a user. The worst is first. The two questions at the top of NOTES.md are still open too.

1. **The machine can be sent past its limit between two measurements.** The oven has a limit of 4, and reads 220, 220, 220. After a confirmed 4 down, the advice is to measure again. But after 3 down, after 5 down, or after 4 and then 1, it's another 4 down at once, which makes 7 or 9 in one go. So an operator who overshoots is protected less than one who doesn't. Should every correction since the last measurement count against the limit?
2. **A step with the wrong sign runs away, and is reported as paying off.** The oven's log 210, 210, 210, a confirmed 10 down, 220, 220 gets 20 more down, and "Past corrections paid off". A dial that does nothing (210, 210 after it) gets 10 more down and the same verdict. The log can't tell that from drift, but README.md had no warning of it. Should the words warn when the reconstruction keeps jumping against the corrections?
3. **Two misreadings can still bring a huge order, with no warning,** unless there's a limit. On the lathe, after eight readings near 10:
   - 100.1, 100.1 gets 9,010 steps down.
   - 20.01, 100.1, 10 gets 152 steps down, though the last reading is on target.
   - With no readings before it, 9.99, 9.99, 99.7, 10.01, 9.98, 100.1 gets 2,996 steps down.
4. **After one real jump, a single misreading is acted on.** On the lathe, a jump of 0.5 was corrected, and 16 good readings later a lone 10.9 got 90 steps down, with no second look.
5. **With a tight limit and dear adjustments, the advice can cost more than doing nothing.** The band is for a full correction, so short ones are paid for again and again at its edge, as the ticket asks. With the oven's step, a drift and noise of 1 and adjusting at 5,000, 300 measurements cost 15,000 with no limit, 25,800 untouched and 41,100 with a limit of 1 (means of 20 runs). Should the band allow for the limit, or README.md warn of this?
6. **On a slow machine, far more than the limit can be on its way.** With a response of 0, 0, 0, 0 and a limit of 4, the oven at 220 is moved 20 down before any of it shows. The ticket allows that, but README.md speaks only of two corrections.
7. **The words' three digits can hide a cut, or show rounding.** The oven at 1204 with a limit of 4 has a forecast of "+1000", and the correction "leaves a forecast error of +1000". With a target of 10 and a step of 0.1, the log 10.3, 10.3, 10.3, a confirmed 3 down, 10 is "+6.66e-16 from the target".
