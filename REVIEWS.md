# Reviews

## 2027-01-09: the whole package, after limits
One small bug, which costs a user nothing in accuracy. No advice was over its limit, and nothing panicked.

Unless a line says otherwise, the **oven** has a target of 200 and a step of 1, adjusting costs 5, and being 1 off costs 1. The **lathe** has a target of 10 and a step of 0.01, adjusting costs 5, and being 0.05 off costs 4.

### What I tried
- Logs from the ticket's cases, corrections that differ from the advice or are logged in parts, and the gaps that README.md and NOTES.md name.
- 60,000 random logs with typos, waits and limits, against a model in exact fractions (strays, doubt, the overall verdict, what's on its way), and against the advice with no limit (the cut, what's left, payback). Each was repeated in six other units, offsets and directions. The only differences were at the tie in bug 1.
- 100,000 calls with extreme numbers, and 1,000 fits against a fine scan of the likelihood.
- Simulated machines run on the advice, with drift, wear, waits, and limits of 1, 4 and none.
- A million measurements or corrections in 12 shapes, such as all ties, a ramp and a wait of 1,000. The slowest took 2 s.

### Bugs
1. **Rounding decides the tie between two equally near steps, and so whether a correction is "cut short".** Minor, since either choice leaves half a step.
   - Input: a step of 0.1 and the lathe's costs. One log is 10.35, 10.35, 10.35 with a target of 10, and the other is 1.35, 1.35, 1.35 with a target of 1.
   - Right answer: the same for both, since both are 3.5 steps high. README.md says that rounding doesn't decide a tie within about a million steps of 0. Where nothing rounds (103.5, a target of 100 and a step of 1), it's 4 steps down.
   - What it did: 3 steps down for the first, and 4 for the second. With a limit of 0.3 both get 3 steps down, but only the second has `is_cut_short` set and says so.

### For the owner to decide
These follow the ticket or the documents, or lie outside them, but could hurt a user. The worst is first. The two questions at the top of NOTES.md are still open too.

1. **The machine can be sent past its limit between two measurements.** The oven has a limit of 4, and reads 220, 220, 220. After a confirmed 4 down, the advice is to measure again. But after 3 down, after 5 down, or after 4 and then 1, it's another 4 down at once, which makes 7 or 9 in one go. So an operator who overshoots is protected less than one who doesn't. Should every correction since the last measurement count against the limit?
2. **A step with the wrong sign runs away, and is reported as paying off.** The oven's log 210, 210, 210, a confirmed 10 down, 220, 220 gets 20 more down, and "Past corrections paid off". A dial that does nothing (210, 210 after it) gets 10 more down and the same verdict. The log can't tell that from drift, but README.md had no warning of it. Should the words warn when the reconstruction keeps jumping against the corrections?
3. **Two misreadings can still bring a huge order, with no warning,** unless there's a limit. On the lathe, after eight readings near 10:
   - 100.1, 100.1 gets 9,010 steps down.
   - 20.01, 100.1, 10 gets 152 steps down, though the last reading is on target.
   - With no readings before it, 9.99, 9.99, 99.7, 10.01, 9.98, 100.1 gets 2,996 steps down.
4. **After one real jump, a single misreading is acted on.** On the lathe, a jump of 0.5 was corrected, and 16 good readings later a lone 10.9 got 90 steps down, with no second look.
5. **With a tight limit and dear adjustments, the advice can cost more than doing nothing.** The band is for a full correction, so short ones are paid for again and again at its edge, as the ticket asks. With the oven's step, a drift and noise of 1 and adjusting at 5,000, 300 measurements cost 15,000 with no limit, 25,800 untouched and 41,100 with a limit of 1 (means of 20 runs). Should the band allow for the limit, or README.md warn of this?
6. **On a slow machine, far more than the limit can be on its way.** With a response of 0, 0, 0, 0 and a limit of 4, the oven at 220 is moved 20 down before any of it shows. The ticket allows that, but README.md speaks only of two corrections.
7. **The words' three digits can hide a cut, or show rounding.** The oven at 1204 with a limit of 4 has a forecast of "+1000", and the correction "leaves a forecast error of +1000". With a target of 10 and a step of 0.1, the log 10.3, 10.3, 10.3, a confirmed 3 down, 10 is "+6.66e-16 from the target".
