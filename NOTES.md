# Notes

## Open questions about the spec
None.

## Rules that must always hold
1. I'm never told to adjust while the forecast error is inside the band. Outside it, I'm told to correct to the nearest step, unless a measurement in doubt or my limit is in the way, and then I'm told which.
2. Every amount is a whole number of my machine's steps.
3. A higher adjustment cost never narrows the band.
4. Only corrections that I confirmed enter the reconstruction. The others change nothing that I'm told.
5. A correction that I'm advised to make brings the forecast closer to the target, and once I've confirmed it, I'm not told to adjust again until I've measured again.
6. Corrections that left my process further from its target, by the measurements that count, are never reported as having helped.
7. Every measurement counts unless it's a stray, and no stray is left out without my being told.
8. How far out a stray lies never changes what I'm told to do, or a verdict, so long as the same measurements are strays.
9. How large a lasting jump is never changes the drift or the noise, beyond rounding, so long as the lasting jumps and the strays are in the same places.
10. While a measurement is in doubt, I'm never told to adjust, and no verdict that rests on it reaches me without a warning.
11. With a limit, I'm never advised to make a correction that's larger than it, nor any correction if I've confirmed one since the last measurement.
12. I'm never told to correct again for what's on its way: with the same reconstruction, confirmed steps and default horizon, a slow machine is told to hold or to move the same steps as a prompt one. With a limit, both or neither must have had a correction since the last measurement, because of rule 11.
13. No move is credited or blamed for a measurement in which none of it had shown.
14. I'm never told that a correction would come too late if half of it would show within my horizon.

## Other rules
**Ties**
- A difference of less than one part in a billion is put down to rounding, here and in the rules above. A response's shares are the exception, and are taken just as they're given.
  - A value that's so little over the band, the limit, or the threshold for a stray, a doubt or either kind of jump is on it, and not over it.
  - Two costs that are so close are equal, and the verdict is then `not_worth_it`. For two moves' harms, it's a billionth of what being off target cost during the dearer move.
  - A billionth of a step is nothing. That goes for an amount on its way, an error's distance from halfway between two settings, and a last change's excess over the threshold for a lone jump. There's no drift or noise if each stretch between lasting jumps stays that close to its first measurement.
- Of two settings that are equally near the target, the advice is the one further from where the machine was when its log began.
- Of moves that did equal harm, the earliest is called the worst.

**Advice**
- The cost of being off target grows with the square of the distance, and is the same on both sides. Tolerance limits aren't modeled.
- Of several reasons to hold, I'm given the first: the band, a measurement in doubt, a limit of less than one step, and then a correction that hasn't been measured. The third sets `is_cut_short`.
- Of several things that are wrong, a refusal names the first: the target, the step, the adjustment cost, the off-target cost, the limit, the response, the log, too few measurements, and then the horizon.
- Positions in `strays` and `in_doubt` count every measurement, from 0. The words count from 1, and say how many strays there were and which was the latest.

**Strays, doubt and lasting jumps**
- Strays are found once, over the whole reconstruction. Doubt and lasting jumps are then found among the measurements that count.
- The usual change is the median size of the changes between successive measurements (the smaller, of two middle ones), and the average change is their mean size. The spread of some measurements is their highest less their lowest. None of the three is ever less than one step, though `separate` needn't be given one.
- Corrections beside a stray still count, and the stray counts toward a wait. Its level is that of the last measurement kept before it, or else of the first one kept.
- None of fewer than three measurements is in doubt.
- A lasting jump is neither drift nor noise, which are still estimated from the whole log. Two may come in a row, and the measurement between them is then its own level, and says nothing of either.

**Slow machines and limits**
- The expected costs are for the first measurement that would show all of a correction made now. Each adds the wait times the cost of being one drift off target.
- Payback adds a measurement for each share below a half, whether or not a horizon is given. The default horizon loses none.
- The amount on its way is the signed total of the confirmed corrections, less what showed in the last measurement, in the measurement's units. So even with no wait, a correction that's confirmed after the last measurement is on its way. The words only give the amount if there's a wait, and then to six digits.
- The limit is in the measurement's units, and is on a correction's full amount, up or down. The error that's left, the expected cost and the payback of a cut are those of the shorter correction.
- A correction that I confirmed counts in full, however large it was. Corrections that cancel out still count for rule 11.

**Reviews**
- A confirmed correction of 0 steps isn't a correction, and costs nothing.
- Corrections between the same two measurements are judged as one move, and each is paid for. If they cancel out, the move is judged on the same measurements as any other made there, and ends the move before it in the same way.
- Corrections on either side of a stray are separate moves. A move that's followed only by strays has nothing to judge, and is still paid for in the overall comparison.
- A correction that hasn't begun to show is left out of the overall comparison, since it's had no chance to pay. Its move is still listed where it was made, with what it cost.
- While a measurement is in doubt, words that give a verdict name it, and warn once that the verdict may change, even if the doubt is too small to change it. Words with no verdict have no warning.

**Overflow**
- A measurement in doubt that's so wild that its cost doesn't fit in a float, such as 1e300, is refused as an overflow, since it still counts. Once there's another after it, and five in all, it can be a stray.
- If the forecast error is so large that moving by the limit doesn't change it in a float, as with 1e18 and a limit of 4, that's refused as an overflow, unless it's held under rule 11. So is whatever would overflow with no limit.
- An amount on its way that's too large for a float is infinite.
