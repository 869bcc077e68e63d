# Notes

## Open questions about the spec
None.

## Rules that must always hold
1. I'm never told to adjust while the forecast error is inside the band. Outside it, I'm told to correct to the nearest step, unless a measurement in doubt or my limit is in the way, and then I'm told which.
2. Every amount is a whole number of my machine's steps.
3. A higher adjustment cost never narrows the band.
4. Only corrections that I confirmed enter the reconstruction. The others change nothing that I'm told.
5. A correction that I'm advised to make brings the forecast closer to the target, and once I've confirmed it, I'm not told to adjust again until I've measured again.
6. Corrections that left my process further from its target, by the measurements that count, are never reported as having helped.
7. Every measurement counts unless it's a stray, and no stray is left out without my being told.
8. How far out a stray lies never changes what I'm told to do, or a verdict, so long as the same measurements are strays.
9. How large a lasting jump is never changes the drift or the noise, beyond rounding, so long as the lasting jumps and the strays are in the same places.
10. While a measurement is in doubt, I'm never told to adjust, and no verdict that rests on it reaches me without a warning.
11. With a limit, I'm never advised to make a correction that's larger than it, nor any correction if I've confirmed one since the last measurement.
12. I'm never told to correct again for what's on its way: with the same reconstruction, confirmed steps and default horizon, a slow machine is told to hold or to move the same steps as a prompt one. With a limit, both or neither must have had a correction since the last measurement, because of rule 11.
13. No move is credited or blamed for a measurement in which none of it had shown.
14. I'm never told that a correction would come too late if half of it would show within my horizon.

## Other rules
**Ties**
- A difference of less than one part in a billion is put down to rounding, here and in the rules above. A response's shares are the exception, and are taken just as they're given.
  - A value that's so little over the band, the limit, or the threshold for a stray, a doubt or either kind of jump is on it, and not over it.
  - Two costs that are so close are equal, and the verdict is then `not_worth_it`. For two moves' harms, it's a billionth of what being off target cost during the dearer move.
  - A billionth of a step is nothing. That goes for an amount on its way, an error's distance from halfway between two settings, and a last change's excess over the threshold for a lone jump. There's no drift or noise if each stretch between lasting jumps stays that close to its first measurement.
- Of two settings that are equally near the target, the advice is the one further from where the machine was when its log began.
- Of moves that did equal harm, the earliest is called the worst.

**Advice**
- The cost of being off target grows with the square of the distance, and is the same on both sides. Tolerance limits aren't modeled.
- Payback adds a measurement for each share below a half, whether or not a horizon is given.
- Even with no wait, a correction that's confirmed after the last measurement is on its way. The words only give the amount if there's a wait, and then to six digits.
- Corrections that cancel out still count for rule 11. With a limit of less than one step, the hold is put down to the limit, and not to a wait for a measurement.
- A stray's level is that of the last measurement kept before it, or else of the first one kept.
- Two lasting jumps may come in a row. The measurement between them is its own level, and says nothing of drift or noise.

**Reviews**
- A confirmed correction of 0 steps isn't a correction, and costs nothing.
- Corrections between the same two measurements are judged as one move, and each is paid for. If they cancel out, the move is judged on the same measurements as any other made there, and ends the move before it in the same way.
- Corrections on either side of a stray are separate moves. A move that's followed only by strays has nothing to judge, and is still paid for in the overall comparison.
- A correction that hasn't begun to show is left out of the overall comparison, since it's had no chance to pay. Its move is still listed, with what it cost.
- While a measurement is in doubt, words that give a verdict warn that it may change, even if the doubt is too small to change it. Words with no verdict have no warning.

**Overflow**
- A measurement in doubt that's so wild that its cost doesn't fit in a float, such as 1e300, is refused as an overflow, since it still counts. Once there's another after it, and five in all, it can be a stray.
- If the forecast error is so large that moving by the limit doesn't change it in a float, as with 1e18 and a limit of 4, that's refused as an overflow, unless it's held under rule 11. So is whatever would overflow with no limit.
- An amount on its way that's too large for a float is infinite.
