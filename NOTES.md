# Notes

## Open questions about the spec
None.

## Rules that must always hold
1. I'm never told to adjust while the forecast error is inside the band.
2. Every amount is a whole number of my machine's steps.
3. A higher adjustment cost never narrows the band.
4. Only corrections that I confirmed enter the reconstruction. The others change nothing that I'm told.
5. A correction that I'm advised to make brings the forecast closer to the target, and once I've confirmed it, I'm not told to adjust again until I've measured again.
6. Corrections that left my process further from its target, by the measurements that count, are never reported as having helped.
7. How far out a stray lies never changes what I'm told to do, or a verdict, so long as the same measurements are strays.
8. A log without strays is taken as it stands: every measurement in it counts.
9. No measurement is left out without my being told.
10. If the forecast error is outside the band, I'm told to correct it to the nearest step, or else to measure again because a measurement is in doubt. With a limit, the correction may be cut short, or wait for a measurement under rule 19, and I'm told if so.
11. I'm never told to adjust while a measurement is in doubt.
12. No verdict that rests on a measurement in doubt reaches me without a warning.
13. I'm never told to correct again for what's on its way: with the same reconstruction, confirmed steps and default horizon, a slow machine is told to hold or to move the same steps as a prompt one. With a limit, both or neither must have had a correction since the last measurement, because of rule 19.
14. No move is credited or blamed for a measurement in which none of it had shown.
15. A machine with no wait gets the answers and words that it got before there were responses, as fast, except at a lasting jump, or at a tie that rounding decided.
16. I'm never advised to make a correction that's larger than my limit. One that's over it by less than one part in a billion is on it.
17. With no limit, I get the answers and words that I got before there were limits, as fast, except at a lasting jump, at a tie that rounding decided, or in the horizon and payback of a response with a share from a half to below 1.
18. How large a lasting jump is never changes the drift or the noise, beyond rounding, so long as the jumps and strays are in the same places.
19. With a limit, I'm never told to adjust if I've confirmed a correction since the last measurement.
20. I'm never told that a correction would come too late if half of it would show within my horizon.

## Other rules
- The forecast error is how far from the target the process is forecast to be once every confirmed correction has shown in full, if the machine is left as it is.
- An amount on its way that's within a billionth of a step of 0 is 0, and one that's too large for a float is infinite.
- Payback adds a measurement for each share below a half, whether or not a horizon is given. A share is taken just as it's given, with no allowance for rounding.
- Even with no wait, a correction that's confirmed after the last measurement is on its way. The words only give the amount if there's a wait, and then to six digits.
- A correction that's cut short is rounded down to a whole number of steps, if the limit isn't one.
- Corrections that cancel out still count for rule 19. With a limit of less than one step, the hold is put down to the limit, and not to a wait for a measurement.
- If the forecast error is so large that moving by the limit doesn't change it in a float, as with 1e18 and a limit of 4, that's refused as an overflow, unless it's held under rule 19. So is whatever would overflow with no limit.
- The cost of being off target grows with the square of the distance, and is the same on both sides. Tolerance limits aren't modeled.
- A forecast error that's over the band by less than one part in a billion is on its edge, and is left alone.
- Of two settings that are equally near the target, the advice is the one further from where the machine was when its log began. An error within a billionth of a step of halfway is halfway.
- A measurement that's over the limit for a stray by less than one part in a billion is on the limit, and isn't a stray.
- A last change that's over the limit for a lone jump by less than a billionth of that limit, or of a step, is on the limit, and isn't a jump.
- A measurement in a short log that's over ten spreads from the others by less than one part in a billion is on the limit, and isn't in doubt.
- A gap that's over five average changes by less than one part in a billion is on the limit, and isn't a lasting jump.
- Two lasting jumps may come in a row. The measurement between them is its own level, and says nothing of drift or noise.
- A reconstruction has no drift and no noise if each stretch between lasting jumps stays within a billionth of a step of its first measurement.
- A measurement in doubt that's so wild that its cost doesn't fit in a float, such as 1e300, is refused as an overflow, since it still counts. Once there's another after it, and five in all, it can be a stray.
- While a measurement is in doubt, words that give a verdict warn that it may change, even if the doubt is too small to change it. Words with no verdict have no warning.
- A stray's level is that of the last measurement kept before it, or else of the first one kept.
- Corrections on either side of a stray are separate moves. A move that's followed only by strays has nothing to judge, and is still paid for in the overall comparison.
- A confirmed correction of 0 steps isn't a correction, and costs nothing.
- Corrections between the same two measurements are judged as one move, and each is paid for.
- A move whose corrections cancel out is judged on the same measurements as any other move made there, and ends the move before it in the same way.
- A correction that hasn't begun to show is left out of the overall comparison, since it's had no chance to pay. Its move is still listed, with what it cost.
- In a verdict, costs that differ by less than one part in a billion are a tie, and a tie is `not_worth_it`.
- Of moves that did equal harm, the earliest is called the worst. Two harms are equal if they differ by no more than a billionth of what being off target cost during the dearer move.
