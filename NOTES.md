# Notes

## Open questions about the spec
- **What is "the forecast error"?** We take it to be how far from the target the next measurement is forecast to be, if the machine is left as it is. It isn't the gap between a past forecast and its measurement.
- **What does being off target cost?** We take the cost to grow with the square of the distance, and to be the same on both sides. Tolerance limits aren't modeled.
- **How long may a correction take to pay for itself?** Given forever, any correction of a steady process is worth any price. So unless the caller says otherwise, it gets as many measurements as the log has so far.
- **Must an error outside the band always be corrected?** The spec only forbids adjusting inside it. We hold for one more measurement if the last one is a lone jump, since a mistyped number would otherwise move the machine by its whole size.

## Rules that must always hold
1. I'm never told to adjust while the forecast error is inside the band.
2. Every amount is a whole number of my machine's steps.
3. A higher adjustment cost never narrows the band.
4. Only corrections that I confirmed enter the reconstruction.
5. A correction that I'm advised to make brings the forecast closer to the target, and once I've confirmed it, I'm not told to adjust again until I've measured again.
6. Corrections that left my process further from its target are never reported as having helped.

## Other rules
- A confirmed correction of 0 steps isn't a correction, and costs nothing.
- Corrections between the same two measurements are judged as one move, and each is paid for.
- Corrections after the last measurement are left out of the overall comparison, since they've had no chance to pay.
- In a verdict, costs that differ by less than one part in a billion are a tie, and a tie is `not_worth_it`.
