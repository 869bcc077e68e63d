# deadband
Tells a drifting, noisy process when a correction is worth its cost and how large to make it, and shows when past corrections made things worse.
