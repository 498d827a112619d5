# Transcript Cutoff Bounds

Turns rounded, truncated and banded school marks into a guaranteed range for each applicant's
average, and compares that range with scholarship cutoffs.
