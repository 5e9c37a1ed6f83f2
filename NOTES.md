# Notes

## Open questions
- SPEC.md gives the work budget no unit. Here it's the most partitions that one worker may be given
  in one round.
- SPEC.md doesn't say how many partitions there are. Here there's one for each worker.

## Rules that must always hold
1. My total is exactly the plain integer sum, whichever permitted set of workers is missing.
2. A late reply never gets into another round's total.
3. If my declared bounds could wrap the field, I'm refused, and so is a value that breaks its bound.
4. No worker is given more work than my budget allows.
5. A round doesn't wait for workers that it can do without.
6. My vectors are combined in one pass, and aren't copied.
