# Notes

## Open questions
- SPEC.md gives the work budget no unit. Here it's the most partitions that one worker may be given
  in one round.
- SPEC.md doesn't say how many partitions there are. Here there's one for each worker.
- SPEC.md says that long vectors are combined "in one pass". Here that's one pass over each partial
  sum. A Pool's worker goes over its own reply again for each one that it adds, and in return
  needn't keep them all.
- SPEC.md doesn't say what happens if two workers get different partial sums for one partition. Here
  it isn't detected, and a difference of 1 can turn a total of 40 into about -2^60. Should a total
  that's beyond the declared bounds be refused? That would catch many such totals, but not all. It
  would cost a test of each item, and decoding could then fail.
- SPEC.md doesn't say how long to wait if more workers hang than the overlap covers. Here a round
  waits until its caller's deadline, and by default the overlap falls to 0 while all are prompt.
  Should `min_overlap` be 1 by default? One hung worker would then never stall a round, for twice
  the work.

## Rules that must always hold
1. My total is exactly the plain integer sum, whichever permitted set of workers is missing.
2. A late reply never gets into another round's total.
3. If my declared bounds could wrap the field, I'm refused, and so is a value that breaks its bound.
4. No worker is given more work than my budget allows.
5. A round doesn't wait for workers that it can do without.
6. My vectors are combined in one pass, and aren't copied.

## Other rules
- The first round has as much overlap as the budget allows.
- Later rounds have the overlap that would have got through the remembered rounds soonest, taking a
  worker's delay to grow with its number of partitions. A tie goes to less overlap.
- Workers that are silent for a whole round after the one they missed, or that stall a round, are
  covered as far as the budget allows, until they're heard from.
- A late reply's timing counts toward the choice of overlap, though its values are dropped.
- In a Pool, a worker's delay leaves out the time that an earlier round kept it from this one. A
  round that it never began counts as waiting for it until it's next heard from.
- Beginning a round gives up one that's still open.
- A Pool's worker drops a round that's over after its current partition, and goes on to the newest.
- If a partial sum fails, or a value that's encoded breaks its bound, the whole `threads.run` fails.
  A failure that comes after the body has returned is ignored, and so is a bound that's broken in a
  round that's over. If several values break their bounds, the failure may name any of them.
- `threads.run` cancels its stragglers' waits when it ends, but waits for one that's computing to
  finish its partition.
- Calls of `threads.sum` from several tasks take turns, in the order that they were made. Under
  overload, one that's close to its deadline may be passed over. A turn ends however its call does,
  even if a panic or a limit stops it.
- A `threads.sum` whose run ends before it has its total fails with `:not_running`, whether
  the run returned or failed, and even if the call was still in line or the pool has been run again.
