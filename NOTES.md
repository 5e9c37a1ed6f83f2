# Notes

## Open questions
None.

## Rules that must always hold
1. Any total that I get is exactly the integer sum of each partial sum times its weight, whichever
   permitted set of workers is missing. If I give no weights, each is 1.
2. A late reply never gets into another round's total.
3. If my declared bounds could wrap the field, alone or with a round's weights, I'm refused, and so
   is a value that breaks its bound.
4. No worker is given more work than my budget allows, and no round has less than my least overlap.
5. A round doesn't wait for workers that it can do without.
6. My vectors are combined in one pass, and aren't copied, whatever the settings.
7. When stalls keep holding my rounds up, the overlap rises to cover them, if that's quicker and my
   budget allows it.
8. My workers aren't kept on extra work when it would be quicker to wait.
9. With `survive_faults` and `compare_holders` on, a worker that goes wrong costs me at most that
   round. I get the weighted sum of one worker's answer for each partition, or I'm told why not, and
   my run goes on.
10. With both off, my programs behave as they did before there were such settings, and are as fast.
11. Workers that agree are never refused, and holders that differ in one item are always caught if
    both are among a round's replies.
12. One round's weights never affect another round's total.
13. If I give no weights, my programs work as they did before there were weights, and are as fast.
14. Weights only affect the total. Bounds, comparisons and faults are about unweighted partial sums,
    even at a weight of 0, and the assignments and the choice of overlap don't look at weights.
15. A round whose weights are refused never begins. No worker is asked for anything, a round that's
    open stays open, and my run goes on.
16. While my workers keep steady paces, my retries don't time out forever when a permitted overlap
    would finish well within my limit.
17. While they keep steady paces, they aren't kept for good on an overlap that's far slower than a
    lower one, within the limits that README.md gives.

## Settled by the owner
- The work budget is the most partitions that one worker may be given in a round.
- There is one partition for each worker.
- "One pass" means one pass over each partial sum. It may stay checked by the benchmarks alone,
  while README.md says so.
- `min_overlap` is 0 by default, since prompt workers shouldn't do twice the work unasked.
- A total isn't tested against the declared bounds. That would catch too few of the totals that are
  spoiled by workers who disagree on a partial sum (143 of 327 in a trial). `compare_holders` is for
  those.
- A bound that's broken in a Pool's worker's first partial sum may be found after its second.
- Getting a failure's text may need its own way of starting the workers.
- A second load from the cache still counts as reading once.
- An old program may need a line for a lost round.
- Weights that could wrap the field are refused.

## Other rules
- The first round has as much overlap as the budget allows.
- A tie between overlaps goes to the lower.
- A worker is heard from in a round once it's done with it, and not while it has partitions left.
- Workers that are silent for a whole round after the one they missed are covered as far as the
  budget allows, until they're heard from.
- A worker that faulted, even late, is covered in the same way, until it's heard from in a later
  round than the fault's. A fault that's a duplicate doesn't count.
- Workers that hadn't answered when a round was lost to faults didn't stall it.
- A late reply's timing counts toward the choice of overlap, though its values are dropped.
- A round that a worker never began counts as waiting for it until it's next heard from. But its
  pace there is at most the time until the next round began, plus the pace that it came back with.
  Time when no round is open, and the worker has nothing to do, is left out of that.
- Beginning a round gives up one that's still open. A round that's given up counts as a timeout,
  even if its call was canceled. The round after a lost one isn't a retry.
- A timeout while an overlap is being kept may change that overlap, but not how long it's kept.
- A Pool refuses bad weights at once, without waiting for a turn, and even if it isn't running.
- A Pool's worker drops a round that's over after its current partition, and goes on to the newest.
- Without `survive_faults`, if a partial sum fails, or a value that's encoded breaks its bound, the
  whole `threads.run` fails. A failure that comes after the body has returned is ignored, and so is
  a bound that's broken in a round that's over.
- With `survive_faults`, a bound that's broken in a round that's over is a late fault. A failure
  that comes after the run has canceled its workers isn't a fault.
- If a worker goes wrong in several ways in a round, its failure or fault may name any of them.
- A round that's lost to a dispute doesn't list its faults.
- `threads.run` cancels its stragglers' waits when it ends, but waits for one that's computing to
  finish its partition.
- Calls of `threads.sum` from several tasks take turns, in the order that they were made. Under
  overload, one that's close to its deadline may be passed over. A turn ends however its call does,
  even if a panic or a limit stops it.
- A `threads.sum` whose run ends before it has its total fails with `:not_running`, whether
  the run returned or failed, and even if the call was still in line or the pool has been run again.
- A fault or progress for a worker that doesn't exist breaks a `require`, unless its round is
  another coordinator's.
