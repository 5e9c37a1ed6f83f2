# Notes

## Open questions
None.

## Rules that must always hold
1. Any total that I get is exactly the integer sum of each partial sum times its weight, whichever
   permitted set of workers is missing. If I give no weights, each is 1.
2. Nothing of one round gets into another round's total, whether it's a late reply or a weight.
3. If my declared bounds could wrap the field, alone or with a round's weights, I'm refused, and so
   is a value that breaks its bound. A round whose weights are refused never begins: no worker is
   asked for anything, a round that's open stays open, and my run goes on.
4. No worker is given more work than my budget allows, and no round has less than my least overlap.
5. A round doesn't wait for workers that it can do without.
6. Each partial sum is combined in one pass, and no vector is copied, whatever the settings. A
   second load from the cache still counts as one pass.
7. When stalls keep holding my rounds up, the overlap rises to cover them, if that's quicker and my
   budget allows it.
8. My workers aren't kept on extra work when it would be quicker to wait. So while they keep steady
   paces, they aren't kept for good on an overlap that's far slower than a lower one, within the
   limits that README.md gives.
9. While my workers keep steady paces, my retries don't time out forever when a permitted overlap
   would finish well within my limit.
10. With `survive_faults` and `compare_holders` on, a worker that goes wrong costs me at most that
    round. I get the weighted sum of one worker's answer for each partition, or I'm told why not,
    and my run goes on.
11. Workers that agree are never refused. With `compare_holders` on, holders that differ in one item
    are always caught if both are among a round's replies.
12. Weights only affect the total. Bounds, comparisons and faults are about unweighted partial sums,
    even at a weight of 0, and the assignments and the choice of overlap don't look at weights.

## Other rules
- A Config that's wrong in several ways is refused for the first of these: no bounds, too few
  workers, too small a budget, a negative bound, and bounds that could wrap the field.
- A total isn't tested against the declared bounds, since that would catch too few of the totals
  that are spoiled by workers who disagree.
- A tie between overlaps goes to the lower.
- A worker is heard from in a round once it's done with it, and not while it has partitions left.
- Workers that are silent for a whole round after the one they missed are covered as far as the
  budget allows, until they're heard from.
- A worker that faulted is only well again once it's heard from in a later round than the fault's.
  A fault that's a duplicate doesn't count.
- Workers that hadn't answered when a round was lost to faults didn't stall it.
- A late reply's timing counts toward the choice of overlap, though its values are dropped.
- A round that a worker never began counts as waiting for it until it's next heard from. But its
  pace there is at most the time until the next round began, plus the pace that it came back with.
  Time when no round is open, and the worker has nothing to do, is left out of that.
- A round that's given up counts as a timeout, even if its call was canceled. Giving up a round
  that's already over changes nothing. The round after a lost one isn't a retry.
- A timeout while an overlap is being kept may change that overlap, but not how long it's kept.
- A Pool refuses bad weights even if it isn't running.
- Without `survive_faults`, a failure that comes after the body of `threads.run` has returned is
  ignored, and so is a bound that's broken in a round that's over.
- With `survive_faults`, a bound that's broken in a round that's over is a late fault. A failure
  that comes after the run has canceled its workers isn't a fault.
- If a worker goes wrong in several ways in a round, its failure or fault may name any of them.
- A round that's lost to a dispute doesn't list its faults.
- `threads.run` cancels its stragglers' waits when it ends, but waits for one that's computing to
  finish its partition.
- Under overload, a call of `threads.sum` that's close to its deadline may lose its place in line. A
  turn ends however its call does, even if a panic or a limit stops it.
- A `threads.sum` whose run ends before it has its total fails with `:not_running`, even if the call
  was still in line or the pool has been run again.
- A fault or progress for a worker that doesn't exist breaks a `require`, unless its round is
  another coordinator's.
