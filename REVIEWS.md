# Reviews

## 2027-01-08, of e0e5dca

I found no wrong total from workers that agree. These were tried, through callers that aren't
committed:

- 1,943 random pools on real threads, whose 434,701 totals all matched a plain sum. They had 1 to
  255 workers, 0 to 131,089 items, values at their bounds, and weights at and just past the limit.
  They mixed both settings, three callers at once, faults, timeouts and a second run.
- Timeouts with retries, hung workers, pauses between rounds and more workers than cores.
- A straggler that hogs its thread or runs a parallel loop, which held no round up.
- A Coordinator with 300,000 workers, and with an overlap of 1,499.
- README.md's first program in a new project, the three demos, and the gaps that README.md names.

### Bugs

**1. After a timeout, trying again as README.md says can time out forever, with every worker well.**

- Input: a Pool of 4 workers with a budget of 3, and otherwise the default Config. Every partition
  takes 1 s. After ten rounds the overlap is 0, and a round takes 1 s. From then on, call
  `threads.sum` inside `tasks.limit_waits(2500ms, …)`, and call it again at once after
  `:interrupted`. In the 11th call only, workers 0 and 1 each stall for 3 s.
- Right answer: a few timeouts, and then totals again. Once the stall is over, a round would take
  1 s at an overlap of 0, or 2 s at 1. NOTES.md covers workers that stalled only "until they're
  heard from", and its rule 8 forbids keeping them on extra work when it would be quicker to wait.
- What it did: all of the next 1,000 calls failed with `:interrupted`, on a simulated clock. The
  workers kept finishing partitions in 1 s. A call with no limit then got its total at an overlap of
  2, and the one after it had an overlap of 0.
- It needs no stall. With that limit from the first call, all 1,010 calls timed out. So did all 120
  on real threads, with partitions of 20 ms and a limit of 50 ms.
- It also happened with 8 workers, a budget of 6, a limit of 5 s and one stall of 5 s on every
  worker. The runs whose limit was above the budget times a partition's time all recovered.

**2. A minor one: `report_fault` panics on a worker that doesn't exist.**

- Input: a Coordinator of 4 workers has a round open. Call
  `report_fault(round.id, Fault { worker: 4, partition: 0, reason: :failed("x") })`.
- Right answer: README.md says that it doesn't panic if its `require`s are met, and it has none. It
  should refuse the fault or state the range, as `Round.encode` does.
- What it did: it stopped the program with "The index is out of range", at gradsum.stet:241.

### For the owner to decide

README.md or NOTES.md names or implies each of these, but they could hurt a user.

1. **With more workers than cores, a large budget can keep the overlap up, and slow every round.**
   On 4 cores, 16 workers had equal partitions of about 0.2 ms of arithmetic, and no stalls. With a
   budget of 16, rounds 101 to 500 all had an overlap of 14 or 15, and took 3.7 to 4.0 ms. With a
   budget of 1 they took 0.8 to 1.1 ms. With 8 workers and a budget of 8, they took twice as long as
   with 1. Partitions of 5 ms did settle at 0. That's against rule 8, though README.md takes it for
   granted that more work doesn't bring more stalls. Should that be mended, or warned of?
2. **`compare_holders` often has nothing to compare.** With 4 workers, a budget of 2 and both
   settings on, worker 1 began to add 1 to partition 1. The overlap had fallen to 0, so every total
   was 101 for 100, with no warning. It was the same at a `min_overlap` of 1, while worker 0 hung.
   Should comparing need a `min_overlap`, or a Total say which partitions went unchecked?
3. **Without comparing, a disagreement gives a total that no worker's answer explains.** With 8
   workers, an overlap of 2 and worker 0 hung, worker 2 added 1 to partition 2. The total was 359,
   where the two answers give 360 and 361. It looks plausible, and not like noise.
4. **One hung worker and one fault leave a call waiting.** With 4 workers, an overlap of 1 and both
   settings on, worker 0 hung and worker 2 failed once. The call waited out its limit of 10 hours,
   and `:interrupted` didn't mention the fault. `min_overlap` has to cover both kinds together.
5. **The caller's own pauses can count as a stall.** With partitions of 10 ms and 1 s between calls,
   one fault doubled every worker's work for 32 rounds. Without the pauses it did so for one.

## 2027-01-08, of e2f4536

The code is as it was in the review above, so its two bugs and five questions still stand. I looked
where it didn't, through callers that aren't committed, and found no wrong total, hang or panic:

- Partitions of unequal sizes: 1,500 random pools with up to two slow workers, on a simulated clock,
  each timed against every fixed overlap that its budget allows. That found the bug below.
- Equal partitions and steady paces: 2,000 random pools of 2 to 12 workers, with histories of 2 to
  32. All settled within 2% of their quickest overlap.
- 44,000 weighted runs on real threads that used their pool again, with 3 or 140,000 items. They
  ended by returning, a worker's failure, a broken bound, the body's failure, or a deadline around
  the whole of `threads.run`.
- 10,000 new pools in a row, and a million rounds in one, with no growth in memory. One core.
- 16,000 Coordinators made on 8 threads and in `tasks.isolated`, whose round ids all differed.
- 200,000 conversions each way in `fixed`, with ties and the ends of Int, against exact fractions.

### Bugs

**1. With partitions of unequal sizes, the overlap can stay up for good, and make every round two or
three times as slow as with none.** The totals are right.

- Input: a Pool of 4 workers with a budget of 2, and otherwise the default Config. Worker 3 is four
  times as slow as the others, so partition 3 is cut to a quarter of the size. Partitions 0 to 2
  take 60 ms and partition 3 takes 15 ms, or four times that on worker 3. So every worker does its
  own partition in 60 ms. Nothing stalls or fails, and there's no time limit.
- Right answer: the overlap falls to 0, and a round takes 60 ms, as it does with a budget of 1.
  NOTES.md's rule 8 forbids keeping workers on extra work when it would be quicker to wait, and
  README.md says that steady workers settle on the quickest overlap. Neither asks for equal
  partitions. README.md only takes it that a delay grows with the number of partitions, as it does
  here.
- What it did: all 2,000 rounds had an overlap of 1 and took 120 ms, on a simulated clock, with a
  `history` of 8, 32 or 256. On real threads, with sleeps a third as long, all 300 rounds had an
  overlap of 1. They took 41 ms, against 21 ms with a budget of 1.
- With 8 workers and a budget of 3, where workers 3 and 7 are ten times as slow and their partitions
  a tenth of the size, all 2,000 rounds had an overlap of 2. They took 180 ms for 60.
- It needs no slow worker. With 4 equal workers, a budget of 3 and partitions of 60, 10, 10 and
  10 ms, no overlap can help. But 170 of 300 rounds on real threads had some, and the overlap never
  settled in simulation either. The workers were given 84% more partitions, and rounds took 69 ms
  for 61.
- Of the 1,500 random pools, 37 took over 35% longer than at their best overlap, and the worst 2.4
  times as long.

### For the owner to decide

1. **A very long `history` slows quick rounds, more as the run goes on.** README.md advises a longer
   one and names no cost. With 4 workers, a budget of 4 and 10 items, a round took about 0.01 ms at
   the default, and 0.05 ms at 10,000. At 1,000,000 it had grown to 0.36 ms by round 100,000. Should
   README.md warn of that?
2. **Two pools can't be used in one fit,** as for a gradient and a Hessian of different sizes. A
   `threads.run` in another's body doesn't compile, since its `cores.each` isn't in main's own task.
   threads.stet says to call it from there, but README.md doesn't. Is that enough?
