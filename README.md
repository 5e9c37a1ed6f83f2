# gradsum

This Stet package adds up vectors from several workers exactly, without waiting for the slowest of
them. It's meant for work that goes in rounds, such as fitting a model by gradient descent, where
each round needs a sum over all the data and would otherwise wait for whichever worker is last.

You cut your data into *partitions*, one for each worker, and write a function that adds one
partition up into a vector of integers, its *partial sum*. Each round then gives you the *total* of
all the partial sums.

The package gets that total early by giving the workers overlapping shares of the data, which is
known as gradient coding. With an *overlap* of s, each worker adds up s + 1 partitions, and replies
with one combination of their partial sums. The total can then be worked out with any s workers
missing, and it's the same to the last bit whichever they are.

## When overlap pays

Overlap costs work. At an overlap of 1, every worker does twice as much, so that only pays if one
worker would otherwise take more than twice as long as the rest. Say that three workers take 10 ms
for a partition. If the fourth takes 100 ms, an overlap of 1 cuts a round from 100 ms to 20. If it
takes 17 ms, it's quicker to wait.

So the package helps when a few workers stall, hang or are far slower than the others. It doesn't
help when they're all about as quick, or all slow down together. You don't have to judge that
yourself. You set a budget, and the first round has as much overlap as that allows. After that, the
overlap is chosen for each round from the recent delays, and it falls to 0 while all are prompt.

## Running a sum

To see it work, run this in the package's folder. It fits a line while one worker slows down and
recovers, and prints which workers the rounds did without:

    stet build demo/main.stet -o tmp/demo && tmp/demo

To use it in a program of your own, run `stet add DIR lab/gradsum`, where DIR is this folder. Then
put `may use Clock, tasks` under the package's entry in your package.stet. This program runs three
rounds on four workers, and prints `[10, -4]`, `[20, -4]` and `[30, -4]`:

```stet
import cores
import lab/gradsum
import lab/gradsum/threads

// Each round's input is an Int here. In a fit it would be the model.
locked port Workers = threads.Pool<Int>

// Several workers add up the same partition, and they all have to get the same answer.
fn add_up(input: Int, piece: threads.Piece, edit sum: [Int]) {
  sum[0] += input * (piece.partition + 1)
  sum[1] -= 1
}

fn main() {
  config = gradsum.Config { partition_bounds: List.filled(4, 1000), vector_size: 2, work_budget: 2 }
  with Workers = threads.Pool<Int>.new(config) {
    threads.run(
      Workers,
      count => cores.each(count, thread => threads.serve(Workers, thread, add_up)),
      () => {
        for input in 1..=3 { Console.print("{threads.sum(Workers, input).values}") }
      },
    )
  }
}
```

A *Pool* gives each worker a thread. `threads.run` starts those threads, and stops them when its
last argument, the body, returns. Each call of `threads.sum` in the body is one round. It hands its
input to your function on every worker, and returns a Total, which has the `values` and lists the
workers that were `missing`. Calls from several tasks take turns, in the order that they were made.

A Config has these fields, and you have to give the first three:

| Field | What it says |
|-|-|
| `partition_bounds` | For each partition, this is the largest magnitude that an item of its partial sum may have. There are as many workers as bounds. The bounds have to add up to less than 2^60, since the sums are taken modulo the prime 2^61 - 1. |
| `vector_size` | Each partial sum has this many items. |
| `work_budget` | No worker is given more than this many partitions in a round, so the overlap is always less than it. |
| `min_overlap` | Every round can do without this many workers, however prompt they've been. It has to cover hung and faulted workers together. It's 0 by default. |
| `history` | The overlap is chosen from this many rounds' delays. It's 32 by default. A very long one slows quick rounds, and takes memory. |
| `survive_faults` | If this is on, a Pool's run goes on when your function fails or breaks a bound. It's off by default, and then either of those ends the run with a failure. |
| `compare_holders` | If this is on, a round's replies have to agree on the partitions that they share. It's off by default. |

## What every user needs to know

**A partial sum has to be the same on every worker, to the last bit.** If workers disagree, the
total is wrong, and it may look plausible and not like noise. One run gave 359, where the workers'
answers would give 360 or 361. Only `compare_holders` detects that. Seed any sampling by the round
and the partition, and never by the worker. If your values are floats, convert them with
`fixed.from_float` and `fixed.to_float`, from lab/gradsum/fixed.

**If a worker might hang, set `min_overlap` or a time limit,** since the overlap falls to 0 while
all are prompt. `min_overlap` has to cover hung and faulted workers together, or a call with no
limit can wait forever. At an overlap of 1, a round with one hung worker and one fault is neither
complete nor lost, and so it goes on waiting for the hung one.

For a time limit, call `threads.sum` inside `tasks.limit_waits`. Try again if it fails with
`:interrupted`, unless a deadline or a cancel of your own has made `tasks.is_canceled()` true. The
retries look for an overlap that's in time, as "After a timeout" explains. Don't try again after
`:not_running`, which means that the run is over.

**One pool's run can't be inside another's.** `threads.run` has to be called from main's own task,
and its body runs in another, so such a program doesn't compile. Run the pools one after the other.
If one fit needs two sums, such as a gradient and a Hessian, put them side by side in one vector.

**Keep the budget small if you have more than about four workers for each core,** or more workers
than cores in a short run. The first rounds have the most overlap, and their extra work has to share
the cores. "Speed and memory" has the figures.

**A Pool can have at most 255 workers.** If you need more, or they aren't threads, see "Running the
workers yourself".

## Weighting the partitions

`threads.weighted_sum` takes one whole-number weight for each partition, in partition order. Its
total is the sum of each partial sum times its weight. This is a bootstrap round:

```stet
// Draws as many partitions as there are, with replacement, and counts how often each came up.
fn resampled_mean(edit rng: random.Rng) -> F64 {
  var weights = List.filled(workers, 0)
  for _ in 0..workers { weights[rng.below(workers)] += 1 }
  F64(threads.weighted_sum(Workers, 0, weights).values[0]) / F64(workers)
}
```

demo/bootstrap.stet is the whole program. A weight of 0 holds a partition out, and a negative one
subtracts it.

- The weights belong to that round alone. In `threads.sum`, each is 1.
- **Your partial sums stay unweighted.** They're what's tested against the bounds, compared between
  workers and reported in faults.
- Weights don't affect the assignments or the choice of overlap. A partition of weight 0 is still
  computed, tested and compared.

The call may refuse the weights, and then it fails at once with a `gradsum.BadWeights`. That prints
as readable text, and `catch gradsum.BadWeights(why)` tells it from a timeout or a lost round. A
refused round never begins: no worker is asked for anything, a round that's open stays open, and the
run goes on.

| BadWeights | What it says |
|-|-|
| `:wrong_length(given, partitions)` | There isn't one weight for each partition. An empty list is refused too. |
| `:could_wrap` | Each partition's bound times the magnitude of its weight adds up to 2^60 or more, so the total might not be exact. Declare bounds that leave room for your weights. |

## When workers go wrong

With `survive_faults` and `compare_holders` on, a worker that goes wrong costs you at most that
round. You get the sum of one worker's answer for each partition, with any weights that you gave, or
the call fails with `:lost(why)`, and the run goes on. Nothing is retried for you. This fit backs
off when a step is so long that it breaks a bound:

```stet
fn slope_at(log_rate: F64) -> F64 {
  fixed.to_float(threads.sum(Workers, log_rate).values[0], fraction_bits) / F64(workers)
}

fn fit() -> F64 {
  var model = 0.0, slope = slope_at(0.0), step = 1.0
  for _ in 0..60 {
    trial = model - step * slope
    slope = slope_at(trial) catch :lost(:faults(faults)) {
      Console.print("backing off from a step of {step}, after {faults.size} faults")
      step /= 4.0
      continue
    }

    model = trial
  }

  model
}
```

A shorter step wouldn't settle a dispute, so it lets that end the fit. demo/back_off.stet is the
whole program.

### Surviving faults

A worker *faults* when your function fails, or its partial sum breaks a bound. It drops that round,
and takes part in the next. A panic isn't a fault, and isn't survived.

- **Start the workers with `threads.serve_with_reasons`,** in place of `threads.serve`, to get your
  failure's text. It needs failures that can be printed. `serve` takes any, and survives them too,
  but can only say that your function failed.
- A `Fault` has a `worker`, a `partition` and a `reason`, which is `:failed(text)` or
  `:out_of_bounds(index, value)`. Faults, reasons and losses all print as readable text.
- If enough others reply, the Total's `faults` has the round's faults so far, in worker order.
- Once more workers have faulted than the overlap, the call fails with `:lost(:faults(faults))`. So
  at an overlap of 0, one fault loses the round. Set `min_overlap` if that matters.
- A fault uses up one of the workers that a round can do without, so leave room in `min_overlap` for
  any that hang as well.
- A fault that comes after its round is over is listed nowhere. But late or not, later rounds cover
  that worker as far as the budget allows, until it's heard from without a fault.
- A worker's first partial sum is read along with its second, so a bound that's broken in the first
  is only found then.

### Comparing holders

A partition's *holders* are the workers that add it up in a round. With `compare_holders`, each
reply carries a 64-bit fingerprint of each of its partial sums. If those of a round's replies
differ, it's lost with `:dispute(partition, holders)`. That names the lowest partition in dispute,
and all of its holders among the replies. Nobody is outvoted, and the overlap isn't affected.

Workers that agree are never refused, and a difference in one item is always caught. But comparing
has these gaps:

- **It can't check a partition that only one of the replies holds.** The round waits for no extra
  reply, and uses that answer. So nothing is caught at an overlap of 0, which is where prompt
  workers end up unless you set `min_overlap`. Nor is anything if the overlap is so high that one
  reply is enough.
- **It misses a mistake that all the holders who replied made alike.**
- **It may miss a difference in several items, by chance.** That's less than once in a billion, even
  for swapped items or small changes that cancel.
- **It can be fooled on purpose,** since the fingerprint has no secret.

## Running the workers yourself

A Pool is built on a `gradsum.Coordinator`, which you can use directly. It starts nothing, never
waits and has no limit on workers. A round takes four steps:

1. `Coordinator.begin_round(now)` returns a Round, which you give to every worker. To weight the
   partitions, call `begin_weighted_round(now, weights)` instead.
2. A worker computes the unweighted partial sum of each of its `Round.partitions`, and passes them
   to `Round.encode` to get its reply.
3. You pass each reply to `Coordinator.receive`, which returns a *Quorum* once it has enough.
4. `Quorum.total` returns the total.

If a worker goes wrong, call `Coordinator.report_fault(round.id, fault, now)` in place of `receive`,
whatever the settings. Either may return `:lost(why)`, and a Quorum has `faults`. If `Round.encode`
fails with `bad`, the fault is `bad.as_fault(worker)`. A worker's first word in an open round
stands, and any more is a `:duplicate`.

Beginning a round gives up one that's open. If you pause between the two, call
`Coordinator.give_up(round.id, now)` first, or late replies will pass for timely ones. "What to
report to a Coordinator" says how to get overlaps that are as good as a Pool's.

**The remembered delays take memory in step with the workers, the overlap and the history.** A run
of a Coordinator with 20,000 workers and an overlap of 20 took 138 MB. A shorter `history` takes
less. If `min_overlap` and the budget leave only one overlap to choose, no rounds are remembered.

## What's proved

The compiler proves that a Coordinator's total is exact, that late replies stay out of it, and that
your bounds and budget are kept. A Pool uses a Coordinator, but only some of its own steps are
proved. Its threads are only tested, and so are speed and how well the overlap is chosen.

Unless it says otherwise, each rule here is about the calls that return, and doesn't rule out a
panic or a hang. To check them all, run `stet prove --thorough` and then
`stet test --thorough --scripts`.

**A Coordinator's total is the exact integer sum,** for any number of workers, overlap, vector size
and settings. If the partial sums keep their bounds, and are the same on every worker, then:

- A total comes whichever permitted set of workers is missing or has faulted. So workers that agree
  are never refused.
- It's exact, and has its own round's weights if there are any. That relies on a check that's made
  on every call, of the weights that the replies carry.
- Replies and faults may come in any order, with repeats and earlier rounds' among them.

`whole_round` in proved.stet says so of the real calls. It rests on these:

- A worker's partitions differ, and each partition has overlap + 1 holders.
- A reply is its worker's coded combination of its partial sums, with its round's weights, and is
  within the bound that it carries. The vector code is covered, and adds plain integers only when
  nothing can wrap.
- Whichever permitted set of workers is missing, decoding finds multiples of the other replies that
  count each partition once. The field's arithmetic is exact, its inverses are right, and its
  modulus is prime.
- Each way of decoding a Quorum gives that sum, including the one that a Pool does in place.
  `Round.encode`, `Quorum.total` and `Quorum.write_total` don't panic if their `require`s are met.

**Late replies stay out.**

- The replies that a total is decoded from all carry its round's id, and come from different
  workers. A coordinator never uses an id twice. A late or repeated reply leaves the open round as
  it was.
- No reply ends a round but the first that makes enough, and that one always does.

**A Coordinator loses a round only for a reason, and gives it.**

- A worker's first word in an open round stands. A late or repeated fault leaves the open round as
  it was.
- No fault loses a round but the first that's more than its overlap, and that one always does. The
  loss has just the faults that were kept, in worker order. So does a Quorum, and none of their
  workers is among its replies.
- A reply's fingerprints are those of the unweighted partial sums that it was made from.
- With `compare_holders`, enough replies give a Quorum exactly when their fingerprints agree. If
  not, the loss names the lowest partition in dispute, and its holders among them, in order.
- With `compare_holders`, no Quorum has two answers for a partition that differ in just one item.

**Bounds and budgets are kept.**

- A Coordinator accepts a Config exactly when its bounds aren't negative and add up to less than
  2^60, and its `min_overlap` is less than both the budget and the number of workers.
- A Coordinator accepts weights exactly when there's one for each partition, and the bounds times
  their magnitudes add up to less than 2^60. Refusing them leaves it just as it was.
- `Round.encode` refuses a worker's partial sums exactly when one has the wrong size or breaks its
  bound, whatever the weights. A Pool's worker never makes a reply from such a one.
- No round gives a worker more partitions than the work budget, or has less than `min_overlap`. A
  Pool's worker calls your function no more often than the budget allows for one reply.

**In a Pool, these steps are proved.** That a call gets a total at all, and that it's the right one,
is only tested.

- Your function always gets a buffer of zeros, of the right size.
- A round has the weights that it was begun with, or none if it was begun with none.
- A worker's reply carries the round that it began, and is made from what your function gave for
  that round's input.
- With `survive_faults`, neither your function's failure nor a broken bound makes its worker fail.
  Without it, there's never a fault.
- A reply or a fault can only end the round that it was made for. A caller that takes its result, or
  gives up, never touches another round.

Those are proved for an Input of Int, which the code only passes along. A claim can't name your
function, so what's said of it here, and of the budget above, is proved of the helper that calls it,
`compute` in worker.stet. All the proofs take it that memory doesn't run out, and that a parallel
loop gives a plain loop's result.

## What's checked on every call

- Each value that's encoded is within its partition's bound. If not, the failure says which.
- A Quorum's replies have its round's number of workers, overlap, vector size and weights, and carry
  fingerprints if it compares them. Only a bug could break that. The proofs that a total has its own
  round's weights, that decoding doesn't panic, and that a difference in one item is caught, rely on
  this check.
- Decoding counts every partition exactly once, which is proved too.

Without `compare_holders`, nothing checks that your function gives the same answer on every worker.

## What's only tested

- `threads.sum` gives each caller its own round's total, doesn't wait for stragglers and doesn't
  hang. That's tried in simulated orders, with timeouts, failures and a pool that's run again, and
  on real threads.
- `threads.weighted_sum` does the same with each caller's own weights. It refuses bad ones at once,
  without calling your function or disturbing another caller's round.
- Weights don't affect the assignments or the choice of overlap.
- Callers get their turns in order, even if one is stopped in its round. However a run ends, the
  sums that are left fail with `:not_running`.
- `compute` calls your function once, with the round's input and the right partition, and nothing
  else calls it.
- Two coordinators never have the same round id.
- A failure or a fault names the right partition, and the right text or item and value.
- `threads.sum` passes on its own round's faults or loss, fails at once when that's lost, and leaves
  the pool to the next caller. That's tried with several callers, and workers that go wrong at
  random.
- A worker that faulted is covered until it's heard from, and a dispute doesn't move the overlap.
- Fingerprints catch differences in several items. The tests try billions of pairs of small changes
  and of changes to high bits, and none is missed. The chance of a miss isn't proved.
- The overlap follows the delays, and is the one that a plain version chooses. If a Pool's workers
  keep steady paces, it settles on the quickest.
- Steady workers aren't kept on an overlap that takes half as long again as a lower one, whatever
  the partitions' sizes. Retries give totals if a permitted overlap takes at most half the limit.
  The length of an idle pause affects no overlap. Each is tried on drawn runs.
- With stalls of 10 to 200 ms every 1 to 8 rounds, on 8 workers whose partitions take 2 ms, a
  simulated run takes at most 25% longer than at its best overlap, on a Pool or a Coordinator. The
  overlap falls to 0 when stalls stop, or are clearly quicker to wait for.
- A Coordinator's round takes time in step with its workers, up to 300,000 of them.
- `begin_round`, `begin_weighted_round`, `receive`, `report_fault` and a Pool's code don't panic, if
  their `require`s are met.
- No vector is copied, and a Pool's worker holds at most two. Tests count the bytes that each step
  allocates, and test/peak_memory.stet measures a fit on real threads.
- The vector code does the work, and doesn't leave it to the slow code.
- `fixed` converts floats to the nearest step and back.

Nothing checks that a partial sum is read only once. A second pass would show only in the
benchmarks.

## How the overlap is chosen

You only need this part to tune a run, or to see why it had the overlap that it did.

Each round has the overlap that would have got through the last `history` rounds soonest. A lower
overlap is judged only by the partitions that it would have given each worker. A worker does those
first, so they're timed, and lateness that came of the rest is left out. That lets the overlap fall
with unequal partitions, or with more workers than cores. The choice takes these for granted:

- **The next rounds will be like the remembered ones.** A stall isn't foreseen, and the overlap
  falls once the rounds that were held up are forgotten. If they come about `history` rounds apart
  or more, or two overlaps are nearly as good, it can go back and forth, and be slower than either.
  Then set `min_overlap`, or a longer `history`, though a very long one slows quick rounds.
- **At a higher overlap, each worker would keep its pace.** With unequal partitions that can be too
  hopeful, so a slower overlap may be tried again and again, though it isn't kept.
- **Each worker gets a core every round or two.** With many more workers than cores, the overlap is
  slow to fall from the first round's.
- **A worker drops a round that's over after its current partition,** and goes on to the newest. Its
  *backlog* is how long it had to wait for an earlier round or a core. Up to one partition's time
  of that is put down to the overlap and left out, so a worker that's steadily a little slow is
  waited for. The rest is a stall, and counts.
- **It's better to cover a stall than to risk it.** One that's covered counts in its own round, and
  again across the rounds that its worker skips. So once the overlap is up, it may stay up for
  stalls that it would be a little quicker to wait for.

Your own pauses don't count against a worker, except while it's still busy with an earlier round.

### After a timeout

**A retry covers the workers that missed the limit. If the budget can't cover that many, it falls
back to covering just those that haven't been heard from since the timeouts began.** So if your
workers keep steady paces, and some permitted overlap takes at most half your limit, retries give
totals, usually after just a few timeouts.

Whatever has to be repeated is done for twice as long. A second fallback in a row has two tries, and
a third has four, so that workers can finish what they were busy with. And if timeouts soon come
back, the overlap that ends them is kept for 32 rounds, then 64 and so on, before the delays choose
again. "Soon" is within 64 rounds. With a `history` above 32, those numbers grow in step with it.

- **Give each retry a limit too.** A fallback may wait for a worker that hung during the timeouts.
- Retries can't succeed while too many workers are still busy with an earlier round. So a partition
  that takes many times your limit can cost several times that many timeouts.
- An overlap that's being kept isn't always the quickest. It only rises to cover workers that are
  silent or have faulted, and after a long spell of timeouts it may be kept for as long again.

### What to report to a Coordinator

A Pool does its own timing. To get choices as good from a Coordinator, have your workers drop rounds
in the same way, and report every round that a worker starts, even if it's over:

- Call `receive(reply, now, backlog)` for a reply, or
  `record_progress(round.id, worker, partitions_done, now, backlog)` for a round that was dropped.
- Call `record_progress` after each partition of an open round too, except the last. Without that,
  unequal partitions or too few cores can keep the overlap up for good.
- `now` is when the report arrived, by the clock that you give `begin_round`. Take nothing off it,
  or stalls will be hidden. `report_fault` can do without it, but may then miss a stall that ended
  in the fault.
- `backlog` is the time from when the round reached the worker until the worker started on it, and 0
  if it did so at once. A negative one panics. Give all of it, whether the cause was a stall or
  steady slowness. If you leave it out, a worker that's a little slow can keep the overlap up.

## Speed and memory

Each partial sum is read once, where it lies, in vector code that also tests its bound. The code's
coefficients are small, so that's often plain integer arithmetic, and a total reads only the replies
that it needs. Idle cores share a long vector. A round's weights are multiplied into the
coefficients, so they need no further pass or vector. Like large bounds, large weights can call for
multiplying in the field, which is slower than plain integers.

A Pool's worker holds two vectors whatever the overlap, and folds each partial sum into its reply as
soon as it's made. The total is made in one of the replies. If rounds come less than 100 µs apart,
`threads.sum` keeps its thread busy for up to about 20 µs before it sleeps.

One benchmark runs a whole fit with 8 workers, a budget of 3 and cheap partial sums. It takes the
vector size, the rounds and the least overlap:

    stet build bench/fit.stet -o tmp/fit && time tmp/fit 1000000 100 2

These times are from four shared cores with AVX-512, and vary with the machine's other work. The
first is mostly spent waiting for memory, and the second waking threads.

| Vector size | Rounds | Time | Peak memory |
|-:|-:|-:|-:|
| 1,000,000 | 100 | 1.6 to 3 s | 132 MB |
| 200 | 50,000 | about 2.5 s | 3.4 MB |

Another benchmark times the steps of a round. It takes the workers, the overlap, the vector size and
the rounds:

    stet build bench/main.stet -o tmp/bench && tmp/bench 8 2 1000000 9

A round of four threads on a short vector takes about 15 µs.

| Workers | Overlap | Vector size | Encode one reply | Decode | Plain sum, on one thread |
|-:|-:|-:|-:|-:|-:|
| 8 | 2 | 1,000,000 | 2 ms | 2.5 ms | 14 ms |
| 4 | 1 | 10,000,000 | 14 ms | 17 ms | 67 ms |

### More workers than cores

A large budget costs time when the workers have to share cores, mostly in the first rounds, before
the overlap has fallen. This benchmark has no stalls, so no overlap can help it. It takes the
workers, the budget, a partition's steps of arithmetic and the rounds:

    stet build bench/crowded.stet -o tmp/crowded && tmp/crowded 16 16 120000 1000

These are a round's mean times on four cores. Each is the median of nine runs that took turns. They
were measured by hand, and no test checks them.

| Workers | Rounds | With a budget of 1 | With a budget as large as the workers |
|-:|-:|-:|-:|
| 8 | 1,000 | 0.5 ms | 0.4 ms |
| 16 | 100 | 0.8 ms | 2.2 ms |
| 16 | 1,000 | 0.7 ms | 0.8 ms |
| 32 | 1,000 | 1.4 ms | 1.6 ms |
| 64 | 1,000 | 2.9 ms | 3.5 ms |

### What a long history costs

Each choice of overlap goes through all the remembered rounds, so a very long `history` slows quick
rounds, and more so as it fills. With 4 workers, a budget of 4 and 10 items, a round took about
0.01 ms with the default of 32, 0.03 ms with 1,000 and 0.15 ms with 10,000. The remembered delays
also take memory, in step with the workers, the overlap and the history.

### What comparing costs

A fingerprint is taken in the same pass, from each 16 KB of a partial sum just before that's
combined. So a partial sum still comes from memory once, and the cost is arithmetic: about 0.7 ns of
one core for each item, or 1.6 ns without AVX-512. It needs no more vectors, and isn't done at an
overlap of 0. Surviving faults adds no work to a reply that's in time.

Put `careful` after a benchmark's arguments to turn both settings on. These are medians of nine runs
that took turns, and were measured apart from the tables above:

| Benchmark | Both off | Both on |
|-|-:|-:|
| `fit 1000000 100 2` | 2.3 s | 3.1 s |
| `fit 200 50000 2` | 1.9 s | 2.0 s |
| `bench 8 2 1000000 9`, to encode one reply | 2.3 ms | 3.1 ms |
| `bench 4 1 10000000 5`, to encode one reply | 16 ms | 20 ms |

Decoding and peak memory are the same.
