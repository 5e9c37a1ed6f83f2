# gradsum

Gradient coding for Stet programs. It adds up vectors from several workers exactly, without waiting
for the slowest of them.

You cut your data into one partition for each worker. With an *overlap* of s, each worker adds up
s + 1 partitions, and replies with one combination of their partial sums modulo the prime 2^61 - 1.
The total can then be decoded with any s workers missing. Overlap costs work, so it's chosen again
before each round, from the delays that were seen and within your budget.

## Using it

Add the package with `stet add DIR lab/gradsum`, and put `may use Clock, tasks` under its entry in
your package.stet. This program prints `[10, -4]`, `[20, -4]` and `[30, -4]`:

```stet
import cores
import lab/gradsum
import lab/gradsum/threads

// Each round's input is an Int here. In a fit it would be the model.
locked port Workers = threads.Pool<Int>

// Several workers add up the same partition, and they all have to get the same answer.
fn add_up(input: Int, piece: threads.Piece, edit sum: [Int]) {
  sum[0] += input * (piece.partition + 1)
  sum[1] -= 1
}

fn main() {
  config = gradsum.Config { partition_bounds: List.filled(4, 1000), vector_size: 2, work_budget: 2 }
  with Workers = threads.Pool<Int>.new(config) {
    threads.run(
      Workers,
      count => cores.each(count, thread => threads.serve(Workers, thread, add_up)),
      () => {
        for input in 1..=3 { Console.print("{threads.sum(Workers, input).values}") }
      },
    )
  }
}
```

| Config | What it says |
|-|-|
| `partition_bounds` | For each partition, the largest magnitude of an item of its partial sum. They have to add up to less than 2^60. |
| `vector_size` | How many items each partial sum has. |
| `work_budget` | The most partitions that a worker may be given in a round. |
| `min_overlap` | How many workers every round can do without, however prompt they've been. It's 0 by default. |
| `history` | How many rounds' delays the overlap is chosen from. It's 32 by default. |
| `survive_faults` | Whether a Pool's run goes on when your function fails or breaks a bound. It's off by default. |
| `compare_holders` | Whether a round's replies have to agree on the partitions that they share. It's off by default. |

- **A partial sum has to be the same on every worker, to the last bit,** or the total is noise.
  Only `compare_holders` detects that. Seed any sampling by the round and the partition, never by
  the worker. `fixed.from_float` and `fixed.to_float`, in lab/gradsum/fixed, convert floats.
- **If a worker might hang,** set `min_overlap`, since the overlap falls to 0 while all are prompt.
  Or call `threads.sum` inside `tasks.limit_waits`, and try again if it fails with `:interrupted`,
  unless a deadline or a cancel of your own has made `tasks.is_canceled()` true. "After a timeout"
  says how the retries find an overlap that's in time. After `:not_running`, don't try again.
- **To run the workers yourself,** use `gradsum.Coordinator`, which starts nothing and never waits.
  The top of gradsum.stet lists its four steps. It has no limit on workers, where a Pool has 255.
  "How the overlap is chosen" says what to report to it.

demo/main.stet fits a line while one worker slows down and recovers:

    stet build demo/main.stet -o tmp/demo && tmp/demo

## Weighting the partitions

`threads.weighted_sum` takes one whole-number weight for each partition, in partition order. Its
total is the sum of each partial sum times its weight. This is a bootstrap round:

```stet
// Draws as many partitions as there are, with replacement, and counts how often each came up.
fn resampled_mean(edit rng: random.Rng) -> F64 {
  var weights = List.filled(workers, 0)
  for _ in 0..workers { weights[rng.below(workers)] += 1 }
  F64(threads.weighted_sum(Workers, 0, weights).values[0]) / F64(workers)
}
```

demo/bootstrap.stet is the whole program. A weight of 0 holds a partition out, and a negative one
subtracts it. If you run the workers yourself, call `Coordinator.begin_weighted_round(now, weights)`
in place of `begin_round`.

- The weights belong to that round alone. In `threads.sum` and `begin_round`, each is 1.
- **Your partial sums stay unweighted,** including those that you give `Round.encode`. They're
  what's tested against the bounds, compared between holders and reported in faults.
- Weights don't affect the assignments or the choice of overlap. A partition of weight 0 is still
  computed, tested and compared.

Either call may refuse the weights, and fail with a `gradsum.BadWeights`. That prints as readable
text, and `catch gradsum.BadWeights(why)` tells it from a timeout or a lost round. A refused round
never begins: no worker is asked for anything, a round that's open stays open, and the run goes on.

| BadWeights | What it says |
|-|-|
| `:wrong_length(given, partitions)` | There isn't one weight for each partition. An empty list is refused too. |
| `:could_wrap` | Each partition's bound times the magnitude of its weight adds up to 2^60 or more, so the total might not be exact. Declare bounds that leave room for your weights. |

## When workers go wrong

With `survive_faults` and `compare_holders` on, a worker that goes wrong costs you at most that
round. You get the sum of one worker's answer for each partition, with any weights that you gave, or
the call fails with `:lost(why)`, and the run goes on. Nothing is retried for you. This fit backs
off when a step is so long that it breaks a bound:

```stet
fn slope_at(log_rate: F64) -> F64 {
  fixed.to_float(threads.sum(Workers, log_rate).values[0], fraction_bits) / F64(workers)
}

fn fit() -> F64 {
  var model = 0.0, slope = slope_at(0.0), step = 1.0
  for _ in 0..60 {
    trial = model - step * slope
    slope = slope_at(trial) catch :lost(:faults(faults)) {
      Console.print("backing off from a step of {step}, after {faults.size} faults")
      step /= 4.0
      continue
    }

    model = trial
  }

  model
}
```

A shorter step wouldn't settle a dispute, so it lets that end the fit. demo/back_off.stet is the
whole program.

### Surviving faults

A worker *faults* when your function fails, or its partial sum breaks a bound. It drops that round,
and takes part in the next. A panic isn't a fault, and isn't survived.

- **Start the workers with `threads.serve_with_reasons`,** in place of `threads.serve`, to get your
  failure's text. It needs failures that can be printed. `serve` takes any, and survives them too,
  but can only say that your function failed.
- A `Fault` has a `worker`, a `partition` and a `reason`, which is `:failed(text)` or
  `:out_of_bounds(index, value)`. Faults, reasons and losses all print as readable text.
- If enough others reply, the Total's `faults` has the round's faults so far, in worker order.
- Once more workers have faulted than the overlap, the call fails with `:lost(:faults(faults))`. So
  at an overlap of 0, one fault loses the round. Set `min_overlap` if that matters.
- A fault that comes after its round is over is listed nowhere. But late or not, later rounds cover
  that worker as far as the budget allows, until it's heard from without a fault.
- A worker's first partial sum is read along with its second, so a bound that's broken in the first
  is only found then.

If you run the workers yourself, call `Coordinator.report_fault(round.id, fault, now)` in place of
`receive`, whatever the settings. Either may return `:lost(why)`, and a Quorum has `faults`. If
`Round.encode` fails with `bad`, the fault is `bad.as_fault(worker)`. A worker's first word in an
open round stands, and any more is a `:duplicate`.

### Comparing holders

Each reply carries a 64-bit fingerprint of each of its partial sums. If those of a round's replies
differ, it's lost with `:dispute(partition, holders)`. That names the lowest partition in dispute,
and all of its holders among the replies. Nobody is outvoted, and the overlap isn't affected.

Workers that agree are never refused, and a difference in one item is always caught. **Comparing can
miss these:**

- **A partition that only one of the replies holds.** The round waits for no extra reply, and uses
  that answer. So nothing is caught at an overlap of 0, which is where prompt workers end up unless
  you set `min_overlap`. Nor is anything if the overlap is so high that one reply is enough.
- **A mistake that all the holders who replied made alike.**
- **A difference in several items, by chance.** That's less than once in a billion, even for swapped
  items or small changes that cancel.
- **A difference that was crafted to fool it.** The fingerprint has no secret.

## How the overlap is chosen

Each round has the overlap that would have got through the last `history` rounds soonest. **A lower
overlap is judged only by the partitions that it would have given each worker.** A worker does those
first, so they're timed, and lateness that came of the rest is left out. That lets the overlap fall
with unequal partitions, or with more workers than cores. It takes these for granted:

- **The next rounds will be like the remembered ones.** A stall isn't foreseen, and the overlap
  falls once the rounds that were held up are forgotten. If they come about `history` rounds apart
  or more, or two overlaps are nearly as good, it can go back and forth, and be slower than either.
  Then set a longer `history`, or `min_overlap`.
- **At a higher overlap, each worker would keep its pace.** With unequal partitions that can be too
  hopeful, so a slower overlap may be tried again and again, though it isn't kept.
- **Each worker gets a core every round or two.** On 4 cores, 16 workers with a budget of 16 took
  0.8 ms a round, against 0.7 ms with a budget of 1. But 64 with a budget of 64 took twice as long
  over 1,000 rounds. Keep the budget small if you have more than about four workers for each core,
  or more workers than cores in a short run. That's only measured by hand, with bench/crowded.stet.
- **A worker drops a round that's over after its current partition,** and goes on to the newest. Its
  *backlog* is how long it had to wait for an earlier round or a core. Up to one partition's time
  of that is put down to the overlap and left out, so a worker that's steadily a little slow is
  waited for. The rest is a stall, and counts.
- **It's better to cover a stall than to risk it.** One that's covered counts in its own round, and
  again across the rounds that its worker skips. So once the overlap is up, it may stay up for
  stalls that it would be a little quicker to wait for.

Your own pauses don't count against a worker, except while it's still busy with an earlier round.

A Pool does its own timing. To get choices as good from a Coordinator, have your workers drop rounds
in the same way, and report every round that a worker starts, even if it's over:

- Call `receive(reply, now, backlog)` for a reply, or
  `record_progress(round.id, worker, partitions_done, now, backlog)` for a round that was dropped.
- Call `record_progress` after each partition of an open round too, except the last. Without that,
  unequal partitions or too few cores can keep the overlap up for good.
- `now` is when the report arrived, by the clock that you give `begin_round`. Take nothing off it,
  or stalls will be hidden. `report_fault` can do without it, but may then miss a stall that ended in
  the fault.
- `backlog` is the time from when the round reached the worker until the worker started on it,
  and 0 if it did so at once. A negative one panics. Give all of it, whether the
  cause was a stall or steady slowness. If you leave it out, a worker that's a little slow can keep
  the overlap up.

### After a timeout

**A retry covers the workers that missed the limit. If the budget can't cover that many, it falls
back to covering just those that haven't been heard from since the timeouts began.** So if your
workers keep steady paces, and some permitted overlap takes at most half your limit, retries give
totals, usually after just a few timeouts.

Whatever has to be repeated is done for twice as long. A second fallback in a row has two tries, and
a third has four, so that workers can finish what they were busy with. And if timeouts soon come
back, the overlap that ends them is kept for 32 rounds, then 64 and so on, before the delays choose
again. "Soon" is within 64 rounds. With a `history` above 32, those numbers grow in step with it.

- **Give each retry a limit too.** A fallback may wait for a worker that hung during the timeouts.
- Retries can't succeed while too many workers are still busy with an earlier round. So a partition
  that takes many times your limit can cost several times that many timeouts.
- An overlap that's being kept isn't always the quickest. It only rises to cover workers that are
  silent or have faulted, and after a long spell of timeouts it may be kept for as long again.
- If you run the workers yourself, beginning a round gives up one that's open. If you pause between
  the two, call `Coordinator.give_up(round.id, now)` first, or late replies will pass for timely
  ones.

## Speed

Each partial sum is read once, where it lies, in vector code that also tests its bound. The code's
coefficients are small, so that's often plain integer arithmetic, and a total reads only the replies
that it needs. Idle cores share a long vector. A round's weights are multiplied into the
coefficients, so they need no further pass or vector. Like large bounds, large weights can call for
multiplying in the field, which is slower than plain integers.

A Pool's worker holds two vectors whatever the overlap, and folds each partial sum into its reply as
soon as it's made. The total is made in one of the replies. If rounds come less than 100 µs apart,
`threads.sum` keeps its thread busy for up to about 20 µs before it sleeps.

One benchmark runs a whole fit with 8 workers, a budget of 3 and cheap partial sums. It takes the
vector size, the rounds and the least overlap:

    stet build bench/fit.stet -o tmp/fit && time tmp/fit 1000000 100 2

These times are from four shared cores with AVX-512, and vary with the machine's other work. The
first is mostly spent waiting for memory, and the second waking threads.

| Vector size | Rounds | Time | Peak memory |
|-:|-:|-:|-:|
| 1,000,000 | 100 | 1.6 to 3 s | 132 MB |
| 200 | 50,000 | about 2.5 s | 3.4 MB |

The other times the parts. It takes workers, overlap, vector size and rounds:

    stet build bench/main.stet -o tmp/bench && tmp/bench 8 2 1000000 9

A round of four threads on a short vector takes about 15 µs.

| Workers | Overlap | Vector size | Encode one reply | Decode | Plain sum, on one thread |
|-:|-:|-:|-:|-:|-:|
| 8 | 2 | 1,000,000 | 2 ms | 2.5 ms | 14 ms |
| 4 | 1 | 10,000,000 | 14 ms | 17 ms | 67 ms |

### What comparing costs

A fingerprint is taken in the same pass, from each 16 KB of a partial sum just before that's
combined. So a partial sum still comes from memory once, and the cost is arithmetic: about 0.7 ns of
one core for each item, or 1.6 ns without AVX-512. It needs no more vectors, and isn't done at an
overlap of 0. Surviving faults adds no work to a reply that's in time.

Put `careful` after a benchmark's arguments to turn both settings on. These are medians of nine runs
that took turns, and were measured apart from the tables above:

| Benchmark | Both off | Both on |
|-|-:|-:|
| `fit 1000000 100 2` | 2.3 s | 3.1 s |
| `fit 200 50000 2` | 1.9 s | 2.0 s |
| `bench 8 2 1000000 9`, to encode one reply | 2.3 ms | 3.1 ms |
| `bench 4 1 10000000 5`, to encode one reply | 16 ms | 20 ms |

Decoding and peak memory are the same.

## What's proved

A whole round is proved for a Coordinator. A Pool uses one, but only some of its own steps are
proved. Unless it says otherwise, each rule is about the calls that return, and doesn't rule out a
panic or a hang.

**A Coordinator's total is the exact integer sum,** for any number of workers, overlap, vector size
and settings. If the partial sums keep their bounds, and are the same on every worker, then:

- A total comes whichever permitted set of workers is missing or has faulted. So workers that agree
  are never refused.
- It's exact, and has its own round's weights if there are any. That relies on a check that's made
  on every call, of the weights that the replies carry.
- Replies and faults may come in any order, with repeats and earlier rounds' among them.

`whole_round` in proved.stet says so of the real calls. It rests on these:

- A worker's partitions differ, and each partition has overlap + 1 holders.
- A reply is its worker's coded combination of its partial sums, with its round's weights, and is
  within the bound that it carries. The vector code is covered, and adds plain integers only when
  nothing can wrap.
- Whichever permitted set of workers is missing, decoding finds multiples of the other replies that
  count each partition once. The field's arithmetic is exact, its inverses are right, and its
  modulus is prime.
- Each way of decoding a Quorum gives that sum, including the one that a Pool does in place.
  `Round.encode`, `Quorum.total` and `Quorum.write_total` don't panic if their `require`s are met.

**Late replies stay out.**

- The replies that a total is decoded from all carry its round's id, and come from different
  workers. A coordinator never uses an id twice. A late or repeated reply leaves the open round as
  it was.
- No reply ends a round but the first that makes enough, and that one always does.

**A Coordinator loses a round only for a reason, and gives it.**

- A worker's first word in an open round stands. A late or repeated fault leaves the open round as
  it was.
- No fault loses a round but the first that's more than its overlap, and that one always does. The
  loss has just the faults that were kept, in worker order. So does a Quorum, and none of their
  workers is among its replies.
- A reply's fingerprints are those of the unweighted partial sums that it was made from.
- With `compare_holders`, enough replies give a Quorum exactly when their fingerprints agree. If
  not, the loss names the lowest partition in dispute, and its holders among them, in order.
- With `compare_holders`, no Quorum has two answers for a partition that differ in just one item.

**Bounds and budgets are kept.**

- A Coordinator accepts a Config exactly when its bounds aren't negative and add up to less than
  2^60, and its `min_overlap` is less than both the budget and the number of workers.
- A Coordinator accepts weights exactly when there's one for each partition, and the bounds times
  their magnitudes add up to less than 2^60. Refusing them leaves it just as it was.
- `Round.encode` refuses a worker's partial sums exactly when one has the wrong size or breaks its
  bound, whatever the weights. A Pool's worker never makes a reply from such a one.
- No round gives a worker more partitions than the work budget, or has less than `min_overlap`. A
  Pool's worker calls your function no more often than the budget allows for one reply.

**In a Pool, these steps are proved.** That a call gets a total at all, and that it's the right one,
is only tested.

- Your function always gets a buffer of zeros, of the right size.
- A round has the weights that it was begun with, or none if it was begun with none.
- A worker's reply carries the round that it began, and is made from what your function gave for
  that round's input.
- With `survive_faults`, neither your function's failure nor a broken bound makes its worker fail.
  Without it, there's never a fault.
- A reply or a fault can only end the round that it was made for. A caller that takes its result, or
  gives up, never touches another round.

Those are proved for an Input of Int, which the code only passes along. A claim can't name your
function, so what's said of it here, and of the budget above, is proved of the helper that calls it,
`compute` in threads.stet. All the proofs take it that memory doesn't run out, and that a parallel
loop gives a plain loop's result.

## What's checked on every call

- Each value that's encoded is within its partition's bound. If not, the failure says which.
- A Quorum's replies have its round's number of workers, overlap, vector size and weights, and carry
  fingerprints if it compares them. Only a bug could break that. The proofs that a total has its own
  round's weights, that decoding doesn't panic, and that a difference in one item is caught, rely on
  this check.
- Decoding counts every partition exactly once, which is proved too.

Without `compare_holders`, nothing checks that your function gives the same answer on every worker.

## What's only tested

- `threads.sum` gives each caller its own round's total, doesn't wait for stragglers and doesn't
  hang. That's tried in simulated orders, with timeouts, failures and a pool that's run again, and
  on real threads.
- `threads.weighted_sum` does the same with each caller's own weights. It refuses bad ones at once,
  without calling your function or disturbing another caller's round.
- Weights don't affect the assignments or the choice of overlap.
- Callers get their turns in order, even if one is stopped in its round. However a run ends, the
  sums that are left fail with `:not_running`.
- `compute` calls your function once, with the round's input and the right partition, and nothing
  else calls it.
- Two coordinators never have the same round id.
- A failure or a fault names the right partition, and the right text or item and value.
- `threads.sum` passes on its own round's faults or loss, fails at once when that's lost, and leaves
  the pool to the next caller. That's tried with several callers, and workers that go wrong at
  random.
- A worker that faulted is covered until it's heard from, and a dispute doesn't move the overlap.
- Fingerprints catch differences in several items. The tests try billions of pairs of small changes
  and of changes to high bits, and none is missed. The chance of a miss isn't proved.
- The overlap follows the delays, and is the one that a plain version chooses. If a Pool's workers
  keep steady paces, it settles on the quickest.
- Steady workers aren't kept on an overlap that takes half as long again as a lower one, whatever
  the partitions' sizes. Retries give totals if a permitted overlap takes at most half the limit.
  The length of an idle pause affects no overlap. Each is tried on drawn runs.
- With stalls of 10 to 200 ms every 1 to 8 rounds, on 8 workers whose partitions take 2 ms, a
  simulated run takes at most 25% longer than at its best overlap, on a Pool or a Coordinator. The
  overlap falls to 0 when stalls stop, or are clearly quicker to wait for.
- A Coordinator's round takes time in step with its workers, up to 300,000 of them.
- `begin_round`, `begin_weighted_round`, `receive`, `report_fault` and a Pool's code don't panic, if
  their `require`s are met.
- No vector is copied, and a Pool's worker holds at most two. Tests count the bytes that each step
  allocates, and test/peak_memory.stet measures a fit on real threads.
- The vector code does the work, and doesn't leave it to the slow code.
- The conversions to and from fixed point.

Nothing checks that a partial sum is read only once. A second pass would show only in the
benchmarks.
