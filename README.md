# gradsum

Gradient coding for Stet programs. It adds up vectors from several workers exactly, without waiting
for the slowest of them.

You cut your data into one partition for each worker. With an *overlap* of s, each worker adds up
s + 1 partitions, and replies with one combination of their partial sums modulo the prime 2^61 - 1.
The total can then be decoded with any s workers missing. Overlap costs work, so it's chosen again
before each round, from the delays that were seen and within your budget.

## Using it

Add the package with `stet add DIR lab/gradsum`, and put `may use Clock, tasks` under its entry in
your package.stet. This program prints `[10, -4]`, `[20, -4]` and `[30, -4]`:

```stet
import cores
import lab/gradsum
import lab/gradsum/threads

// Each round's input is an Int here. In a fit it would be the model.
locked port Workers = threads.Pool<Int>

// Several workers add up the same partition, and they all have to get the same answer.
fn add_up(input: Int, piece: threads.Piece, edit sum: [Int]) {
  sum[0] += input * (piece.partition + 1)
  sum[1] -= 1
}

fn main() {
  config = gradsum.Config { partition_bounds: List.filled(4, 1000), vector_size: 2, work_budget: 2 }
  with Workers = threads.Pool<Int>.new(config) {
    threads.run(
      Workers,
      count => cores.each(count, thread => threads.serve(Workers, thread, add_up)),
      () => {
        for input in 1..=3 { Console.print("{threads.sum(Workers, input).values}") }
      },
    )
  }
}
```

| Config | What it says |
|-|-|
| `partition_bounds` | For each partition, the largest magnitude of an item of its partial sum. They have to add up to less than 2^60. |
| `vector_size` | How many items each partial sum has. |
| `work_budget` | The most partitions that a worker may be given in a round. |
| `min_overlap` | How many workers every round can do without, however prompt they've been. It's 0 by default. |
| `history` | How many rounds' delays the overlap is chosen from. It's 32 by default. |

- **A partial sum has to be the same on every worker, to the last bit,** or the total is noise, and
  that isn't detected. Seed any sampling by the round and the partition, never by the worker.
  `fixed.from_float` and `fixed.to_float`, in lab/gradsum/fixed, convert floats.
- **If a worker might hang,** set `min_overlap`, since the overlap falls to 0 while all are prompt.
  Or call `threads.sum` inside `tasks.limit_waits`, and try again when it fails. The next round does
  without the silent workers, as far as the budget allows.
- **To run the workers yourself,** use `gradsum.Coordinator`, which starts nothing and never waits.
  The top of gradsum.stet lists its four steps. It has no limit on workers, where a Pool has 255.

demo/main.stet fits a line while one worker slows down and recovers:

    stet build demo/main.stet -o tmp/demo && tmp/demo

## Speed

Each partial sum is read once, where it lies, in vector code that also tests its bound. The code's
coefficients are small, so that's often plain integer arithmetic, and a total reads only the replies
that it needs. Idle cores share a long vector.

A Pool's worker holds two vectors whatever the overlap, and folds each partial sum into its reply as
soon as it's made. The total is made in one of the replies. If rounds come less than 100 µs apart,
`threads.sum` keeps its thread busy for up to about 20 µs before it sleeps.

One benchmark runs a whole fit with 8 workers, a budget of 3 and cheap partial sums. It takes the
vector size, the rounds and the least overlap:

    stet build bench/fit.stet -o tmp/fit && time tmp/fit 1000000 100 2

These times are from four shared cores with AVX-512, and vary with the machine's other work. The
first is mostly spent waiting for memory, and the second waking threads.

| Vector size | Rounds | Time | Peak memory |
|-:|-:|-:|-:|
| 1,000,000 | 100 | 1.6 to 3 s | 132 MB |
| 200 | 50,000 | about 2.5 s | 3.4 MB |

The other times the parts. It takes workers, overlap, vector size and rounds:

    stet build bench/main.stet -o tmp/bench && tmp/bench 8 2 1000000 9

A round of four threads on a short vector takes about 15 µs.

| Workers | Overlap | Vector size | Encode one reply | Decode | Plain sum, on one thread |
|-:|-:|-:|-:|-:|-:|
| 8 | 2 | 1,000,000 | 2 ms | 2.5 ms | 14 ms |
| 4 | 1 | 10,000,000 | 14 ms | 17 ms | 67 ms |

## What's proved

- A Config is accepted exactly when its bounds aren't negative and add up to less than 2^60, and its
  `min_overlap` is less than both the budget and the number of workers. For values within such
  bounds, a sum that's right in the field is the plain integer sum.
- No round gives a worker more partitions than the work budget, or has less than `min_overlap`.
- The replies that a total is decoded from all carry its round's id, and come from different
  workers. A coordinator never uses an id twice. A late or repeated reply leaves the open round as
  it was.
- A coordinator ends a round at the first reply that makes enough, and not before.
- Reducing and multiplying single numbers in the field is exact.

## What's checked on every call

- Each value that's encoded is within its partition's bound. If not, the failure says which.
- The decoding weights count every partition exactly once.

## What's only tested

- The total equals the plain integer sum. That's tried for every permitted set of missing workers
  among up to 8, and for sampled sets among up to 300, with bounds that fill the field.
- The vector code agrees with a plain version, and field inverses are right.
- A Pool's worker makes the same reply as `Round.encode` does.
- A reply from one coordinator doesn't enter another's round.
- The overlap follows the delays, and is the one that a plain version chooses.
- The threads give each caller its own round's total, and don't wait for stragglers. That's tried in
  simulated orders, with timeouts and failures, and on real threads.
- The conversions to and from fixed point.

That vectors aren't copied is only measured, by the benchmarks' peak memory.
