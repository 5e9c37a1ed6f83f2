// Times encoding, decoding and whole rounds on threads, and checks every total against a plain sum.
import cores
import gradsum { Config, Coordinator }
import gradsum/threads

data Shape { workers: Size, overlap: Size, size: Size, is_careful: Bool }

locked port Workers = threads.Pool<Int>

fn Shape.bound(self) -> Int { gradsum.max_total / @workers }

// The overlap is pinned, and the bounds fill the field.
fn Shape.config(self) -> Config {
  Config {
    partition_bounds: List.filled(@workers, @bound()),
    vector_size: @size,
    work_budget: @overlap + 1,
    min_overlap: @overlap,
    survive_faults: @is_careful,
    compare_holders: @is_careful,
  }
}

fn Shape.partial_sum(self, partition: Int) -> List<Int> {
  bound = @bound()
  List.filled_by(@size, at => ((partition * @size + at) *% 0x5851_f42d_4c95_7f2d) % (bound + 1))
}

fn report(job: Str, time: Duration, values: Int) {
  each = time.float_seconds() * 1e9 / F64(values)
  Console.print("{job.pad_end(18)} {time}, {each.to_fixed(2)} ns a value")
}

fn time_plain_sum(shape: Shape, partial_sums: [List<Int>]) -> List<Int> {
  start = Clock.monotonic()
  var total = List.filled(shape.size, 0)
  for values in partial_sums {
    for at, value in values { total[at] += value }
  }

  report("plain sum", Clock.monotonic() - start, shape.workers * shape.size)
  total
}

fn time_coding(shape: Shape, partial_sums: [List<Int>], expected: [Int]) {
  var coordinator = Coordinator.new(shape.config())
  start = Clock.monotonic()
  round = coordinator.begin_round(start)
  for worker in shape.overlap..shape.workers {
    reply = round.encode(worker, round.partitions(worker).map(at => partial_sums[at][..]))
    :complete(quorum) = coordinator.receive(reply, Clock.monotonic()) else continue

    encoded = Clock.monotonic()
    total = quorum.total()
    decoded = Clock.monotonic()
    if total != expected { panic("the decoded total is the plain sum") }

    replies = shape.workers - shape.overlap
    report("encode one reply", (encoded - start) / replies, (shape.overlap + 1) * shape.size)
    report("decode", decoded - encoded, replies * shape.size)
    return
  }

  panic("the round had enough replies")
}

// Odd rounds negate the values, so a reply that was a round late would spoil the total.
fn time_threads(shape: Shape, rounds: Int, partial_sums: [List<Int>], expected: [Int]) {
  with Workers = threads.Pool<Int>.new(shape.config()) {
    threads.run(
      Workers,
      count => cores.each(count, thread => serve(thread, partial_sums)),
      () => {
        times = List.filled_by(rounds, number => time_round(1 - number % 2 * 2, expected))
        report("round on threads", times.sorted()[rounds / 2], shape.workers * shape.size)
      },
    )
  }
}

fn serve(thread: Int, partial_sums: [List<Int>]) {
  threads.serve(Workers, thread, (sign, piece, edit sum) => {
    for at, value in partial_sums[piece.partition] { sum[at] = sign * value }
  })
}

fn time_round(sign: Int, expected: [Int]) -> Duration {
  start = Clock.monotonic()
  total = threads.sum(Workers, sign)
  time = Clock.monotonic() - start
  if total.values != expected.map(value => sign * value) {
    panic("the threads' total is the plain sum")
  }

  time
}

fn main() -> u8 {
  var args = Env.args()
  is_careful = args.last() is some(last) and last == "careful"
  if is_careful { _ = args.pop() }
  [some(workers), some(overlap), some(size), some(rounds)] = args.map(arg => arg.to_int()) else {
    Log.line("usage: bench WORKERS OVERLAP VECTOR_SIZE ROUNDS [careful]")
    return 2
  }

  if not (0 <= overlap < workers and size > 0 and rounds > 0) {
    Log.line("OVERLAP has to be from 0 to WORKERS - 1, and the rest above 0")
    return 2
  }

  shape = Shape { workers, overlap, size, is_careful }
  partial_sums = List.filled_by(workers, partition => shape.partial_sum(partition))
  expected = time_plain_sum(shape, partial_sums)
  time_coding(shape, partial_sums, expected)
  time_threads(shape, rounds, partial_sums, expected)
  0
}
