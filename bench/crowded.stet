// Times a pool that may have more workers than there are cores, whose partitions are all
// arithmetic. It checks every total, and prints the mean time of a round and how many had each
// overlap.
import cores
import gradsum
import gradsum/threads

// A round's input is how many steps of arithmetic each partition takes.
locked port Workers = threads.Pool<Int>

fn add_up(steps: Int, piece: threads.Piece, edit sum: [Int]) {
  var noise = u64(piece.partition + 1)
  for _ in 0..steps { noise = (noise ^ (noise >> 29)) *% 0x5851_f42d_4c95_7f2d }

  // The noise is never 0, but the compiler can't tell, so it has to do the work.
  if noise != 0 { sum[0] += 10 * (piece.partition + 1) }
}

fn time_rounds(workers: Int, steps: Int, rounds: Int) {
  start = Clock.monotonic()
  var counts = List.filled(workers, 0)
  for _ in 0..rounds {
    total = threads.sum(Workers, steps)
    if total.values != [5 * workers * (workers + 1)] { panic("the total is the plain sum") }
    counts[total.missing.size] += 1
  }

  Console.print("{(Clock.monotonic() - start) / rounds} a round, rounds by overlap: {counts}")
}

fn main() -> u8 {
  numbers = Env.args().map(arg => arg.to_int())
  [some(workers), some(work_budget), some(steps), some(rounds)] = numbers else {
    Log.line("usage: crowded WORKERS BUDGET STEPS ROUNDS")
    return 2
  }

  if workers <= 0 or rounds <= 0 {
    Log.line("WORKERS and ROUNDS have to be above 0")
    return 2
  }

  partition_bounds = List.filled(workers, 10 * workers)
  config = gradsum.Config { partition_bounds, vector_size: 1, work_budget }
  with Workers = threads.Pool<Int>.new(config) {
    threads.run(
      Workers,
      count => cores.each(count, thread => threads.serve(Workers, thread, add_up)),
      () => time_rounds(workers, steps, rounds),
    )
  }

  0
}
