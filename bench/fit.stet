// Times a whole fit on a pool, as a caller would write it, with partial sums that are cheap and
// change every round. It checks every total, and prints a checksum of them.
import cores
import gradsum
import gradsum/threads

const workers = 8
const bound = 1 << 40

locked port Workers = threads.Pool<Int>

fn add_up(round: Int, piece: threads.Piece, edit sum: [Int]) {
  start = (round + 1) * (piece.partition - 3)
  for at in 0..sum.size { sum[at] = sum[at] +% start +% at }
}

// What `add_up` gives for one item, over all the partitions.
fn expected(round: Int, at: Int) -> Int { (round + 1) * 4 + workers * at }

fn fit(rounds: Int) -> Int {
  var checksum = 0
  for round in 0..rounds {
    total = threads.sum(Workers, round).values
    var differences = 0
    for at, value in total { differences |= value ^ (expected(round, 0) +% workers *% at) }
    if differences != 0 { panic("the total is the plain sum") }
    checksum = checksum *% 31 +% (total.last() else 0)
  }

  checksum
}

fn main() -> u8 {
  var args = Env.args()
  is_careful = args.last() is some(last) and last == "careful"
  if is_careful { _ = args.pop() }
  [some(vector_size), some(rounds), some(min_overlap)] = args.map(arg => arg.to_int()) else {
    Log.line("usage: fit VECTOR_SIZE ROUNDS MIN_OVERLAP [careful]")
    return 2
  }

  partition_bounds = List.filled(workers, bound)
  config = gradsum.Config {
    partition_bounds,
    vector_size,
    work_budget: 3,
    min_overlap,
    survive_faults: is_careful,
    compare_holders: is_careful,
  }

  checksum = with Workers = threads.Pool<Int>.new(config) {
    threads.run(
      Workers,
      count => cores.each(count, thread => threads.serve(Workers, thread, add_up)),
      () => fit(rounds),
    )
  }

  Console.print("{checksum}")
  0
}
