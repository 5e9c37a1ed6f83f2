// On real threads, a fit's peak memory is two vectors for each worker, and the caller's total.
import cores
import gradsum
import unix { Process }
import gradsum/threads

const workers = 4
const vector_size = 1 << 22
const vector_bytes = 8 * vector_size

locked port Workers = threads.Pool<Int>

fn peak_memory() -> Int {
  :ok(_, _, bytes) = Process.resource_usage() else panic("the system reports peak memory")
  bytes
}

// Every item is written, so that every page counts.
fn add_up(input: Int, _piece: threads.Piece, edit sum: [Int]) { sum.fill(input) }

fn fit() {
  for input in 1..=8 {
    total = threads.sum(Workers, input).values
    if total.any(value => value != input * workers) { panic("the total is the plain sum") }
  }
}

fn run(is_careful: Bool) {
  config = gradsum.Config {
    partition_bounds: List.filled(workers, 8),
    vector_size,
    work_budget: 3,
    min_overlap: 2,
    survive_faults: is_careful,
    compare_holders: is_careful,
  }

  with Workers = threads.Pool<Int>.new(config) {
    threads.run(
      Workers,
      count => cores.each(count, thread => threads.serve(Workers, thread, add_up)),
      fit,
    )
  }
}

fn main() {
  before = peak_memory()
  for is_careful in [false, true] { run(is_careful) }

  // What isn't a vector takes much less than one.
  vectors = (peak_memory() - before) / vector_bytes
  Console.print("{vectors} vectors at the peak")
  if vectors > 2 * workers + 1 { panic("a worker holds at most two vectors") }
}
