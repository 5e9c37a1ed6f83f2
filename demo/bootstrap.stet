// Bootstraps a mean, by giving each round the weights of one resample of the partitions.
import cores
import gradsum
import random
import gradsum/threads

const workers = 8
const resamples = 200

// Each partition has one count, and their mean is 20.
const counts: [Int] = [17, 23, 20, 19, 25, 14, 21, 21]

// A mean needs no input, so each round's is 0.
locked port Workers = threads.Pool<Int>

fn add_up(_input: Int, piece: threads.Piece, edit sum: [Int]) { sum[0] += counts[piece.partition] }

// Draws as many partitions as there are, with replacement, and counts how often each came up.
fn resampled_mean(edit rng: random.Rng) -> F64 {
  var weights = List.filled(workers, 0)
  for _ in 0..workers { weights[rng.below(workers)] += 1 }
  F64(threads.weighted_sum(Workers, 0, weights).values[0]) / F64(workers)
}

fn bootstrap() -> List<F64> {
  var rng = random.new(1), means = List<F64>()
  for _ in 0..resamples { means.push(resampled_mean(edit rng)) }
  means.sorted_by(mean => mean)
}

fn main() {
  config = gradsum.Config {
    partition_bounds: List.filled(workers, 100),
    vector_size: 1,
    work_budget: 3,
    min_overlap: 1,
  }

  means = with Workers = threads.Pool<Int>.new(config) {
    threads.run(
      Workers,
      count => cores.each(count, thread => threads.serve(Workers, thread, add_up)),
      bootstrap,
    )
  }

  tail = resamples / 20
  Console.print("90% of the means are from {means[tail]} to {means[resamples - 1 - tail]}")
}
