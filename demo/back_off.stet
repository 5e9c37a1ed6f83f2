// Fits a Poisson rate with a step that starts too long, on workers of which one can't read its
// data.
import cores
import gradsum
import gradsum/fixed
import gradsum/threads

const workers = 8
const fraction_bits = 24

// Each partition has one count, and their mean is 20.
const counts: [F64] = [17.0, 23.0, 20.0, 19.0, 25.0, 14.0, 21.0, 21.0]

// A round's input is the logarithm of the rate.
locked port Workers = threads.Pool<F64>

type Trouble = unreadable | diverged

fn add_gradient(log_rate: F64, piece: threads.Piece, edit sum: [Int]) {
  if piece.worker == 3 { fail Trouble.unreadable }
  error = log_rate.exp() - counts[piece.partition]
  sum[0] += fixed.from_float(error, fraction_bits) else fail Trouble.diverged
}

fn slope_at(log_rate: F64) -> F64 {
  fixed.to_float(threads.sum(Workers, log_rate).values[0], fraction_bits) / F64(workers)
}

fn fit() -> F64 {
  var model = 0.0, slope = slope_at(0.0), step = 1.0
  for _ in 0..60 {
    trial = model - step * slope
    slope = slope_at(trial) catch :lost(:faults(faults)) {
      Console.print("backing off from a step of {step}, after {faults.size} faults")
      step /= 4.0
      continue
    }

    model = trial
  }

  model
}

fn main() {
  config = gradsum.Config {
    partition_bounds: List.filled(workers, 32 << fraction_bits),
    vector_size: 1,
    work_budget: 3,
    min_overlap: 2,
    survive_faults: true,
    compare_holders: true,
  }

  log_rate = with Workers = threads.Pool<F64>.new(config) {
    threads.run(
      Workers,
      count => cores.each(
        count,
        thread => threads.serve_with_reasons(Workers, thread, add_gradient),
      ),
      fit,
    )
  }

  Console.print("rate {log_rate.exp().to_fixed(4)}")
}
