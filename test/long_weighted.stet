// On real threads, long vectors give the weighted total while two workers hang.
import cores
import gradsum
import tasks
import gradsum/threads

const workers = 8
const vector_size = 1_000_000

// It's the largest multiple of the weights that these bounds allow, and has to be multiplied in the
// field.
const largest_scale = gradsum.max_total / 8000

locked port Workers = threads.Pool<Int>

fn add_up(_input: Int, piece: threads.Piece, edit sum: [Int]) {
  if piece.worker < 2 { _ = tasks.sleep(1h) }
  for at in 0..sum.size { sum[at] += at % 100 + piece.partition }
}

fn check_rounds() {
  for scale in [1, largest_scale, -largest_scale] {
    weights = [3, 0, 1, 0, 2, 1, 0, 1].map(weight => scale * weight)
    expected = List.filled_by(vector_size, at => scale * (8 * (at % 100) + 22))
    if threads.weighted_sum(Workers, 0, weights).values != expected {
      panic("the total is the weighted sum")
    }
  }

  if threads.sum(Workers, 0).values != List.filled_by(vector_size, at => 8 * (at % 100) + 28) {
    panic("a round without weights gives the plain sum")
  }
}

fn main() {
  for is_careful in [false, true] {
    config = gradsum.Config {
      partition_bounds: List.filled(workers, 1000),
      vector_size,
      work_budget: 3,
      min_overlap: 2,
      survive_faults: is_careful,
      compare_holders: is_careful,
    }

    with Workers = threads.Pool<Int>.new(config) {
      threads.run(
        Workers,
        count => cores.each(count, thread => threads.serve(Workers, thread, add_up)),
        check_rounds,
      )
    }
  }
}
