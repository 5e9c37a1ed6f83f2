// Fits a line by gradient descent on four threads, one of which is slow for part of the run.
import cores
import gradsum
import random
import tasks
import gradsum/fixed
import gradsum/threads

const workers = 4
const points_per_partition = 100_000
const fraction_bits = 24
const rounds = 60
const learning_rate = 0.5

// No point adds more than this to an item of the gradient. If one ever did, and a partition's sum
// passed its bound, the run would fail and say so.
const max_per_point = 16

data Point { x: F64, y: F64 }
data Model { round: Int = 0, slope: F64 = 0.0, intercept: F64 = 0.0 }
data Diverged {}

locked port Workers = threads.Pool<Model>

// Noisy points around y = 3x - 2.
fn sample_points(seed: Int) -> List<Point> {
  var rng = random.new(seed)
  List.filled_by(points_per_partition, _ => {
    x = 2.0 * rng.float() - 1.0
    Point { x, y: 3.0 * x - 2.0 + (rng.float() - 0.5) }
  })
}

fn add_gradient(model: Model, points: [Point], edit sum: [Int]) {
  for point in points {
    error = model.slope * point.x + model.intercept - point.y
    sum[0] += fixed.from_float(error * point.x, fraction_bits) else fail Diverged {}
    sum[1] += fixed.from_float(error, fraction_bits) else fail Diverged {}
  }
}

fn serve(thread: Int, partitions: [List<Point>]) {
  threads.serve(Workers, thread, (model, piece, edit sum) => {
    // This stands in for a busy machine.
    if piece.worker == 2 and 15 <= model.round < 30 { _ = tasks.sleep(20ms) }
    add_gradient(model, partitions[piece.partition], edit sum)
  })
}

fn mean(total: Int) -> F64 {
  fixed.to_float(total, fraction_bits) / F64(workers * points_per_partition)
}

fn fit() -> Model {
  var model = Model {}
  for round in 1..=rounds {
    model.round = round
    start = Clock.monotonic()
    total = threads.sum(Workers, model)
    model.slope -= learning_rate * mean(total.values[0])
    model.intercept -= learning_rate * mean(total.values[1])

    if round % 5 == 0 {
      time = (Clock.monotonic() - start).ms()
      Console.print("round {round}: {time} ms, without workers {total.missing}")
    }
  }

  model
}

fn main() {
  partitions = List.filled_by(workers, sample_points)
  config = gradsum.Config {
    partition_bounds: partitions.map(points => (points.size * max_per_point) << fraction_bits),
    vector_size: 2,
    work_budget: 3,
    history: 8,
  }

  model = with Workers = threads.Pool<Model>.new(config) {
    threads.run(Workers, count => cores.each(count, thread => serve(thread, partitions)), fit)
  }

  Console.print("slope {model.slope.to_fixed(6)}, intercept {model.intercept.to_fixed(6)}")
}
