// What the tests need to run a Pool on a simulated clock.
import cores
import tasks
import ./gradsum { BadPartialSum, Config }
import ./threads { Piece, Pool }

pub locked port Workers = Pool<Int>

pub fn usual_config() -> Config {
  Config { partition_bounds: List.filled(4, 1000), vector_size: 2, work_budget: 2, min_overlap: 1 }
}

pub fn careful_config() -> Config {
  Config { ..usual_config(), survive_faults: true, compare_holders: true }
}

pub fn pool_of(take config: Config) -> Pool<Int> { Pool<Int>.new(config) }

pub fn on_pool<Answer, E: Copy>(
  partial_sum: concurrent fn(Int, Piece, edit [Int]) fails E,
  body: concurrent fn() -> Answer fails E,
) -> Answer fails BadPartialSum | E {
  threads.run(
    Workers,
    count => cores.each(count, thread => threads.serve(Workers, thread, partial_sum)),
    body,
  )
}

// Like `on_pool`, but a fault has its failure's text.
pub fn on_pool_with_reasons<Answer, E: Shown + Copy>(
  partial_sum: concurrent fn(Int, Piece, edit [Int]) fails E,
  body: concurrent fn() -> Answer fails E,
) -> Answer fails BadPartialSum | E {
  threads.run(
    Workers,
    count => cores.each(count, thread => threads.serve_with_reasons(Workers, thread, partial_sum)),
    body,
  )
}

// Four of these add up to [100, -4].
pub fn usual_sum(partition: Int) -> [Int; 2] { [10 * (partition + 1), -1] }

// It adds to the buffer, so anything that was left there would show in a total.
pub fn add_up(piece: Piece, edit sum: [Int], delay: Duration = 10ms) {
  _ = tasks.sleep(delay)
  for at, value in usual_sum(piece.partition) { sum[at] += value }
}
