// On real threads, small changes to one long partial sum each lose their round, and only that.
import cores
import gradsum
import tasks
import gradsum/threads

const workers = 8
const vector_size = 1_000_000

type Change = last_item | swap | canceling | nothing

locked port Workers = threads.Pool<Change>

fn add_up(change: Change, piece: threads.Piece, edit sum: [Int]) {
  if piece.worker < 2 { _ = tasks.sleep(1h) }
  for at in 0..sum.size { sum[at] += at % 100 }
  if piece != threads.Piece { partition: 6, worker: 5 } { return }

  match change {
    :last_item => sum[vector_size - 1] += 1
    :swap => sum.swap(0, 1)
    :canceling => for (at, amount) in [(16, 1), (32, -2), (48, 1)] { sum[at] += amount }
    :nothing => {}
  }
}

fn loss_in(change: Change) -> gradsum.Loss? {
  _ = threads.sum(Workers, change) catch :lost(why) { return why }
  none
}

fn check_rounds() {
  for change in [Change.last_item, :swap, :canceling] {
    if loss_in(change) != gradsum.Loss.dispute(6, [4, 5, 6]) { panic("the change is caught") }
  }

  if threads.sum(Workers, :nothing).values != List.filled_by(vector_size, at => 8 * (at % 100)) {
    panic("workers that agree give the plain sum")
  }
}

fn main() {
  config = gradsum.Config {
    partition_bounds: List.filled(workers, 1000),
    vector_size,
    work_budget: 3,
    min_overlap: 2,
    survive_faults: true,
    compare_holders: true,
  }

  with Workers = threads.Pool<Change>.new(config) {
    threads.run(
      Workers,
      count => cores.each(count, thread => threads.serve(Workers, thread, add_up)),
      check_rounds,
    )
  }
}
