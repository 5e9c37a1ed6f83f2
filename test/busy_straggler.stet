// On real threads, rounds go on while each worker in turn hogs its thread and never waits.
import cores
import gradsum
import gradsum/threads

const workers = 3

locked port Workers = threads.Pool<Int>
locked port Finish = Flag { raise, is_raised }

type Flag { is_up: Bool = false }

fn Flag.raise(edit self) { @is_up = true }

fn Flag.is_raised(self) -> Bool { @is_up }

fn serve(thread: Int, straggler: Int) {
  threads.serve(Workers, thread, (input, piece, edit sum) => {
    deadline = Clock.monotonic() + 60s
    while piece.worker == straggler and not Finish.is_raised() {
      if Clock.monotonic() > deadline { panic("the rounds don't wait for the straggler") }
    }

    sum[0] += input * 10.pow(piece.partition)
  })
}

fn check_rounds(straggler: Int) {
  for input in 0..200 {
    total = threads.sum(Workers, input)
    if total.values != [input * 111] or total.missing != [straggler] {
      panic("the others give the whole total")
    }
  }

  Finish.raise()
}

fn main() {
  config = gradsum.Config {
    partition_bounds: List.filled(workers, 20_000),
    vector_size: 1,
    work_budget: 2,
  }

  for straggler in 0..workers {
    with Workers = threads.Pool<Int>.new(copy config), Finish = Flag {} {
      threads.run(
        Workers,
        count => cores.each(count, thread => serve(thread, straggler)),
        () => check_rounds(straggler),
      )
    }
  }
}
