// A Coordinator has no limit on workers, so a round's time has to grow only with their number.
import gradsum
import random

const workers = 300_000

// Such a round takes well under a second, and minutes if each reply looks at all the others.
const time_limit = 20s

fn play_round(edit lab: gradsum.Coordinator, order: [Int], weights: [Int]? = none) {
  start = Clock.monotonic()
  round = match weights {
    some(given) => lab.begin_weighted_round(start, given)
    none => lab.begin_round(start)
  }

  partial_sums = List.filled(round.overlap + 1, [1][..])
  var totals = List<List<Int>>()
  for worker in order {
    now = Clock.monotonic()
    if now - start > time_limit { panic("a reply takes no longer for there being many") }
    if lab.receive(round.encode(worker, partial_sums), now) is :complete(enough) {
      totals.push(enough.total())
    }
  }

  if totals != [[weights?.sum() else workers]] { panic("the round has one total, which is exact") }
}

fn play_rounds(compare_holders: Bool) {
  partition_bounds = List.filled(workers, 1)
  var lab = gradsum.Coordinator.new(gradsum.Config {
    partition_bounds,
    vector_size: 1,
    work_budget: 3,
    compare_holders,
  })

  // The first rounds have overlap, and the later ones a history of delays to choose from.
  var rng = random.new(1), everyone = List.filled_by(workers, worker => worker)
  play_round(edit lab, everyone)
  play_round(edit lab, everyone.reversed())
  play_round(edit lab, everyone, everyone.map(partition => partition % 7 - 2)[..])
  for repeats in [0, workers] {
    var order = everyone + List.filled_by(repeats, _ => rng.below(workers))
    rng.shuffle(edit order)
    play_round(edit lab, order)
  }
}

fn main() {
  for compare_holders in [false, true] { play_rounds(compare_holders) }
}
