import random
import ./gradsum { Config, Coordinator, Receipt }

// `answers[worker][partition]` is the partial sum that a worker gets. The overlap is just enough
// for the workers that aren't present. Returns what became of the last reply.
fn play(present: [Int], answers: [List<List<Int>>], compare_holders: Bool = true) -> Receipt {
  overlap = answers.size - present.size
  var lab = Coordinator.new(Config {
    partition_bounds: List.filled(answers.size, 1000),
    vector_size: answers[0][0].size,
    work_budget: overlap + 1,
    min_overlap: overlap,
    compare_holders,
  })

  opened = lab.begin_round(Clock.monotonic())
  var last = Receipt.kept
  for worker in present {
    expect last is :kept
    sums = opened.partitions(worker).map(partition => answers[worker][partition][..])
    last = lab.receive(opened.encode(worker, sums), Clock.monotonic())
  }

  expect not lab.is_open(opened.id)
  last
}

fn answers_with_one_off() -> List<List<List<Int>>> {
  var answers = List.filled(4, List<List<Int>>.filled_by(4, at => [10 * (at + 1), -1]))
  answers[1][2] = [31, -1]
  answers
}

test "a round is lost if its replies disagree, and a lone holder's answer is used" {
  answers = answers_with_one_off()
  for present in [[0, 1, 2], [1, 2, 3], [3, 2, 1]] {
    expect play(present, answers) is :lost(why) and why == :dispute(2, [1, 2])
  }

  expect play([0, 1, 3], answers) is :complete(enough) and enough.total() == [101, -4]
  expect play([0, 2, 3], answers) is :complete(enough) and enough.total() == [100, -4]
}

test "nothing is compared without the setting, or at an overlap of 0" {
  answers = answers_with_one_off()
  expect play([0, 1, 2], answers, compare_holders: false) is :complete(_)
  expect play([0, 1, 2, 3], answers) is :complete(enough) and enough.total() == [100, -4]
}

// The plain version compares whole vectors.
test "a round gives the sum of one answer for each partition, or the lowest that's disputed" (
  seed: u32,
) {
  var rng = random.new(seed)
  (workers, size) = (rng.below(9) + 1, rng.below(40) + 1)
  sums = List.filled_by(workers, _ => List.filled_by(size, _ => rng.below(2001) - 1000))
  var answers = List.filled(workers, sums), order = List.filled_by(workers, worker => worker)
  for _ in 0..rng.below(2 * workers) {
    edit answer = answers[rng.below(workers)][rng.below(workers)]
    (here, there) = (rng.below(size), rng.below(size))
    if rng.below(2) == 0 { answer.swap(here, there) } else { answer[here] = rng.below(3) }
  }

  rng.shuffle(edit order)
  overlap = rng.below(workers)
  receipt = play(order[overlap..], answers)

  var total = List.filled(size, 0)
  for partition in 0..workers {
    holders =
      order[overlap..].sorted().filter(who => (partition - who).floor_mod(workers) <= overlap)
    answer = answers[holders[0]][partition]
    if holders.any(who => answers[who][partition] != answer) {
      expect receipt is :lost(why) and why == :dispute(partition, holders)
      return
    }

    for at, value in answer { total[at] += value }
  }

  expect receipt is :complete(enough) and enough.total() == total
}
