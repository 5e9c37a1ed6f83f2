// Plays runs whose caller tries again after each timeout.
import random
import ./trials { Hiccup, Trial, hung }

const usual = Trial { paces: List.filled(4, 1s), work_budget: 3, limit: 2.5s, rounds: 200 }

fn expect_few_timeouts(trial: Trial) {
  for run in trial.in_each_way() { expect run.timeouts.size <= 10 }
}

test "retries soon give totals when the first overlap is too slow for the limit" {
  expect_few_timeouts(usual)
}

test "retries soon give totals again after one stall" {
  hiccup = Hiccup { round: 11, workers: [0, 1], length: 3s }
  expect_few_timeouts(Trial { ..usual, hiccups: [hiccup], unlimited_rounds: 10, rounds: 210 })
}

test "retries soon give totals again after every worker has stalled" {
  expect_few_timeouts(Trial {
    paces: List.filled(8, 1s),
    hiccups: [Hiccup { round: 11, workers: List.filled_by(8, worker => worker), length: 5s }],
    work_budget: 6,
    limit: 5s,
    unlimited_rounds: 10,
    rounds: 210,
  })
}

test "retries find the one overlap that covers a hung worker in time" {
  expect_few_timeouts(Trial { ..usual, paces: [hung, 1s, 1s, 1s], limit: 2.8s })
}

test "with no limit, a worker that hangs in the first round is never waited for" {
  hang = Hiccup { round: 1, workers: [0], length: hung, done: each(0..3) }
  trial = Trial { paces: usual.paces, hiccups: [hang], work_budget: 3, rounds: 2000 }
  for run in trial.in_each_way() { expect run.timeouts == [] }
}

// Some workers may hang, and some may stall once, for up to 30 times the limit. The caller may
// pause.
test "if any permitted overlap takes at most half the limit, retries give totals and go on doing so" (
  seed: u32,
) {
  var rng = random.new(seed)
  var trial = Trial {
    ..trials.steady_trial(edit rng),
    rounds: 400,
    unlimited_rounds: 10 * rng.below(2),
  }

  workers = trial.paces.size
  for _ in 0..rng.below(2) * rng.below(trial.work_budget) { trial.paces[rng.below(workers)] = hung }
  trial.limit = trial.quickest_round() * (20 + rng.below(20)) / 10
  trial.pause = trial.limit * rng.below(2) * rng.below(20) / 10

  stalled = List.filled_by(rng.below(2) * rng.below(2 * workers), _ => rng.below(workers))
  trial.hiccups = [
    Hiccup { round: 11, workers: stalled, length: trial.limit * rng.below(300) / 10 },
  ]
  for run in trial.in_each_way() {
    expect run.timeouts.size <= 100 and run.timeouts.count(round => round > 200) <= 10
  }
}
