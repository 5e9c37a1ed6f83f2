// Judges the overlaps by how long whole runs take.
import random
import ./trials { Opening, Run, Stalls, Trial }

fn is_close_to_best(time: Duration, held_times: [Duration]) -> Bool {
  held_times.all(held => time <= held * 6 / 5)
}

fn Run.mostly_has(self, overlap: Int) -> Bool {
  2 * @overlaps.count(chosen => chosen == overlap) > @overlaps.size
}

const long_stalls = Stalls { length: 200ms, every: 8, until: 300 }

fn heavy_stalls_for(rounds: Size) -> Opening {
  Opening { rounds, stalls: Stalls { length: 200ms, every: 3 } }
}

test "long stalls raise the overlap as far as the budget allows" {
  trial = Trial { stalls: long_stalls }
  for run in trial.in_each_way() {
    expect run.mostly_has(3)
    expect is_close_to_best(run.time, trial.held_times())
  }
}

test "shorter stalls raise the overlap only as far as it pays" {
  trial = Trial { stalls: Stalls { length: 40ms, every: 3 } }
  run = trial.on_pool()
  expect run.mostly_has(2)
  expect is_close_to_best(run.time, trial.held_times())
}

test "a stall in every other round is covered" {
  trial = Trial { stalls: Stalls { length: 40ms, every: 2 } }
  expect is_close_to_best(trial.on_pool().time, trial.held_times())
}

// One run can be unlucky, so this adds up several.
test "stalls that come at random are covered" {
  var time = 0s, held_times = List.filled(4, 0s)
  for seed in 0..10 {
    trial = Trial { stalls: Stalls { length: 200ms, every: 100 }, seed }
    time += trial.on_pool().time
    for overlap, held in trial.held_times() { held_times[overlap] += held }
  }

  expect is_close_to_best(time, held_times)
}

test "the overlap falls again when the stalls stop" {
  run = Trial { stalls: long_stalls, rounds: 400 }.on_pool()
  expect run.overlaps[380..] == List.filled(20, 0)
}

test "stalls don't raise the overlap past the budget" {
  run = Trial { stalls: long_stalls, work_budget: 2 }.on_pool()
  expect run.mostly_has(1) and run.overlaps.max() == 1
}

test "overlap isn't kept for a worker that it would be quicker to wait for" {
  // With no overlap a round takes 17 ms, and with one it takes 20.
  trial = Trial { paces: [10ms, 10ms, 10ms, 17ms], rounds: 40, work_budget: 2, history: 8 }
  for run in trial.in_each_way() { expect run.overlaps[30..] == List.filled(10, 0) }
}

test "overlap isn't kept for stalls that it would be quicker to wait for" {
  // With no overlap 50 rounds and a stall take 145 ms, and with one they take 200.
  stalls = Stalls { length: 45ms, every: 50 }
  run = Trial { stalls, opening: heavy_stalls_for(6), history: 128, rounds: 600 }.on_pool()
  expect run.overlaps[500..] == List.filled(100, 0)
}

type Tens = Int where 1 <= it <= 20
type Period = Int where 1 <= it <= 8
type Burst = Int where 1 <= it <= 3
type Budget = Int where 3 <= it <= 4

// The history holds at least four bursts. Where two overlaps are nearly as good, going back and
// forth costs a little more than either, so this allows 25%.
test "whatever stalls keep coming, a run is nearly as quick as at its best overlap" (
  tens_of_ms: Tens,
  every: Period,
  burst: Burst,
  work_budget: Budget,
) {
  stalls = Stalls { length: 10ms * tens_of_ms, every, burst }
  trial = Trial { stalls, work_budget }
  runs = trial.in_each_way()
  for held in trial.held_times() { expect runs.all(run => run.time <= held * 5 / 4) }
}

type LongPeriod = Int where 10 <= it <= 100
type Tenths = Int where 1 <= it <= 9
type Periods = Int where 1 <= it <= 3

// Without overlap a period takes less than 3 ms for each round, and with any it takes at least 4.
test "whatever came before, stalls that are clearly quicker to wait for are waited for" (
  every: LongPeriod,
  tenths: Tenths,
  remembered: Periods,
) {
  stalls = Stalls { length: 100us * every * tenths, every }
  history = every * remembered
  settled = 150 + history
  opening = heavy_stalls_for(each(6, 30))
  run = Trial { stalls, opening, history, rounds: settled + every }.on_pool()
  expect run.overlaps[settled..] == List.filled(every, 0)
}

// The paces are in milliseconds, and change after five rounds.
fn trial_with_paces(earlier: [Int], steady: [Int], work_budget: Int) -> Trial {
  Trial {
    opening: Opening { rounds: 5, paces: earlier.map(ms => 1ms * ms) },
    paces: steady.map(ms => 1ms * ms),
    rounds: 30,
    work_budget,
    history: 8,
  }
}

test "the wait for a backlog, just after the overlap has fallen, doesn't raise it again" {
  // With no overlap a round takes 42 ms, and with one it takes 44.
  run = trial_with_paces([10, 10, 10, 17], [22, 10, 10, 42], 2).on_pool()
  expect run.overlaps[20..] == List.filled(10, 0)
}

type Pace = Int where 10 <= it <= 45

test "whatever the workers' paces were, steady ones lead to the quickest overlap" (
  earlier: [Pace; 4],
  steady: [Pace; 4],
) {
  trial = trial_with_paces(earlier.map(ms => Int(ms)), steady.map(ms => Int(ms)), each(2..=4))
  for overlap in trial.on_pool().overlaps[25..] {
    expect trial.steady_round(overlap) == trial.quickest_round()
  }
}

fn expect_mean_round(trial: Trial, most: Duration) {
  for run in [trial.on_pool(), trial.on_coordinator()] { expect run.time / trial.rounds <= most }
}

test "the overlap falls when a slow worker's partition has been cut to suit it" {
  trial = Trial {
    paces: [1ms, 1ms, 1ms, 4ms],
    sizes: [60, 60, 60, 15],
    work_budget: 2,
    rounds: 2000,
  }

  expect_mean_round(trial, 75ms)
}

test "the overlap falls though two slow workers spend several rounds on their second partitions" {
  (paces, sizes) = ([1ms, 1ms, 1ms, 10ms], [60, 60, 60, 6])
  trial = Trial {
    paces: paces[..] + paces[..],
    sizes: sizes[..] + sizes[..],
    work_budget: 3,
    rounds: 2000,
  }

  expect_mean_round(trial, 75ms)
}

test "the overlap stays up for a slow worker whose partition is like the others" {
  var trial = Trial { rounds: 2000 }
  trial.paces[3] = 20ms
  expect_mean_round(trial, 5ms)
}

test "steady workers are never kept on an overlap that takes half as long again as a lower one" (
  seed: u32,
) {
  var rng = random.new(seed)
  trial = trials.steady_trial(edit rng)
  times = List.filled_by(trial.work_budget, overlap => trial.steady_round(overlap))
  for run in [trial.on_pool(), trial.on_coordinator()] {
    is_far_slower = run.overlaps[100..].map(overlap => {
      times[trial.min_overlap..overlap].any(lower => times[overlap] >= lower * 3 / 2)
    })

    // It may be tried again and again, since a higher overlap's time is only a guess.
    for stretch in is_far_slower.chunks(50) { expect stretch.has(false) }
    expect run.time / trial.rounds <= 2 * times[trial.min_overlap]
  }
}
