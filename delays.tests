// Adds a round in which the workers had these paces, in milliseconds.
fn Delays.observe(edit self, overlap: Size, paces: [Int?]) {
  number = (@recent.last()?.number else 0) + 1
  start = Clock.monotonic()
  @begin_round(number, overlap, start)
  for worker, pace in paces {
    if pace is some(ms) {
      @record(number, worker, overlap + 1, start + 1ms * ms * (overlap + 1))
    }
  }
}

fn choice_after(paces: [Int?], lowest: Size = 0, highest: Size = 3) -> Size {
  var delays = Delays.new(4, 8)
  for _ in 0..2 { delays.observe(3, paces) }
  delays.choose_overlap(lowest, highest)
}

expect Delays.new(4, 8).choose_overlap(0, 2) == 2

test "overlap is taken only where it saves more time than it costs" {
  expect choice_after([10, 11, 12, 13]) == 0
  expect choice_after([10, 20, 10, 10]) == 0  // A tie goes to less work.
  expect choice_after([10, 21, 10, 10]) == 1
  expect choice_after([90, 10, 90, 10]) == 2
}

test "a budget that can't cover the stragglers isn't spent on them" {
  expect choice_after([90, 10, 90, 10], highest: 1) == 0
}

test "silent workers are covered, as far as the limits allow" {
  expect choice_after([none, 10, none, 10]) == 2
  expect choice_after([none, 10, none, 10], highest: 1) == 1
  expect choice_after([10, 10, 10, 10], lowest: 1) == 1
}

test "the newest round's stragglers are given time to be heard" {
  var delays = Delays.new(4, 8)
  delays.observe(2, [10, 10, 10, 10])
  delays.observe(2, [10, none, 10, none])
  expect delays.choose_overlap(0, 3) == 0
}

test "a round that stalled raises the overlap at once" {
  var delays = Delays.new(4, 8)
  delays.observe(0, [10, 10, 10, 10])
  delays.observe(0, [10, none, 10, 10])
  expect delays.choose_overlap(0, 3) == 1
}

test "a slow round is remembered for as long as the history is" {
  var delays = Delays.new(4, 3)
  delays.observe(0, [10, 900, 10, 10])
  for _ in 0..3 {
    expect delays.choose_overlap(0, 3) == 1
    delays.observe(1, [10, 10, 10, 10])
  }

  expect delays.choose_overlap(0, 3) == 0
}

test "a reply also dates the rounds that its worker skipped, and no later one" {
  var delays = Delays.new(1, 8)
  start = Clock.monotonic()
  for number in 0..3 { delays.begin_round(number, 0, start + 10ms * number) }
  delays.record(1, 0, 1, start + 25ms)
  delays.record(1, 0, 1, start + 99ms)
  expect delays.recent.map(timing => timing.paces[0]) == [25ms, 15ms, none]
}

test "any delays lead to a choice within the limits" (rounds: List<(u8, [Int?; 4])>) {
  var delays = Delays.new(4, 3)
  for (overlap, paces) in rounds {
    delays.observe(overlap % 4, paces)
    expect 1 <= delays.choose_overlap(1, 2) <= 2
  }
}
