// Of 4 workers, worker 0 is silent, and the others have been heard from in round 1.
fn delays_with_one_silent() -> Delays {
  var delays = Delays.new(4, 8)
  delays.begin_round(1, 0, Clock.monotonic())
  for worker in 1..4 { delays.record(1, worker, 1, Clock.monotonic() + 10ms) }
  delays
}

fn Retries.give_up(edit self, number: Int, missing: Int) {
  @end_round(number, 0, :given_up(Clock.monotonic(), missing))
}

fn Retries.succeed(edit self, number: Int, overlap: Size) {
  @end_round(number, overlap, :in_time(Clock.monotonic()))
}

// Gives up rounds with this many workers missing, and returns the overlap that follows each.
fn overlaps_after(missing: [Int]) -> List<Int> {
  var retries = Retries.new(3, 8)
  List.filled_by(missing.size, at => {
    retries.give_up(at + 1, missing[at])
    retries.overlap_needed(at + 2, delays_with_one_silent()) else panic("it's a retry")
  })
}

test "a retry covers the missing workers, or falls back for twice as many tries as before" {
  expect overlaps_after([2, 3, 4, 2]) == [2, 3, 1, 2]
  expect overlaps_after([4, 3, 4, 3, 3, 4, 3, 3, 3, 3]) == [1, 3, 1, 1, 3, 1, 1, 1, 1, 3]
}

test "however long no worker replies in time, that's one fallback" {
  expect overlaps_after([4, 4, 4, 4, 4, 2]) == [1, 1, 1, 1, 1, 2]
}

// Gives up each of these rounds, and has the next one succeed with an overlap of 3. Returns how
// many rounds after the last of those keep that overlap.
fn hold_after(timeouts: [Int], history: Size = 8) -> Int {
  var retries = Retries.new(3, history), next = 1
  for number in timeouts {
    retries.give_up(number, 3)
    retries.succeed(number + 1, 3)
    next = number + 2
  }

  delays = delays_with_one_silent()
  overlaps = List.filled_by(200, at => retries.overlap_needed(next + at, delays))
  overlaps.count(overlap => overlap == 3)
}

test "an overlap is held only while timeouts keep coming back, and for longer each time" {
  expect hold_after([1]) == 0
  expect hold_after([1, 10]) == 32
  expect hold_after([1, 10], history: 50) == 50
  expect hold_after([1, 10, 50]) == 64
  expect hold_after([1, 10, 50, 500]) == 0
}

test "a timeout during a hold doesn't lengthen it" { expect hold_after([1, 10, 20]) == 22 }

test "a hold still covers a silent worker" {
  var retries = Retries.new(3, 8)
  for number in [1, 3] {
    retries.give_up(number, 4)
    retries.succeed(number + 1, 0)
  }

  expect retries.overlap_needed(5, delays_with_one_silent()) == 1
}
