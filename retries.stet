// Chooses the overlap after rounds have been given up, from who was missing in them. Their delays
// are no guide, since they aren't known until later, and say nothing of the caller's limit.
//
// More overlap only adds to a worker's partitions, so one that missed the limit would miss it
// again, and has to be covered. If too many did, they had too much work, in this round or an
// earlier one. So the retries fall back to the least overlap that covers those who may have hung.
import ./delays { Delays }

// A short history makes timeouts no cheaper, so it doesn't shorten a hold below this many rounds.
const min_hold = 32

// Rounds that were given up one after another.
type Streak {
  first_number: Int,
  // How many workers hadn't replied to the newest.
  missing: Int = 0,
  // A fallback has to outlast whatever the workers are still busy with, so each has twice as many
  // tries as the last.
  fallback_tries: Int = 0,
  tries_left: Int = 0,
}

// The overlap that ended the last streak, which is kept for `length` rounds, up to `last_number`.
// Otherwise the delays could keep leading back to one that times out.
type Hold { overlap: Size, length: Int, last_number: Int }

pub type Retries { first_hold: Size, streak: Streak? = none, hold: Hold? = none }

pub fn Retries.new(history: Size) -> Retries { Retries { first_hold: max(history, min_hold) } }

// Records that a round was given up with this many workers missing. The budget can cover `highest`.
pub fn Retries.record_given_up(edit self, number: Int, missing: Int, highest: Size) {
  var streak = @streak else Streak { first_number: number }
  streak.missing = missing
  if streak.tries_left > 0 {
    // The last try is repeated until there are few enough missing to cover.
    if streak.tries_left > 1 or missing <= highest { streak.tries_left -= 1 }
  } else if missing > highest {
    streak.fallback_tries = max(1, 2 * streak.fallback_tries)
    streak.tries_left = streak.fallback_tries
  }

  @streak = streak
}

// Records that a round had enough replies in time.
pub fn Retries.record_in_time(edit self, number: Int, overlap: Size) {
  streak = @streak.take() else return
  if edit @hold is some(hold) and streak.first_number <= hold.last_number {
    // The delays didn't lead to this streak, so it's no reason to do without them for longer.
    hold.overlap = overlap
    return
  }

  length = @hold_length(streak)
  @hold = Hold { overlap, length, last_number: number + length }
}

// A streak on its own needs no hold. One that comes soon after the last hold needs a longer one.
fn Retries.hold_length(self, streak: Streak) -> Int {
  last = @hold else return 0
  if streak.first_number - last.last_number > 2 * @first_hold { return 0 }
  max(@first_hold, 2 * last.length)
}

// Records that a round was lost to faults. That ends a streak, so that the next round covers them.
pub fn Retries.record_loss(edit self) { @streak = none }

// Chooses this round's overlap, or leaves that to the delays if timeouts have no bearing on it.
pub fn Retries.choose_overlap(
  self,
  number: Int,
  delays: Delays,
  lowest: Size,
  highest: Size,
) -> Size {
  require lowest <= highest < delays.workers()
  claim lowest <= result <= highest

  if @streak is some(streak) {
    is_fallback = streak.tries_left > 0
    cover = if is_fallback { delays.silent_or_faulty(streak.first_number) } else { streak.missing }
    return cover.clamp(lowest, highest)
  }

  if @hold is some(hold) and number <= hold.last_number {
    return max(hold.overlap, delays.workers_to_cover()).clamp(lowest, highest)
  }

  delays.choose_overlap(lowest, highest)
}
