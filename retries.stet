// Chooses the overlap after rounds have been given up, from who was missing in them. Their delays
// are no guide, since they aren't known until later, and say nothing of the caller's limit.
//
// More overlap only adds to a worker's partitions, so one that missed the limit would miss it
// again, and has to be covered. If too many did, they had too much work, in this round or an
// earlier one. So the retries fall back to the least overlap that covers those who may have hung.
import ./delays { Delays }
import ./ending { Ending }

// A short history makes timeouts no cheaper, so it doesn't shorten a hold below this many rounds.
const min_hold = 32

// Rounds that were given up one after another.
type Streak {
  first_number: Int,
  // How many workers hadn't replied to the newest.
  missing: Int = 0,
  // A fallback has to outlast whatever the workers are still busy with, so each has twice as many
  // tries as the last.
  fallback_tries: Int = 0,
  tries_left: Int = 0,
}

// The overlap that ended the last streak, which is kept for `length` rounds, up to `last_number`.
// Otherwise the delays could keep leading back to one that times out.
type Hold { overlap: Size, length: Int, last_number: Int }

pub type Retries { max_overlap: Size, first_hold: Size, streak: Streak? = none, hold: Hold? = none }

pub fn Retries.new(max_overlap: Size, history: Size) -> Retries {
  Retries { max_overlap, first_hold: max(history, min_hold) }
}

// Records how the newest round ended, which had this number and overlap.
pub fn Retries.end_round(edit self, number: Int, overlap: Size, ending: Ending) {
  match ending {
    :in_time(_) => @end_streak(number, overlap)
    :given_up(_, missing) => @extend_streak(number, missing)

    // The next round isn't a retry, so that the delays can cover the workers who faulted.
    :lost_to_faults => @streak = none
  }
}

fn Retries.extend_streak(edit self, number: Int, missing: Int) {
  var streak = @streak else Streak { first_number: number }
  streak.missing = missing
  if streak.tries_left > 0 {
    // The last try is repeated until there are few enough missing to cover.
    if streak.tries_left > 1 or missing <= @max_overlap { streak.tries_left -= 1 }
  } else if missing > @max_overlap {
    streak.fallback_tries = max(1, 2 * streak.fallback_tries)
    streak.tries_left = streak.fallback_tries
  }

  @streak = streak
}

// A round with this overlap was in time, so it may be worth holding.
fn Retries.end_streak(edit self, number: Int, overlap: Size) {
  streak = @streak.take() else return
  if edit @hold is some(hold) and streak.first_number <= hold.last_number {
    // The delays didn't lead to this streak, so it's no reason to do without them for longer.
    hold.overlap = overlap
    return
  }

  length = @hold_length(streak)
  @hold = Hold { overlap, length, last_number: number + length }
}

// A streak on its own needs no hold. One that comes soon after the last hold needs a longer one.
fn Retries.hold_length(self, streak: Streak) -> Int {
  last = @hold else return 0
  if streak.first_number - last.last_number > 2 * @first_hold { return 0 }
  max(@first_hold, 2 * last.length)
}

// Returns how many workers this round has to cover, or none if timeouts have no bearing on it.
pub fn Retries.overlap_needed(self, number: Int, delays: Delays) -> Int? {
  if @streak is some(streak) {
    is_fallback = streak.tries_left > 0
    return if is_fallback { delays.silent_or_faulty(streak.first_number) } else { streak.missing }
  }

  if @hold is some(hold) and number <= hold.last_number {
    return max(hold.overlap, delays.workers_to_cover())
  }

  none
}
