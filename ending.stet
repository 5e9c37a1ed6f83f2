// How a round ended, which bears on the overlaps of those that follow.

pub type Ending =
  // It had enough replies at this time, whether or not they then agreed.
  | in_time(MonotonicTime)
  // The caller stopped waiting at this time, when this many workers hadn't replied.
  | given_up(MonotonicTime, missing: Int)
  // More workers faulted than its overlap, so it didn't wait for the others.
  | lost_to_faults
