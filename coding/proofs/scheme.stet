// Why the code works.
part of scheme

// However many of the permitted workers are missing, each partition has a holder left.
pub proof fn each_partition_has_enough_holders(scheme: Scheme, partition: Int) {
  require 0 <= partition < scheme.workers
  claim range_list(0, scheme.workers).count(worker => scheme.holds(worker, partition))
    == scheme.overlap + 1

  prove every end in 0..scheme.workers + 1 {
    range_list(0, end).count(worker => scheme.holds(worker, partition))
      == max(min(end, partition + 1) - max(partition - scheme.overlap, 0), 0)
        + max(end - (partition - scheme.overlap + scheme.workers), 0)
  }
}

spec fn Scheme.block_count(self) -> Int {
  opaque

  claim result >= 1

  @workers / (@overlap + 1)
}

spec fn Scheme.point_count(self) -> Int {
  opaque

  (@workers + @block_count() - 1) / @block_count()
}

spec fn Scheme.in_full_blocks(self) -> Int {
  opaque

  (@workers - @block_count() * (@point_count() - 1)) * @point_count()
}

spec fn Scheme.point_of(self, worker: Int) -> Int {
  opaque

  if worker < @in_full_blocks() {
    worker % max(@point_count(), 1)
  } else {
    (worker - @in_full_blocks()) % max(@point_count() - 1, 1)
  }
}

// Every block has more workers than the overlap, and the last one ends where the ring does.
proof fn blocks_fill_the_ring(scheme: Scheme) {
  spec points = scheme.point_count()
  spec full = scheme.in_full_blocks()
  claim scheme.overlap < points <= full <= scheme.workers and full % points == 0
  claim if full < scheme.workers {
    scheme.overlap < points - 1 and (scheme.workers - full) % (points - 1) == 0
  }

  claim (points - 1) * scheme.block_count() < scheme.workers <= points * scheme.block_count()
}

// The worker that's this many places back round the ring.
spec fn Scheme.back(self, worker: Int, steps: Int) -> Int {
  if steps <= worker { worker - steps } else { worker - steps + @workers }
}

proof fn points_count_up(scheme: Scheme, worker: Int) {
  require 0 <= worker < scheme.workers

  spec point = scheme.point_of(worker)
  spec previous = scheme.point_of(scheme.back(worker, 1))
  claim 0 <= point < scheme.point_count()
  claim if point > 0 { worker > 0 and previous == point - 1 } else { previous >= scheme.overlap }

  blocks_fill_the_ring(scheme)
  (points, full) = (scheme.point_count(), scheme.in_full_blocks())
  end = if worker == 0 { scheme.workers } else { worker }
  if end <= full { remainder_before(end, points) } else { remainder_before(end - full, points - 1) }
}

proof fn remainder_before(number: Int, divisor: Int) {
  require number > 0, divisor > 0
  claim (number - 1) % divisor
    == if number % divisor == 0 { divisor - 1 } else { number % divisor - 1 }
}

proof fn back_within_block(scheme: Scheme, worker: Int, steps: Int) {
  require 0 <= worker < scheme.workers, 0 <= steps <= scheme.point_of(worker)
  decreases steps
  claim steps <= worker and scheme.point_of(worker - steps) == scheme.point_of(worker) - steps

  if steps > 0 { back_within_block(scheme, worker - 1, steps - 1) }
}

spec fn Scheme.is_held(self, partition: Int, point: Int) -> Bool {
  (first, last) = (@point_of(@back(partition, @overlap)), @point_of(partition))
  last - @overlap <= point <= last or first <= point < first + @overlap - last
}

spec fn Scheme.zeros_below(self, partition: Int, end: Int) -> [Int] {
  range_list(0, end).filter(point => not @is_held(partition, point))
}

spec fn Scheme.zeros_of(self, partition: Int) -> [Int] { @zeros_below(partition, @point_count()) }

// Going back from a partition, its holders' points count down to 0, and then down to `first`.
proof fn point_of_holder(scheme: Scheme, partition: Int, steps: Int) {
  require 0 <= partition < scheme.workers, 0 <= steps <= scheme.overlap

  spec first = scheme.point_of(scheme.back(partition, scheme.overlap))
  spec last = scheme.point_of(partition)
  spec point = scheme.point_of(scheme.back(partition, steps))
  claim 0 <= point < scheme.point_count()
  claim if steps <= last {
    point == last - steps
  } else {
    point == first + scheme.overlap - steps and first > last
  }

  back_within_block(scheme, partition, min(steps, last))
  if steps > last {
    block_end = scheme.back(partition - last, 1)
    points_count_up(scheme, partition - last)
    back_within_block(scheme, block_end, steps - last - 1)
    back_within_block(scheme, block_end, scheme.overlap - last - 1)
  }
}

spec fn Scheme.holders(self, partition: Int) -> [Int] {
  range_list(0, @overlap + 1).map(steps => @back(partition, steps))
}

spec fn Scheme.held_points(self, partition: Int) -> [Int] {
  @holders(partition).map(worker => @point_of(worker))
}

pub proof fn holders_have_different_points(scheme: Scheme, partition: Int) {
  require 0 <= partition < scheme.workers

  spec held = scheme.held_points(partition)
  claim held.all_distinct(point => point)
  claim every point in held {
    0 <= point < scheme.point_count() and scheme.is_held(partition, point)
  }

  claim every point in 0..scheme.point_count() {
    if scheme.is_held(partition, point) { held.has(point) }
  }

  (first, last) =
    (scheme.point_of(scheme.back(partition, scheme.overlap)), scheme.point_of(partition))
  prove every steps, point in held {
    0 <= point < scheme.point_count()
      and if steps <= last {
        point == last - steps
      } else {
        point == first + scheme.overlap - steps and first > last
      }
  } by {
    point_of_holder(scheme, partition, steps)
  }

  prove every point in 0..scheme.point_count() {
    if scheme.is_held(partition, point) { held.has(point) }
  } by {
    prove held[
      if last - scheme.overlap <= point <= last {
        last - point
      } else {
        first + scheme.overlap - point
      }
    ] == point
  }
}

pub proof fn unmarked_indexes(marks: [Bool]) {
  spec unmarked = range_list(0, marks.size).filter(at => not marks[at])

  decreases marks.size

  claim unmarked.size == marks.size - marks.count(mark => mark)
  claim unmarked.all_distinct(at => at)

  if marks.size > 0 { unmarked_indexes(marks[..marks.size - 1]) }
}

pub proof fn shares_have_multiple(scheme: Scheme, worker: Int, shares: [Share], partition: Int) {
  require scheme.are_shares_of(worker, shares), 0 <= partition < scheme.workers
  claim congruent(multiple_of(partition, shares), scheme.multiple_for(worker, partition))

  step = scheme.distance(worker, partition)
  prove every end in 0..shares.size + 1 {
    multiple_of(partition, shares[..end]) == if step < end { shares[step].coefficient } else { 0 }
  }
}

// A table adds up to the sum of some of its items, if the others are all 0.
pub proof fn sum_of_some(table: [Int], indexes: [Int]) {
  require indexes.all_distinct(at => at), every at in indexes { 0 <= at < table.size }
  require every at, value in table { value == 0 or indexes.has(at) }
  decreases indexes.size
  claim indexes.sum(at => table[at]) == table.sum()

  if indexes.last() is some(last) {
    sum_of_some(table.with_item_at(last, 0), indexes[..indexes.size - 1])
  }
}

proof fn degree_of_polynomial(scheme: Scheme, partition: Int) {
  require 0 <= partition < scheme.workers
  claim scheme.zeros_of(partition).size == scheme.point_count() - scheme.overlap - 1

  holders_have_different_points(scheme, partition)
  points = range_list(0, scheme.point_count())
  ones = points.map(point => if scheme.is_held(partition, point) { 1 } else { 0 })
  sum_of_some(ones, scheme.held_points(partition))
  prove ones.sum() == scheme.overlap + 1
}

// A partition's count is a sum over its holders, and so over their points, and so over all points.
// That's the divided difference of its polynomial.
proof fn difference_counts_once(
  scheme: Scheme,
  partition: Int,
  chosen: [Int],
  by_point: [Int],
  scales: [Int],
) {
  require 0 <= partition < scheme.workers,
    scales.size == scheme.workers,
    by_point.size == scheme.point_count()
  require chosen.size == scheme.point_count() - scheme.overlap, are_scales(chosen, by_point)
  require every point, scale in by_point { scale == 0 or chosen.has(point) }
  require every worker, scale in scales { by_point.get(scheme.point_of(worker)) == scale }
  claim congruent(scheme.count_of(partition, scales), 1)

  (zeros, holders, held) =
    (scheme.zeros_of(partition), scheme.holders(partition), scheme.held_points(partition))
  of_workers = range_list(0, scales.size)
    .map(worker => scales[worker] * scheme.multiple_for(worker, partition))
  of_points = range_list(0, by_point.size).map(point => by_point[point] * polynomial(zeros, point))
  holders_have_different_points(scheme, partition)

  prove every worker, value in of_workers { value == 0 or holders.has(worker) } by {
    if scheme.holds(worker, partition) {
      prove holders[scheme.distance(worker, partition)] == worker
    }
  }

  sum_of_some(of_workers, holders)
  sum_of_some(of_points, held)
  sum_of_some(of_points, chosen)
  prove holders.map(worker => of_workers[worker]) == held.map(point => of_points[point])
  prove of_workers.sum() == of_points.sum()
  prove of_points.sum() == differences.difference(chosen, by_point, zeros)
  degree_of_polynomial(scheme, partition)
  differences.difference_is_top_coefficient(chosen, by_point, zeros)
}
