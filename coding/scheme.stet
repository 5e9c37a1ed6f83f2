// The gradient code: who holds which partitions, how a worker combines them, and how the replies
// are added up.
//
// Three numbers multiply a partial sum on its way to a total. Its *weight* is the caller's, and
// stays in the total. A worker multiplies it by a *coefficient* too, and decoding multiplies the
// whole reply by a *scale*. The scales are chosen so that the coefficients cancel.
//
// Partitions go round a ring, and each is held by overlap + 1 workers in a row. The ring is cut
// into as many blocks as can have that many workers, and a worker's *point* is its place in its
// block. So a partition's holders all have different points. A worker at point x multiplies a
// partition by
//
//     P(x) = product of (x - m) over the points m at which nobody holds that partition.
//
// P is 0 at those points, so the replies at any point x add up to P(x) times each partition. Every
// partition's P has the same degree, and leads with 1. A divided difference over one more point
// than that degree therefore counts each partition once. The missing workers spoil at most
// `overlap` points, which leaves just that many.
//
// Few points make for small coefficients, and a total that needs only some of the replies. With 8
// workers and an overlap of 2, coefficients are from -3 to 3, and a total reads 4 replies.

part proofs/scheme

import ./differences { are_scales, gaps, polynomial }
import ./field { Residue, congruent }

// There are as many partitions as workers, and any `overlap` of the workers may be missing.
pub data Scheme { workers: Size, overlap: Size } where overlap < workers

// A reply contains one partition's partial sum times `weight` and times `coefficient`.
pub data Share { partition: Int, coefficient: Residue, weight: Int = 1 }

pub fn Share.multiplier(self) -> Residue { field.multiply(@coefficient, @weight) }

// How far round the ring it is from a worker to a partition.
pub spec fn Scheme.distance(self, worker: Int, partition: Int) -> Int {
  if partition >= worker { partition - worker } else { partition - worker + @workers }
}

pub spec fn Scheme.holds(self, worker: Int, partition: Int) -> Bool {
  @distance(worker, partition) <= @overlap
}

// The multiple of a partition that a worker's reply should contain: P at the worker's point.
pub spec fn Scheme.multiple_for(self, worker: Int, partition: Int) -> Int {
  if @holds(worker, partition) { polynomial(@zeros_of(partition), @point_of(worker)) } else { 0 }
}

pub spec fn Scheme.are_shares_of(self, worker: Int, shares: [Share]) -> Bool {
  0 <= worker < @workers and shares.size == @overlap + 1 and every step, share in shares {
    0 <= share.partition < @workers
      and @distance(worker, share.partition) == step
      and congruent(share.coefficient, @multiple_for(worker, share.partition))
  }
}

pub fn Scheme.partitions(self, worker: Int) -> List<Int> {
  require 0 <= worker < @workers
  claim result.size == @overlap + 1
  claim every partition in result { 0 <= partition < @workers }
  claim every step, partition in result { @distance(worker, partition) == step }
  claim result.all_distinct(partition => partition)
  claim every partition in 0..@workers { result.has(partition) == @holds(worker, partition) }

  List.filled_by(@overlap + 1, step => (worker + step) % @workers)
}

// Returns a share for each of the worker's partitions, in the same order.
pub fn Scheme.shares(self, worker: Int) -> List<Share> {
  claim result.size == @overlap + 1 and @are_shares_of(worker, result)

  @partitions(worker)
    .map(partition => Share { partition, coefficient: @coefficient(worker, partition) })
}

fn Scheme.blocks(self) -> Int { @workers / (@overlap + 1) }

fn Scheme.points(self) -> Int {
  claim result == @point_count()

  proof blocks_fill_the_ring(self)
  @workers.ceil_div(@blocks())
}

// The first blocks have a worker at every point, and the rest are one short.
fn Scheme.point(self, worker: Int) -> Int {
  require 0 <= worker < @workers
  claim result == @point_of(worker) and 0 <= result < @point_count()

  proof blocks_fill_the_ring(self)
  points = @points()
  in_full_blocks = (@workers - @blocks() * (points - 1)) * points
  if worker < in_full_blocks { worker % points } else { (worker - in_full_blocks) % (points - 1) }
}

fn Scheme.coefficient(self, worker: Int, partition: Int) -> Residue {
  require 0 <= worker < @workers, 0 <= partition < @workers
  claim congruent(result, polynomial(@zeros_of(partition), @point_of(worker)))

  // The holders' points go up to `last`. If they pass the end of a block, they begin at `first`.
  last = @point(partition)
  first = @point((partition - @overlap).floor_mod(@workers))
  own = @point(worker)

  var product: Residue = 1
  for point in 0..@points() {
    spec zeros = @zeros_below(partition, point)

    invariant congruent(product, polynomial(zeros, own))

    is_held = last - @overlap <= point <= last or first <= point < first + @overlap - last
    prove is_held == @is_held(partition, point)
    proof field.congruent_multiples(product, polynomial(zeros, own), own - point)
    if not is_held { product = field.multiply(product, own - point) }
  }

  product
}

// How many times the workers' replies, scaled so, count a partition.
pub spec fn Scheme.count_of(self, partition: Int, scales: [Int]) -> Int {
  range_list(0, scales.size).sum(worker => scales[worker] * @multiple_for(worker, partition))
}

pub spec fn Scheme.is_decoded_by(self, scales: [Int]) -> Bool {
  scales.size == @workers
    and every partition in 0..@workers { congruent(@count_of(partition, scales), 1) }
}

// Returns the scale of each worker's reply, which is 0 if the total doesn't need it. At most
// `overlap` workers may be missing.
pub fn Scheme.scales(self, missing: [Int]) -> List<Residue> {
  require every worker in missing { 0 <= worker < @workers }
  claim result.size == @workers and every worker in missing { result[worker] == 0 }
  claim if missing.size <= @overlap { @is_decoded_by(result) }
  claim never panics

  var is_spoiled = List.filled(@points(), false)
  for at, worker in missing {
    invariant is_spoiled.size == @point_count() and is_spoiled.count(spoiled => spoiled) <= at
    invariant every earlier in missing[..at] { is_spoiled[@point_of(earlier)] }

    is_spoiled[@point(worker)] = true
  }

  var chosen = List.filled_by(@points(), point => point)
  prove chosen == range_list(0, is_spoiled.size)
  chosen.retain(point => not is_spoiled[point])
  proof unmarked_indexes(is_spoiled)
  proof blocks_fill_the_ring(self)
  chosen.truncate(@points() - @overlap)

  by_point = scales_at(chosen, @points())
  scales = List.filled_by(@workers, worker => by_point[@point(worker)])
  prove if missing.size <= @overlap { @is_decoded_by(scales) } by {
    prove every partition in 0..@workers { congruent(@count_of(partition, scales), 1) } by {
      difference_counts_once(self, partition, chosen, by_point, scales)
    }
  }

  scales
}

// The scales of a divided difference over the chosen points, and 0 for the others.
fn scales_at(chosen: [Int], points: Size) -> List<Residue> {
  proved require chosen.all_distinct(point => point), every point in chosen { 0 <= point < points }
  claim result.size == points and are_scales(chosen, result)
  claim every point, scale in result { scale == 0 or chosen.has(point) }

  var scales = List<Residue>.filled(points, 0)
  for at, point in chosen {
    invariant every done in chosen[..at] { congruent(gaps(chosen, done) * scales[done], 1) }

    product = product_of_gaps(chosen, point)
    scales[point] = field.inverse(product)
  }

  scales
}

fn product_of_gaps(chosen: [Int], point: Size) -> Residue {
  proved require every other in chosen { 0 <= other <= Size.largest() }
  claim result != 0 and congruent(result, gaps(chosen, point))

  var product: Residue = 1
  for other in chosen {
    prove if other != point { not congruent(product * (point - other), 0) } by {
      if congruent(product * (point - other), 0) { field.factor_cancels(product, point - other) }
    }

    if other != point { product = field.multiply(product, point - other) }
  }

  product
}

// The multiple of a partition that a reply with these shares contains.
pub spec fn multiple_of(partition: Int, shares: [Share]) -> Int {
  shares.sum(share => if share.partition == partition { share.coefficient } else { 0 })
}

pub spec fn times_counted(partition: Int, replies: [[Share]], scales: [Int]) -> Int {
  require replies.size == scales.size

  range_list(0, replies.size).sum(at => scales[at] * multiple_of(partition, replies[at]))
}

pub spec fn Scheme.counts_each_once(self, replies: [[Share]], scales: [Int]) -> Bool {
  replies.size == scales.size
    and every partition in 0..@workers { congruent(times_counted(partition, replies, scales), 1) }
}

// Whether replies with these shares, scaled so, add up to each partition exactly once.
pub fn Scheme.recovers_total(self, replies: [[Share]], scales: [Residue]) -> Bool {
  require replies.size == scales.size
  claim result == @counts_each_once(replies, scales)

  var counts = List<Residue>.filled(@workers, 0)
  for at, shares in replies {
    invariant counts.size == @workers
    invariant every partition, count in counts {
      congruent(count, times_counted(partition, replies[..at], scales[..at]))
    }

    spec before = counts
    for step, share in shares {
      invariant counts.size == @workers
      invariant every partition, count in counts {
        congruent(count, before[partition] + scales[at] * multiple_of(partition, shares[..step]))
      }

      edit count = counts[share.partition]
      count = field.multiply_add(scales[at], share.coefficient, count)
    }
  }

  counts.all(count => count == 1)
}
