// The gradient code: who holds which partitions, how a worker combines them, and how the replies
// are weighted.
//
// Partitions go round a ring, and each is held by overlap + 1 workers. Worker w multiplies one by
//
//     1 / product of (w - v) over its other holders v.
//
// Those are the coefficients of a divided difference. So if each holder's reply is weighted by
// q(w), for a polynomial q of degree `overlap`, the partition is counted as many times as q's
// leading coefficient says. The decoder takes
//
//     q(w) = product of (w - m) over the missing workers m,
//
// which leads with 1, and gives a weight of 0 to just the replies that it doesn't have.
import ./field { Residue }

// There are as many partitions as workers, and any `overlap` of the workers may be missing.
pub data Scheme { workers: Size, overlap: Size } where overlap < workers

// The multiple of one partition's partial sum that a reply contains.
pub data Share { partition: Int, coefficient: Residue }

pub fn Scheme.partitions(self, worker: Int) -> List<Int> {
  require 0 <= worker < @workers
  claim result.size == @overlap + 1
  claim every partition in result { 0 <= partition < @workers }

  List.filled_by(@overlap + 1, step => (worker + step) % @workers)
}

// Returns a share for each of the worker's partitions, in the same order.
pub fn Scheme.shares(self, worker: Int) -> List<Share> {
  @partitions(worker)
    .map(partition => Share { partition, coefficient: @coefficient(worker, partition) })
}

fn Scheme.coefficient(self, worker: Int, partition: Int) -> Residue {
  var product: Residue = 1
  for step in 0..=@overlap {
    holder = (partition - step).floor_mod(@workers)
    if holder != worker { product = field.multiply(product, worker - holder) }
  }

  field.inverse(product)
}

// The weight of a worker's reply, where `missing` lists exactly `overlap` other workers.
pub fn weight(worker: Int, missing: [Int]) -> Residue {
  var product: Residue = 1
  for other in missing { product = field.multiply(product, worker - other) }
  product
}

// Whether replies with these shares, weighted so, add up to each partition exactly once.
pub fn Scheme.recovers_total(self, replies: [[Share]], weights: [Residue]) -> Bool {
  require replies.size == weights.size

  var counts = List.filled(@workers, 0)
  for at, shares in replies {
    for share in shares {
      edit count = counts[share.partition]
      count = field.multiply_add(weights[at], share.coefficient, count)
    }
  }

  counts.all(count => count == 1)
}
