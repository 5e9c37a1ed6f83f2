expect Scheme { workers: 5, overlap: 2 }.partitions(4) == [4, 0, 1]

test "with no overlap, a reply is the plain partial sum" {
  expect Scheme { workers: 3, overlap: 0 }.shares(2) == [Share { partition: 2, coefficient: 1 }]
  expect Scheme { workers: 3, overlap: 0 }.scales([]) == [1, 1, 1]
}

test "each partition has one more holder than may be missing" {
  scheme = Scheme { workers: 6, overlap: each(0..6) }
  assignments = List.filled_by(6, worker => scheme.partitions(worker))
  for partition in 0..6 {
    expect assignments.count(held => held.has(partition)) == scheme.overlap + 1
  }
}

fn recovers_without(scheme: Scheme, missing: [Int]) -> Bool {
  present =
    List.filled_by(scheme.workers, worker => worker).filter(worker => not missing.has(worker))
  shares = present.map(worker => scheme.shares(worker))
  scales = scheme.scales(missing)
  scheme.recovers_total(shares.map(list => list[..]), present.map(worker => scales[worker]))
}

test "the scales count each partition once, whoever is missing" {
  workers = each(1..=11)
  everyone = List.filled_by(workers, worker => worker)
  for set in 0..(1 << workers) - 1 {
    missing = everyone.filter(worker => ((set >> worker) & 1) == 1)
    expect recovers_without(Scheme { workers, overlap: missing.size }, missing)
  }
}

test "scales for the wrong missing workers, or too many, don't pass" {
  scheme = Scheme { workers: 5, overlap: 2 }
  shares = List.filled_by(3, worker => scheme.shares(worker))
  expect scheme.recovers_total(shares.map(list => list[..]), scheme.scales([3, 4])[..3])
  expect not scheme.recovers_total(shares.map(list => list[..]), scheme.scales([1, 4])[..3])
  expect not recovers_without(scheme, [0, 1, 3])
}

test "a partition's holders have different points, however the ring is cut" {
  workers = each(1..=40)
  for overlap in 0..workers {
    scheme = Scheme { workers, overlap }
    for first in 0..workers {
      points = List.filled_by(overlap + 1, step => scheme.point((first + step) % workers))
      expect Set.of(points).size == overlap + 1 and points.all(at => 0 <= at < scheme.points())
    }
  }
}

test "8 workers with an overlap of 2 have small coefficients, and 4 replies give the total" {
  scheme = Scheme { workers: 8, overlap: 2 }
  worker = each(0..8)
  expect scheme.shares(worker).all(share => share.coefficient.abs() <= 3)
  expect scheme.scales([worker, (worker + each(1..8)) % 8]).count(scale => scale != 0) == 4
}
