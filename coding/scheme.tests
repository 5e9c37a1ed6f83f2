expect Scheme { workers: 5, overlap: 2 }.partitions(4) == [4, 0, 1]

test "with no overlap, a reply is the plain partial sum" {
  expect Scheme { workers: 3, overlap: 0 }.shares(2) == [Share { partition: 2, coefficient: 1 }]
  expect weight(2, []) == 1
}

test "each partition has one more holder than may be missing" {
  scheme = Scheme { workers: 6, overlap: each(0..6) }
  assignments = List.filled_by(6, worker => scheme.partitions(worker))
  for partition in 0..6 {
    expect assignments.count(held => held.has(partition)) == scheme.overlap + 1
  }
}

fn recovers_without(scheme: Scheme, missing: [Int]) -> Bool {
  present =
    List.filled_by(scheme.workers, worker => worker).filter(worker => not missing.has(worker))
  shares = present.map(worker => scheme.shares(worker))
  scheme.recovers_total(
    shares.map(list => list[..]),
    present.map(worker => weight(worker, missing)),
  )
}

test "the weights count each partition once, whoever is missing" {
  workers = each(1..=7)
  everyone = List.filled_by(workers, worker => worker)
  for set in 0..(1 << workers) - 1 {
    missing = everyone.filter(worker => ((set >> worker) & 1) == 1)
    expect recovers_without(Scheme { workers, overlap: missing.size }, missing)
  }
}

test "weights for the wrong number of missing workers don't pass" {
  scheme = Scheme { workers: 5, overlap: 2 }
  expect not recovers_without(scheme, [1])
  expect not recovers_without(scheme, [0, 1, 3])
}
