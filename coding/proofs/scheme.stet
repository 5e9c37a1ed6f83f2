// Why the code works.
part of scheme

// However many of the permitted workers are missing, each partition has a holder left.
pub proof fn each_partition_has_enough_holders(scheme: Scheme, partition: Int) {
  require 0 <= partition < scheme.workers
  claim range_list(0, scheme.workers).count(worker => scheme.holds(worker, partition))
    == scheme.overlap + 1

  prove every end in 0..scheme.workers + 1 {
    range_list(0, end).count(worker => scheme.holds(worker, partition))
      == max(min(end, partition + 1) - max(partition - scheme.overlap, 0), 0)
        + max(end - (partition - scheme.overlap + scheme.workers), 0)
  }
}
