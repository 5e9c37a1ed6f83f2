test "a round that's lost to faults says what each of them was" {
  loss = Loss.faults([
    Fault { worker: 1, partition: 2, reason: :failed("disk error") },
    Fault { worker: 3, partition: 0, reason: :out_of_bounds(7, -1001) },
  ])

  expect "{loss}"
    == "more workers faulted than the round could do without (worker 1, partition 2: disk error; "
      + "worker 3, partition 0: item 7 is -1001, which is beyond its declared bound)"
}

expect "{Loss.dispute(6, [4, 5, 6])}" == "workers [4, 5, 6] don't all agree on partition 6"
