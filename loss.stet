// What a caller is told of workers that went wrong, and of the rounds that were lost to them.

// Why a worker made no reply to a round, and the partition that it went wrong on.
pub data Fault { worker: Int, partition: Int, reason: FaultReason }

pub type FaultReason = failed(Text) | out_of_bounds(index: Int, value: Int)

// Why a round ended without a total.
pub type Loss =
  // More workers faulted than the overlap. The faults are in worker order.
  | faults(List<Fault>)
  // The replies disagree on this partition, and on no lower one. These are all of its holders among
  // them, in order.
  | dispute(partition: Int, holders: List<Int>)

pub spec fn are_in_worker_order(faults: [Fault]) -> Bool {
  every at, fault in faults {
    every earlier in 0..at { faults[earlier].worker < fault.worker }
  }
}

FaultReason is Shown {
  fn text(self) -> Text {
    match self {
      :failed(text) => text
      :out_of_bounds(index, value) => "item {index} is {value}, which is beyond its declared bound"
    }
  }
}

Fault is Shown {
  fn text(self) -> Text { "worker {@worker}, partition {@partition}: {@reason}" }
}

Loss is Shown {
  fn text(self) -> Text {
    match self {
      :faults(faults) => {
        list = faults.map(fault => "{fault}").join("; ")
        "more workers faulted than the round could do without ({list})"
      }
      :dispute(partition, holders) => "workers {holders} don't all agree on partition {partition}"
    }
  }
}
