#!/bin/sh
# A report for a worker that doesn't exist breaks a requirement of the call.
set -e
mkdir -p tmp
cat > tmp/no_such_worker.stet <<'END'
import gradsum

fn main() {
  args = Env.args()
  worker = args[1].to_int() else panic("it's a number")
  config = gradsum.Config { partition_bounds: List.filled(4, 1), vector_size: 1, work_budget: 2 }
  var lab = gradsum.Coordinator.new(config)
  id = lab.begin_round(Clock.monotonic()).id
  if args[0] == "fault" {
    _ = lab.report_fault(id, gradsum.Fault { worker, partition: 0, reason: :failed("x") })
  } else {
    lab.record_progress(id, worker, 1, Clock.monotonic())
  }
}
END
stet build tmp/no_such_worker.stet -o tmp/no_such_worker
for report in fault progress; do
  tmp/no_such_worker $report 3
  for worker in 4 -1; do
    tmp/no_such_worker $report $worker 2>&1 | grep -i require
  done
done
