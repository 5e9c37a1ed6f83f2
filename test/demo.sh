#!/bin/sh
# Different workers are missing on each run, and the fit has to come out the same.
set -e
stet build demo/main.stet -o tmp/demo
for run in 1 2 3; do
  output=$(tmp/demo)
  echo "$output" | grep -x 'slope 3.000361, intercept -2.000390'
done

# This fit loses two rounds to long steps, and has a worker that always fails.
stet build demo/back_off.stet -o tmp/back_off
test "$(tmp/back_off)" = 'backing off from a step of 1, after 3 faults
backing off from a step of 0.25, after 3 faults
rate 20.0000'

# The resamples come from a fixed seed.
stet build demo/bootstrap.stet -o tmp/bootstrap
test "$(tmp/bootstrap)" = '90% of the means are from 18.25 to 22'
