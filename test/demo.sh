#!/bin/sh
# Different workers are missing on each run, and the fit has to come out the same.
set -e
stet build demo/main.stet -o tmp/demo
for run in 1 2 3; do
  output=$(tmp/demo)
  echo "$output" | grep -x 'slope 3.000361, intercept -2.000390'
done
