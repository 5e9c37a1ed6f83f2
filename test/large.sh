#!/bin/sh
# Runs the vector code and real threads at full size. The benchmark panics at a wrong total.
set -e
stet build bench/main.stet -o tmp/bench
for settings in "" careful; do
  tmp/bench 4 1 5000003 3 $settings
  tmp/bench 20 9 200001 4 $settings
  tmp/bench 4 1 17 20000 $settings
  for overlap in 0 127 254; do
    tmp/bench 255 $overlap 100 3 $settings
  done
done

# A fit also panics at a wrong total.
stet build bench/fit.stet -o tmp/fit
for min_overlap in 0 2; do
  tmp/fit 1000000 10 $min_overlap
  tmp/fit 200 5000 $min_overlap
  tmp/fit 1000000 10 $min_overlap careful
  tmp/fit 200 5000 $min_overlap careful
done
