#!/bin/sh
# Whatever a network's shape, and whatever order it's listed in, a few faults among 1,000 zones take
# seconds to diagnose.
set -e
. test/support/timing.sh
mkdir -p tmp
stet build bench/shapes.stet -o tmp/drawn >/dev/null

for seed in $(seq 24); do
  expect_within 30 "^[1-9][0-9]* findings" tmp/drawn drawn 1000 200 1 "$seed"
done

exit $status
