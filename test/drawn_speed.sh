#!/bin/sh
# Whatever a network's shape, and whatever order it's listed in, a few faults among 1,000 zones take
# seconds to diagnose. The limit is on processor time, so that a busy machine doesn't fail it.
set -e
mkdir -p tmp
stet build bench/shapes.stet -o tmp/drawn >/dev/null
status=0

for seed in $(seq 24); do
  if ! output=$(ulimit -t 30 && tmp/drawn drawn 1000 200 1 "$seed"); then
    echo "shapes drawn 1000 200 1 $seed: failed, or took more than 30 s"
    status=1
  elif echo "$output" | grep -q "^0 findings"; then
    echo "shapes drawn 1000 200 1 $seed: found nothing"
    status=1
  fi
done

exit $status
