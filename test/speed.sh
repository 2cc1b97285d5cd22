#!/bin/sh
# A diagnosis of a town's network has to take seconds, and not minutes. Each case needs a few seconds
# at most, and its limit is on processor time, so that a busy machine doesn't fail it.
set -e
mkdir -p tmp
stet build bench/main.stet -o tmp/bench >/dev/null
stet build bench/pairs.stet -o tmp/pairs >/dev/null
stet build bench/shapes.stet -o tmp/shapes >/dev/null
status=0

# The arguments are the benchmark's: width, intervals, leaks, and percent of readings missing.
expect_quick() {
  if ! output=$(ulimit -t 15 && tmp/bench "$@"); then
    echo "bench $*: failed, or took more than 15 s"
    status=1
  elif ! echo "$output" | grep -q "rank $3 of the $3 leaks first"; then
    echo "bench $*: missed a leak: $output"
    status=1
  fi
}

expect_quick 16 168 40 10  # A town, with some of everything
expect_quick 20 100 200 1  # Many leaks
expect_quick 12 1000 20 10 # Many different pools, from a long time with patchy readings
expect_quick 48 100 20 1   # Many zones
expect_quick 48 100 2 1    # Many zones, and a pair to find among them

expect_quick 16 168 40 10 registers
expect_quick 48 100 20 1 registers
expect_quick 24 999 20 1 registers stalled # As many intervals are held back as there can be
expect_quick 48 100 20 1 registers swapped # Every register is swapped in every interval

# The arguments are the mains, the zones along each, and how many pairs there should be.
expect_pairs() {
  if ! output=$(ulimit -t 30 && tmp/pairs "$1" "$2"); then
    echo "pairs $*: failed, or took more than 30 s"
    status=1
  elif ! echo "$output" | grep -q "$1 findings, and $3 pairs"; then
    echo "pairs $*: wrong count: $output"
    status=1
  fi
}

expect_pairs 2 100 10000       # Many pairs fit
expect_pairs 2 1000 "too many" # A million do
expect_pairs 3 1000 0          # Many causes fit each finding, and no pair is enough

# The first argument is what should be found, and the rest are those of bench/shapes.stet.
expect_shape() {
  found=$1
  shift
  if ! output=$(ulimit -t 30 && tmp/shapes "$@"); then
    echo "shapes $*: failed, or took more than 30 s"
    status=1
  elif ! echo "$output" | grep -q "^$found"; then
    echo "shapes $*: expected $found: $output"
    status=1
  fi
}

expect_shape "1 findings, with 2002 causes" pipe 2000 720 1 # Many causes, along one long path
expect_shape "20 findings" trunk 200 8760 1                 # Millions of totals
expect_shape "8 findings" grid 40 24 0                      # Many causes that are all as good

exit $status
