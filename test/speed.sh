#!/bin/sh
# A diagnosis of a town's network has to take seconds, and not minutes. Each case needs a few seconds
# at most.
set -e
. test/support/timing.sh
mkdir -p tmp
stet build bench/main.stet -o tmp/bench >/dev/null
stet build bench/pairs.stet -o tmp/pairs >/dev/null
stet build bench/shapes.stet -o tmp/shapes >/dev/null

# The arguments are the benchmark's: width, intervals, leaks, and percent of readings missing.
expect_quick() { expect_within 15 "rank $3 of the $3 leaks first" tmp/bench "$@"; }

expect_quick 16 168 40 10  # A town, with some of everything
expect_quick 20 100 200 1  # Many leaks
expect_quick 12 1000 20 10 # Many different pools, from a long time with patchy readings
expect_quick 48 100 20 1   # Many zones
expect_quick 48 100 2 1    # Many zones, and a pair to find among them

expect_quick 16 168 40 10 registers
expect_quick 48 100 20 1 registers
expect_quick 24 999 20 1 registers stalled # As many intervals are held back as there can be
expect_quick 48 100 20 1 registers swapped # Every register is swapped in every interval

# The arguments are the mains, the zones along each, and how many pairs there should be.
expect_pairs() { expect_within 30 "$1 findings, and $3 pairs" tmp/pairs "$1" "$2"; }

expect_pairs 2 100 10000       # Many pairs fit
expect_pairs 2 1000 "too many" # A million do
expect_pairs 3 1000 0          # Many causes fit each finding, and no pair is enough

# Many causes, along one long path
expect_within 30 "^1 findings, with 2002 causes" tmp/shapes pipe 2000 720 1

# Millions of totals
expect_within 30 "^20 findings" tmp/shapes trunk 200 8760 1

# Many causes that are all as good
expect_within 30 "^8 findings" tmp/shapes grid 40 24 0

exit $status
