// The order of a finding's causes.

import flowbalance { Cause, Finding, Monitor, Network, Percent, Tolerance, outside }
import random { Rng }
import ./answers { groups, is_of_exactly, only_finding }
import ./model { window_starts }
import ./samples { chain, exact, row, within_5 }
import ./world { random_percent }

// outside -in-> a, and from a to b and to c, which bo and co lead out of. Only the meters from a
// have a tolerance, and this many side by side lead to each zone.
fn fork(percent: Percent, to_b: Size = 1, to_c: Size = 1) -> Monitor {
  var network = Network()
  for name in ["a", "b", "c"] { network.add_junction(name) }
  network.add_meter("in", outside, "a", exact)
  for (zone, count) in [("b", to_b), ("c", to_c)] {
    for at in 0..count {
      network.add_meter("a{zone} {at}", "a", zone, Tolerance { percent })
    }

    network.add_meter("{zone}o", zone, outside, exact)
  }

  Monitor(network)
}

// Whatever the meters show going into b or c comes out again.
fn record_fork(edit monitor: Monitor, supplied: Int, to_b: [Int], to_c: [Int]) {
  var readings: List<(Text, Int)> = [("in", supplied), ("bo", to_b.sum()), ("co", to_c.sum())]
  for at, amount in to_b { readings.push(("ab {at}", amount)) }
  for at, amount in to_c { readings.push(("ac {at}", amount)) }
  monitor.record(readings.map(((name, amount)) => (name[..], some(amount))))
}

const in_a: List<Cause> = [:leak("a"), :meter_reads_high("in")]
const in_b: List<Cause> = [:leak("b"), :meter_reads_low("bo")]
const in_c: List<Cause> = [:leak("c"), :meter_reads_low("co")]

test "causes that need the same share of the same tolerance share a group, in any unit" {
  factor = each(1, 10, 1000)
  var monitor = fork(0.3333, to_c: 2)
  record_fork(edit monitor, 4010 * factor, [2002 * factor], [1001 * factor, 1001 * factor])
  finding = only_finding(monitor)
  expect groups(finding) == [in_a, in_b + in_c] and is_of_exactly(finding, 6 * factor)
}

// Some amounts that add up to the total.
fn split(edit rng: Rng, total: Int) -> List<Int> {
  parts = List.filled_by(rng.below(4), _ => rng.below(total / 3))
  parts + [total - parts.sum()]
}

test "a rank goes by the exact share of a tolerance, whatever the percentage and unit" (seed: Int) {
  var rng = random.new(seed)
  percent = random_percent(edit rng)
  flow = 2000 + rng.below(100_000)
  (to_b, to_c) = (split(edit rng, flow), split(edit rng, flow))

  // Either branch has this much tolerance, in millionths, however many meters it's split among.
  tolerance = flow * percent.units
  for lost in [tolerance / 2_000_000, tolerance / 2_000_000 + 1, tolerance / 1_000_000] {
    expected: List<List<Cause>> = if lost * 2_000_000 > tolerance {
      [in_a, in_b + in_c]
    } else {
      [in_a + in_b + in_c]
    }

    for factor in [1, 2 + rng.below(1000)] {
      var monitor = fork(percent, to_b.size, to_c.size)
      supplied = (2 * flow + lost) * factor
      record_fork(edit monitor, supplied, to_b.map(n => n * factor), to_c.map(n => n * factor))
      expect groups(only_finding(monitor)) == expected
    }
  }
}

// Each interval is what in, ab and ac read.
fn fork_after(intervals: [(Int, Int, Int)]) -> Finding {
  var monitor = fork(10)
  for (supplied, ab, ac) in intervals { record_fork(edit monitor, supplied, [ab], [ac]) }
  only_finding(monitor)
}

test "a cause ranks lower if it's far-fetched in a window that isn't the clearest" {
  finding = fork_after([(2210, 2000, 200), (2690, 900, 1700)])
  expect groups(finding) == [in_a, in_b, in_c]
  expect finding.intervals == 2 and is_of_exactly(finding, 100)
}

test "an interval that isn't a window by itself makes no cause far-fetched" {
  expect groups(fork_after([(2690, 900, 1700), (2210, 2000, 200)])) == [in_a + in_b, in_c]
}

test "exactly half a tolerance isn't far-fetched, and one unit more is" {
  expect groups(fork_after([(2255, 2000, 200), (2645, 900, 1700)])) == [in_a + in_b, in_c]
  expect groups(fork_after([(2254, 2000, 200), (2646, 900, 1700)])) == [in_a, in_b, in_c]
}

// In the row, with a very loose meter out of b, the zone a loses 100, and then gains 8.
fn loss_then_gain(supply: Tolerance, ab: Tolerance) -> List<List<Cause>> {
  var monitor = Monitor(row(supply, ab, Tolerance { units: 500 }))
  monitor.record([("in", 1000), ("ab", 900), ("out", 900)])
  monitor.record([("in", 1000), ("ab", 1008), ("out", 1008)])
  groups(only_finding(monitor))
}

test "a meter's own error doesn't make its fault far-fetched, even in the other direction" {
  expect loss_then_gain(exact, Tolerance { units: 10 }) == [[:meter_reads_low("ab")], in_a]
}

test "a meter's fault stays with a leak that looks the same, though only the leak is far-fetched" {
  expect loss_then_gain(Tolerance { units: 10 }, exact) == [in_a + [:meter_reads_low("ab")]]
}

test "a leak ranks first just if it needs at most half a tolerance in every window" (seed: Int) {
  var rng = random.new(seed)
  intervals = List.filled_by(1 + rng.below(12), _ => {
    (ab, ac) = (500 + rng.below(2000), 500 + rng.below(2000))
    (ab + ac + 1 + rng.below(min(ab, ac) / 10), ab, ac)
  })

  // A leak in b has all that's lost pass ab unseen, and ab is good to a tenth of what it reads.
  windows = window_starts(intervals.size).map(start => intervals[start..])
  b_is_near =
    windows.all(each => each.sum(((supplied, ab, ac)) => 20 * (supplied - ab - ac) - ab) <= 0)
  c_is_near =
    windows.all(each => each.sum(((supplied, ab, ac)) => 20 * (supplied - ab - ac) - ac) <= 0)
  first = groups(fork_after(intervals))[0]
  expect first.has(:leak("a"))
  expect first.has(:leak("b")) == b_is_near and first.has(:leak("c")) == c_is_near
}

// The meter between a and b is ten times as loose as the others.
fn loose_middle_after(ab: Int) -> Finding {
  var monitor = Monitor(row(within_5, Tolerance { units: 50 }, within_5))
  monitor.record([("in", 1000), ("ab", ab), ("out", 960)])
  only_finding(monitor)
}

test "an explanation that needs another meter to be near its limit ranks lower" {
  at_b: List<Cause> = [:leak("b"), :meter_reads_low("out")]
  expect groups(loose_middle_after(960)) == [in_a, at_b]
  expect groups(loose_middle_after(1000)) == [at_b, in_a]
  expect groups(loose_middle_after(985)) == [in_a + at_b]
}

test "a loose meter hides neither a loss nor its size from the precise ones around it" {
  expect "{loose_middle_after(980).ranking[0][0]}" == "a leak in a, of about 40 (30 to 50)"
}

test "a leak that began while a meter was silent is equally likely on either side" {
  var monitor = Monitor(chain(within_5))
  monitor.record([("in", 101), ("ab", 100), ("bc", 99), ("out", 100)])
  monitor.record([("in", 100), ("ab", 100), ("out", 60)])
  expect monitor.diagnose().findings.map(groups)
    == [[[:leak("b"), :leak("c"), :meter_reads_low("out")]]]
}
