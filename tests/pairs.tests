// Examples of two faults at once.

import flowbalance { Cause, Explanation, Monitor, Network, Pair, Reading, Tolerance, outside }
import ./answers { findings }
import ./samples { chain, chain_after, within_5 }

fn pairs(monitor: Monitor) -> List<Pair> {
  :listed(found) = monitor.diagnose().pairs else panic("there aren't too many pairs")
  found
}

fn described(monitor: Monitor) -> List<Text> {
  pairs(monitor).map(pair => "{side(pair.first)}; {side(pair.second)}")
}

fn side(explanations: [Explanation]) -> Text {
  size = explanations[0].size
  expect explanations.all(each => each.size == size)
  "{explanations.map(each => "{each.cause}").join(" or ")}, {size}"
}

const loss_in_a = "a leak in a or meter in reading high"
const loss_in_c = "a leak in c or meter out reading low"
const gain_in_c = "an unmetered inflow to c or meter out reading high"

test "two bad meters are listed as a pair, though there are three findings" {
  monitor = chain_after(1000, 600, 700, 1000)
  expect monitor.diagnose().findings.size == 3
  expect described(monitor) == [
    "meter ab reading low, about 400 (390 to 410); meter bc reading low, about 300 (290 to 310)",
  ]

  expect pairs(monitor)[0].intervals == 1
}

test "two meters that read equally low are listed with the leak and inflow that look the same" {
  expect described(chain_after(100, 60, 60, 100)) == [
    "{loss_in_a}, about 40 (30 to 50); {gain_in_c}, about 40 (30 to 50)",
    "meter ab reading low, about 40 (30 to 50); meter bc reading low, about 40 (30 to 50)",
  ]
}

test "two loose meters that read low are the findings, and the only pair" {
  var network = Network()
  for name in ["a", "b", "c", "d"] { network.add_junction(name) }
  network.add_meter("in", outside, "a", within_5)
  for (from, to) in [("a", "b"), ("b", "c"), ("c", "d")] {
    network.add_meter("{from}{to}", from, to, Tolerance { units: 20 })
  }

  network.add_meter("out", "d", outside, within_5)
  var monitor = Monitor(network)
  monitor.record([("in", 140), ("ab", 80), ("bc", 130), ("cd", 100), ("out", 150)])
  expect findings(monitor) == [
    "1: meter ab reading low, of about 65 (45 to 85)",
    "1: meter cd reading low, of about 45 (25 to 65)",
  ]

  expect described(monitor)
    == ["meter ab reading low, about 65 (45 to 85); meter cd reading low, about 45 (25 to 65)"]
}

test "a leak that's in no finding is in a pair" {
  expect described(chain_after(1000, 1000, 700, 1200)) == [
    "a leak in b, about 300 (290 to 310); {gain_in_c}, about 500 (490 to 510)",
    "an unmetered inflow to b, about 200 (190 to 210); meter bc reading low, about 500 (490 to 510)",
    "{gain_in_c}, about 200 (190 to 210); meter bc reading low, about 300 (290 to 310)",
  ]
}

test "a cause's size depends on the pair that it's in" {
  expect described(chain_after(200, 200, 60, 100)) == [
    "a leak in b, about 140 (130 to 150); {gain_in_c}, about 40 (30 to 50)",
    "a leak in b, about 100 (90 to 110); meter bc reading low, about 40 (30 to 50)",
    "{loss_in_c}, about 100 (90 to 110); meter bc reading low, about 140 (130 to 150)",
  ]
}

test "no pairs are listed if fewer than two faults are needed, or more" {
  for (monitor, count) in [
    (chain_after(100, 100, 100, 100), 0),
    (chain_after(100, 100, 60, 100), 1),
    (chain_after(1000, 900, 700, 400), 3),
  ] {
    expect monitor.diagnose().findings.size == count and pairs(monitor) == []
  }
}

fn homes(street: Str) -> List<Text> { List.filled_by(1000, number => "{number} {street}") }

fn losses_in(street: Str) -> List<Cause> {
  ends: List<Cause> = [:leak(street), :meter_reads_high("{street} main")]
  ends + homes(street).map(home => Cause.meter_reads_low(home))
}

test "a million pairs of lookalikes aren't too many" {
  var network = Network(), readings = List<(Text, Int)>()
  for (street, supplied) in [("north", 11_200), ("south", 12_000)] {
    network.add_junction(street)
    network.add_meter("{street} main", outside, street, Tolerance { percent: 2 })
    readings.push(("{street} main", supplied))
    for home in homes(street) {
      network.add_meter(home, street, outside, Tolerance { percent: 2 })
      readings.push((home, 10))
    }
  }

  var monitor = Monitor(network)
  monitor.record(readings.map(((name, amount)) => (name[..], some(amount))))
  [pair] = pairs(monitor) else panic("the pairs stand together")
  expect pair.first.map(each => each.cause) == losses_in("north")
  expect pair.second.map(each => each.cause) == losses_in("south")
  expect pair.first.all(each => each.size.at_least == 776 and each.size.at_most == 1624)
  expect pair.second.all(each => each.size.at_least == 1560 and each.size.at_most == 2440)
}

test "a pair's sizes cover the window in which both faults show" {
  var monitor = Monitor(chain(within_5))
  for _ in 0..99 {
    monitor.record([("in", 1000), ("ab", 900), ("bc", 900), ("out", 900)])
  }

  monitor.record([("in", 1000), ("ab", 900), ("bc", 900), ("out", 850)])
  expect monitor.diagnose().findings.map(finding => finding.intervals) == [100, 1]
  expect described(monitor)
    == ["{loss_in_a}, about 100 (90 to 110); {loss_in_c}, about 50 (40 to 60)"]
  expect pairs(monitor)[0].intervals == 1
}

test "if no window shows both faults, a pair's sizes reach back to the earlier one" {
  var monitor = Monitor(chain(within_5))
  for _ in 0..8 {
    monitor.record([("in", 900), ("ab", 900), ("bc", 900), ("out", 900)])
  }

  monitor.record([("in", 1000), ("ab", 900), ("bc", 900), ("out", 900)])
  monitor.record([("in", 900), ("ab", 900), ("bc", 900), ("out", 885)])
  expect described(monitor)
    == ["{loss_in_a}, about 100 (80 to 120); {loss_in_c}, about 17 (0 to 35)"]
  expect pairs(monitor)[0].intervals == 2
}

test "an instrument that has erred both ways is a pair by itself" {
  var monitor = chain_after(100, 160, 100, 100)
  monitor.record([("in", 100), ("ab", 70), ("bc", 100), ("out", 100)])
  expect described(monitor)
    == ["meter ab reading low, at least 0; meter ab reading high, at least 10"]
}

test "a fault that silence hides in the pair's window has a size with no upper end" {
  var network = Network()
  for name in ["x", "y", "z"] { network.add_store(name, Tolerance {}) }
  network.add_meter("xy", "x", "y", Tolerance {})
  var monitor = Monitor(network, [("x", 500), ("y", 500), ("z", 500)])

  // Over all three intervals, the meter leads out of a pool of x and y, and back into it.
  monitor.record([("y", 500), ("z", 400)])
  monitor.record([("xy", 0), ("x", 470), ("z", 400)])
  monitor.record([("x", 470), ("y", 530), ("z", 400)])
  expect described(monitor).has(
    "a leak in z or the gauge of z drifting down, exactly 100; meter xy reading low, at least 0"
  )
}

test "the largest readings give a pair its exact sizes" {
  var monitor = Monitor(chain(Tolerance {}))
  most = Int.max_value()
  for _ in 0..3 {
    monitor.record([("in", most), ("ab", Int.min_value()), ("bc", 0), ("out", most)])
  }

  expect described(monitor) == [
    "meter ab reading low, exactly 55340232221128654845; meter bc reading low, exactly 27670116110564327421",
  ]
}

test "the pairs' order doesn't depend on the order of the readings" {
  var monitor = Monitor(chain(within_5))
  monitor.record([("out", 100), ("bc", 60), ("ab", 200), ("in", 200)])
  expect pairs(monitor) == pairs(chain_after(200, 200, 60, 100))
}
