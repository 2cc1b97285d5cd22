// The limits that README.md warns of, and its ways to avoid them. Every instrument is exact unless
// a test says otherwise.

import flowbalance { Gap, Monitor, Network, Tolerance }
import ./answers { findings, is_of_exactly, only_finding, size_of, summary }
import ./samples { exact, row }
import ./street { record_all, street }

// The findings if, in the last interval, the street loses or gains just this much.
fn loss_of(size: Int) -> List<Text> {
  [
    "1: a leak in street, of exactly {size}; meter main reading high, of exactly {size}; "
      + "meter homes reading low, of exactly {size}",
  ]
}

fn gain_of(size: Int) -> List<Text> {
  [
    "1: an unmetered inflow to street, of exactly {size}; "
      + "meter main reading low, of exactly {size}; meter homes reading high, of exactly {size}",
  ]
}

test "a range goes by its own window, though the opening level would narrow it" {
  var network = Network()
  network.add_store("tank", Tolerance { units: 20 })
  var monitor = Monitor(network, [("tank", 1000)])
  for level in [1040, 900] { monitor.record([("tank", level)]) }
  expect findings(monitor) == [
    "1: a leak in tank, of about 140 (100 to 180); "
      + "the gauge of tank drifting down, of about 140 (100 to 180)",
  ]
}

test "a missing reading at the edge can hide a leak that was already reported" {
  var monitor = Monitor(row(ab: Tolerance { units: 100 }))
  monitor.record([("in", 1040), ("ab", 1000), ("out", 1000)])
  expect is_of_exactly(only_finding(monitor), 40)

  monitor.record([("in", 1040), ("ab", 1000), ("out", none)])
  expect findings(monitor) == []
  expect monitor.diagnose().gaps == [Gap { zone: "b", intervals: 1 }]
}

test "with a register at the edge, that leak is reported again once the register is read" {
  var monitor = Monitor(row(ab: Tolerance { units: 100 }, register: "out"), [("out", 0)])
  totals: List<Int?> = [1000, none, 3000]
  for total in totals { monitor.record([("in", 1040), ("ab", 1000), ("out", total)]) }
  expect is_of_exactly(only_finding(monitor), 120)
}

test "skipping a refused interval makes a false fault, unless it's recorded again" {
  var skipped = Monitor(street(rollover: 10_000), [("homes", 5000)])
  expect record_all(edit skipped, [(100, -1)]) fails :out_of_range("homes")
  var repeated = copy skipped
  record_all(edit skipped, [(100, 5200)])
  expect findings(skipped) == gain_of(100)

  record_all(edit repeated, [(100, none), (100, 5200)])
  expect findings(repeated) == [] and repeated.diagnose().gaps == []
}

// The street, with a swap in its first interval.
fn swapped_at_once() -> Monitor {
  var monitor = Monitor(street(), [("homes", 5100)])
  monitor.swap("homes", 5140, 0)
  monitor
}

test "a swap that's reported twice counts as two" {
  var monitor = swapped_at_once()
  monitor.swap("homes", 5140, 0)
  record_all(edit monitor, [(100, 60)])
  expect findings(monitor) == gain_of(5140)
}

test "a swap that's reported late makes a false fault, though the totals come right" {
  var monitor = Monitor(street(), [("homes", 5100)])
  record_all(edit monitor, [(100, 60)])
  monitor.swap("homes", 5140, 0)
  record_all(edit monitor, [(100, 160)])
  expect findings(monitor) == gain_of(5140) and summary(monitor) == "street 0 in 2"
}

test "a swap may be reported late if the register is left unread until then" {
  var monitor = Monitor(street(), [("homes", 5100)])
  record_all(edit monitor, [(100, none)])
  monitor.swap("homes", 5140, 0)
  record_all(edit monitor, [(100, 160)])
  expect findings(monitor) == [] and summary(monitor) == "street 0 in 2"
}

test "a restart that gives a swap's starting reading drops what the old register counted" {
  var monitor = swapped_at_once()
  monitor.restart([("homes", 0)])
  record_all(edit monitor, [(100, 60)])
  expect findings(monitor) == loss_of(40)
}

// Two registers lead from a to b, and are read in turn for 100 intervals, or both in one of those.
// The meter out of b reads 900, or `last_out` in the last interval.
fn read_in_turn(last_out: Int?, both_at: Int? = none) -> Monitor {
  var network = row(register: "ab")
  network.add_register("bypass", "a", "b", exact)
  var monitor = Monitor(network, [("ab", 0), ("bypass", 0)])
  for n in 1..=100 {
    monitor.record([
      ("in", 1000),
      ("ab", if n % 2 == 1 or n == both_at { 500 * n } else { none }),
      ("bypass", if n % 2 == 0 or n == both_at { 500 * n } else { none }),
      ("out", if n < 100 { 900 } else { last_out }),
    ])
  }

  monitor
}

test "with registers that are read in turn, one missing reading can blank the whole history" {
  finding = only_finding(read_in_turn(900))
  expect finding.intervals == 100 and is_of_exactly(finding, 10_000)

  expect findings(read_in_turn(none)) == []
  expect summary(read_in_turn(none)) == "a gap of 100, b gap of 100"
}

test "reading both registers in one interval keeps the history until then" {
  expect summary(read_in_turn(none, both_at: 90))
    == "a 0 in 90, b 9000 in 90, a gap of 10, b gap of 10"
}

test "a flow that reverses within a stretch gets too little tolerance" {
  var monitor = Monitor(street(Tolerance { percent: 2 }), [("homes", 0)])
  record_all(edit monitor, [(1000, none), (-1000, 10)])
  expect monitor.balances().pools.map(pool => pool.balance.tolerance) == [0]
  finding = only_finding(monitor)
  expect finding.intervals == 2
  expect size_of(finding, :unmetered_inflow("street")) == "about 10 (9 to 11)"
}
