// Meters that show a running total. Every instrument is exact unless a test says otherwise.

import flowbalance { Balance, Monitor, Network, Reading, Tolerance, outside }
import ./answers { findings, only_finding, summary }
import ./samples { exact, row }
import ./street { gap_of, record_all, street, street_after }

test "a register with no opening reading is silent until it's read" {
  var monitor = Monitor(street())
  record_all(edit monitor, [(100, 5090), (100, 5180)])
  expect monitor.balances().pools.map(pool => pool.balance) == [Balance { entered: 100, left: 90 }]
  expect monitor.balances().gaps == gap_of(1)
}

test "a register's amount is its reading less the one before" {
  expect street_after([(100, 5090), (100, 5180)]).balances().pools.map(pool => pool.balance)
    == [Balance { entered: 200, left: 180 }]
}

test "a register is silent since its latest reading, and counts once it's read again" {
  var monitor = street_after([(100, none), (120, none)])
  expect monitor.balances().gaps == gap_of(2) and monitor.diagnose().gaps == gap_of(2)
  expect findings(monitor) == []

  record_all(edit monitor, [(80, 5270)])
  expect monitor.balances().gaps == [] and monitor.diagnose().gaps == []
  expect monitor.balances().pools.map(pool => pool.balance) == [Balance { entered: 300, left: 270 }]
  expect findings(monitor) == [
    "3: a leak in street, of exactly 30; meter main reading high, of exactly 30; "
      + "meter homes reading low, of exactly 30",
  ]

  expect findings(street_after([(100, none), (120, none), (80, 5300)])) == []
}

test "a zone that's cut off in one interval of a stretch is a gap for all of them" {
  expect street_after([(100, none), (none, none), (80, 5270)]).balances().gaps == gap_of(3)
}

// The row, in which ab is a register that opens at 0.
fn row_after(intervals: [(Int?, Int?, Int?)]) -> Monitor {
  var monitor = Monitor(row(register: "ab"), [("ab", 0)])
  for (first, ab, last) in intervals { monitor.record([("in", first), ("ab", ab), ("out", last)]) }
  monitor
}

test "a register pools its zones only until it's read again" {
  expect summary(row_after([(100, none, 70)])) == "a+b 30 in 1"
  monitor = row_after([(100, none, 70), (100, 200, 70)])
  expect summary(monitor) == "a 0 in 2, b 60 in 2"
  expect findings(monitor)
    == ["2: a leak in b, of exactly 60; meter out reading low, of exactly 60"]
}

test "a gap at one end of a stretch doesn't spread to the other" {
  expect summary(row_after([(none, none, 70), (100, 200, 70)])) == "b 60 in 2, a gap of 2"
}

test "a register that's still silent doesn't tie its intervals together" {
  expect summary(row_after([(none, none, 70), (100, none, 70)]))
    == "a+b 30 in 1, a gap of 1, b gap of 1"
}

test "stretches that overlap at a zone are balanced together" {
  var network = street()
  network.add_register("shops", "street", outside, exact)
  var monitor = Monitor(network, [("homes", 5000), ("shops", 0)])
  monitor.record([("main", 100), ("homes", 5060)])
  monitor.record([("main", 100), ("shops", 60)])
  monitor.record([("main", 100), ("homes", 5180)])
  expect summary(monitor) == "street gap of 3"

  monitor.record([("main", 100), ("homes", 5240), ("shops", 120)])
  expect summary(monitor) == "street 40 in 4"
}

test "a stretch's tolerance is its units for each interval, plus its percent of the amount" {
  for (reading, imbalance, count) in [(5292, 8, 0), (5291, 9, 1)] {
    var monitor = Monitor(street(Tolerance { units: 2, percent: 1 }), [("homes", 5000)])
    record_all(edit monitor, [(100, none), (100, none), (100, reading)])
    [pool] = monitor.balances().pools else panic("there's one pool")
    expect pool.balance.imbalance() == imbalance and pool.balance.tolerance == 8
    expect findings(monitor).size == count
  }
}

test "a window doesn't use a stretch that began before it" {
  // The last interval alone would be out in the first if it had half the stretch, and in the second
  // if it had all of it.
  expect findings(street_after([(0, none), (100, 5100)])) == []
  expect findings(street_after([(50, none), (50, 5100)])) == []
}

test "a restart keeps a register's reading from the last interval, unless it's named" {
  var kept = street_after([(100, 5090)]), named = copy kept
  kept.restart()
  record_all(edit kept, [(100, 5190)])
  expect summary(kept) == "street 0 in 1"

  named.restart([("homes", 0)])
  record_all(edit named, [(100, 100)])
  expect summary(named) == "street 0 in 1"
}

test "a register that's missing at a restart has no opening reading" {
  var monitors = [street_after([(100, none)]), street_after([(100, 5090)])]
  monitors[0].restart()
  monitors[1].restart([("homes", none)])
  for edit monitor in monitors {
    record_all(edit monitor, [(100, 5200)])
    expect summary(monitor) == "street gap of 1" and findings(monitor) == []
  }
}

test "a restart before any interval keeps the opening reading" {
  var monitor = street_after([])
  monitor.restart()
  record_all(edit monitor, [(100, 5100)])
  expect summary(monitor) == "street 0 in 1"
}

test "an ordinary meter is still refused at an opening or a restart" {
  expect Monitor(street(), [("main", 0)]) fails :not_a_store("main")
  var monitor = street_after([(100, none)])
  expect monitor.restart([("homes", 0), ("main", 0)]) fails :not_a_store("main")
  record_all(edit monitor, [(100, 5190)])
  expect summary(monitor) == "street 10 in 2"
}

test "a street of 200 homes is checked, though most intervals miss a reading" {
  names = List.filled_by(200, index => "home {index + 1}")
  var network = Network()
  network.add_junction("street")
  network.add_meter("main", outside, "street", exact)
  for name in names { network.add_register(name, "street", outside, exact) }

  var monitor = Monitor(network, names.map(name => (name[..], some(0))))
  for n in 1..=170 {
    var readings: List<Reading> = [("main", 2050)]
    for index, name in names {
      if index + 1 != n or n % 24 == 0 { readings.push((name, 10 * n)) }
    }

    monitor.record(readings)
    if n is 168 | 170 {
      expect summary(monitor)
        == if n == 168 { "street 8400 in 168" } else { "street 8400 in 168, street gap of 2" }

      finding = only_finding(monitor)
      expect finding.ranking[0].any(each => each.cause == :leak("street"))
    }
  }
}

test "any whole number is a reading, and a total that falls is a backward flow" {
  var monitor = Monitor(street())
  record_all(edit monitor, [(0, Int.max_value()), (0, Int.min_value())])
  expect monitor.balances().whole.left == 1 - (i128(1) << 64)
  expect monitor.diagnose().findings[0].ranking[0][0].size.at_least == (i128(1) << 64) - 1
}

test "a register is refused for the same reasons as any meter" {
  var network = street()
  expect network.add_register("main", "street", outside, exact) fails :name_in_use("main")
  expect network.add_register("x", "lane", outside, exact) fails :unknown_zone("lane")
  expect network.add_register("x", "street", "street", exact) fails :meter_goes_nowhere("x")
  expect network == street()
}

test "with a rollover, the amount is the shorter way round, and forward on a tie" {
  var monitor = Monitor(street(rollover: 10_000), [("homes", 9950)])
  for (main, homes) in [
    (80, 30),
    (-40, 9990),
    (5000, 4990),
    (-4999, 9991),
    (5000, 4991),
    (5000, 9991),
  ] {
    record_all(edit monitor, [(main, homes)])
    expect monitor.balances().whole.imbalance() == 0 and monitor.balances().gaps == []
  }
}

test "the smallest rollovers and the largest are followed both ways" {
  most = Int.max_value()
  (rollover, earlier, later, amount) = each(
    (2, 0, 1, 1),
    (2, 1, 0, 1),
    (2, 1, 1, 0),
    (3, 2, 0, 1),
    (3, 0, 2, -1),
    (most, most - 1, 0, 1),
    (most, 0, most - 1, -1),
    (most, 0, most / 2, most / 2),
    (most, 0, most / 2 + 1, -(most / 2)),
  )

  var monitor = Monitor(street(rollover: rollover), [("homes", earlier)])
  record_all(edit monitor, [(0, none), (0, later)])
  expect monitor.balances().whole.left == amount
}

test "a reading that a register can't show is refused, and changes nothing" {
  network = street(rollover: 10_000)
  bad = each(10_000, -1)
  expect Monitor(network, [("homes", bad)]) fails :out_of_range("homes")

  var monitor = Monitor(network, [("homes", 9999)])
  record_all(edit monitor, [(1, none)])
  expect monitor.record([("main", 100), ("homes", bad)]) fails :out_of_range("homes")
  expect monitor.restart([("homes", bad)]) fails :out_of_range("homes")
  record_all(edit monitor, [(0, 0)])
  expect summary(monitor) == "street 0 in 2"
}

test "a rollover under 2 is refused" {
  var network = street()
  expect network.add_register(
    "shops",
    "street",
    outside,
    exact,
    rollover: each(1, 0, -5),
  ) fails :rollover_too_small("shops")

  expect network == street()
}

test "a stretch of 1,000 intervals counts" {
  var monitor = street_after(List.filled(999, (100, none)))
  expect summary(monitor) == "street gap of 999"
  record_all(edit monitor, [(100, 104_990)])
  expect summary(monitor) == "street 10 in 1000"
}

test "a register is silent through a longer stretch, and counts on from the reading that ends it" {
  missed = each(1000, 1001, 2500)
  var monitor = street_after(List.filled(missed, (100, none)))
  record_all(edit monitor, [(100, 7)])
  expect summary(monitor) == "street gap of {missed + 1}"
  record_all(edit monitor, [(100, none), (100, 200)])
  expect summary(monitor) == "street 7 in 2, street gap of {missed + 1}"
}
