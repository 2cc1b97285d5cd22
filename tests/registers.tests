// Meters that show a running total. Every instrument is exact unless a test says otherwise.

import flowbalance { Balance, Cause, Gap, Monitor, Network, Tolerance, outside }

const exact = Tolerance {}

// outside -main-> street -homes-> outside, in which homes is a register.
fn street(homes: Tolerance = exact) -> Network {
  var network = Network()
  network.add_junction("street")
  network.add_meter("main", outside, "street", exact)
  network.add_register("homes", "street", outside, homes)
  network
}

fn record_all(edit monitor: Monitor, intervals: [(Int?, Int?)]) {
  for (main, homes) in intervals { monitor.record([("main", main), ("homes", homes)]) }
}

fn gap_of(intervals: Int) -> List<Gap> { [Gap { zone: "street", intervals }] }

test "a register with no opening reading is silent until it's read" {
  var monitor = Monitor(street())
  record_all(edit monitor, [(100, 5090), (100, 5180)])
  expect monitor.balances().pools.map(pool => pool.balance) == [Balance { entered: 100, left: 90 }]
  expect monitor.balances().gaps == gap_of(1)
}

test "a register is silent since its latest reading, and counts once it's read again" {
  var monitor = Monitor(street())
  record_all(edit monitor, [(100, 5000), (100, none), (120, none)])
  expect monitor.balances().gaps == gap_of(3) and monitor.diagnose().gaps == gap_of(3)

  record_all(edit monitor, [(80, 5270)])
  expect monitor.balances().whole == Balance { entered: 300, left: 270 }
  expect monitor.diagnose().gaps == gap_of(1) and monitor.diagnose().findings.size == 1
}

test "any whole number is a reading, and a total that falls is a backward flow" {
  var monitor = Monitor(street())
  record_all(edit monitor, [(0, Int.max_value()), (0, Int.min_value())])
  expect monitor.balances().whole.left == 1 - (i128(1) << 64)
  expect monitor.diagnose().findings[0].ranking[0][0].size.at_least == (i128(1) << 64) - 1
}

test "a register is refused for the same reasons as any meter" {
  var network = street()
  expect network.add_register("main", "street", outside, exact) fails :name_in_use("main")
  expect network.add_register("x", "lane", outside, exact) fails :unknown_zone("lane")
  expect network.add_register("x", "street", "street", exact) fails :meter_goes_nowhere("x")
  expect network == street()
}
