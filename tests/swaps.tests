// Registers that are replaced. Every instrument is exact unless a test says otherwise.

import flowbalance { Balance, Monitor, Problem, Tolerance, outside }
import ./answers { findings, summary }
import ./samples { exact }
import ./street { gap_of, record_all, street, street_after }

fn street_balance(monitor: Monitor) -> Balance {
  [pool] = monitor.balances().pools else panic("there's one pool")
  pool.balance
}

test "a stretch's amount is what the old register counted, plus what the new one has" {
  var monitor = street_after([(100, 5090)])
  monitor.swap("homes", 5130, 0)
  record_all(edit monitor, [(100, 50)])
  expect street_balance(monitor) == Balance { entered: 200, left: 180 }
  expect monitor.balances().gaps == []
  expect findings(monitor) == [
    "2: a leak in street, of exactly 20; meter main reading high, of exactly 20; "
      + "meter homes reading low, of exactly 20",
  ]
}

test "a swap changes no answer until the register is next read" {
  var monitor = street_after([(100, 5100), (120, none)])
  expect monitor.balances().gaps == gap_of(1)
  monitor.swap("homes", 5250, 7)
  expect monitor.balances().gaps == gap_of(1)
  record_all(edit monitor, [(80, none)])
  expect monitor.balances().gaps == gap_of(2)

  record_all(edit monitor, [(100, 157)])
  expect monitor.balances().gaps == [] and findings(monitor) == []
  expect street_balance(monitor) == Balance { entered: 400, left: 400 }
}

test "with a rollover, each part goes the shorter way round by itself" {
  var monitor = Monitor(street(rollover: 10_000), [("homes", 9950)])
  monitor.swap("homes", 30, 9990)
  record_all(edit monitor, [(100, 10)])
  expect summary(monitor) == "street 0 in 1"

  monitor.swap("homes", 4010, 0)
  record_all(edit monitor, [(8000, 4000)])
  expect street_balance(monitor) == Balance { entered: 8100, left: 8100 }
}

test "a register may be swapped more than once before it's next read" {
  var monitor = street_after([])
  monitor.swap("homes", 5030, 0)
  monitor.swap("homes", 20, 700)
  record_all(edit monitor, [(100, 750)])
  expect street_balance(monitor) == Balance { entered: 100, left: 100 }
}

test "a swapped stretch's tolerance is worked out from its whole amount" {
  for (reading, imbalance, count) in [(146, 4, 0), (145, 5, 1)] {
    var monitor = Monitor(street(Tolerance { units: 2, percent: 1 }), [("homes", 5000)])
    monitor.swap("homes", 5150, 0)
    record_all(edit monitor, [(300, reading)])
    expect street_balance(monitor).imbalance() == imbalance
    expect street_balance(monitor).tolerance == 4 and findings(monitor).size == count
  }
}

test "a swap that's refused changes nothing" {
  var network = street(rollover: 10_000)
  network.add_store("tank", exact)
  var monitor = Monitor(network, [("homes", 5000), ("tank", 0)])
  for name in ["main", "street", "nowhere", "tank", "outside"] {
    expect monitor.swap(name, 5050, 0) fails :not_a_register(refused) and refused == name
  }

  for (final, starting) in [(10_000, 0), (5050, -1), (-1, 0), (5050, 10_000)] {
    expect monitor.swap("homes", final, starting) fails :out_of_range("homes")
  }

  expect monitor.swap("homes", none, 10_000) fails :out_of_range("homes")
  monitor.record([("main", 100), ("homes", 5100), ("tank", 0)])
  expect summary(monitor) == "street 0 in 1, tank 0 in 1"
  expect "{Problem.not_a_register("main")}" == `there's no register named "main"`
}

test "a swap waits through an interval that's refused" {
  var monitor = street_after([])
  monitor.swap("homes", 5040, 0)
  expect monitor.record([("homes", 60), ("nowhere", 0)]) fails :nothing_to_read("nowhere")
  record_all(edit monitor, [(100, 60)])
  expect summary(monitor) == "street 0 in 1"
}

test "a swap doesn't begin a stretch for a register that has never been read" {
  var monitor = Monitor(street())
  monitor.swap("homes", 5040, 0)
  record_all(edit monitor, [(100, 60), (100, 150)])
  expect summary(monitor) == "street 10 in 1, street gap of 1"
}

test "a swap doesn't change the longest stretch" {
  for (missed, expected) in [(999, "street 0 in 1000"), (1000, "street gap of 1001")] {
    var monitor = street_after(List.filled(missed, (1, none)))
    monitor.swap("homes", 5000 + missed, 0)
    record_all(edit monitor, [(1, 1)])
    expect summary(monitor) == expected
  }
}

test "with no rollover, any whole numbers are a swap's readings" {
  (least, most) = (Int.min_value(), Int.max_value())
  var monitor = Monitor(street(), [("homes", least)])
  for _ in 0..3 { monitor.swap("homes", most, least) }
  record_all(edit monitor, [(0, most)])
  amount = 4 * ((i128(1) << 64) - 1)
  expect street_balance(monitor).left == amount
  expect monitor.diagnose().findings[0].ranking[0][0].size.at_least == amount
}

test "with no final reading, the register is silent through that stretch, and keeps the past" {
  var monitor = street_after([(100, 5090), (100, none)])
  monitor.swap("homes", none, 0)
  expect summary(monitor) == "street 10 in 1, street gap of 1"
  record_all(edit monitor, [(100, none), (100, 150)])
  expect summary(monitor) == "street 10 in 1, street gap of 3"

  record_all(edit monitor, [(100, 245)])
  expect summary(monitor) == "street 15 in 2, street gap of 3"
}

test "one missing final reading silences the stretch, whatever other swaps it has" {
  finals: List<(Int?, Int?)> = [(none, 20), (5030, none)]
  for (first, second) in finals {
    var monitor = street_after([])
    monitor.swap("homes", first, 0)
    monitor.swap("homes", second, 700)
    record_all(edit monitor, [(100, 750), (100, 850)])
    expect summary(monitor) == "street 0 in 1, street gap of 1" and findings(monitor) == []
  }
}

// The street after one interval, with a swap since.
fn just_swapped(final: Int? = 5140) -> Monitor {
  var monitor = street_after([(100, 5100)])
  monitor.swap("homes", final, 0)
  monitor
}

test "a restart that doesn't name the register leaves its swap in place" {
  var monitor = just_swapped()
  for _ in 0..each(1, 2) { monitor.restart() }
  record_all(edit monitor, [(100, 60)])
  expect street_balance(monitor) == Balance { entered: 100, left: 100 }
  expect summary(monitor) == "street 0 in 1"
}

test "a swap with no final reading stays in place too" {
  var monitor = just_swapped(none)
  monitor.restart()
  record_all(edit monitor, [(100, 60)])
  expect summary(monitor) == "street gap of 1"
}

test "a restart that names the register cancels its swaps, even with the total that it had" {
  finals: List<Int?> = [5140, none]
  var monitor = just_swapped(each(finals))
  if each(false, true) { monitor.swap("homes", 5, 900) }
  total = each(10, 5100)
  monitor.restart([("homes", total)])
  record_all(edit monitor, [(100, total + 100)])
  expect street_balance(monitor) == Balance { entered: 100, left: 100 }
  expect summary(monitor) == "street 0 in 1"
}

test "a restart that's refused cancels no swap" {
  var monitor = just_swapped()
  expect monitor.restart([("homes", 10), ("main", 0)]) fails :not_a_store("main")
  record_all(edit monitor, [(100, 60)])
  expect summary(monitor) == "street 0 in 2"
}

test "a restart cancels the swaps of just the registers that it names" {
  var network = street()
  network.add_register("shops", "street", outside, exact)
  var monitor = Monitor(network, [("homes", 5000), ("shops", 300)])
  monitor.swap("homes", 5040, 0)
  monitor.swap("shops", 310, 0)
  monitor.restart([("shops", 5)])
  monitor.record([("main", 100), ("homes", 30), ("shops", 35)])
  expect summary(monitor) == "street 0 in 1"
}

test "after a swap's interval, a restart keeps the new register's reading, or that it was missing" {
  readings: List<(Int?, Text)> = [(60, "street 0 in 1"), (none, "street gap of 1")]
  for (reading, expected) in readings {
    var monitor = just_swapped()
    record_all(edit monitor, [(100, reading)])
    monitor.restart()
    record_all(edit monitor, [(100, 160)])
    expect summary(monitor) == expected
  }
}
