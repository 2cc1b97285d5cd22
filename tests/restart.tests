// Restarts, with and without new levels for the stores.

import flowbalance { Gap, Monitor, Network, Reading, outside }
import ./answers { causes, only_finding, size_of, sizes, summary }
import ./samples { exact, tank_and_town }

test "a restart forgets a leak that was repaired, and keeps the store's level" {
  var monitor = Monitor(tank_and_town(exact, exact), [("tank", 500)])
  monitor.record([("fill", 100), ("draw", 70), ("use", 60), ("tank", 530)])
  expect sizes(monitor) == ["exactly 10"]

  monitor.restart()
  expect causes(monitor) == [] and monitor.balances().intervals == 0
  monitor.record([("fill", 100), ("draw", 70), ("use", 70), ("tank", 557)])
  expect sizes(monitor) == ["exactly 3"] and monitor.diagnose().gaps == []
}

test "a mended gauge's correction is reported if the restart isn't given its level" {
  mended: List<Reading> = [("fill", 70), ("draw", 70), ("use", 70), ("tank", 500)]
  var monitor = Monitor(tank_and_town(exact, exact), [("tank", 500)])
  monitor.record([("fill", 70), ("draw", 70), ("use", 70), ("tank", 400)])
  monitor.restart()
  monitor.record(mended)
  expect size_of(only_finding(monitor), :gauge_drifts_up("tank")) == "exactly 100"

  monitor.restart()
  monitor.record(mended)
  expect causes(monitor) == []
}

test "a restart while a store's level is missing doesn't take it for zero, or for the last one" {
  var monitor = Monitor(tank_and_town(exact, exact), [("tank", 500)])
  monitor.record([("fill", 100), ("draw", 70), ("use", 70)])
  monitor.restart()
  monitor.record([("fill", 100), ("draw", 70), ("use", 70), ("tank", 560)])
  expect summary(monitor) == "town 0 in 1, tank gap of 1"
  expect monitor.balances().gaps == [Gap { zone: "tank", intervals: 1 }]
}

// Two stores with exact instruments, after an interval in which the tank's gauge read 100 low.
fn with_bad_gauge() -> Monitor {
  var network = Network()
  for name in ["tank", "spare"] { network.add_store(name, exact) }
  network.add_junction("tee")
  network.add_meter("fill", outside, "tank", exact)
  network.add_meter("draw", "tank", outside, exact)
  var monitor = Monitor(network, [("tank", 500), ("spare", 80)])
  monitor.record(steady(400))
  monitor
}

fn steady(tank: Int) -> List<Reading> {
  [("fill", 70), ("draw", 70), ("tank", tank), ("spare", 80)]
}

test "a store that's given a level opens at it" {
  var monitor = with_bad_gauge()
  monitor.restart([("tank", 500)])
  monitor.record(steady(500))
  expect monitor.balances().intervals == 1 and monitor.balances().whole.imbalance() == 0
  expect monitor.diagnose().findings == [] and monitor.diagnose().gaps == []
}

test "a store that's given as missing is balanced from its first reading on" {
  var monitor = with_bad_gauge()
  monitor.restart([("tank", none)])
  monitor.record(steady(500))
  expect monitor.diagnose().findings == []
  expect monitor.diagnose().gaps == [Gap { zone: "tank", intervals: 1 }]

  monitor.record(steady(490))
  expect monitor.balances().whole.imbalance() == 10
}

test "a store that isn't named keeps its last level" {
  levels: List<Int?> = [500, none]
  for level in levels {
    var monitor = with_bad_gauge()
    monitor.restart([("tank", level)])
    monitor.record([("fill", 70), ("draw", 70), ("tank", 500), ("spare", 77)])
    expect monitor.balances().whole.imbalance() == 3
  }
}

test "a restart that's refused changes nothing" {
  var monitor = with_bad_gauge()
  expect monitor.restart([("tank", 500), ("fill", 0)]) fails :not_a_store("fill")
  expect monitor.restart([("tank", 500), ("nowhere", 0)]) fails :nothing_to_read("nowhere")
  expect monitor.restart([("tee", none)]) fails :nothing_to_read("tee")
  expect monitor.restart([("tank", 500), ("tank", 500)]) fails :read_twice("tank")
  expect monitor.balances().intervals == 1 and monitor.balances().whole.imbalance() == 100
  expect monitor.diagnose() == with_bad_gauge().diagnose()

  monitor.record(steady(400))
  expect monitor.balances().whole.imbalance() == 100
}
