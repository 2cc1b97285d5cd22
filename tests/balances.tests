import flowbalance { Balance, Gap, Monitor, Tolerance }
import ./answers { summary }
import ./samples { chain, exact, tank_and_town }

test "imbalances accumulate in each zone" {
  var monitor = Monitor(chain(exact))
  expect summary(monitor) == ""
  monitor.record([("in", 100), ("ab", 99), ("bc", 90), ("out", 92)])
  monitor.record([("in", 50), ("ab", 50), ("bc", 45), ("out", 45)])
  expect summary(monitor) == "a 1 in 2, b 14 in 2, c -2 in 2"
  expect monitor.balances().whole.imbalance() == 13
}

test "zones are pooled only while the meter between them is silent" {
  var monitor = Monitor(chain(exact))
  monitor.record([("in", 100), ("ab", 99), ("bc", 99), ("out", 99)])
  monitor.record([("in", 100), ("ab", none), ("bc", 93), ("out", 93)])
  monitor.record([("in", 100), ("out", 96)])
  monitor.record([("in", 100), ("ab", 99), ("bc", 99), ("out", 99)])
  expect summary(monitor) == "a 2 in 2, a+b 7 in 1, a+b+c 4 in 1, b 0 in 2, c 0 in 3"
  expect monitor.balances().whole.imbalance() == 13
  expect monitor.balances().gaps == []
}

test "a reading of zero isn't a missing one" {
  var monitor = Monitor(chain(exact))
  monitor.record([("in", 100), ("ab", 0), ("bc", 100), ("out", 100)])
  expect summary(monitor) == "a 100 in 1, b -100 in 1, c 0 in 1"
}

test "a silent meter at the edge leaves a gap, and the rest is still balanced" {
  var monitor = Monitor(chain(exact))
  monitor.record([("ab", 100), ("bc", 95), ("out", 95)])
  expect summary(monitor) == "b 5 in 1, c 0 in 1, a gap of 1"
  expect monitor.balances().whole.imbalance() == 5
  expect monitor.balances().gaps == [Gap { zone: "a", intervals: 1 }]
}

test "what a store keeps isn't missing, and its gauge's tolerance counts just twice" {
  var monitor = Monitor(tank_and_town(exact, Tolerance { units: 10 }), [("tank", 500)])
  for hour in 1..=20 {
    monitor.record([("fill", 100), ("draw", 70), ("use", 70), ("tank", 500 + 29 * hour)])
  }

  expect summary(monitor) == "tank 20 in 20, town 0 in 20"
  expect monitor.balances().pools[0].balance.tolerance == 20
}

test "a store with no opening level is balanced from its first reading on" {
  var monitor = Monitor(tank_and_town(exact, exact))
  monitor.record([("fill", 100), ("draw", 70), ("use", 70), ("tank", 500)])
  monitor.record([("fill", 100), ("draw", 70), ("use", 70), ("tank", 527)])
  expect summary(monitor) == "tank 3 in 1, town 0 in 2, tank gap of 1"
  expect monitor.balances().gaps == [Gap { zone: "tank", intervals: 1 }]
}

test "a store whose level is missing is balanced once its level is read again" {
  var monitor = Monitor(tank_and_town(exact, exact), [("tank", 500)])
  for _ in 0..6 { monitor.record([("fill", 100), ("draw", 70), ("use", 69)]) }
  expect summary(monitor) == "town 6 in 6, tank gap of 6"
  expect monitor.balances().gaps == [Gap { zone: "tank", intervals: 6 }]

  monitor.record([("fill", 100), ("draw", 70), ("use", 69), ("tank", 700)])
  expect summary(monitor) == "tank 10 in 7, town 7 in 7"
  expect monitor.balances().gaps == []
}

test "a zone that's pooled with a store waits for the store's level too" {
  var monitor = Monitor(tank_and_town(exact, exact), [("tank", 500)])
  monitor.record([("fill", 100), ("use", 69)])
  monitor.record([("fill", 100), ("draw", 70), ("use", 68), ("tank", 550)])
  expect summary(monitor) == "tank+town 11 in 2, town 2 in 1"
}

test "a store's wait for its level adds nothing to its tolerance" {
  network = tank_and_town(Tolerance { units: 1 }, Tolerance { units: 10 })
  var monitor = Monitor(network, [("tank", 500)])
  for _ in 0..3 { monitor.record([("fill", 100), ("draw", 70), ("use", 70)]) }
  monitor.record([("fill", 100), ("draw", 70), ("use", 70), ("tank", 600)])
  expect monitor.balances().pools[0].balance
    == Balance { entered: 400, left: 280, stored: 100, tolerance: 4 + 4 + 10 + 10 }
}

test "a pool's intervals are the most that any one of its zones spent in it" {
  var monitor = Monitor(tank_and_town(exact, exact), [("tank", 500)])
  monitor.record([("fill", 100), ("use", 70)])
  monitor.record([("fill", 100), ("draw", 70), ("use", 70), ("tank", 560)])
  expect monitor.balances().pools.map(pool => (pool.zones, pool.intervals))
    == [(["tank", "town"], 2), (["town"], 1)]
}

test "a meter has no opening level" {
  expect Monitor(tank_and_town(exact, exact), [("fill", 0)]) fails :not_a_store("fill")
}

test "percentages are added up exactly, and only their total is rounded" {
  var monitor = Monitor(chain(Tolerance { percent: 1.5 }))
  for _ in 0..101 { monitor.record([("in", -2), ("out", -2)]) }
  expect monitor.balances().whole.tolerance == 6  // Each meter has 1.5% of 202, which is 3.03.
}

test "the smallest percentage counts, and its total is rounded down" {
  for (amount, tolerance) in [(1, 0), (499_999, 0), (500_000, 1), (1_000_000, 2), (1_000_001, 2)] {
    var monitor = Monitor(chain(Tolerance { percent: 0.0001 }))
    monitor.record([("in", amount), ("out", amount)])
    expect monitor.balances().whole.tolerance == tolerance
  }
}

test "totals stay exact beyond the range of a reading" {
  var monitor = Monitor(chain(Tolerance { percent: 100 }))
  for _ in 0..3 {
    monitor.record([("in", Int.max_value()), ("out", Int.min_value())])
  }

  expect summary(monitor) == "a+b+c 55340232221128654845 in 3"
}

test "an interval that's refused isn't recorded" {
  var monitor = Monitor(chain(exact))
  expect monitor.record([("in", 100), ("out", 90), ("uot", 90)]) fails :nothing_to_read("uot")
  expect monitor.balances().intervals == 0 and summary(monitor) == ""
}
