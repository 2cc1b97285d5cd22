fn once(amount: Int) -> Stretch { Stretch { amount, intervals: 1 } }

test "a gauge that never reports again doesn't make the ledger grow" {
  var network = Network()
  network.add_store("tank", Tolerance {})
  network.add_junction("town")
  network.add_meter("draw", "tank", "town", Tolerance {})
  network.add_meter("use", "town", "outside", Tolerance {})

  var ledger = Ledger([500])
  for _ in 0..100 {
    ledger.record(network, Interval { stretches: [once(7), once(7)], levels: [none] })
  }

  expect ledger.waiting.size == 1 and ledger.pools.size == 2
  expect ledger.tallies.held.size == 2 and ledger.tallies.settled.size == 1
}

// outside -in-> a -ab-> b -out-> outside, in which ab is good to 2 units and 1%.
fn row() -> Network {
  var network = Network()
  for name in ["a", "b"] { network.add_junction(name) }
  network.add_meter("in", "outside", "a", Tolerance {})
  network.add_meter("ab", "a", "b", Tolerance { units: 2, percent: 1 })
  network.add_meter("out", "b", "outside", Tolerance {})
  network
}

fn ledger_of(history: [List<Stretch?>]) -> Ledger {
  var ledger = Ledger([])
  for stretches in history { ledger.record(row(), Interval { stretches, levels: [] }) }
  ledger
}

// Each pool's zones, intervals, imbalance and tolerance.
fn figures(history: [List<Stretch?>]) -> List<(Text, Int, i128, i128)> {
  ledger_of(history).books(row()).balances(row()).pools.map(pool => {
    (pool.zones.join("+"), pool.intervals, pool.balance.imbalance(), pool.balance.tolerance)
  })
}

const three_hours = Stretch { amount: 300, intervals: 3 }

test "the zone at each end of a stretch is balanced over all of it" {
  expect figures([
    [once(100), three_hours, once(70)],
    [once(90), none, once(70)],
    [once(115), none, once(70)],
  ]) == [("a", 3, 5, 9), ("b", 3, 90, 9)]
}

test "a zone that's cut off in any interval of a stretch is left out of them all" {
  var history: List<List<Stretch?>> = [
    [once(100), three_hours, once(70)],
    [once(90), none, once(70)],
    [once(115), none, once(70)],
  ]
  history[each(0..3)][0] = none
  expect figures(history) == [("b", 3, 90, 9)]
}

test "a meter is silent again once its stretch is over" {
  quiet: List<Stretch?> = [once(100), none, once(70)]
  expect figures([[once(100), three_hours, once(70)], quiet, quiet, quiet])
    == [("a", 3, 0, 9), ("a+b", 1, 30, 0), ("b", 3, 90, 9)]
}

test "stretches that always overlap don't make the ledger grow" {
  two_hours = Stretch { amount: 200, intervals: 2 }
  ledger = ledger_of(List.filled_by(100, at => {
    if at % 2 == 0 { [two_hours, none, once(70)] } else { [none, two_hours, once(70)] }
  }))

  expect ledger.waiting.size == 2 and ledger.spans.size == 1 and ledger.tallies.held.size <= 5
}
