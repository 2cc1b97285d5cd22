import ./network { Tolerance }

// The tank was balanced alone for two intervals, and pooled with the town for one more.
fn sample_balances() -> Balances {
  var network = Network()
  network.add_store("tank", Tolerance {})
  network.add_junction("town")
  pools: List<Pool> = [Map(), Map.of_pairs([(2, 1), (1, 1)]), Map.of_pairs([(1, 2)])]
  transfers: List<Transfer> = [
    Transfer { meter: none, from: 0, to: 2, amount: 500, tolerance: 5 * million },
    Transfer { meter: 0, from: 0, to: 2, amount: 200, tolerance: 2 * million },
    Transfer { meter: 1, from: 2, to: 0, amount: 150, tolerance: 3 * million },
    Transfer { meter: none, from: 2, to: 1, amount: 540, tolerance: 5 * million },
    Transfer { meter: 0, from: 0, to: 1, amount: 100, tolerance: 1 * million },
    Transfer { meter: none, from: 1, to: 0, amount: 610, tolerance: 5 * million },
  ]

  Books { intervals: 3, pools, transfers }.balances(network)
}

test "a pool's imbalance is what entered, less what left or was stored" {
  [tank, both] = sample_balances().pools else panic("there are two pools")
  expect tank.zones == ["tank"] and tank.intervals == 2
  expect tank.balance == Balance { entered: 200, left: 150, stored: 40, tolerance: 15 }
  expect tank.balance.imbalance() == 10
  expect both.zones == ["tank", "town"] and both.intervals == 1
  expect both.balance.imbalance() == 30
}

test "the whole network's balance leaves out what passed between its pools" {
  whole = sample_balances().whole
  expect whole == Balance { entered: 300, left: 150, stored: 110, tolerance: 16 }
  expect whole.imbalance() == 40
}

test "intervals in which a zone was in no pool are a gap" {
  expect sample_balances().gaps == [Gap { zone: "town", intervals: 2 }]
}
