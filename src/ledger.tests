test "a gauge that never reports again doesn't make the ledger grow" {
  var network = Network()
  network.add_store("tank", Tolerance {})
  network.add_junction("town")
  network.add_meter("draw", "tank", "town", Tolerance {})
  network.add_meter("use", "town", "outside", Tolerance {})

  var ledger = Ledger([500])
  for _ in 0..100 {
    ledger.record(network, Readings { amounts: [7, 7], levels: [none] })
  }

  expect ledger.waiting.size == 1 and ledger.pools.size == 2
  expect ledger.tallies.held.size == 2 and ledger.tallies.settled.size == 1
}
