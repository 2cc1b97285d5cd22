import ./ledger { Interval, Ledger, Stretch }
import ./network { Tolerance, outside }

// The causes that are judged as one with `cause`, after intervals with these amounts.
fn lookalikes(cause: Cause, history: [List<Int?>]) -> List<Cause> {
  var network = Network()
  network.add_store("tank", Tolerance {})
  network.add_junction("town")
  network.add_meter("fill", outside, "tank", Tolerance {})
  network.add_meter("draw", "tank", "town", Tolerance {})
  network.add_meter("bypass", "town", "tank", Tolerance {})
  network.add_meter("use", "town", outside, Tolerance {})

  var ledger = Ledger([0])
  for amounts in history {
    stretches = amounts.map(each => each.map(amount => Stretch { amount, intervals: 1 }))
    ledger.record(network, Interval { stretches, levels: [0] })
  }

  all = suspects(network, [ledger.books(network)])
  [suspect] = all.filter(each => each.causes.has(cause)) else panic("a cause has one suspect")
  suspect.causes
}

test "a leak looks like an error in a meter at the edge, or in the store's gauge" {
  expect lookalikes(:leak("tank"), [[1, 1, 1, 1]])
    == [:leak("tank"), :meter_reads_high("fill"), :gauge_drifts_down("tank")]

  expect lookalikes(:leak("town"), [[1, 1, 1, 1]]) == [:leak("town"), :meter_reads_low("use")]
}

test "meters between the same two zones look alike" {
  expect lookalikes(:meter_reads_high("draw"), [[1, 1, 1, 1]])
    == [:meter_reads_high("draw"), :meter_reads_low("bypass")]
}

test "zones look alike only if the meter between them has always been silent" {
  expect lookalikes(:leak("tank"), [[1, none, 1, 1]]).has(:leak("town"))
  expect not lookalikes(:leak("tank"), [[1, none, 1, 1], [1, 1, 1, 1]]).has(:leak("town"))
}

test "while the meter at the edge is silent, the next ones take its place" {
  expect lookalikes(:leak("town"), [[none, 1, 1, 1]]) == [
    :leak("town"),
    :meter_reads_high("draw"),
    :meter_reads_low("bypass"),
    :meter_reads_low("use"),
  ]
}

test "a cause's text says which way it errs" {
  expect "{Cause.leak("town")}" == "a leak in town"
  expect "{Cause.unmetered_inflow("town")}" == "an unmetered inflow to town"
  expect "{Cause.meter_reads_high("use")}" == "meter use reading high"
  expect "{Cause.meter_reads_low("use")}" == "meter use reading low"
  expect "{Cause.gauge_drifts_down("tank")}" == "the gauge of tank drifting down"
  expect "{Cause.gauge_drifts_up("tank")}" == "the gauge of tank drifting up"
}
