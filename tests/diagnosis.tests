// Examples of findings, with their causes, sizes and windows.

import flowbalance { Gap, Monitor, Network, Reading, Tolerance, outside }
import ./answers { causes, findings, only_finding, size_of, sizes }
import ./samples { chain, chain_after, exact, row, tank_and_town, within_5 }

test "a loss that the tolerances just cover isn't reported, and one more unit is" {
  expect causes(chain_after(105, 105, 95, 95)) == []
  expect causes(chain_after(106, 106, 95, 95)) == [[:leak("b")]]
}

// A street whose 1,000 homes use 10 each, and whose meters are all good to 2%.
fn thousand_homes_after(supplied: Int) -> Monitor {
  homes = List.filled_by(1000, number => "home {number}")
  var network = Network(), readings: List<Reading> = [("main", supplied)]
  network.add_junction("street")
  network.add_meter("main", outside, "street", Tolerance { percent: 2 })
  for home in homes {
    network.add_meter(home, "street", outside, Tolerance { percent: 2 })
    readings.push((home, 10))
  }

  var monitor = Monitor(network)
  monitor.record(readings)
  monitor
}

test "many small readings don't hide a loss that's beyond their tolerances" {
  expect sizes(thousand_homes_after(11_200)) == ["about 1200 (776 to 1624)"]
  expect thousand_homes_after(11_200).balances().whole.tolerance == 424

  // The tolerances come to 408.16 and to 408.18.
  expect sizes(thousand_homes_after(10_408)) == []
  expect sizes(thousand_homes_after(10_409)) == ["about 409 (0 to 818)"]
}

test "a loss that turns up in the next zone is a meter, and not a leak" {
  expect causes(chain_after(100, 100, 60, 100)) == [[:meter_reads_low("bc")]]
  expect causes(chain_after(100, 140, 100, 100)) == [[:meter_reads_high("ab")]]
}

test "a leak beside the edge comes with the meter that would look the same" {
  expect causes(chain_after(100, 60, 60, 60)) == [[:leak("a"), :meter_reads_high("in")]]
}

test "a zone that gains has an inflow" {
  expect causes(chain_after(60, 60, 100, 100)) == [[:unmetered_inflow("b")]]
}

test "a silent meter isn't blamed, and a leak beside it could be on either side" {
  expect causes(chain_after(100, none, 100, 100)) == []
  expect causes(chain_after(100, none, 60, 60))
    == [[:leak("a"), :leak("b"), :meter_reads_high("in")]]
}

test "with no readings there are no findings, but there are gaps" {
  diagnosis = chain_after(none, none, none, none).diagnose()
  expect diagnosis.findings == []
  expect diagnosis.gaps == ["a", "b", "c"].map(zone => Gap { zone, intervals: 1 })
}

test "an empty network has nothing wrong" {
  var monitor = Monitor(Network())
  expect causes(monitor) == []
  monitor.record([])
  expect causes(monitor) == []
}

test "a slow leak from a store outgrows its gauge's tolerance" {
  var monitor = Monitor(tank_and_town(exact, Tolerance { units: 10 }), [("tank", 500)])
  for hour in 1..=21 {
    expect causes(monitor) == []
    monitor.record([("fill", 70), ("draw", 70), ("use", 70), ("tank", 500 - hour)])
  }

  expect causes(monitor) == [[:leak("tank"), :meter_reads_high("fill"), :gauge_drifts_down("tank")]]
}

test "a closed loop needs no meter to the outside" {
  var network = Network()
  network.add_store("depot", exact)
  network.add_junction("line")
  network.add_meter("sent", "depot", "line", exact)
  network.add_meter("returned", "line", "depot", exact)
  var monitor = Monitor(network, [("depot", 50)])
  monitor.record([("sent", 20), ("returned", 19), ("depot", 49)])
  expect causes(monitor) == [[:leak("line")]]
}

test "a small fault isn't hidden by a large one" {
  found = causes(chain_after(1000, 100, 100, 70))
  expect found == [[:leak("a"), :meter_reads_high("in")], [:leak("c"), :meter_reads_low("out")]]
}

test "two leaks side by side could each be the meter between them" {
  [first, second] = causes(chain_after(200, 100, 50, 50)) else panic("there are two findings")
  expect first == [:leak("a"), :meter_reads_high("in"), :meter_reads_low("ab")]
  expect second == [:leak("b"), :meter_reads_high("ab")]
}

test "two meters in a row that read equally low show as a leak and an inflow" {
  expect causes(chain_after(100, 60, 60, 100))
    == [[:leak("a"), :meter_reads_high("in")], [:unmetered_inflow("c"), :meter_reads_high("out")]]
}

test "a size assumes one cause for each other finding" {
  // If the second finding is really bc reading low, the leak in b is only about 100.
  monitor = chain_after(200, 200, 60, 100)
  expect causes(monitor)
    == [[:leak("b")], [:unmetered_inflow("c"), :meter_reads_high("out"), :meter_reads_low("bc")]]

  expect sizes(monitor) == ["about 140 (130 to 150)", "about 40 (30 to 50)"]
}

test "a size has the range that the tolerances allow" {
  expect sizes(chain_after(100, 100, 60, 60)) == ["about 40 (30 to 50)"]
  expect sizes(chain_after(1000, 100, 100, 70)) == ["about 900 (890 to 910)", "about 30 (20 to 40)"]
}

test "meters further away narrow a size" {
  expect sizes(chain_after(108, 100, 60, 54)) == ["about 47 (44 to 50)"]
}

test "exact meters give an exact size, summed over the pools that a zone was in" {
  var monitor = Monitor(chain(exact))
  monitor.record([("in", 100), ("ab", 100), ("bc", 99), ("out", 99)])
  monitor.record([("in", 100), ("bc", 98), ("out", 98)])
  monitor.record([("in", 100), ("ab", 100), ("out", 96)])
  expect causes(monitor) == [[:leak("b")]] and sizes(monitor) == ["exactly 7"]
}

test "a size has no upper end if another fault could cancel it out" {
  var monitor = Monitor(chain(exact))
  monitor.record([("in", 100), ("ab", 100), ("bc", 70), ("out", 70)])
  monitor.record([("in", 100), ("bc", 120), ("out", 120)])
  expect sizes(monitor).has("at least 30")
}

// The row, with stores for zones. Only the middle meter has a tolerance.
fn two_stores() -> Monitor {
  Monitor(row(ab: within_5, has_stores: true), [("a", 0), ("b", 0)])
}

test "a meter's error has an upper end, though the edge was silent on each side in turn" {
  var monitor = two_stores()
  monitor.record([("in", 100), ("ab", 70), ("out", 100), ("a", 0), ("b", 0)])
  monitor.record([("in", 100), ("ab", 70), ("a", 0), ("b", 0)])
  monitor.record([("ab", 70), ("out", 100), ("a", 0), ("b", 0)])
  expect findings(monitor) == ["3: meter ab reading low, of about 95 (50 to 140)"]
}

test "a size has no upper end if silence lets the fault cancel itself out" {
  var monitor = two_stores()

  // The two stores are one pool, which the meter leads out of in the second interval,
  monitor.record([("in", 100), ("out", 100), ("b", 0)])
  monitor.record([("in", 100), ("ab", 60), ("a", 0), ("b", 0)])

  // and into in the fourth.
  monitor.record([("in", 100), ("out", 100), ("a", 0)])
  monitor.record([("ab", 100), ("out", 100), ("a", 0), ("b", 0)])
  expect size_of(only_finding(monitor), :meter_reads_low("ab")) == "at least 30"
}

test "a size has an upper end, though a loose meter puts it far above the imbalance" {
  var monitor = Monitor(row(last: Tolerance { units: 1000 }))
  monitor.record([("in", 100), ("ab", 99), ("out", 99)])
  monitor.record([("in", 100), ("out", 100)])
  expect size_of(only_finding(monitor), :leak("a")) == "about 501 (1 to 1001)"
}

test "a long run of good readings doesn't hide a new leak, or blur its size" {
  var monitor = Monitor(chain(within_5))
  for _ in 0..1000 {
    monitor.record([("in", 100), ("ab", 103), ("bc", 98), ("out", 100)])
  }

  expect causes(monitor) == []

  monitor.record([("in", 100), ("ab", 100), ("bc", 70), ("out", 70)])
  expect causes(monitor) == [[:leak("b")]] and sizes(monitor) == ["about 30 (20 to 40)"]
  expect monitor.diagnose().findings[0].intervals == 1
}

test "a cause that fits the clearest window isn't listed if another window rules it out" {
  var monitor = chain_after(1000, none, 100, 100)
  monitor.record([("in", 100), ("ab", 100), ("bc", 100), ("out", 100)])
  expect causes(monitor) == [[:leak("a"), :meter_reads_high("in"), :leak("b")]]

  // Over all three intervals, the tolerances around b would cover this.
  monitor.record([("in", 100), ("ab", 100), ("bc", 85), ("out", 85)])
  expect causes(monitor) == [[:leak("b")]] and monitor.diagnose().findings[0].intervals == 3
}

test "a leak that only a middle window shows is reported" {
  var monitor = Monitor(chain(within_5))
  for lost in [0, 0, 0, 0, 0, 0, 0, 0, 25, 0] {
    monitor.record([("in", 100), ("ab", 100), ("bc", 100 - lost), ("out", 100 - lost)])
  }

  expect causes(monitor) == [[:leak("b")]] and monitor.diagnose().findings[0].intervals == 2
}

// This doesn't depend on where the windows start, but only on there being enough of them.
test "a loss is reported while it's three times the tolerances since it began" {
  for earlier in 0..=40 {
    var monitor = Monitor(chain(within_5))
    for _ in 0..earlier {
      monitor.record([("in", 9), ("ab", 9), ("bc", 9), ("out", 9)])
    }

    monitor.record([("in", 609), ("ab", 609), ("bc", 9), ("out", 9)])
    for _ in 0..20 {
      expect causes(monitor) == [[:leak("b")]]
      monitor.record([("in", 9), ("ab", 9), ("bc", 9), ("out", 9)])
    }
  }
}

test "a loss that has ended is no longer reported once the tolerances since then cover it" {
  var network = Network()
  network.add_junction("tee")
  network.add_meter("in", outside, "tee", Tolerance { units: 1 })
  network.add_meter("out", "tee", outside, Tolerance { units: 1 })
  var monitor = Monitor(network)
  monitor.record([("in", 100), ("out", 50)])
  for _ in 0..24 {
    expect causes(monitor) == [[:leak("tee"), :meter_reads_high("in"), :meter_reads_low("out")]]
    monitor.record([("in", 100), ("out", 100)])
  }

  expect causes(monitor) == [] and monitor.balances().whole.imbalance() == 50
}

test "a slow leak and a sudden one are each found in the window that suits them" {
  var monitor = Monitor(tank_and_town(within_5, Tolerance { units: 100 }), [("tank", 5000)])
  for hour in 1..=99 {
    monitor.record([("fill", 70), ("draw", 70), ("use", 70), ("tank", 5000 - 20 * hour)])
  }

  monitor.record([("fill", 70), ("draw", 70), ("use", 120), ("tank", 3000)])
  found = monitor.diagnose().findings.map(each => (each.ranking[0][0].cause, each.intervals))
  expect found == [(:leak("tank"), 100), (:unmetered_inflow("town"), 1)]
}

test "the largest readings are diagnosed exactly" {
  var monitor = Monitor(chain(exact))
  most = Int.max_value()
  least = Int.min_value()
  for _ in 0..3 {
    monitor.record([("in", most), ("ab", most), ("bc", least), ("out", least)])
  }

  expect causes(monitor) == [[:leak("b")]] and sizes(monitor) == ["exactly 55340232221128654845"]
}

test "the largest readings are diagnosed exactly over many intervals, with meters silent" {
  var monitor = Monitor(chain(Tolerance { percent: 50 }))
  most = Int.max_value() - 1
  for _ in 0..100 {
    monitor.record([("in", most), ("ab", most), ("bc", -most), ("out", -most)])
    monitor.record([("in", most), ("bc", -most), ("out", -most)])
    monitor.record([("in", most), ("ab", most), ("out", -most)])
  }

  total = i128(most) * 300
  expect findings(monitor) == ["300: a leak in b, of about {2 * total} ({total} to {3 * total})"]
}
