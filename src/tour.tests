import ./network { Tolerance, outside }

test "a tour goes along a pipe, whatever order its zones were added in" {
  var network = Network()
  for name in ["c", "a", "alone", "b", "d"] { network.add_junction(name) }
  for (from, to) in [("b", "c"), (outside, "a"), ("c", "d"), ("d", outside), ("a", "b")] {
    network.add_meter("{from}-{to}", from, to, Tolerance {})
  }

  all = network.zones[1..].map(zone => Suspect { causes: [:leak(zone)], patterns: [] })
    + network.meters.map(meter => Suspect { causes: [:meter_reads_low(meter.name)], patterns: [] })

  in_turn = Tour(network, all).through(BitSet().complement(all.size))
  expect in_turn.map(id => all[id].causes[0].name()).join(" ")
    == "d c-d d-outside c b-c b a-b a outside-a alone"
}
