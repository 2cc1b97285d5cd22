// Small networks that several tests use.

import flowbalance { Network, Tolerance, outside }

// outside -in-> a -ab-> b -bc-> c -out-> outside
pub fn chain(tolerance: Tolerance) -> Network {
  var network = Network()
  for name in ["a", "b", "c"] { network.add_junction(name) }
  network.add_meter("in", outside, "a", tolerance)
  network.add_meter("ab", "a", "b", tolerance)
  network.add_meter("bc", "b", "c", tolerance)
  network.add_meter("out", "c", outside, tolerance)
  network
}

// outside -in-> a -ab-> b -out-> outside
pub fn row(ab: Tolerance = Tolerance {}, has_register: Bool = false) -> Network {
  var network = Network()
  for name in ["a", "b"] { network.add_junction(name) }
  network.add_meter("in", outside, "a", Tolerance {})
  if has_register {
    network.add_register("ab", "a", "b", ab)
  } else {
    network.add_meter("ab", "a", "b", ab)
  }

  network.add_meter("out", "b", outside, Tolerance {})
  network
}

// outside -fill-> tank -draw-> town -use-> outside
pub fn tank_and_town(meters: Tolerance, gauge: Tolerance) -> Network {
  var network = Network()
  network.add_store("tank", gauge)
  network.add_junction("town")
  network.add_meter("fill", outside, "tank", meters)
  network.add_meter("draw", "tank", "town", meters)
  network.add_meter("use", "town", outside, meters)
  network
}
