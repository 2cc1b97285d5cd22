// Small networks that several tests use.

import flowbalance { Monitor, Network, Tolerance, outside }

pub const exact = Tolerance {}
pub const within_5 = Tolerance { units: 5 }

// outside -in-> a -ab-> b -bc-> c -out-> outside
pub fn chain(tolerance: Tolerance) -> Network {
  var network = Network()
  for name in ["a", "b", "c"] { network.add_junction(name) }
  network.add_meter("in", outside, "a", tolerance)
  network.add_meter("ab", "a", "b", tolerance)
  network.add_meter("bc", "b", "c", tolerance)
  network.add_meter("out", "c", outside, tolerance)
  network
}

// The chain after one interval, with every meter good to 5 units.
pub fn chain_after(first: Int?, ab: Int?, bc: Int?, last: Int?) -> Monitor {
  var monitor = Monitor(chain(within_5))
  monitor.record([("in", first), ("ab", ab), ("bc", bc), ("out", last)])
  monitor
}

// outside -in-> a -ab-> b -out-> outside, with a tolerance for each meter. The zones may be stores
// with exact gauges, and one meter may be a register.
pub fn row(
  first: Tolerance = exact,
  ab: Tolerance = exact,
  last: Tolerance = exact,
  has_stores: Bool = false,
  register: Str? = none,
) -> Network {
  var network = Network()
  for name in ["a", "b"] {
    if has_stores { network.add_store(name, exact) } else { network.add_junction(name) }
  }

  meters = [("in", outside, "a", first), ("ab", "a", "b", ab), ("out", "b", outside, last)]
  for (name, from, to, tolerance) in meters {
    if name == register {
      network.add_register(name, from, to, tolerance)
    } else {
      network.add_meter(name, from, to, tolerance)
    }
  }

  network
}

// outside -fill-> tank -draw-> town -use-> outside
pub fn tank_and_town(meters: Tolerance, gauge: Tolerance) -> Network {
  var network = Network()
  network.add_store("tank", gauge)
  network.add_junction("town")
  network.add_meter("fill", outside, "tank", meters)
  network.add_meter("draw", "tank", "town", meters)
  network.add_meter("use", "town", outside, meters)
  network
}
