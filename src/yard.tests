// A small network for the tests of its description and its readings.

import ./network { Network, Tolerance, outside }

pub fn yard() -> Network {
  var network = Network()
  network.add_junction("gate")
  network.add_store("shed", Tolerance {})
  network.add_meter("in", outside, "gate", Tolerance { percent: 1.5 })
  network.add_meter("belt", "gate", "shed", Tolerance { units: 2 })
  network
}
