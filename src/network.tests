fn yard() -> Network {
  var network = Network()
  network.add_junction("gate")
  network.add_store("shed", Tolerance {})
  network.add_meter("in", outside, "gate", Tolerance { percent: 1.5 })
  network.add_meter("belt", "gate", "shed", Tolerance { units: 2 })
  network
}

test "a description that's refused leaves the network as it was" {
  var network = yard()
  exact = Tolerance {}
  expect network.add_junction("shed") fails :name_in_use("shed")
  expect network.add_junction(outside) fails :name_in_use("outside")
  expect network.add_store("belt", exact) fails :name_in_use("belt")
  expect network.add_meter("gate", "shed", outside, exact) fails :name_in_use("gate")
  expect network.add_meter("out", "barn", outside, exact) fails :unknown_zone("barn")
  expect network.add_meter("out", "shed", "belt", exact) fails :unknown_zone("belt")
  expect network.add_meter("out", "shed", "shed", exact) fails :meter_goes_nowhere("out")
  expect network == yard()
}

test "readings may come in any order" {
  readings = arrange(yard(), [("shed", 7), ("belt", -3), ("in", 0)])
  expect readings == Readings { amounts: [0, -3], levels: [7] }
}

test "a reading that's left out, or is none, is missing" {
  readings = arrange(yard(), [("in", none)])
  expect readings == Readings { amounts: [none, none], levels: [none] }
}

test "a misspelled or repeated name is refused" {
  expect arrange(yard(), [("blet", 1)]) fails :nothing_to_read("blet")
  expect arrange(yard(), [("gate", 1)]) fails :nothing_to_read("gate")
  expect arrange(yard(), [("in", none), ("in", 1)]) fails :read_twice("in")
}

test "a problem's message names what was wrong" {
  expect "{Problem.nothing_to_read("blet")}" == `there's no meter or store named "blet"`
}
