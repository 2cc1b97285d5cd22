import ./yard { yard }

test "a description that's refused leaves the network as it was" {
  var network = yard()
  exact = Tolerance {}
  expect network.add_junction("shed") fails :name_in_use("shed")
  expect network.add_junction(outside) fails :name_in_use("outside")
  expect network.add_store("belt", exact) fails :name_in_use("belt")
  expect network.add_meter("gate", "shed", outside, exact) fails :name_in_use("gate")
  expect network.add_meter("out", "barn", outside, exact) fails :unknown_zone("barn")
  expect network.add_meter("out", "shed", "belt", exact) fails :unknown_zone("belt")
  expect network.add_meter("out", "shed", "shed", exact) fails :meter_goes_nowhere("out")
  expect network == yard()
}

test "a problem's message names what was wrong" {
  expect "{Problem.nothing_to_read("blet")}" == `there's no meter or store named "blet"`
}
