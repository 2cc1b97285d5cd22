// What a user is told when a call is refused.

import flowbalance { Monitor, Problem, outside }
import ./samples { exact }
import ./street { street }

fn refusal(call: fn() fails Problem) -> Text {
  call() catch problem { return "{problem}" }
  "it wasn't refused"
}

test "a description that's refused says what's wrong with it" {
  var network = street(rollover: 10_000)
  expect refusal(() => network.add_junction("street")) == `the name "street" is already in use`
  expect refusal(() => network.add_meter("x", "lane", outside, exact))
    == `there's no junction or store named "lane"`

  expect refusal(() => network.add_meter("x", "street", "street", exact))
    == `the meter "x" has the same zone at both ends`

  expect refusal(() => network.add_register("x", "street", outside, exact, rollover: 1))
    == `the rollover of "x" has to be 2 or more`
}

test "readings that are refused say what's wrong with them" {
  network = street(rollover: 10_000)
  expect refusal(() => { _ = Monitor(network, [("main", 0)]) })
    == `"main" is a meter, so it has no level`

  var monitor = Monitor(network)
  expect refusal(() => monitor.record([("main", 1), ("main", 1)]))
    == `there's more than one reading for "main"`

  expect refusal(() => monitor.record([("homes", 10_000)]))
    == `the reading for "homes" has to be 0 or more, and under its rollover`
}
