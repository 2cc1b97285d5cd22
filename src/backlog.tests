import ./network { Tolerance, outside }

// A junction with an ordinary meter and two registers.
fn street() -> Network {
  var network = Network()
  network.add_junction("street")
  network.add_meter("main", outside, "street", Tolerance {})
  for name in ["homes", "shops"] { network.add_register(name, "street", outside, Tolerance {}) }
  network
}

fn Backlog.released_by(edit self, meters: [Int?]) -> Size {
  @add(street(), Readings { meters, levels: [] })
  @release().size
}

test "an interval is only held while a register's next reading could change it" {
  var backlog = Backlog(street(), Readings { meters: [none, none, none], levels: [] })
  expect backlog.released_by([none, none, none]) == 1
  expect backlog.released_by([none, 10, 10]) == 1
  expect backlog.released_by([1, none, 20]) == 0
  expect backlog.released_by([1, none, none]) == 0
  expect backlog.released_by([1, 40, none]) == 1
  expect backlog.released_by([1, 50, 50]) == 3
  expect backlog.intervals == []
}

test "a register that's never read again doesn't make the backlog grow" {
  var backlog = Backlog(street(), Readings { meters: [none, 0, 0], levels: [] })
  for _ in 0..999 { expect backlog.released_by([1, none, 0]) == 0 }
  expect backlog.released_by([1, none, 0]) == 1000
  expect backlog.released_by([1, none, 0]) == 1
}
