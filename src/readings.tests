import ./yard { yard }

test "readings may come in any order" {
  readings = arrange(yard(), [("shed", 7), ("belt", -3), ("in", 0)])
  expect readings == Readings { meters: [0, -3], levels: [7] }
}

test "a reading that's left out, or is none, is missing" {
  readings = arrange(yard(), [("in", none)])
  expect readings == Readings { meters: [none, none], levels: [none] }
}

test "a misspelled or repeated name is refused" {
  expect arrange(yard(), [("blet", 1)]) fails :nothing_to_read("blet")
  expect arrange(yard(), [("gate", 1)]) fails :nothing_to_read("gate")
  expect arrange(yard(), [("in", none), ("in", 1)]) fails :read_twice("in")
}
