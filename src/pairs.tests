import ./books { Transfer }

// Books with this many transfers from the outside to one pool, which each have this amount.
fn books_of(count: Size, amount: Int) -> Books {
  transfer = Transfer { meter: 0, from: 0, to: 1, amount, tolerance: 0 }
  Books { intervals: 1, pools: [Map(), Map()], transfers: List.filled(count, transfer) }
}

fn limit_for(windows: [Books]) -> Size { most_pairs(windows, Evidence.of(windows, [])) }

test "the limit on pairs goes by the windows that don't add up, and is never under 100" {
  expect limit_for([books_of(200, 1)]) == 100_000
  expect limit_for([books_of(200, 1), books_of(300, 0), books_of(800, -1)]) == 20_000
  expect limit_for([books_of(250_000, 1)]) == 100
}
