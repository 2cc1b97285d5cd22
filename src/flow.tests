type Node = Int where 0 <= it < 6

data Puzzle { excess: [i8; 6], links: List<(Node, Node, u8)>, openings: List<(Node, Node)> }

// How much more a group of nodes has than can leave it, or none if any amount can.
fn Puzzle.overflow(self, is_inside: [Bool]) -> Int? {
  if @openings.any(((from, to)) => is_inside[from] and not is_inside[to]) { return none }
  held = List.filled_by(6, node => if is_inside[node] { Int(@excess[node]) } else { 0 }).sum()
  held - @links.sum(((a, b, room)) => if is_inside[a] != is_inside[b] { Int(room) / 8 } else { 0 })
}

test "what's stuck is the overflow of the worst of all groups of nodes" (puzzle: Puzzle) {
  var flow = Flow(puzzle.excess.map(excess => i128(excess)))
  for (a, b, room) in puzzle.links { flow.connect(a, b, room / 8) }
  flow.drain()
  for (from, to) in puzzle.openings { flow.open(from, to) }
  flow.drain()

  groups = List.filled_by(64, bits => List.filled_by(6, node => ((bits >> node) & 1) == 1))
  worst = groups.filter_map(group => puzzle.overflow(group)).max() else panic("one is empty")
  expect flow.stuck() == worst
  expect puzzle.overflow(flow.stuck_region()) is some(amount) and (amount > 0) == (worst > 0)
}

test "ways that were opened and closed make no difference to what's stuck" (
  puzzle: Puzzle,
  trials: List<List<(Node, Node)>>,
) {
  var fresh = Flow(puzzle.excess.map(excess => i128(excess)))
  for (a, b, room) in puzzle.links { fresh.connect(a, b, room / 8) }
  for (from, to) in puzzle.openings.first_items(1) { fresh.open(from, to) }
  var used = copy fresh
  for ways in trials + [[]] {
    var expected = copy fresh
    for (from, to) in ways.first_items(3) {
      expected.open(from, to)
      used.open(from, to)
    }

    expected.drain()
    used.drain()
    expect used.stuck() == expected.stuck()
    used.close_since(fresh.mark())
  }
}

test "opening more ways never frees more than their limit" (
  puzzle: Puzzle,
  ways: List<(Node, Node)>,
) {
  var flow = Flow(puzzle.excess.map(excess => i128(excess)))
  for (a, b, room) in puzzle.links { flow.connect(a, b, room / 8) }
  for (from, to) in puzzle.openings.first_items(2) { flow.open(from, to) }
  flow.drain()
  limits = flow.limits()
  for count in 0..=ways.size {
    opened: List<Way> = ways[..count].map(((from, to)) => (from, to))
    var relieved = copy flow
    for (from, to) in opened { relieved.open(from, to) }
    relieved.drain()
    expect flow.stuck() - relieved.stuck() <= limits.most_freed_by(opened) <= flow.stuck()
  }
}

test "a way's limit is what can get to its start, and away from its end" {
  var flow = Flow([100, 0, 0, -50])
  flow.connect(0, 1, 7)
  flow.connect(2, 3, 20)
  flow.drain()
  limits = flow.limits()
  expect limits.most_freed_by([(1, 3)]) == 7 and limits.most_freed_by([(0, 2)]) == 20
  expect limits.most_freed_by([(0, 1)]) == 0 and limits.most_freed_by([(2, 3)]) == 0
}

test "an amount is moved back to make room for another" {
  var flow = Flow([5, 5, -5, -5])
  flow.connect(0, 3, 5)
  flow.connect(0, 2, 5)
  flow.open(1, 2)
  flow.drain()
  expect flow.stuck() == 0
}

test "a toll is paid only for what has no free way" {
  var flow = Flow([10, 0, 0, -10])
  flow.connect(0, 1, 7)
  flow.connect(1, 2, 6)
  flow.connect(2, 3, 7)
  flow.open_with_toll(0, 3, 100)
  flow.drain()
  expect flow.stuck() == 0 and flow.spent == 4
}

type Small = Int where 0 <= it <= 3

// The least that three tolls can carry, if the free links are to move all the rest.
fn least_toll(excess: [i128], links: [(Small, Small, Small)], tolls: [(Small, Small)]) -> Int? {
  List
    .filled_by(64, bits => [bits % 4, bits / 4 % 4, bits / 16])
    .filter_map(amounts => {
      var flow = Flow(copy excess)
      for (a, b, room) in links { flow.connect(a, b, room) }
      for index, (from, to) in tolls { flow.shift(from, to, amounts[index]) }
      flow.drain()
      if flow.stuck() == 0 { amounts.sum() } else { none }
    })
    .min()
}

test "no way of using the tolls is cheaper" (
  moves: [(Small, Small, Small); 3],
  links: [(Small, Small, Small); 3],
  tolls: [(Small, Small); 3],
) {
  var flow = Flow([0, 0, 0, 0])
  for (from, to, amount) in moves { flow.shift(from, to, amount) }
  least = least_toll(flow.excess, links, tolls)
  for (a, b, room) in links { flow.connect(a, b, room) }
  for (from, to) in tolls { flow.open_with_toll(from, to, 3) }
  flow.drain()
  expect if least is some(toll) {
    flow.stuck() == 0 and flow.spent == toll
  } else {
    flow.stuck() > 0
  }
}

test "tolls that were paid and closed make no difference to what's spent" (
  moves: [(Small, Small, Small); 3],
  links: [(Small, Small, Small); 3],
  trials: List<[(Small, Small); 3]>,
) {
  var flow = Flow([0, 0, 0, 0])
  for (from, to, amount) in moves { flow.shift(from, to, amount) }
  excess = copy flow.excess
  for (a, b, room) in links { flow.connect(a, b, room) }
  mark = flow.mark()
  for tolls in trials.first_items(4) {
    for (from, to) in tolls { flow.open_with_toll(from, to, 3) }
    flow.drain()
    spent: i128? = if flow.stuck() == 0 { flow.spent } else { none }
    expect spent == least_toll(excess, links, tolls).map(toll => i128(toll))
    flow.close_since(mark)
  }
}

test "tolls that lead only to what's already reached don't keep a drain going" {
  var flow = Flow([-6, 0, 6, 0])
  for _ in 0..3 { flow.connect(1, 2, 2) }
  for (from, to) in [(2, 2), (2, 1), (0, 3)] { flow.open_with_toll(from, to, 3) }
  flow.drain()
  expect flow.stuck() == 6
}
