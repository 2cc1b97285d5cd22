// Moves amounts from nodes that have too much to nodes that have too little, by Dinic's method. If
// it all can be moved, that's done at the least cost.
//
// The graph library's flows can't be used here. Their capacities are 32 bits, and they can't go on
// from an earlier answer after an arc is added.

// More than any total of readings, even in millionths.
pub const unlimited: i128 = 1 << 126

// From one node to another.
pub type Way = (Size, Size)

// An arc that leaves a node, and where it leads.
data Exit { to: Size, arc: Size }

// A source is a node with a positive excess. A sink has a negative one, and can take in that much.
pub type Flow {
  excess: List<i128>,
  // A node's exits are tried from the last to the first. They lie together, apart from the arcs'
  // rooms and costs, since a search rules most of them out by where they lead.
  exits: List<List<Exit>>,
  // Arcs come in pairs, and moving an amount along one makes as much room on the other.
  rooms: List<i128>,
  costs: List<i8>,
  // The ways that are open, in the order that they were opened. They have the last pairs of arcs.
  ways: List<Way>,
  // No arc that has room drops by more than its cost. So a path whose every arc drops by just its
  // cost is a cheapest one.
  heights: List<Int>,
  pub readonly spent: i128,
}

const unreached = -1

// A search finds sinks, or can only go on by paying more, or has no way out at all.
type Ending = sinks(List<Size>) | toll | trapped

data Search { depths: List<Int>, ending: Ending }

pub fn Flow.new(take excess: List<i128>) -> Flow {
  exits = List<List<Exit>>.filled(excess.size, [])
  heights = List.filled(excess.size, 0)
  Flow { excess, exits, rooms: [], costs: [], ways: [], heights, spent: 0 }
}

// Allows up to `room` to move between two nodes, either way, for good.
pub fn Flow.connect(edit self, a: Size, b: Size, room: i128) {
  require @ways.is_empty()

  @add_arc(a, b, room, 0)
  @add_arc(b, a, room, 0)
}

// Allows up to `room` to move one way.
pub fn Flow.open(edit self, from: Size, to: Size, room: i128 = unlimited) {
  @add_way(from, to, room, 0)
}

// The same, at a cost of 1 for each unit. After a `drain` with tolls, no arc may be added until
// they're closed, since what has moved might no longer have gone the cheapest way.
pub fn Flow.open_with_toll(edit self, from: Size, to: Size, room: i128) {
  @add_way(from, to, room, 1)
}

// Stands for the ways that are open now.
pub fn Flow.mark(self) -> Size { @ways.size }

// Closes the ways that were opened since a mark, which has to be from before any toll, and takes
// back what moved along them. All else stays where it has got to, so the next `drain` has little to
// do if a nearby way is opened. Where it starts makes no difference to what's stuck or spent.
pub fn Flow.close_since(edit self, mark: Size) {
  for (from, to) in reverse @ways.split_off(mark) {
    back = @exits[to].pop() else panic("a way has an arc back")
    _ = @exits[from].pop()
    @shift(to, from, @rooms[back.arc])
    @rooms.truncate(opposite(back.arc))
  }

  @costs.truncate(@rooms.size)
  @heights.fill(0)
  @spent = 0
}

// Moves an amount without using any arc.
pub fn Flow.shift(edit self, from: Size, to: Size, amount: i128) {
  @excess[from] -= amount
  @excess[to] += amount
}

fn Flow.add_way(edit self, from: Size, to: Size, room: i128, cost: i8) {
  @add_arc(from, to, room, cost)
  @add_arc(to, from, 0, -cost)
  @ways.push((from, to))
}

fn Flow.add_arc(edit self, from: Size, to: Size, room: i128, cost: i8) {
  require room == 0 or @heights[from] - @heights[to] <= cost

  @exits[from].push(Exit { to, arc: @rooms.size })
  @rooms.push(room)
  @costs.push(cost)
}

fn opposite(arc: Size) -> Size { arc ^ 1 }

// Moves as much of the excess as can be moved. Which sources keep the rest decides the leads that a
// diagnosis follows, so moving amounts in another order would change some findings.
pub fn Flow.drain(edit self) {
  loop {
    sources = @sources()
    Search { depths, ending } = @search(sources)
    match ending {
      :sinks(sinks) => @move_to_sinks(sources, @on_the_way_to(sinks, depths))
      :toll => for node, depth in depths {
        if depth != unreached { @heights[node] += 1 }
      }
      :trapped => return
    }
  }
}

// The excess that hasn't been moved.
pub fn Flow.stuck(self) -> i128 { @excess.sum(excess => max(excess, 0)) }

// After a `drain` with no tolls, marks a group of nodes that has more excess than its arcs can
// carry away. It's the group around the node with the most, and is empty if nothing is stuck.
pub fn Flow.stuck_region(self) -> List<Bool> {
  worst = @sources().max_by(node => @excess[node]) else return List.filled(@excess.size, false)
  @search([worst]).depths.map(depth => depth != unreached)
}

// The most of what's stuck that could be taken from each node, and that could be left at each.
pub type Limits { pub readonly stuck: i128, supply: List<i128>, outlet: List<i128> }

// Drains a flow that has no tolls. Then a node that's reached by what's stuck can supply its own
// excess and what its arcs can bring. Any other is an outlet for what it lacks and what its arcs
// can carry on.
pub fn Flow.limits(edit self) -> Limits {
  @drain()
  stuck = @stuck()
  is_reached = @search(@sources()).depths.map(depth => depth != unreached)
  var supply = @excess.map(excess => max(excess, 0))
  var outlet = @excess.map(excess => (-excess).clamp(0, stuck))
  for from, exits in @exits {
    for Exit { to, arc } in exits {
      if is_reached[from] {
        supply[to] = min(supply[to] + @rooms[arc], stuck)
      } else if not is_reached[to] {
        outlet[from] = min(outlet[from] + @rooms[arc], stuck)
      }
    }
  }

  Limits { stuck, supply, outlet }
}

// Whatever opening these ways would free has to get to one's start, and away from one's end.
pub fn Limits.most_freed_by(self, ways: [Way]) -> i128 {
  starts = Set.of(ways.map(way => way.0)).keys()
  ends = Set.of(ways.map(way => way.1)).keys()
  min(@stuck, min(starts.sum(node => @supply[node]), ends.sum(node => @outlet[node])))
}

fn Flow.sources(self) -> List<Size> {
  var sources = List<Size>()
  for node, excess in @excess {
    if excess > 0 { sources.push(node) }
  }

  sources
}

// Searches breadth first. It stops once it has found every sink, or has done twice the work that it
// took to find one, so that a small change to a large network costs little.
fn Flow.search(self, starts: [Size]) -> Search {
  var depths = List.filled(@excess.size, unreached), queue = copy starts
  for start in starts { depths[start] = 0 }

  var done = 0, limit: Size? = none, beyond_tolls = List<Size>(), sinks = List<Size>()
  sink_count = @excess.count(excess => excess < 0)
  while queue.get(done) is some(node) and done != limit {
    done += 1
    for exit in reverse @exits[node] {
      if depths[exit.to] != unreached or @rooms[exit.arc] == 0 { continue }
      if not @is_cheapest(node, exit) {
        beyond_tolls.push(exit.to)
        continue
      }

      depths[exit.to] = depths[node] + 1
      queue.push(exit.to)
      if @excess[exit.to] >= 0 { continue }
      sinks.push(exit.to)
      limit = if sinks.size == sink_count { done } else { limit else (2 * queue.size) }
    }
  }

  if limit is not none { return Search { depths, ending: :sinks(sinks) } }
  has_way_out = beyond_tolls.any(node => depths[node] == unreached)
  Search { depths, ending: if has_way_out { :toll } else { :trapped } }
}

// Keeps the depths of just the nodes on a shortest path to a sink. They're usually few, so this is
// quicker than following each of the others to its dead end.
fn Flow.on_the_way_to(self, sinks: [Size], depths: [Int]) -> List<Int> {
  var kept = List.filled(depths.size, unreached), to_visit = copy sinks
  for sink in sinks { kept[sink] = depths[sink] }
  while to_visit.pop() is some(node) {
    shallower = depths[node] - 1
    if shallower == unreached { continue }
    for Exit { to, arc } in @exits[node] {
      if depths[to] != shallower or kept[to] != unreached or @rooms[opposite(arc)] == 0 { continue }
      kept[to] = shallower
      to_visit.push(to)
    }
  }

  kept
}

fn Flow.is_cheapest(self, from: Size, exit: Exit) -> Bool {
  @heights[from] - @heights[exit.to] == @costs[exit.arc]
}

fn Flow.move_to_sinks(edit self, sources: [Size], depths: [Int]) {
  var untried: List<Size> = @exits.map(exits => exits.size), path = List<Exit>()
  for source in sources {
    if depths[source] == unreached { continue }
    while @excess[source] > 0 and @find_path(source, depths, edit untried, edit path) {
      @move_along(source, path)
    }
  }
}

// Puts in `path` a shortest one from a source to a sink, if one is left. `untried` has how many of
// each node's exits aren't yet known to lead nowhere.
fn Flow.find_path(
  self,
  source: Size,
  depths: [Int],
  edit untried: [Size],
  edit path: List<Exit>,
) -> Bool {
  path.clear()
  var node = source
  while @excess[node] >= 0 {
    deeper = depths[node] + 1
    exits = @exits[node][..untried[node]]
    onward = exits.find_last_where(exit => {
      depths[exit.to] == deeper and @rooms[exit.arc] > 0 and @is_cheapest(node, exit)
    })

    if onward is some(index) {
      untried[node] = index + 1
      path.push(exits[index])
      node = exits[index].to
    } else {
      untried[node] = 0
      if path.pop() is none { return false }
      node = path.last()?.to else source
      untried[node] -= 1
    }
  }

  true
}

fn Flow.move_along(edit self, source: Size, path: [Exit]) {
  sink = path[path.size - 1].to
  var amount = min(@excess[source], -@excess[sink])
  for exit in path { amount = min(amount, @rooms[exit.arc]) }
  for exit in path {
    @rooms[exit.arc] -= amount
    @rooms[opposite(exit.arc)] += amount
    @spent += amount * @costs[exit.arc]
  }

  @shift(source, sink, amount)
}
