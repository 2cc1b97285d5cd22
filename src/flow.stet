// Moves amounts from nodes that have too much to nodes that have too little, by Dinic's method. If
// it all can be moved, that's done at the least cost.
//
// The graph library's flows can't be used here. Their capacities are 32 bits, and they can't go on
// from an earlier answer after an arc is added.

// More than any total of readings, even in millionths.
pub const unlimited: i128 = 1 << 126

// Arcs come in pairs, and moving an amount along one makes as much room on the other. `next` is the
// next arc that leaves the same node.
type Arc { to: Size, room: i128, cost: Int, next: Size? }

// A source is a node with a positive excess. A sink has a negative one, and can take in that much.
pub type Flow {
  excess: List<i128>,
  arcs: List<Arc>,
  first_arcs: List<Size?>,
  // No arc that has room drops by more than its cost. So a path whose every arc drops by just its
  // cost is a cheapest one.
  heights: List<Int>,
  pub readonly spent: i128,
}

const unreached = -1

// A search finds sinks, or can only go on by paying more, or has no way out at all.
type Ending = sinks | toll | trapped

data Search { depths: List<Int>, ending: Ending }

pub fn Flow.new(take excess: List<i128>) -> Flow {
  first_arcs = List<Size?>.filled(excess.size, none)
  heights = List.filled(excess.size, 0)
  Flow { excess, arcs: [], first_arcs, heights, spent: 0 }
}

// Allows up to `room` to move between two nodes, either way.
pub fn Flow.connect(edit self, a: Size, b: Size, room: i128) {
  @add_arc(a, b, room, 0)
  @add_arc(b, a, room, 0)
}

// Allows any amount to move one way.
pub fn Flow.open(edit self, from: Size, to: Size) {
  @add_arc(from, to, unlimited, 0)
  @add_arc(to, from, 0, 0)
}

// Allows up to `room` to move one way, at a cost of 1 for each unit. After a `drain` with tolls, no
// arc may be added until they're closed, since what has moved might not have gone the cheapest way.
pub fn Flow.open_with_toll(edit self, from: Size, to: Size, room: i128) {
  @add_arc(from, to, room, 1)
  @add_arc(to, from, 0, -1)
}

// Stands for the ways that are open now, once every two nodes that will be are connected.
pub fn Flow.mark(self) -> Size { @arcs.size }

// Closes the ways that were opened since a mark, which has to be from before any toll, and takes
// back what moved along them. All else stays where it has got to, so the next `drain` has little to
// do if a nearby way is opened. Where it starts makes no difference to what's stuck or spent.
pub fn Flow.close_since(edit self, mark: Size) {
  for index in reverse mark..@arcs.size {
    @first_arcs[@arcs[opposite(index)].to] = @arcs[index].next
  }

  for index in mark..@arcs.size by 2 {
    back = @arcs[opposite(index)]
    @shift(@arcs[index].to, back.to, back.room)
  }

  @arcs.truncate(mark)
  @heights.fill(0)
  @spent = 0
}

// Moves an amount without using any arc.
pub fn Flow.shift(edit self, from: Size, to: Size, amount: i128) {
  @excess[from] -= amount
  @excess[to] += amount
}

fn Flow.add_arc(edit self, from: Size, to: Size, room: i128, cost: Int) {
  require room == 0 or @heights[from] - @heights[to] <= cost

  @arcs.push(Arc { to, room, cost, next: @first_arcs[from] })
  @first_arcs[from] = @arcs.size - 1
}

fn opposite(arc: Size) -> Size { arc ^ 1 }

// Moves as much of the excess as can be moved.
pub fn Flow.drain(edit self) {
  loop {
    sources = @sources()
    Search { depths, ending } = @search(sources)
    match ending {
      :sinks => @move_to_sinks(sources, depths)
      :toll => for node, depth in depths {
        if depth != unreached { @heights[node] += 1 }
      }
      :trapped => return
    }
  }
}

// The excess that hasn't been moved.
pub fn Flow.stuck(self) -> i128 { @excess.sum(excess => max(excess, 0)) }

// After a `drain` with no tolls, marks a group of nodes that has more excess than its arcs can
// carry away. It's the group around the node with the most, and is empty if nothing is stuck.
pub fn Flow.stuck_region(self) -> List<Bool> {
  worst = @sources().max_by(node => @excess[node]) else return List.filled(@excess.size, false)
  @search([worst]).depths.map(depth => depth != unreached)
}

// The most of what's stuck that could be taken from each node, and that could be left at each.
pub type Limits { stuck: i128, supply: List<i128>, outlet: List<i128> }

// Drains a flow that has no tolls. Then a node that's reached by what's stuck can supply its own
// excess and what its arcs can bring. Any other is an outlet for what it lacks and what its arcs
// can carry on.
pub fn Flow.limits(edit self) -> Limits {
  @drain()
  stuck = @stuck()
  is_reached = @search(@sources()).depths.map(depth => depth != unreached)
  var supply = @excess.map(excess => max(excess, 0))
  var outlet = @excess.map(excess => (-excess).clamp(0, stuck))
  for index, arc in @arcs {
    from = @arcs[opposite(index)].to
    if is_reached[from] {
      supply[arc.to] = min(supply[arc.to] + arc.room, stuck)
    } else if not is_reached[arc.to] {
      outlet[from] = min(outlet[from] + arc.room, stuck)
    }
  }

  Limits { stuck, supply, outlet }
}

// Whatever opening these ways would free has to get to one's start, and away from one's end.
pub fn Limits.most_freed_by(self, ways: [(Size, Size)]) -> i128 {
  starts = Set.of(ways.map(way => way.0)).keys()
  ends = Set.of(ways.map(way => way.1)).keys()
  min(@stuck, min(starts.sum(node => @supply[node]), ends.sum(node => @outlet[node])))
}

pub fn Limits.could_free_all(self, ways: [(Size, Size)]) -> Bool { @most_freed_by(ways) == @stuck }

fn Flow.sources(self) -> List<Size> {
  var sources = List<Size>()
  for node, excess in @excess {
    if excess > 0 { sources.push(node) }
  }

  sources
}

// Searches breadth first. It stops once it has done twice the work that it took to find a sink, so
// that a small change to a large network costs little.
fn Flow.search(self, starts: [Size]) -> Search {
  var depths = List.filled(@excess.size, unreached), queue = copy starts
  for start in starts { depths[start] = 0 }

  var done = 0, limit: Size? = none, beyond_tolls = List<Size>()
  while queue.get(done) is some(node) and done != limit {
    done += 1
    var next = @first_arcs[node]
    while next is some(index) {
      arc = @arcs[index]
      next = arc.next
      if arc.room == 0 or depths[arc.to] != unreached { continue }
      if not @is_cheapest(node, arc) {
        beyond_tolls.push(arc.to)
        continue
      }

      depths[arc.to] = depths[node] + 1
      queue.push(arc.to)
      if limit is none and @excess[arc.to] < 0 { limit = 2 * queue.size }
    }
  }

  if limit is not none { return Search { depths, ending: :sinks } }
  has_way_out = beyond_tolls.any(node => depths[node] == unreached)
  Search { depths, ending: if has_way_out { :toll } else { :trapped } }
}

fn Flow.is_cheapest(self, from: Size, arc: Arc) -> Bool {
  @heights[from] - @heights[arc.to] == arc.cost
}

fn Flow.move_to_sinks(edit self, sources: [Size], depths: [Int]) {
  var untried = copy @first_arcs
  for source in sources {
    while @excess[source] > 0 and @shortest_path(source, depths, edit untried) is some(path) {
      @move_along(source, path)
    }
  }
}

// The arcs from a source to a sink. `untried` has each node's first arc that isn't yet known to
// lead nowhere.
fn Flow.shortest_path(self, source: Size, depths: [Int], edit untried: [Size?]) -> List<Size>? {
  var path = List<Size>(), node = source
  while @excess[node] >= 0 {
    if untried[node] is some(index) {
      arc = @arcs[index]
      if arc.room > 0 and depths[arc.to] == depths[node] + 1 and @is_cheapest(node, arc) {
        path.push(index)
        node = arc.to
      } else {
        untried[node] = arc.next
      }
    } else {
      dead_end = try path.pop()
      node = @arcs[opposite(dead_end)].to
      untried[node] = @arcs[dead_end].next
    }
  }

  path
}

fn Flow.move_along(edit self, source: Size, path: [Size]) {
  sink = @arcs[path[path.size - 1]].to
  var amount = min(@excess[source], -@excess[sink])
  for arc in path { amount = min(amount, @arcs[arc].room) }
  for arc in path {
    @arcs[arc].room -= amount
    @arcs[opposite(arc)].room += amount
    @spent += amount * @arcs[arc].cost
  }

  @shift(source, sink, amount)
}
