// Moves amounts from nodes that have too much to nodes that have too little, by Dinic's method. If
// it all can be moved, that's done at the least cost.
//
// The graph library's flows can't be used here. Their capacities are 32 bits, and they can't go on
// from an earlier answer after an arc is added.

// More than any total of readings.
pub const unlimited: i128 = 1 << 120

// Arcs come in pairs, and moving an amount along one makes as much room on the other. `next` is the
// next arc that leaves the same node.
type Arc { to: Size, room: i128, cost: Int, next: Size? }

// A path's cost, and then its number of arcs.
type Distance = (Int, Int)

// A node with a negative excess can take in that much.
pub type Flow {
  excess: List<i128>,
  arcs: List<Arc>,
  first_arcs: List<Size?>,
  pub readonly spent: i128,
}

pub fn Flow.new(take excess: List<i128>) -> Flow {
  first_arcs = List<Size?>.filled(excess.size, none)
  Flow { excess, arcs: [], first_arcs, spent: 0 }
}

// Allows up to `room` to move between two nodes, either way.
pub fn Flow.connect(edit self, a: Size, b: Size, room: i128) {
  @add_arc(a, b, room, 0)
  @add_arc(b, a, room, 0)
}

// Allows any amount to move one way.
pub fn Flow.open(edit self, from: Size, to: Size) {
  @add_arc(from, to, unlimited, 0)
  @add_arc(to, from, 0, 0)
}

// Allows up to `room` to move one way, at a cost of 1 for each unit. Once something has been spent,
// no more arcs may be added, since what has moved might no longer have gone the cheapest way.
pub fn Flow.open_with_toll(edit self, from: Size, to: Size, room: i128) {
  @add_arc(from, to, room, 1)
  @add_arc(to, from, 0, -1)
}

// Moves an amount without using any arc.
pub fn Flow.shift(edit self, from: Size, to: Size, amount: i128) {
  @excess[from] -= amount
  @excess[to] += amount
}

fn Flow.add_arc(edit self, from: Size, to: Size, room: i128, cost: Int) {
  require @spent == 0

  @arcs.push(Arc { to, room, cost, next: @first_arcs[from] })
  @first_arcs[from] = @arcs.size - 1
}

fn opposite(arc: Size) -> Size { arc ^ 1 }

// Moves as much of the excess as can be moved.
pub fn Flow.drain(edit self) {
  loop {
    distances = @distances(@sources())
    var untried = copy @first_arcs, has_moved = false
    for source in @sources() {
      while @excess[source] > 0 and @shortest_path(source, distances, edit untried) is some(path) {
        @move_along(source, path)
        has_moved = true
      }
    }

    if not has_moved { return }
  }
}

// The excess that hasn't been moved.
pub fn Flow.stuck(self) -> i128 { @excess.sum(excess => max(excess, 0)) }

// After `drain`, marks a group of nodes that has more excess than its arcs can carry away. It's the
// group around the node with the most, and is empty if nothing is stuck.
pub fn Flow.stuck_region(self) -> List<Bool> {
  worst = @sources().max_by(node => @excess[node]) else return List.filled(@excess.size, false)
  @distances([worst]).map(distance => distance is not none)
}

fn Flow.sources(self) -> List<Size> {
  var sources = List<Size>()
  for node, excess in @excess {
    if excess > 0 { sources.push(node) }
  }

  sources
}

// How far each node is from the nearest start, along arcs that have room. Costs can be negative, so
// a node is visited again whenever a shorter way to it is found.
fn Flow.distances(self, starts: [Size]) -> List<Distance?> {
  var distances = List<Distance?>.filled(@excess.size, none), queue = Deque<(Size, Distance)>()
  for start in starts {
    distances[start] = (0, 0)
    queue.push_back((start, (0, 0)))
  }

  while queue.pop_front() is some((node, distance)) {
    if distances[node] != distance { continue }
    var next = @first_arcs[node]
    while next is some(index) {
      arc = @arcs[index]
      next = arc.next
      onward = arc.extend(distance)
      if arc.room == 0 or (distances[arc.to] is some(known) and known <= onward) { continue }
      distances[arc.to] = onward
      queue.push_back((arc.to, onward))
    }
  }

  distances
}

fn Arc.extend(self, distance: Distance) -> Distance { (distance.0 + @cost, distance.1 + 1) }

// The arcs from a source to a node that can take something in. `untried` has each node's first arc
// that isn't yet known to lead nowhere.
fn Flow.shortest_path(
  self,
  source: Size,
  distances: [Distance?],
  edit untried: [Size?],
) -> List<Size>? {
  var path = List<Size>(), node = source
  while @excess[node] >= 0 {
    if untried[node] is some(index) {
      arc = @arcs[index]
      if arc.room > 0
          and distances[arc.to] == distances[node].map(distance => arc.extend(distance)) {
        path.push(index)
        node = arc.to
      } else {
        untried[node] = arc.next
      }
    } else {
      dead_end = try path.pop()
      node = @arcs[opposite(dead_end)].to
      untried[node] = @arcs[dead_end].next
    }
  }

  path
}

fn Flow.move_along(edit self, source: Size, path: [Size]) {
  sink = @arcs[path[path.size - 1]].to
  var amount = min(@excess[source], -@excess[sink])
  for arc in path { amount = min(amount, @arcs[arc].room) }
  for arc in path {
    @arcs[arc].room -= amount
    @arcs[opposite(arc)].room += amount
    @spent += amount * @arcs[arc].cost
  }

  @shift(source, sink, amount)
}
