// Accumulates readings into accounts, pooling zones while the reading between them is missing.
//
// A meter's reading lies between two zones in one interval. A store's level lies between two
// intervals of one zone, so a missing level pools those intervals in just the same way. So does an
// amount that was measured over several intervals, for the zone at each of its ends.

import ./books { Books, Pool, Transfer, million }
import ./network { Network, Tolerance }
import ./pooling { Labels, Link, Member, add_intervals }

// What passed a meter in one or more intervals in a row.
pub data Stretch { amount: i128, intervals: Size } where intervals > 0

// The stretch that each meter begins in an interval, if any, and each store's level at its end. A
// meter is silent in an interval unless the ledger has seen a stretch begin that covers it. So a
// ledger that was opened partway through a stretch doesn't use it.
pub data Interval { stretches: List<Stretch?>, levels: List<Int?> }

// A pool waits while it has a store with no level, or an end of a stretch that isn't over. Then
// it's settled into the account for its zones.
type Place = settled(account: Size) | waiting(index: Size)

const outside = Place.settled(0)

// Where an interval puts each zone, and where it moves each pool that was waiting.
data Places { zones: List<Place>, moves: List<Place> }

// The way from one place to another, through a meter or else as a store's stock.
data Route { meter: Size?, from: Place, to: Place }

// A total of readings, and its tolerance.
data Tally { amount: i128 = 0, millionths: i128 = 0 }

// Routes with a waiting end are held apart, since each interval has to move them.
data Tallies { settled: Map<Route, Tally> = Map(), held: Map<Route, Tally> = Map() }

// A store's last level, and the place that the store was in then.
data Stock { place: Place, level: Int? }

// A stretch that isn't over: how many intervals it has left, and the places that its ends were in.
data Span { left: Size, from: Place, to: Place } where left > 0

// Its size depends on how many different pools there have been, and not on how many intervals.
pub type Ledger {
  pub readonly intervals: Int = 0,
  pools: List<Pool> = [Map()],
  account_of: Map<List<Size>, Size> = Map(),
  waiting: List<Pool> = [],
  tallies: Tallies = Tallies {},
  stocks: List<Stock>,
  spans: Map<Size, Span> = Map(),
}
  // A store isn't balanced while its level is missing.
  claim every stock in @stocks {
    if stock.level is none { stock.place is :waiting(_) or stock.place == outside }
  }

// The levels that the next interval opens on.
pub spec fn Ledger.levels(self) -> [Int?] { @stocks.map(stock => stock.level) }

// How many of the next intervals are covered by a meter's stretch.
pub spec fn Ledger.left_of(self, meter: Size) -> Int { @spans.get(meter)?.left else 0 }

// The same, counting an interval in which a stretch may begin.
spec fn covered(begun: Stretch?, left: Int) -> Int { begun?.intervals else left }

// Opens a ledger on the stores' levels before its first interval.
pub fn Ledger.new(levels: [Int?]) -> Ledger {
  claim result.levels() == levels
  claim every meter: Size { result.left_of(meter) == 0 }

  Ledger { stocks: levels.map(level => Stock { place: outside, level }) }
}

pub fn Ledger.record(edit self, network: Network, interval: Interval) {
  // The pools are formed from this interval, and from the levels that the last interval left.
  claim Ledger.assign_places.calls.size == 1
  claim before Ledger.assign_places(ledger, watched, pooled) {
    identical(watched, network) and pooled == interval and ledger.levels() == (old self).levels()
  }

  claim @levels() == interval.levels

  // A stretch covers just as many intervals as it has.
  claim every index in 0..network.meters.size {
    @left_of(index) == max(covered(interval.stretches[index], (old self).left_of(index)) - 1, 0)
  }

  places = @assign_places(network, interval)
  @tallies.move_held(places.moves)
  @spans = spans_after(network, interval, @spans, places.zones)

  for index, meter in network.meters {
    Stretch { amount, intervals } = interval.stretches[index] else continue
    route = Route { meter: index, from: places.zones[meter.from], to: places.zones[meter.to] }
    @tallies.post(route, Tally.of(amount, meter.tolerance, intervals))
  }

  for index, store in network.stores {
    stock = Stock { place: places.zones[store.zone], level: interval.levels[index] }
    opening = replace(edit @stocks[index], stock)
    level = opening.level else continue
    route = Route { meter: none, from: opening.place.moved(places.moves), to: stock.place }
    @tallies.post(route, Tally.of(level, store.tolerance))
  }

  @intervals += 1
}

// The accounts as they would be if the ledger were closed now. Pools that are still waiting can't
// be balanced, so they count as the outside.
pub fn Ledger.books(self, network: Network) -> Books {
  moves = List.filled(@waiting.size, outside)
  var tallies = copy @tallies
  tallies.move_held(moves)
  for index, stock in @stocks {
    level = stock.level else continue
    route = Route { meter: none, from: stock.place.moved(moves), to: outside }
    tallies.post(route, Tally.of(level, network.stores[index].tolerance))
  }

  transfers = tallies.settled.map((route, tally) => Transfer {
    meter: route.meter,
    from: route.from.account(),
    to: route.to.account(),
    amount: tally.amount,
    tolerance: tally.millionths,
  })

  Books { intervals: @intervals, pools: @pools, transfers }
}

// Forms this interval's pools, and settles those that needn't wait.
fn Ledger.assign_places(edit self, network: Network, interval: Interval) -> Places {
  require interval.stretches.size == network.meters.size
  require interval.levels.size == network.stores.size, @stocks.size == network.stores.size
  require every stock in @stocks {
    if stock.place is :waiting(index) { index < @waiting.size }
  }

  require every index, span in @spans {
    index < network.meters.size
      and (if span.from is :waiting(pool) { pool < @waiting.size })
      and (if span.to is :waiting(pool) { pool < @waiting.size })
  }

  claim result.zones[0] == outside

  // No balance needs a reading that's missing. A silent meter has both its ends in one place,
  claim every index, meter in network.meters {
    if interval.stretches[index] is none and not (old @spans).has(index) {
      result.zones[meter.from] == result.zones[meter.to]
    }
  }

  // a store with no closing level isn't settled,
  claim every index, store in network.stores {
    if interval.levels[index] is none {
      result.zones[store.zone] is :waiting(_) or result.zones[store.zone] == outside
    }
  }

  // and one with no opening level stays with the pool that it was in.
  claim every index, stock in @stocks {
    if stock.level is none {
      result.zones[network.stores[index].zone] == result.after(stock.place)
    }
  }

  // Likewise, neither end of a stretch is settled before its last interval,
  claim every index, meter in network.meters {
    if covered(interval.stretches[index], (old self).left_of(index)) > 1 {
      is_unsettled(result.zones[meter.from]) and is_unsettled(result.zones[meter.to])
    }
  }

  // and each stays with the pool that it was in.
  claim every index, span in @spans {
    result.zones[network.meters[index].from] == result.after(span.from)
      and result.zones[network.meters[index].to] == result.after(span.to)
  }

  links = missing_links(network, interval, @stocks, @spans)
  labels = Labels(network.zones.size, @waiting.size, links)
  must_wait = labels.marking(unfinished_zones(network, interval, @spans))
  places = @place_pools(labels.pools(@waiting), must_wait)
  Places {
    zones: labels.zones.map(label => places[label]),
    moves: labels.waiting.map(label => places[label]),
  }
}

spec fn is_unsettled(place: Place) -> Bool { place is :waiting(_) or place == outside }

// Where the pool goes that an unfinished zone was in.
spec fn Places.after(self, place: Place) -> Place {
  if place is :waiting(pool) { @moves[pool] } else { outside }
}

// Has each pool wait or settles it, and returns its place. The first is joined to the outside.
fn Ledger.place_pools(edit self, pools: [Pool], must_wait: [Bool]) -> List<Place> {
  require pools.size > 0, must_wait.size == pools.size

  claim result.size == pools.size and result[0] == outside
  claim every label, place in result {
    if must_wait[label] { is_unsettled(place) }
  }

  var places = List.filled(pools.size, outside)
  @waiting.clear()
  for label in 1..pools.size {
    if must_wait[label] {
      places[label] = :waiting(@waiting.size)
      @waiting.push(pools[label])
    } else if not pools[label].is_empty() {
      places[label] = :settled(@settle(pools[label]))
    }
  }

  places
}

// Links the two sides of each reading that's missing.
fn missing_links(
  network: Network,
  interval: Interval,
  stocks: [Stock],
  spans: Map<Size, Span>,
) -> List<Link> {
  require interval.stretches.size == network.meters.size, stocks.size == network.stores.size
  require every index, _ in spans { index < network.meters.size }

  claim every index, meter in network.meters {
    if interval.stretches[index] is none and not spans.has(index) {
      result.has((:zone(meter.from), meter.to))
    }
  }

  claim every index, stock in stocks {
    if stock.level is none {
      result.has((stock.place.member(), network.stores[index].zone))
    }
  }

  claim every index, span in spans {
    result.has((span.from.member(), network.meters[index].from))
      and result.has((span.to.member(), network.meters[index].to))
  }

  var links = List<Link>()
  for index, meter in network.meters {
    if interval.stretches[index] is none and not spans.has(index) {
      links.push((:zone(meter.from), meter.to))
    }
  }

  for index, span in spans {
    links.push((span.from.member(), network.meters[index].from))
    links.push((span.to.member(), network.meters[index].to))
  }

  for index, stock in stocks {
    if stock.level is not none { continue }
    links.push((stock.place.member(), network.stores[index].zone))
  }

  links
}

// The zones that can't be balanced without the next interval.
fn unfinished_zones(network: Network, interval: Interval, spans: Map<Size, Span>) -> List<Size> {
  require interval.stretches.size == network.meters.size,
    interval.levels.size == network.stores.size

  claim every index, store in network.stores {
    if interval.levels[index] is none { result.has(store.zone) }
  }

  claim every index, meter in network.meters {
    if covered(interval.stretches[index], spans.get(index)?.left else 0) > 1 {
      result.has(meter.from) and result.has(meter.to)
    }
  }

  var zones = List<Size>()
  for index, store in network.stores {
    if interval.levels[index] is none { zones.push(store.zone) }
  }

  for index, meter in network.meters {
    if intervals_to_come(index, interval, spans) > 0 { zones.extend([meter.from, meter.to]) }
  }

  zones
}

// The stretches that go on after this interval, by their meters.
fn spans_after(
  network: Network,
  interval: Interval,
  spans: Map<Size, Span>,
  places: [Place],
) -> Map<Size, Span> {
  require interval.stretches.size == network.meters.size

  claim every index in 0..network.meters.size {
    (result.get(index)?.left else 0)
      == max(covered(interval.stretches[index], spans.get(index)?.left else 0) - 1, 0)
  }

  claim every index, span in result {
    network.meters.get(index) is some(meter)
      and places.get(meter.from) == span.from
      and places.get(meter.to) == span.to
  }

  var going_on = Map<Size, Span>()
  for index, meter in network.meters {
    invariant every i in 0..network.meters.size {
      (going_on.get(i)?.left else 0)
        == if i < index { intervals_to_come(i, interval, spans) } else { 0 }
    }

    left = intervals_to_come(index, interval, spans)
    if left > 0 {
      going_on[index] = Span { left, from: places[meter.from], to: places[meter.to] }
    }
  }

  going_on
}

// How many more intervals a meter's stretch has after this one.
fn intervals_to_come(meter: Size, interval: Interval, spans: Map<Size, Span>) -> Size {
  (interval.stretches[meter]?.intervals else spans.get(meter)?.left else 1) - 1
}

// Adds a pool's intervals to the account for its zones, and returns that account.
fn Ledger.settle(edit self, pool: Pool) -> Size {
  account = @account_of.get_or_insert(pool.keys().sorted(), @pools.size)
  if account == @pools.size { @pools.push(Map()) }
  add_intervals(edit @pools[account], pool)
  account
}

// What an unfinished zone that was in this place has to be pooled with. Zone 0 is the outside.
fn Place.member(self) -> Member {
  if self is :waiting(index) { :waiting(index) } else { :zone(0) }
}

// `moves` has the new place of each pool that was waiting.
fn Place.moved(self, moves: [Place]) -> Place {
  if self is :waiting(index) { moves[index] } else { self }
}

fn Place.account(self) -> Size {
  :settled(account) = self else panic("routes with a waiting end are held apart")
  account
}

// What stays within a place isn't kept. That's why a gauge's errors don't pile up: only the first
// and last of a store's levels count.
fn Tallies.post(edit self, route: Route, tally: Tally) {
  if route.from == route.to { return }
  is_held = route.from is :waiting(_) or route.to is :waiting(_)
  edit routes = if is_held { @held } else { @settled }
  edit total = routes.get_or_insert(route, Tally {})
  total.amount += tally.amount
  total.millionths += tally.millionths
}

fn Tallies.move_held(edit self, moves: [Place]) {
  for route, tally in replace(edit @held, Map()) {
    @post(Route { ..route, from: route.from.moved(moves), to: route.to.moved(moves) }, tally)
  }
}

fn Tally.of(amount: i128, tolerance: Tolerance, intervals: Size = 1) -> Tally {
  // A Percent has four places, so its units are millionths.
  proportional = amount.abs() * tolerance.percent.units
  Tally { amount, millionths: i128(tolerance.units) * intervals * million + proportional }
}
