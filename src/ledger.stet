// Accumulates readings into accounts, pooling zones while the reading between them is missing.

import graph { UnionFind }
import ./books { Books, Pool, Transfer }
import ./network { Network, Readings, Tolerance }

const million = 1_000_000

// The way from one account to another, through a meter or else as a store's stock.
data Route { meter: Size?, from: Size, to: Size }

// The tolerance is kept in millionths, so that small readings don't each have it rounded up.
data Tally { amount: i128 = 0, millionths: i128 = 0 }

// A store's last level, and the account that the store was in then.
data Stock { account: Size, level: Int? }

// Its size depends on how many different pools there have been, and not on how many intervals.
pub type Ledger {
  intervals: Int,
  pools: List<Pool>,
  account_of: Map<List<Size>, Size>,
  tallies: Map<Route, Tally>,
  stocks: List<Stock>,
}

// Opens a ledger on the stores' levels before its first interval.
pub fn Ledger.new(levels: [Int?]) -> Ledger {
  stocks = levels.map(level => Stock { account: 0, level })
  Ledger { intervals: 0, pools: [Map()], account_of: Map(), tallies: Map(), stocks }
}

pub fn Ledger.record(edit self, network: Network, readings: Readings) {
  accounts = @assign_accounts(pool_labels(network, readings, @stocks))
  for index, meter in network.meters {
    amount = readings.amounts[index] else continue
    route = Route { meter: index, from: accounts[meter.from], to: accounts[meter.to] }
    post(edit @tallies, route, Tally.of(amount, meter.tolerance))
  }

  for index, store in network.stores {
    stock = Stock { account: accounts[store.zone], level: readings.levels[index] }
    opening = replace(edit @stocks[index], stock)
    level = opening.level else continue
    route = Route { meter: none, from: opening.account, to: stock.account }
    post(edit @tallies, route, Tally.of(level, store.tolerance))
  }

  @intervals += 1
}

// The accounts as they would be if the ledger were closed now.
pub fn Ledger.books(self, network: Network) -> Books {
  var tallies = copy @tallies
  for index, stock in @stocks {
    level = stock.level else continue
    route = Route { meter: none, from: stock.account, to: 0 }
    post(edit tallies, route, Tally.of(level, network.stores[index].tolerance))
  }

  transfers = tallies.map((route, tally) => Transfer {
    meter: route.meter,
    from: route.from,
    to: route.to,
    amount: tally.amount,
    tolerance: (tally.millionths + million - 1) / million,
  })

  Books { intervals: @intervals, pools: @pools, transfers }
}

// Labels each zone with the first zone of its pool. A missing reading joins its two sides, so that
// whatever it would have said cancels out. Those labeled 0 are joined to the outside.
fn pool_labels(network: Network, readings: Readings, stocks: [Stock]) -> List<Size> {
  var sets = UnionFind()
  for index, meter in network.meters {
    if readings.amounts[index] is none { _ = sets.union(meter.from, meter.to) }
  }

  for index, store in network.stores {
    if stocks[index].level is none or readings.levels[index] is none {
      _ = sets.union(store.zone, 0)
    }
  }

  sets.labels(network.zones.size)
}

// Counts this interval in each pool's account, and returns each zone's account.
fn Ledger.assign_accounts(edit self, labels: [Size]) -> List<Size> {
  var pools = List<Pool>.filled(labels.size, Map())
  for zone, label in labels {
    if label != 0 { pools[label].increment(zone) }
  }

  var accounts = List<Size>.filled(labels.size, 0)
  for label, pool in pools {
    if not pool.is_empty() { accounts[label] = @settle(pool) }
  }

  labels.map(label => accounts[label])
}

// Adds a pool's intervals to the account for its zones, and returns that account.
fn Ledger.settle(edit self, pool: Pool) -> Size {
  account = @account_of.get_or_insert(pool.keys().sorted(), @pools.size)
  if account == @pools.size { @pools.push(Map()) }
  for zone, intervals in pool { @pools[account].get_or_insert(zone, 0) += intervals }
  account
}

// What stays within an account isn't kept. That's why a gauge's errors don't pile up: only the
// first and last of a store's levels count.
fn post(edit tallies: Map<Route, Tally>, route: Route, tally: Tally) {
  if route.from == route.to { return }
  edit total = tallies.get_or_insert(route, Tally {})
  total.amount += tally.amount
  total.millionths += tally.millionths
}

fn Tally.of(reading: Int, tolerance: Tolerance) -> Tally {
  // A Percent has four places, so its units are millionths.
  proportional = i128(reading).abs() * tolerance.percent.units
  Tally { amount: reading, millionths: i128(tolerance.units) * million + proportional }
}
