// The accounts of one window of intervals, and the balances that follow from them.

import ./flow { Flow }
import ./network { Network }

// A percentage of a reading is a whole number of millionths, so tolerances are kept and judged in
// those. Rounding each one up would let many small readings hide a large loss.
pub const million = 1_000_000

// Zones that were balanced as one, and for how many intervals each of them was. A zone whose
// meters were all read is a pool by itself.
pub type Pool = Map<Size, Int>

// The total that was measured passing from one account to another. One with no meter is the stock
// that a store held as it passed from one account to the next. The tolerance is in millionths.
pub data Transfer { meter: Size?, from: Size, to: Size, amount: i128, tolerance: i128 }

// Each pool has an account, which is its position. Account 0 has no zones. It stands for the
// outside, and for every zone while that couldn't be balanced.
pub data Books { intervals: Int, pools: List<Pool>, transfers: List<Transfer> }
  where not pools.is_empty()

pub data Balance {
  entered: i128 = 0,
  left: i128 = 0,
  // How much the stock in stores grew.
  stored: i128 = 0,
  // The largest imbalance, either way, that good instruments could show.
  tolerance: i128 = 0,
}

// What went missing. It's negative if more came out than went in.
pub fn Balance.imbalance(self) -> i128 {
  claim result == missing(self)

  @entered - @left - @stored
}

// The same, in arithmetic that can't overflow.
pub spec fn missing(balance: Balance) -> Int { balance.entered - (balance.left + balance.stored) }

// The balance of one zone, or of several for the intervals in which they were pooled.
pub data PoolBalance { zones: List<Text>, intervals: Int, balance: Balance }

// A zone that's in no balance for some intervals, so that a leak then would have gone unseen.
pub data Gap { zone: Text, intervals: Int }

pub data Balances { intervals: Int, whole: Balance, pools: List<PoolBalance>, gaps: List<Gap> }

pub fn Books.balances(self, network: Network) -> Balances {
  claim result.pools.sum(pool => missing(pool.balance)) == missing(result.whole)

  var pools = List<PoolBalance>()
  balances = @account_balances()
  tolerances = @account_tolerances()
  for account, balance in balances {
    invariant pools.sum(pool => missing(pool.balance))
      == balances[..account].sum(missing) - if account > 0 { missing(balances[0]) } else { 0 }

    if account == 0 { continue }
    pool = @pools[account]
    zones = pool.keys().sorted().map(zone => network.zones[zone])
    intervals = pool.values().max() else panic("a pool has a zone")
    tolerance = tolerances[account]
    pools.push(PoolBalance { zones, intervals, balance: Balance { ..balance, tolerance } })
  }

  pools.sort_by(pool => pool.zones)
  whole = Balance { ..@whole_balance(), tolerance: tolerances[0] }
  Balances { intervals: @intervals, whole, pools, gaps: @gaps(network) }
}

pub fn Books.imbalances_in_millionths(self) -> List<i128> {
  @account_balances().map(balance => balance.imbalance() * million)
}

// A flow with a node for each account, in which each transfer can carry its tolerance either way.
pub fn Books.flow(self, take excess: List<i128>) -> Flow {
  var flow = Flow(excess)
  for transfer in @transfers { flow.connect(transfer.from, transfer.to, transfer.tolerance) }
  flow
}

// An imbalance is a whole number, so it's beyond a tolerance just when it's beyond its whole part.
fn Books.account_tolerances(self) -> List<i128> {
  var totals = List.filled(@pools.size, i128(0))
  for transfer in @transfers {
    totals[transfer.from] += transfer.tolerance
    totals[transfer.to] += transfer.tolerance
  }

  totals.map(total => total / million)
}

fn Books.account_balances(self) -> List<Balance> {
  claim result.size == @pools.size
  claim result.sum(missing) == 0
  claim missing(result[0]) == -net_inflow(@transfers)

  var balances = List.filled(@pools.size, Balance {})
  for transfer in @transfers {
    balances[transfer.from].send(transfer)
    balances[transfer.to].receive(transfer)
  }

  balances
}

// Counts only what crosses the network's edge.
fn Books.whole_balance(self) -> Balance {
  claim missing(result) == net_inflow(@transfers)

  var whole = Balance {}
  for transfer in @transfers {
    if transfer.from == 0 { whole.receive(transfer) }
    if transfer.to == 0 { whole.send(transfer) }
  }

  whole
}

// What came from the outside, less what went there.
spec fn net_inflow(transfers: [Transfer]) -> Int {
  transfers.sum(each => (Int(each.from == 0) - Int(each.to == 0)) * each.amount)
}

pub fn Books.gaps(self, network: Network) -> List<Gap> {
  var unbalanced = List.filled(network.zones.size, @intervals)
  for pool in @pools {
    for zone, intervals in pool { unbalanced[zone] -= intervals }
  }

  var gaps = List<Gap>()
  for zone in 1..network.zones.size {
    intervals = unbalanced[zone]
    if intervals > 0 { gaps.push(Gap { zone: network.zones[zone], intervals }) }
  }

  gaps
}

fn Balance.receive(edit self, transfer: Transfer) {
  if transfer.meter is none { @stored -= transfer.amount } else { @entered += transfer.amount }
}

fn Balance.send(edit self, transfer: Transfer) {
  if transfer.meter is none { @stored += transfer.amount } else { @left += transfer.amount }
}
