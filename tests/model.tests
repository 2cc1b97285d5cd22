// A slow model of the balances. It keeps every reading, and uses none of the package's code.

import flowbalance { Balance, Tolerance }
import ./world { Interval, Pipe, Swap, World }

// A zone in one interval. Zone 0 in interval 0 stands for the outside at all times.
pub data Cell { zone: Size, interval: Size }

const outside = Cell { zone: 0, interval: 0 }

// A reading, and the cells on its two sides. One with no pipe is a store's level, and one with no
// value puts the two in one pool.
data Passage { pipe: Size?, from: Cell, to: Cell, value: Int?, tolerance: Tolerance }

// The zones of a pool, in order. It's empty for the outside, and for what's pooled with that.
pub type Account = List<Size>

pub const million = 1_000_000

// All that one pipe, or else the stores, carried from one account to another. Its tolerance is
// exact, in millionths of a unit.
pub data Total { pipe: Size?, from: Account, to: Account, amount: Int, tolerance: Int }

pub data Model { intervals: Size, accounts: Map<Cell, Account>, totals: List<Total> }

// history[0] only gives the opening levels and totals.
pub fn Model.new(world: World, history: [Interval]) -> Model {
  all = passages(world, history)
  var accounts = Map<Cell, Account>()
  for start in [outside] + all.flat_map(passage => [passage.from, passage.to]) {
    if accounts.has(start) { continue }
    pool = pool_around(start, all)
    zones = Set.of(pool.map(member => member.zone)).keys().sorted()
    for member in pool {
      accounts[member] = if pool.has(outside) { [] } else { zones }
    }
  }

  totals = all
    .group_by(passage => (passage.pipe, accounts[passage.from], accounts[passage.to]))
    .filter(((_, from, to), _) => from != to)
    .map(((pipe, from, to), alike) => Total {
      pipe,
      from,
      to,
      amount: alike.sum(value_of),
      tolerance: tolerance_of(alike),
    })

  Model { intervals: history.size - 1, accounts, totals }
}

fn passages(world: World, history: [Interval]) -> List<Passage> {
  var all = List<Passage>()
  for at, interval in history {
    for pipe, amount in interval.amounts {
      if world.pipes[pipe].is_register {
        all += register_passages(world.pipes[pipe], pipe, at, history)
        continue
      }

      from = cell(world.pipes[pipe].from, at, history)
      to = cell(world.pipes[pipe].to, at, history)
      all.push(Passage { pipe, from, to, value: amount, tolerance: world.pipes[pipe].tolerance })
    }

    for zone, gauge in world.gauges {
      tolerance = gauge else continue
      from = cell(zone, at, history)
      to = cell(zone, at + 1, history)
      all.push(Passage { pipe: none, from, to, value: interval.levels[zone], tolerance })
    }
  }

  all
}

// A register is silent in an interval unless it was read before it, and in it or after, and each
// swap between those readings has its final one. Then the zone at each end is tied to its next
// interval until the last, which has the whole amount. These histories are too short for the limit
// on a stretch.
fn register_passages(register: Pipe, pipe: Size, at: Size, history: [Interval]) -> List<Passage> {
  Pipe { from, to, tolerance, rollover, .. } = register
  silent = Passage {
    pipe,
    from: cell(from, at, history),
    to: cell(to, at, history),
    value: none,
    tolerance,
  }

  totals = history.map(interval => interval.amounts[pipe])
  start = totals[..at].find_last_where(total => total is not none) else return [silent]
  end = at + (totals[at..].find_where(total => total is not none) else return [silent])
  swaps = history[start + 1..=end].flat_map(each => each.swaps).filter(swap => swap.pipe == pipe)
  if swaps.any(swap => swap.final is none) { return [silent] }
  later = totals[at]
    else return [from, to].map(zone => Passage {
      ..silent,
      from: cell(zone, at, history),
      to: cell(zone, at + 1, history),
    })[..]

  value = counted(totals[start] else panic("it was read then"), swaps, later, rollover)
  [
    Passage {
      ..silent,
      value,
      tolerance: Tolerance { ..tolerance, units: tolerance.units * (at - start) },
    },
  ]
}

// What each register in turn counted from its first reading to its last, the shorter way round.
fn counted(earlier: Int, swaps: [Swap], later: Int, rollover: Int?) -> Int {
  firsts = [earlier] + swaps.map(swap => swap.starting)
  lasts = swaps.filter_map(swap => swap.final) + [later]
  turn = rollover else 0
  var total = 0
  for at, first in firsts {
    ways = [-turn, 0, turn].map(turns => lasts[at] - first + turns)
    total += ways.min_by(way => (way.abs(), -way)) else panic("there are three ways")
  }

  total
}

fn cell(zone: Size, interval: Size, history: [Interval]) -> Cell {
  if zone != 0 and 0 < interval < history.size { Cell { zone, interval } } else { outside }
}

// All the cells that can be reached without passing a reading that arrived.
fn pool_around(start: Cell, all: [Passage]) -> Set<Cell> {
  var pool = Set.of([start])
  while all.first_where(p => p.value is none and pool.has(p.from) != pool.has(p.to)) is some(p) {
    pool.extend([p.from, p.to])
  }

  pool
}

fn value_of(passage: Passage) -> Int {
  passage.value else panic("a missing reading can't be on a pool's edge")
}

fn tolerance_of(readings: [Passage]) -> Int {
  millionths = readings.sum(each => each.tolerance.percent.units * value_of(each).abs())
  readings.sum(each => each.tolerance.units) * million + millionths
}

pub fn Model.account(self, zone: Size, interval: Size) -> Account {
  if zone == 0 { [] } else { @accounts[Cell { zone, interval }] }
}

// Every account but the outside's.
pub fn Model.pools(self) -> List<Account> {
  Set.of(@accounts.values()).keys().filter(account => not account.is_empty())
}

pub fn Model.intervals_in(self, account: Account, zone: Size) -> Int {
  @accounts.count((cell, its) => cell.zone == zone and its == account)
}

// What went missing in some accounts together.
pub fn Model.net_inflow(self, group: [Account]) -> Int {
  @totals.sum(total => (Int(group.has(total.to)) - Int(group.has(total.from))) * total.amount)
}

// The balance of some accounts together, from the readings around them.
pub fn Model.balance(self, group: [Account]) -> Balance {
  inward = @totals.filter(total => group.has(total.to) and not group.has(total.from))
  outward = @totals.filter(total => group.has(total.from) and not group.has(total.to))
  Balance {
    entered: metered(inward),
    left: metered(outward),
    stored: stocked(outward) - stocked(inward),
    tolerance: @tolerance_around(group) / million,
  }
}

pub fn Model.tolerance_around(self, group: [Account]) -> Int {
  @totals
    .filter(total => group.has(total.from) != group.has(total.to))
    .sum(total => total.tolerance)
}

fn metered(totals: [Total]) -> Int {
  totals.filter(total => total.pipe is not none).sum(total => total.amount)
}

fn stocked(totals: [Total]) -> Int {
  totals.filter(total => total.pipe is none).sum(total => total.amount)
}

// The accounts between which an unseen flow from one zone to another would show in an interval.
// It's none if silence has put the two in one account.
pub fn Model.passage(self, flow: (Size, Size), interval: Size) -> (Account, Account)? {
  (from, to) = (@account(flow.0, interval), @account(flow.1, interval))
  if from == to { none } else { (from, to) }
}

// The same for every interval.
pub fn Model.pattern(self, flow: (Size, Size)) -> Set<(Account, Account)> {
  Set.of(List.filled_by(@intervals, at => @passage(flow, at + 1)).filter_map(each => each))
}

// A model of each window, with the shortest first.
pub fn windows(world: World, history: [Interval]) -> List<Model> {
  window_starts(history.size - 1).map(start => Model(world, history[start..]))
}

// How many intervals come before each window that README.md describes.
pub fn window_starts(recorded: Int) -> List<Int> {
  var starts = Set.of([0]), step = 1
  while step < recorded {
    var start = step
    while start + 2 * step < recorded { start += 2 * step }
    starts.add(start)
    step *= 2
  }

  starts.keys().sorted().reversed()
}
