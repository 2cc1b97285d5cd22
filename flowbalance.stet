// Keeps running balances across a network of meters and stores, and tells a probable leak from a
// meter that reads wrong.

pub module

import ./src/backlog { Backlog }
import ./src/books
import ./src/diagnosis
import ./src/estimate
import ./src/explanation
import ./src/history { History }
import ./src/ledger { Ledger }
import ./src/network
import ./src/pairs
import ./src/readings {
  Swap, are_meters_given, are_levels_given, are_revised, arrange, arrange_opening, arrange_swap,
  cancel_swaps, is_swap_given, revise, uncanceled,
}
import ./src/suspects

pub const outside: Str = network.outside

pub type Network = network.Network
pub type Percent = network.Percent
pub type Problem = network.Problem
pub type Reading = network.Reading
pub type Tolerance = network.Tolerance

pub type Balance = books.Balance
pub type Balances = books.Balances
pub type Gap = books.Gap
pub type PoolBalance = books.PoolBalance

pub type Cause = suspects.Cause
pub type Diagnosis = diagnosis.Diagnosis
pub type Estimate = estimate.Estimate
pub type Explanation = explanation.Explanation
pub type Finding = diagnosis.Finding
pub type Pair = pairs.Pair
pub type Pairs = pairs.Pairs

// Each interval goes through the backlog, and then into the history. Swaps wait, in the order that
// they were reported, for the interval that they fall within.
pub type Monitor { network: Network, swaps: List<Swap> = [], backlog: Backlog, history: History }

// Starts watching a network, given its stores' levels and its registers' totals before the first
// interval. One that has no opening reading counts from its first reading on.
pub fn Monitor.new(take watched: Network, opening_levels: [Reading] = []) -> Monitor fails Problem {
  claim succeeds == watched.can_open_on(opening_levels)
  claim if succeeds { result.swaps == [] }
  claim if succeeds {
    are_levels_given(result.history.levels, result.network, opening_levels)
      and are_levels_given(result.backlog.latest.levels, result.network, opening_levels)
      and are_meters_given(result.backlog.latest.meters, result.network, opening_levels)
  }

  opening = arrange_opening(watched, opening_levels)
  Monitor { history: History(opening.levels), backlog: Backlog(watched, opening), network: watched }
}

// Records one interval: the amount that passed each ordinary meter during it, and each register's
// total and each store's level at its end. A reading that's none, or isn't in the list, is missing.
pub fn Monitor.record(edit self, readings: [Reading]) fails Problem {
  claim succeeds == (old @network).can_read(readings)
  claim if fails { identical(self, old self) }

  // The backlog gets just the caller's readings, so one that's missing is still missing there.
  claim before Backlog.add(_, watched, arranged) {
    identical(watched, old @network)
      and are_meters_given(arranged.meters, watched, readings)
      and are_levels_given(arranged.levels, watched, readings)
  }

  claim if succeeds { Backlog.add.calls.size == 1 }
  claim if succeeds { are_meters_given(@backlog.latest.meters, @network, readings) }

  claim if succeeds { are_levels_given(@backlog.latest.levels, @network, readings) }

  // Each swap since the last interval reaches the backlog once, in order, and before this interval.
  claim if succeeds {
    Backlog.swap.calls.size == (old @swaps).size and @swaps == []
  }

  claim before Backlog.swap(_, watched, given) {
    identical(watched, old @network)
      and (old @swaps).get(Backlog.swap.calls.size) == given
      and Backlog.add never called
  }

  // The ledgers get just what the backlog releases.
  claim never uses Ledger.record except [History.record_all]
  claim if succeeds {
    Backlog.release.calls.size == 1 and History.record_all.calls.size == 1
  }

  claim before History.record_all(_, watched, given) {
    identical(watched, old @network)
      and last Backlog.release returned released
      and given == released
  }

  checked = arrange(@network, readings)
  for swap in @swaps { @backlog.swap(@network, swap) }
  @swaps.clear()
  @backlog.add(@network, checked)
  @history.record_all(@network, @backlog.release())
}

// Reports that a register is replaced within the next interval, given the old one's final reading
// and the new one's starting reading. That interval's reading, and later ones, are the new one's.
// If the final reading is none, the register is silent from its last reading to its next.
pub fn Monitor.swap(edit self, name: Str, final: Int?, starting: Int) fails Problem {
  claim succeeds == (old @network).can_swap(name, final, starting)
  claim if fails { identical(self, old self) }

  // The swap only waits its turn, so nothing that an answer is worked out from has changed.
  claim identical(self, Monitor { ..old self, swaps: @swaps })
  claim if succeeds {
    @swaps.last() is some(added)
      and @swaps == old @swaps + [added]
      and is_swap_given(added, @network, name, final, starting)
  }

  @swaps.push(arrange_swap(@network, name, final, starting))
}

// Forgets every interval, as after a repair. A store or a register that's named opens at the
// reading that it's given, or with none. The others open at their readings in the last interval.
// A register's swaps since the last interval are canceled if it's named, and otherwise still stand.
pub fn Monitor.restart(edit self, new_levels: [Reading] = []) fails Problem {
  claim succeeds == (old @network).can_open_on(new_levels)
  claim if fails { identical(self, old self) }
  claim if succeeds {
    are_revised(@backlog.latest, old @backlog.latest, @network, new_levels)
      and @history.levels == @backlog.latest.levels
  }

  claim if succeeds { @swaps == uncanceled(old @swaps, @network, new_levels) }

  opening = revise(@network, @backlog.latest, new_levels)
  @history = History(opening.levels)
  @backlog = Backlog(@network, opening)
  cancel_swaps(@network, edit @swaps, new_levels)
}

// The running balances over every interval since the monitor was started or restarted.
pub fn Monitor.balances(self) -> Balances {
  // The zones' imbalances add up exactly to that of the whole network.
  claim result.pools.sum(pool => books.missing(pool.balance)) == books.missing(result.whole)
  claim before History.books(_, _, later) { later == @backlog.intervals }

  @history.books(@network, @backlog.intervals).balances(@network)
}

// Says what's wrong, if the totals over some window can't be put down to the instruments'
// tolerances.
pub fn Monitor.diagnose(self) -> Diagnosis {
  // Explanations that the meters can't tell apart are reported together.
  claim diagnosis.keeps_lookalikes_together(result.findings, @network, @windows())
  claim diagnosis.pairs_keep_lookalikes_together(result.pairs, @network, @windows())

  // Pairs are only for readings that no one cause explains.
  claim if result.findings.size < 2 { result.pairs is :listed(listed) and listed.is_empty() }

  diagnosis.diagnose(@network, @windows())
}

fn Monitor.windows(self) -> List<books.Books> {
  claim before History.windows(_, _, later) { later == @backlog.intervals }

  @history.windows(@network, @backlog.intervals)
}
