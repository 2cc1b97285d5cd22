// Keeps ledgers over windows of several lengths, which all end with the latest interval.
//
// Tolerances accumulate along with imbalances. With one ledger, a year of good readings would
// leave enough slack to hide a new leak for weeks. Short windows show that leak at once, while long
// ones show a slow leak that a store's gauge hides from day to day.

import ./books { Books }
import ./ledger { Interval, Ledger }
import ./network { Network }

// The ledgers have the oldest first. That one covers every interval, and `levels` are the latest.
pub type History { ledgers: List<Ledger>, pub readonly levels: List<Int?> }
  where not ledgers.is_empty()
  claim every ledger in @ledgers { ledger.levels() == @levels }

pub fn History.new(take levels: List<Int?>) -> History {
  claim result.levels == levels

  History { ledgers: [Ledger(levels)], levels }
}

pub fn History.record(edit self, network: Network, interval: Interval) {
  claim Ledger.record.calls.size == @ledgers.size
  claim before Ledger.record(_, watched, given) {
    identical(watched, network) and given == interval
  }

  claim @levels == interval.levels

  recorded = @ledgers[0].intervals
  if recorded > 0 { @ledgers.push(Ledger(@levels)) }
  if @ledgers.find_where(ledger => is_due_to_close(recorded, ledger.intervals)) is some(index) {
    _ = @ledgers.remove(index)
  }

  for edit ledger in @ledgers { ledger.record(network, interval) }
  @levels = interval.levels
}

// Records each interval once, in order.
pub fn History.record_all(edit self, network: Network, intervals: [Interval]) {
  claim History.record.calls.size == intervals.size
  claim before History.record(_, watched, given) {
    identical(watched, network) and intervals.get(History.record.calls.size) == given
  }

  for interval in intervals { @record(network, interval) }
}

// A ledger that was opened after an odd multiple of 2^k intervals is kept for 2^(k+1) more. That
// leaves one for each k, and closes at most one at a time.
fn is_due_to_close(recorded: Int, age: Int) -> Bool {
  start = recorded - age
  start > 0 and age == 2 * (start & -start)
}

// The books of every interval that was recorded, and of some later ones that may yet change.
pub fn History.books(self, network: Network, later: [Interval]) -> Books {
  claim Ledger.record.calls.size == later.size
  claim before Ledger.record(_, watched, given) {
    identical(watched, network) and later.get(Ledger.record.calls.size) == given
  }

  if later.is_empty() { return @ledgers[0].books(network) }
  var ledger = copy @ledgers[0]
  for interval in later { ledger.record(network, interval) }
  ledger.books(network)
}

// The books of each window, with the shortest first, if the later intervals were recorded too.
pub fn History.windows(self, network: Network, later: [Interval] = []) -> List<Books> {
  claim History.record_all.calls.size == Int(not later.is_empty())
  claim before History.record_all(_, watched, given) {
    identical(watched, network) and given == later
  }

  if later.is_empty() { return @recorded_windows(network) }
  var history = copy self
  history.record_all(network, later)
  history.recorded_windows(network)
}

fn History.recorded_windows(self, network: Network) -> List<Books> {
  @ledgers.map(ledger => ledger.books(network)).reversed()
}
