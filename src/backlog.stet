// Turns readings into stretches, and holds intervals back while a register's next reading could
// still change them.
//
// A register that hasn't been read is silent, which pools the zones at its two ends. A ledger can't
// undo that when the reading comes, so it's only given an interval once that can't happen.

import ./ledger { Interval, Stretch }
import ./network { Network, Readings, Rollover }

// A register is silent through a longer stretch. Otherwise one that's never read again would hold
// back every interval from then on. README.md gives this limit.
const longest_stretch = 1000

// A register's latest total, and how many intervals it has missed since.
data Mark { total: Int, missed: Size }

// The intervals have the oldest first, and are as they stand: a stretch is only in them once it has
// ended. There's a mark for each register whose next reading would end one.
pub type Backlog {
  pub readonly intervals: List<Interval>,
  pub readonly latest: Readings,
  marks: List<Mark?>,
}

pub fn Backlog.new(network: Network, take opening: Readings) -> Backlog {
  marks = List<Mark?>.filled_by(network.meters.size, index => {
    if network.meters[index].kind is :ordinary { return none }
    Mark { total: try opening.amounts[index], missed: 0 }
  })

  Backlog { intervals: [], latest: opening, marks }
}

// Adds an interval, and returns those that no later reading can change, with the oldest first.
pub fn Backlog.add(edit self, network: Network, take readings: Readings) -> List<Interval> {
  @intervals.push(Interval { stretches: network.meters.map(_ => none), levels: readings.levels })
  for index, meter in network.meters {
    reading = readings.amounts[index]
    ended = match meter.kind {
      :ordinary => reading.map(amount => Stretch { amount, intervals: 1 })
      :register(rollover) => read_register(edit @marks[index], reading, rollover)
    }

    if ended is some(stretch) {
      @intervals[@intervals.size - stretch.intervals].stretches[index] = stretch
    }
  }

  @latest = readings
  held = @marks.filter_map(mark => mark?.missed).max() else 0
  rest = @intervals.split_off(@intervals.size - held)
  replace(edit @intervals, rest)
}

// Moves a register's mark on by one interval, and returns the stretch that the reading ends.
fn read_register(edit mark: Mark?, reading: Int?, rollover: Rollover?) -> Stretch? {
  total = reading else {
    last = try mark
    missed = last.missed + 1
    mark = if missed < longest_stretch { Mark { ..last, missed } } else { none }
    return none
  }

  last = try replace(edit mark, Mark { total, missed: 0 })
  Stretch { amount: amount_between(last.total, total, rollover), intervals: last.missed + 1 }
}

// With a rollover, this is the shorter way round, and forward on a tie.
fn amount_between(earlier: Int, later: Int, rollover: Rollover?) -> i128 {
  difference = i128(later) - earlier
  turn = i128(rollover else return difference)
  forward = if difference < 0 { difference + turn } else { difference }
  if 2 * forward <= turn { forward } else { forward - turn }
}
