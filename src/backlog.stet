// Turns readings into stretches, and holds intervals back while a register's next reading could
// still change them.
//
// A register that hasn't been read is silent, which pools the zones at its two ends. A ledger can't
// undo that when the reading comes, so it's only given an interval once that can't happen.

import ./ledger { Interval, Stretch }
import ./network { Kind, Network, Rollover }
import ./readings { Readings, Swap }

// A register is silent through a longer stretch. Otherwise one that's never read again would hold
// back every interval from then on. README.md gives this limit.
const longest_stretch = 1000

// A register's latest total, and how many intervals it has missed since it was read. After a swap,
// the total is the new register's starting one, and `carried` is what the old ones counted in this
// stretch.
data Mark { total: Int, missed: Size, carried: i128 = 0 }

// The intervals have the oldest first, and are as they stand: a stretch is only in them once it has
// ended. There's a mark for each register whose next reading would end one.
pub type Backlog {
  pub readonly intervals: List<Interval>,
  pub readonly latest: Readings,
  marks: List<Mark?>,
}

pub fn Backlog.new(network: Network, take opening: Readings) -> Backlog {
  claim result.latest == opening and result.intervals == []
  claim result.marks.size == network.meters.size
  claim every index, meter in network.meters {
    if meter.kind is not :ordinary { is_marked(result.marks[index], none, opening.meters[index]) }
  }

  marks = List<Mark?>.filled_by(network.meters.size, index => {
    if network.meters[index].kind is :ordinary { return none }
    Mark { total: try opening.meters[index], missed: 0 }
  })

  Backlog { intervals: [], latest: opening, marks }
}

pub fn Backlog.add(edit self, network: Network, readings: Readings) {
  require readings.meters.size == network.meters.size, @marks.size == network.meters.size
  require every interval in @intervals { interval.stretches.size == network.meters.size }

  spec before = old @intervals

  claim @latest == readings

  // No interval is lost or repeated, and each keeps its levels.
  claim @intervals.map(each => each.levels) == before.map(each => each.levels) + [readings.levels]

  // A stretch that ends now is put in its first interval, and nothing else is put anywhere.
  claim every at, interval in @intervals {
    interval.stretches.size == network.meters.size and every index, meter in network.meters {
      is_entered(
        interval.stretches[index],
        if at < before.size { before[at].stretches[index] } else { none },
        @intervals.size - at,
        meter.kind,
        (old @marks)[index],
        readings.meters[index],
      )
    }
  }

  claim every index, meter in network.meters {
    if meter.kind is not :ordinary {
      is_marked(@marks[index], (old @marks)[index], readings.meters[index])
    }
  }

  @intervals.push(Interval { stretches: network.meters.map(_ => none), levels: readings.levels })
  spec pushed = @intervals
  for index, meter in network.meters {
    invariant every i in index..network.meters.size {
      @marks[i] == (old @marks)[i]
        and every at, interval in @intervals { interval.stretches[i] == pushed[at].stretches[i] }
    }

    invariant every i in 0..index {
      every at, interval in @intervals {
        is_entered(
          interval.stretches[i],
          pushed[at].stretches[i],
          pushed.size - at,
          network.meters[i].kind,
          (old @marks)[i],
          readings.meters[i],
        )
      }
    }

    reading = readings.meters[index]
    ended = match meter.kind {
      :ordinary => reading.map(amount => Stretch { amount, intervals: 1 })
      :register(rollover) => read_register(edit @marks[index], reading, rollover)
    }

    if ended is some(stretch) {
      @intervals[@intervals.size - stretch.intervals].stretches[index] = stretch
    }
  }

  @latest = readings
}

// Carries a register's stretch on through a swap that falls within the next interval.
pub fn Backlog.swap(edit self, network: Network, swap: Swap) {
  claim @intervals == old @intervals and @latest == old @latest
  claim @marks.size == (old @marks).size
  claim every index, mark in @marks {
    if index != swap.meter { mark == (old @marks)[index] }
  }

  claim network.meters[swap.meter].kind is :register(turn)
    and is_swapped(@marks[swap.meter], (old @marks)[swap.meter], swap, turn)

  :register(rollover) = network.meters[swap.meter].kind else panic("only a register is swapped")
  @marks[swap.meter] = after_swap(@marks[swap.meter], swap, rollover)
}

// Removes the intervals that no later reading can change, and returns them with the oldest first.
pub fn Backlog.release(edit self) -> List<Interval> {
  claim result + @intervals == old @intervals
  claim @latest == old @latest and @marks == old @marks

  // A stretch that's still open has all its intervals here.
  claim every mark in @marks {
    if mark is some(last) { last.missed <= @intervals.size }
  }

  held = @marks.filter_map(mark => mark?.missed).max() else 0
  rest = @intervals.split_off(@intervals.size - held)
  replace(edit @intervals, rest)
}

// Moves a register's mark on by one interval, and returns the stretch that the reading ends.
fn read_register(edit mark: Mark?, reading: Int?, rollover: Rollover?) -> Stretch? {
  total = reading else {
    last = try mark
    missed = last.missed + 1
    mark = if missed < longest_stretch { Mark { ..last, missed } } else { none }
    return none
  }

  last = try replace(edit mark, Mark { total, missed: 0 })
  Stretch { amount: last.counted_to(total, rollover), intervals: last.missed + 1 }
}

// With no final reading, part of the stretch's amount is unknown. So the mark is dropped, which
// leaves the register silent until the stretch is over.
fn after_swap(mark: Mark?, swap: Swap, rollover: Rollover?) -> Mark? {
  last = try mark
  Mark { ..last, total: swap.starting, carried: last.counted_to(try swap.final, rollover) }
}

// What has passed since the stretch began, if the register now shows this total.
fn Mark.counted_to(self, total: Int, rollover: Rollover?) -> i128 {
  @carried + amount_between(@total, total, rollover)
}

// With a rollover, this is the shorter way round, and forward on a tie.
fn amount_between(earlier: Int, later: Int, rollover: Rollover?) -> i128 {
  claim is_amount(result, earlier, later, rollover)

  difference = i128(later) - earlier
  turn = i128(rollover else return difference)
  forward = if difference < 0 { difference + turn } else { difference }
  if 2 * forward <= turn { forward } else { forward - turn }
}

// A register's mark is its latest reading, until it has missed 1,000 intervals.
spec fn is_marked(mark: Mark?, earlier: Mark?, reading: Int?) -> Bool {
  if reading is some(total) { return mark == Mark { total, missed: 0 } }
  last = earlier else return mark is none
  if last.missed >= 999 { return mark is none }
  mark is some(kept)
    and kept.total == last.total
    and kept.carried == last.carried
    and kept.missed == last.missed + 1
}

// The stretch keeps its beginning, gains what the old register counted, and goes on from the new
// one's starting reading. A swap begins no stretch, and one with no final reading leaves none.
spec fn is_swapped(mark: Mark?, earlier: Mark?, swap: Swap, rollover: Rollover?) -> Bool {
  (some(last), some(final)) = (earlier, swap.final) else return mark is none
  mark is some(kept)
    and kept.total == swap.starting
    and kept.missed == last.missed
    and is_amount(kept.carried - last.carried, last.total, final, rollover)
}

// What a meter has in the interval that's `age` from the end, counting the latest as 1. That's the
// stretch that its reading ends, if it began there, and otherwise what it had before.
spec fn is_entered(
  entry: Stretch?,
  before: Stretch?,
  age: Int,
  kind: Kind,
  mark: Mark?,
  reading: Int?,
) -> Bool {
  value = reading else return entry == before
  match kind {
    :ordinary if age == 1 =>
      entry is some(stretch) and stretch.intervals == 1 and stretch.amount == value
    :register(rollover) if mark is some(last) and age == last.missed + 1 => {
      entry is some(stretch)
        and stretch.intervals == age
        and is_amount(stretch.amount - last.carried, last.total, value, rollover)
    }
    else => entry == before
  }
}

// The amount takes the register from one reading to the other, by no more than half a turn.
spec fn is_amount(amount: Int, earlier: Int, later: Int, rollover: Rollover?) -> Bool {
  turn = rollover else return earlier + amount == later
  if 0 <= earlier < turn and 0 <= later < turn {
    -turn < 2 * amount <= turn and [later - turn, later, later + turn].has(earlier + amount)
  }
}

// Whatever really passed is what's counted, unless it's beyond half a turn.
pub proof fn no_flow_is_lost_at_a_rollover(
  earlier: Int,
  flow: Int,
  later: Int,
  rollover: Rollover,
) {
  require 0 <= earlier < rollover, -rollover < 2 * flow <= rollover
  require later == (earlier + flow).floor_mod(rollover)

  claim amount_between(earlier, later, rollover) == flow
}

// Whatever really passed the old register and the new one is what's counted, wherever the new one
// starts, unless one of the two parts is beyond half a turn.
pub proof fn no_flow_is_lost_at_a_swap(
  earlier: Int,
  old_flow: Int,
  swap: Swap,
  new_flow: Int,
  later: Int,
  rollover: Rollover?,
) {
  require swap.final is some(final) and has_counted(earlier, old_flow, final, rollover)
  require has_counted(swap.starting, new_flow, later, rollover)

  claim after_swap(Mark { total: earlier, missed: 0 }, swap, rollover) is some(mark)
    and mark.counted_to(later, rollover) == old_flow + new_flow
}

// A flow that's within the limit on rollover took a register from one total to the other.
spec fn has_counted(earlier: Int, flow: Int, later: Int, rollover: Rollover?) -> Bool {
  turn = rollover else return later == earlier + flow
  0 <= earlier < turn and -turn < 2 * flow <= turn and later == (earlier + flow).floor_mod(turn)
}
