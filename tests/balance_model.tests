// Compares the running balances with a slow model that keeps every reading.

import random
import ./world { Interval, World, random_world, zone_name }

// A zone in one interval. Zone 0 in interval 0 stands for the outside at all times.
data Cell { zone: Size, interval: Size }

// A reading, and the cells on its two sides.
data Passage { from: Cell, to: Cell, value: Int? }

// history[0] only has the opening levels.
fn passages(world: World, history: [Interval]) -> List<Passage> {
  var all = List<Passage>()
  for at, interval in history {
    for index, pipe in world.pipes {
      from = cell(pipe.from, at, history)
      all.push(Passage { from, to: cell(pipe.to, at, history), value: interval.amounts[index] })
    }

    for zone, gauge in world.gauges {
      if gauge is none { continue }
      from = cell(zone, at, history)
      all.push(Passage { from, to: cell(zone, at + 1, history), value: interval.levels[zone] })
    }
  }

  all
}

fn cell(zone: Size, interval: Size, history: [Interval]) -> Cell {
  if zone != 0 and 0 < interval < history.size {
    Cell { zone, interval }
  } else {
    Cell { zone: 0, interval: 0 }
  }
}

// All the cells that can be reached without passing a reading that arrived.
fn pool_around(start: Cell, all: [Passage]) -> Set<Cell> {
  var pool = Set.of([start])
  while all.first_where(p => p.value is none and pool.has(p.from) != pool.has(p.to)) is some(p) {
    pool.extend([p.from, p.to])
  }

  pool
}

fn net_inflow(cells: Set<Cell>, all: [Passage]) -> Int {
  all.filter(p => cells.has(p.from) != cells.has(p.to)).sum(p => {
    value = p.value else panic("a missing reading can't be on a pool's edge")
    if cells.has(p.to) { value } else { -value }
  })
}

test "the balances agree with a model that keeps every reading" (seed: Int) {
  var rng = random.new(seed)
  world = random_world(edit rng, 1 + rng.below(5))
  silence = [0.0, 0.1, 0.3, 0.6][rng.below(4)]
  history = List.filled_by(1 + rng.below(8), _ => world.arbitrary_interval(edit rng, silence))
  var monitor = world.monitor(history[0])
  for interval in history[1..] { world.record(edit monitor, interval) }

  all = passages(world, history)
  unknown = pool_around(Cell { zone: 0, interval: 0 }, all)
  var balanced = Set<Cell>(), imbalances = Map<List<Text>, i128>(), gaps = Map<Text, Int>()
  for zone in 1..world.gauges.size {
    for interval in 1..history.size {
      start = Cell { zone, interval }
      if unknown.has(start) { gaps.increment(zone_name(zone)) }
      if unknown.has(start) or balanced.has(start) { continue }
      pool = pool_around(start, all)
      balanced.add_all(pool)
      zones = Set.of(pool.map(member => zone_name(member.zone))).keys().sorted()
      imbalances.get_or_insert(zones, 0) += net_inflow(pool, all)
    }
  }

  balances = monitor.balances()
  expect balances.intervals == history.size - 1
  expect balances.pools.size == imbalances.size
  expect Map.of(balances.pools, pool => (pool.zones, pool.balance.imbalance())) == imbalances
  expect balances.whole.imbalance() == net_inflow(balanced, all)
  expect Map.of(balances.gaps, gap => (gap.zone, gap.intervals)) == gaps
}
