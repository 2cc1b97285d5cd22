// Compares registers with what ordinary meters, or no missed readings, would have given.

import flowbalance { Monitor }
import random { Rng }
import ./world { Interval, Pipe, World, random_world }

// The same network with only ordinary meters, each given the difference of two totals in a row.
fn watch_as_ordinary(world: World, history: [Interval]) -> Monitor {
  var differences = copy history
  for index, pipe in world.pipes {
    if not pipe.is_register { continue }
    for at in 1..history.size {
      differences[at].amounts[index] =
        difference(history[at - 1].amounts[index], history[at].amounts[index], pipe.rollover)
    }
  }

  pipes = world.pipes.map(pipe => Pipe { ..pipe, is_register: false, rollover: none })
  World { ..world, pipes }.watch(differences)
}

fn difference(earlier: Int?, later: Int?, rollover: Int?) -> Int? {
  plain = (try later) - (try earlier)
  turn = rollover else return plain
  (plain + turn / 2).floor_mod(turn) - turn / 2
}

fn expect_same_as_ordinary(world: World, history: [Interval]) {
  (real, ordinary) = (world.watch(history), watch_as_ordinary(world, history))
  expect real.balances() == ordinary.balances()
  expect real.diagnose() == ordinary.diagnose()
}

// Readings with up to three faults, in which the registers are always read and the rest may not be.
fn with_registers_read(edit rng: Rng, world: World, intervals: Size) -> List<Interval> {
  var history =
    world.random_run(edit rng, intervals, 0.0, rng.below(4), allows_swaps: false).history
  silence = [0.0, 0.1, 0.3][rng.below(3)]
  for edit interval in history {
    for edit level in interval.levels {
      if rng.chance(silence) { level = none }
    }

    for index, pipe in world.pipes {
      if not pipe.is_register and rng.chance(silence) { interval.amounts[index] = none }
    }
  }

  history
}

test "a register that's always read gives an ordinary meter's answers" (seed: Int) {
  var rng = random.new(seed)
  world = random_world(edit rng, 1 + rng.below(6), each(0.5, 1.0))
  expect_same_as_ordinary(world, with_registers_read(edit rng, world, 1 + rng.below(20)))
}

// Some of the longer histories have a register that's silent for more than the longest stretch.
test "before its first reading and since its latest, a register is a silent meter" (seed: Int) {
  var rng = random.new(seed)
  world = random_world(edit rng, 1 + rng.below(4), 0.5)
  var history = with_registers_read(edit rng, world, each(12, 1200))
  for index, pipe in world.pipes {
    if not pipe.is_register { continue }
    (first, latest) = (rng.below(4), rng.below(history.size))
    for at, edit interval in history {
      if at < first or at > latest { interval.amounts[index] = none }
    }
  }

  expect_same_as_ordinary(world, history)
}

test "missed readings change no zone's imbalance, once every register is read again" (seed: Int) {
  var rng = random.new(seed)
  world = random_world(edit rng, 1 + rng.below(6), each(0.5, 1.0))
  complete = List.filled_by(2 + rng.below(60), _ => world.arbitrary_interval(edit rng, 0.0))
  silence = [0.1, 0.5, 0.95][rng.below(3)]
  var patchy = copy complete
  for edit interval in patchy[1..complete.size - 1] {
    for index, pipe in world.pipes {
      if pipe.is_register and rng.chance(silence) { interval.amounts[index] = none }
    }
  }

  (real, ideal) = (world.watch(patchy).balances(), world.watch(complete).balances())
  expect real.gaps == [] and real.whole.imbalance() == ideal.whole.imbalance()
  expect real.pools.map(pool => (pool.zones, pool.intervals, pool.balance.imbalance()))
    == ideal.pools.map(pool => (pool.zones, pool.intervals, pool.balance.imbalance()))
}
