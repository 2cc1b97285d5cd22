// Compares swapped registers with ones that were never swapped.

import flowbalance { Monitor }
import random { Rng }
import ./world { Interval, World, random_world }

// Readings with up to three faults and no swaps, some of which may be missing.
fn unswapped_history(edit rng: Rng, world: World) -> List<Interval> {
  silence = [0.0, 0.1, 0.4][rng.below(3)]
  world.random_run(edit rng, 1 + rng.below(12), silence, rng.below(4), allows_swaps: false).history
}

fn expect_same_answers(real: Monitor, ideal: Monitor) {
  expect real.balances() == ideal.balances()
  expect real.diagnose() == ideal.diagnose()
}

test "given both readings, a swapped register answers as one that wasn't swapped" (seed: Int) {
  var rng = random.new(seed)
  world = random_world(edit rng, 1 + rng.below(5), each(0.5, 1.0))
  history = unswapped_history(edit rng, world)
  swapped = world.with_swaps(edit rng, history, 0.0)
  var real = world.monitor(history[0]), ideal = copy real
  for at in 1..history.size {
    for swap in swapped[at].swaps { swap.report(edit real) }
    if rng.chance(0.1) {
      real.restart()
      ideal.restart()
    }

    world.record(edit real, Interval { ..swapped[at], swaps: [] })
    world.record(edit ideal, history[at])
    expect_same_answers(real, ideal)
  }
}

test "a swap changes no answer until it's read, even with no final reading" (seed: Int) {
  var rng = random.new(seed)
  world = random_world(edit rng, 1 + rng.below(5), each(0.5, 1.0))
  history = unswapped_history(edit rng, world)
  var real = world.watch(history[..1 + rng.below(history.size)]), ideal = copy real
  swaps = world.arbitrary_swaps(edit rng, 0.5)
  for swap in swaps { swap.report(edit real) }
  expect_same_answers(real, ideal)

  for _ in 0..4 {
    var interval = world.arbitrary_interval(edit rng, 0.2)
    for swap in swaps { interval.amounts[swap.pipe] = none }
    world.record(edit real, interval)
    world.record(edit ideal, interval)
    expect_same_answers(real, ideal)
  }
}
