// Compares the running balances with a slow model that keeps every reading.

import flowbalance { Balances, Gap, PoolBalance }
import random
import ./model { Model }
import ./world { Interval, Swap, World, random_world, register_shares, zone_name }

fn expect_agreement(balances: Balances, world: World, history: [Interval]) {
  model = Model(world, history)
  accounts = model.pools().sorted_by(account => account.map(zone_name))
  pools = accounts.map(account => PoolBalance {
    zones: account.map(zone_name),
    intervals: account.map(zone => model.intervals_in(account, zone)).max() else 0,
    balance: model.balance([account]),
  })

  var gaps = List<Gap>()
  for zone in 1..world.gauges.size {
    intervals = model.intervals_in([], zone)
    if intervals > 0 { gaps.push(Gap { zone: zone_name(zone), intervals }) }
  }

  whole = model.balance(accounts)
  expect balances == Balances { intervals: history.size - 1, whole, pools, gaps }
  expect balances.whole.imbalance() == model.net_inflow(accounts)
  for at, pool in balances.pools {
    expect pool.balance.imbalance() == model.net_inflow([accounts[at]])
  }
}

test "the balances agree with a model that keeps every reading" (seed: Int) {
  var rng = random.new(seed)
  registers = each(register_shares)
  world = random_world(edit rng, 1 + rng.below(5), registers)
  silence = [0.0, 0.1, 0.3, 0.6][rng.below(4)]
  var history: List<Interval> = [world.arbitrary_interval(edit rng, silence)]
  var monitor = world.monitor(history[0])
  expect_agreement(monitor.balances(), world, history)
  has_swaps = registers > 0.0 and each(false, true)
  var waiting = List<Swap>()
  for _ in 0..12 {
    if has_swaps {
      for swap in world.arbitrary_swaps(edit rng, silence) {
        swap.report(edit monitor)
        waiting.push(swap)
      }

      expect_agreement(monitor.balances(), world, history)
    }

    if rng.chance(0.1) {
      monitor.restart()
      history = copy history.last_items(1)
    } else if rng.chance(0.1) {
      last = history[history.size - 1]
      history = [world.restart_with_levels(edit rng, edit monitor, last, edit waiting)]
    } else {
      interval = world.arbitrary_interval(edit rng, silence)
      world.record(edit monitor, interval)
      history.push(Interval { ..interval, swaps: replace(edit waiting, []) })
    }

    expect_agreement(monitor.balances(), world, history)
  }
}
