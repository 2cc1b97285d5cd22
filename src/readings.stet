// Checks a caller's readings, restarts and swaps, and puts them in the network's order.

import ./network { Meter, Network, Problem, Reading }

// One interval's readings, in the order of the network's meters and stores. An ordinary meter reads
// an amount, and a register reads its running total.
pub data Readings { meters: List<Int?>, levels: List<Int?> }

// A register's position among the meters, the old one's last total, and the new one's first.
pub data Swap { meter: Size, final: Int?, starting: Int }

// Puts named readings in the network's order. Whatever isn't named is missing.
pub fn arrange(network: Network, named: [Reading]) -> Readings fails Problem {
  claim succeeds == network.can_read(named)
  claim if succeeds { are_meters_given(result.meters, network, named) }
  claim if succeeds { are_levels_given(result.levels, network, named) }

  var meters = List<Int?>.filled(network.meters.size, none)
  var levels = List<Int?>.filled(network.stores.size, none)
  var seen = Set<Str>()
  for at, (name, value) in named {
    invariant network.can_read(named[..at])
    invariant every each: Str {
      seen.has(each) == named[..at].any(reading => reading.0 == each)
    }

    invariant are_meters_given(meters, network, named[..at])
    invariant are_levels_given(levels, network, named[..at])

    if seen.has(name) { fail :read_twice(name) }
    seen.add(name)
    match network.parts.get(name) {
      some(:meter(index)) => {
        if not can_show(network.meters[index], value) { fail :out_of_range(name) }
        meters[index] = value
      }
      some(:store(_, index)) => levels[index] = value
      else => fail :nothing_to_read(name)
    }
  }

  Readings { meters, levels }
}

fn can_show(meter: Meter, value: Int?) -> Bool {
  (:register(some(rollover)), some(total)) = (meter.kind, value) else return true
  0 <= total < rollover
}

// Arranges a list that should only have stores' levels and registers' totals.
pub fn arrange_opening(network: Network, named: [Reading]) -> Readings fails Problem {
  claim succeeds == network.can_open_on(named)
  claim if succeeds { are_meters_given(result.meters, network, named) }
  claim if succeeds { are_levels_given(result.levels, network, named) }

  for (name, _) in named {
    if network.parts.get(name) is some(:meter(index)) and network.meters[index].kind is :ordinary {
      fail :not_a_store(name)
    }
  }

  arrange(network, named)
}

// Replaces the readings of the stores and registers that are named, and keeps the rest.
pub fn revise(network: Network, earlier: Readings, named: [Reading]) -> Readings fails Problem {
  claim succeeds == network.can_open_on(named)
  claim if succeeds { are_revised(result, earlier, network, named) }

  given = arrange_opening(network, named)
  names = Set.of(named.map(reading => reading.0))
  Readings {
    meters: List.filled_by(given.meters.size, index => {
      if names.has(network.meters[index].name) {
        given.meters[index]
      } else {
        earlier.meters[index]
      }
    }),
    levels: List.filled_by(given.levels.size, index => {
      if names.has(network.zones[network.stores[index].zone]) {
        given.levels[index]
      } else {
        earlier.levels[index]
      }
    }),
  }
}

// Finds the register that's being swapped, and checks that it can show both readings.
pub fn arrange_swap(network: Network, name: Str, final: Int?, starting: Int) -> Swap fails Problem {
  claim succeeds == network.can_swap(name, final, starting)
  claim if succeeds { is_swap_given(result, network, name, final, starting) }

  some(:meter(index)) = network.parts.get(name) else fail :not_a_register(name)
  meter = network.meters[index]
  if meter.kind is :ordinary { fail :not_a_register(name) }
  if not (can_show(meter, final) and can_show(meter, starting)) { fail :out_of_range(name) }
  Swap { meter: index, final, starting }
}

// Removes the swaps of the registers that are named, and keeps the rest in order.
pub fn cancel_swaps(network: Network, edit swaps: List<Swap>, named: [Reading]) {
  claim swaps == uncanceled(old swaps, network, named)

  names = Set.of(named.map(reading => reading.0))
  prove every name: Text { names.has(name) == named.any(reading => reading.0 == name) }
  swaps.retain(swap => not names.has(network.meters[swap.meter].name))
}

pub spec fn is_swap_given(
  swap: Swap,
  network: Network,
  name: Str,
  final: Int?,
  starting: Int,
) -> Bool {
  network.meters.get(swap.meter)?.name == name and swap.final == final and swap.starting == starting
}

pub spec fn uncanceled(swaps: [Swap], network: Network, named: [Reading]) -> [Swap] {
  swaps.filter(swap => not named.any(reading => network.meters.get(swap.meter)?.name == reading.0))
}

pub spec fn are_meters_given(meters: [Int?], network: Network, named: [Reading]) -> Bool {
  meters.size == network.meters.size
    and every index, meter in network.meters { is_given(meters[index], meter.name, named) }
}

pub spec fn are_levels_given(levels: [Int?], network: Network, named: [Reading]) -> Bool {
  levels.size == network.stores.size and every index, store in network.stores {
    is_given(levels[index], network.zones[store.zone], named)
  }
}

// Each meter and store has the reading that came with its name, or else its earlier one.
pub spec fn are_revised(
  revised: Readings,
  earlier: Readings,
  network: Network,
  named: [Reading],
) -> Bool {
  revised.meters.size == network.meters.size
    and revised.levels.size == network.stores.size
    and (every index, meter in network.meters {
      is_revised(revised.meters[index], earlier.meters, index, meter.name, named)
    })
    and every index, store in network.stores {
      is_revised(revised.levels[index], earlier.levels, index, network.zones[store.zone], named)
    }
}

spec fn is_revised(value: Int?, earlier: [Int?], index: Size, name: Str, named: [Reading]) -> Bool {
  if named.any(reading => reading.0 == name) {
    is_given(value, name, named)
  } else {
    index < earlier.size and value == earlier[index]
  }
}

// The value is the one that came with this name, or is none if the name was left out.
spec fn is_given(value: Int?, name: Str, named: [Reading]) -> Bool {
  (every reading in named {
    if reading.0 == name { reading.1 == value }
  }) and (value is none or any reading in named { reading.0 == name })
}
