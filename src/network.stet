// The description of a network, and the check that a list of readings belongs to it.

// The name of everything beyond the network. A meter at the network's edge has it as one end.
pub const outside: Str = "outside"

pub type Percent = Decimal(4) where 0 <= it <= 100

// A good instrument is never further from the truth than `units` plus `percent` of its reading.
pub data Tolerance { units: Size = 0, percent: Percent = 0 }

// A meter's or a store's name, and what it read. None means that the reading is missing.
pub type Reading = (Str, Int?)

pub type Problem =
  | name_in_use(Text)
  | unknown_zone(Text)
  | meter_goes_nowhere(Text)
  | nothing_to_read(Text)
  | read_twice(Text)
  | not_a_store(Text)
  | rollover_too_small(Text)
  | out_of_range(Text)
  | not_a_register(Text)

Problem is Shown {
  fn text(self) -> Text {
    match self {
      :name_in_use(name) => "the name \"{name}\" is already in use"
      :unknown_zone(name) => "there's no junction or store named \"{name}\""
      :meter_goes_nowhere(name) => "the meter \"{name}\" has the same zone at both ends"
      :nothing_to_read(name) => "there's no meter or store named \"{name}\""
      :read_twice(name) => "there's more than one reading for \"{name}\""
      :not_a_store(name) => "\"{name}\" is a meter, so it has no level"
      :rollover_too_small(name) => "the rollover of \"{name}\" has to be 2 or more"
      :out_of_range(name) =>
        "the reading for \"{name}\" has to be 0 or more, and under its rollover"
      :not_a_register(name) => "there's no register named \"{name}\""
    }
  }
}

// An ordinary meter shows what passed in the interval, and a register shows its running total.
internal type Kind = ordinary | register(rollover: Rollover?)
internal type Rollover = Int where it >= 2

// Zones are known by their position in Network.zones.
internal data Meter { name: Text, from: Size, to: Size, tolerance: Tolerance, kind: Kind }
internal data Store { zone: Size, tolerance: Tolerance }

type Part = junction(zone: Size) | store(zone: Size, index: Size) | meter(index: Size)

// Zones, which are junctions and stores, and the meters between them. Zone 0 is the outside.
pub type Network {
  internal readonly zones: List<Text>,
  internal readonly stores: List<Store>,
  internal readonly meters: List<Meter>,
  parts: Map<Text, Part>,
}
  claim @zones.size > 0
  claim every meter in @meters { meter.from < @zones.size and meter.to < @zones.size }
  claim every store in @stores { store.zone < @zones.size }
  claim every _, part in @parts {
    if part is :junction(zone) | :store(zone, _) { zone < @zones.size }
  }

  // Each name leads to the one zone or meter that has it.
  claim every name, part in @parts {
    match part {
      :junction(zone) => @zones.get(zone) == name
      :store(zone, index) => @zones.get(zone) == name and @stores.get(index)?.zone == zone
      :meter(index) => @meters.get(index)?.name == name
    }
  }

  claim every index, meter in @meters { @parts.get(meter.name) == :meter(index) }
  claim every index, store in @stores {
    store.zone < @zones.size and @parts.get(@zones[store.zone]) == :store(store.zone, index)
  }

// One interval's readings, in the order of the network's meters and stores. A register's amount is
// its running total.
pub data Readings { amounts: List<Int?>, levels: List<Int?> }

// A register's position among the meters, the old one's last total, and the new one's first.
pub data Swap { meter: Size, final: Int?, starting: Int }

pub fn Network.new() -> Network {
  var parts = Map<Text, Part>()
  parts[outside] = :junction(0)
  Network { zones: [outside], stores: [], meters: [], parts }
}

// Adds a zone that holds nothing, so that what enters it should leave in the same interval.
pub fn Network.add_junction(edit self, name: Str) fails Problem {
  add_name(edit @parts, name, :junction(@zones.size))
  @zones.push(name)
}

// Adds a zone that holds a stock. The tolerance is that of the gauge that reads its level.
pub fn Network.add_store(edit self, name: Str, tolerance: Tolerance) fails Problem {
  add_name(edit @parts, name, :store(@zones.size, @stores.size))
  @stores.push(Store { zone: @zones.size, tolerance })
  @zones.push(name)
}

// Adds a meter between two zones, or between a zone and the outside. It reads a negative amount
// when the flow runs backward.
pub fn Network.add_meter(edit self, name: Str, from: Str, to: Str, tolerance: Tolerance)
    fails Problem {
  @connect(name, from, to, tolerance, :ordinary)
}

// Adds a meter whose reading is its running total at the end of the interval. What passed while it
// wasn't read is counted at its next reading. The tolerance's units are for each interval. With
// a rollover of 10,000, it shows 0 to 9,999 and then starts again.
pub fn Network.add_register(
  edit self,
  name: Str,
  from: Str,
  to: Str,
  tolerance: Tolerance,
  rollover: Int? = none,
) fails Problem {
  if rollover is some(limit) and limit < 2 { fail :rollover_too_small(name) }
  @connect(name, from, to, tolerance, :register(rollover))
}

fn Network.connect(edit self, name: Str, from: Str, to: Str, tolerance: Tolerance, kind: Kind)
    fails Problem {
  meter = Meter { name, from: @zone_named(from), to: @zone_named(to), tolerance, kind }
  if meter.from == meter.to { fail :meter_goes_nowhere(name) }
  add_name(edit @parts, name, :meter(@meters.size))
  @meters.push(meter)
}

fn add_name(edit parts: Map<Text, Part>, name: Str, part: Part) fails Problem {
  if parts.has(name) { fail :name_in_use(name) }
  parts[name] = part
}

fn Network.zone_named(self, name: Str) -> Size fails Problem {
  match @parts.get(name) {
    some(:junction(zone)) | some(:store(zone, _)) => zone
    else => fail :unknown_zone(name)
  }
}

// Puts named readings in the network's order. Whatever isn't named is missing.
pub fn arrange(network: Network, named: [Reading]) -> Readings fails Problem {
  claim succeeds == network.can_read(named)
  claim if succeeds { are_amounts_given(result.amounts, network, named) }
  claim if succeeds { are_levels_given(result.levels, network, named) }

  var amounts = List<Int?>.filled(network.meters.size, none)
  var levels = List<Int?>.filled(network.stores.size, none)
  var seen = Set<Str>()
  for at, (name, value) in named {
    invariant network.can_read(named[..at])
    invariant every each: Str {
      seen.has(each) == named[..at].any(reading => reading.0 == each)
    }

    invariant are_amounts_given(amounts, network, named[..at])
    invariant are_levels_given(levels, network, named[..at])

    if seen.has(name) { fail :read_twice(name) }
    seen.add(name)
    match network.parts.get(name) {
      some(:meter(index)) => {
        if not network.meters[index].can_show(value) { fail :out_of_range(name) }
        amounts[index] = value
      }
      some(:store(_, index)) => levels[index] = value
      else => fail :nothing_to_read(name)
    }
  }

  Readings { amounts, levels }
}

fn Meter.can_show(self, value: Int?) -> Bool {
  (:register(some(rollover)), some(total)) = (@kind, value) else return true
  0 <= total < rollover
}

// Arranges a list that should only have stores' levels and registers' totals.
pub fn arrange_opening(network: Network, named: [Reading]) -> Readings fails Problem {
  claim succeeds == network.can_open_on(named)
  claim if succeeds { are_amounts_given(result.amounts, network, named) }
  claim if succeeds { are_levels_given(result.levels, network, named) }

  for (name, _) in named {
    if network.parts.get(name) is some(:meter(index)) and network.meters[index].kind is :ordinary {
      fail :not_a_store(name)
    }
  }

  arrange(network, named)
}

// Replaces the readings of the stores and registers that are named, and keeps the rest.
pub fn revise(network: Network, earlier: Readings, named: [Reading]) -> Readings fails Problem {
  claim succeeds == network.can_open_on(named)
  claim if succeeds { are_revised(result, earlier, network, named) }

  given = arrange_opening(network, named)
  names = Set.of(named.map(reading => reading.0))
  Readings {
    amounts: List.filled_by(given.amounts.size, index => {
      if names.has(network.meters[index].name) {
        given.amounts[index]
      } else {
        earlier.amounts[index]
      }
    }),
    levels: List.filled_by(given.levels.size, index => {
      if names.has(network.zones[network.stores[index].zone]) {
        given.levels[index]
      } else {
        earlier.levels[index]
      }
    }),
  }
}

// Finds the register that's being swapped, and checks that it can show both readings.
pub fn arrange_swap(network: Network, name: Str, final: Int?, starting: Int) -> Swap fails Problem {
  claim succeeds == network.can_swap(name, final, starting)
  claim if succeeds { is_swap_given(result, network, name, final, starting) }

  some(:meter(index)) = network.parts.get(name) else fail :not_a_register(name)
  meter = network.meters[index]
  if meter.kind is :ordinary { fail :not_a_register(name) }
  if not (meter.can_show(final) and meter.can_show(starting)) { fail :out_of_range(name) }
  Swap { meter: index, final, starting }
}

// Removes the swaps of the registers that are named, and keeps the rest in order.
pub fn cancel_swaps(network: Network, edit swaps: List<Swap>, named: [Reading]) {
  claim swaps == uncanceled(old swaps, network, named)

  names = Set.of(named.map(reading => reading.0))
  prove every name: Text { names.has(name) == named.any(reading => reading.0 == name) }
  swaps.retain(swap => not names.has(network.meters[swap.meter].name))
}

// Every reading names a meter or a store that could show it, and no two name the same one.
pub spec fn Network.can_read(self, named: [Reading]) -> Bool {
  every at, reading in named {
    (@has_meter(reading.0) or @has_store(reading.0))
      and not @is_off_the_dial(reading)
      and every earlier in 0..at { named[earlier].0 != reading.0 }
  }
}

spec fn Network.is_off_the_dial(self, reading: Reading) -> Bool {
  any meter in @meters {
    meter.name == reading.0
      and meter.kind is :register(some(rollover))
      and reading.1 is some(total)
      and (total < 0 or total >= rollover)
  }
}

// Besides that, none names an ordinary meter.
pub spec fn Network.can_open_on(self, named: [Reading]) -> Bool {
  @can_read(named) and named.all(reading => @has_store(reading.0) or @has_register(reading.0))
}

// The name is a register's, and it could show both readings.
pub spec fn Network.can_swap(self, name: Str, final: Int?, starting: Int) -> Bool {
  @has_register(name)
    and not @is_off_the_dial((name, final))
    and not @is_off_the_dial((name, starting))
}

pub spec fn is_swap_given(
  swap: Swap,
  network: Network,
  name: Str,
  final: Int?,
  starting: Int,
) -> Bool {
  network.meters.get(swap.meter)?.name == name and swap.final == final and swap.starting == starting
}

pub spec fn uncanceled(swaps: [Swap], network: Network, named: [Reading]) -> [Swap] {
  swaps.filter(swap => not named.any(reading => network.meters.get(swap.meter)?.name == reading.0))
}

spec fn Network.has_register(self, name: Str) -> Bool {
  any meter in @meters { meter.name == name and meter.kind is not :ordinary }
}

pub spec fn Network.has_meter(self, name: Str) -> Bool {
  any meter in @meters { meter.name == name }
}

pub spec fn Network.has_store(self, name: Str) -> Bool {
  any store in @stores { @zones.get(store.zone) == name }
}

pub spec fn are_amounts_given(amounts: [Int?], network: Network, named: [Reading]) -> Bool {
  amounts.size == network.meters.size
    and every index, meter in network.meters { is_given(amounts[index], meter.name, named) }
}

pub spec fn are_levels_given(levels: [Int?], network: Network, named: [Reading]) -> Bool {
  levels.size == network.stores.size and every index, store in network.stores {
    is_given(levels[index], network.zones[store.zone], named)
  }
}

// Each meter and store has the reading that came with its name, or else its earlier one.
pub spec fn are_revised(
  revised: Readings,
  earlier: Readings,
  network: Network,
  named: [Reading],
) -> Bool {
  revised.amounts.size == network.meters.size
    and revised.levels.size == network.stores.size
    and (every index, meter in network.meters {
      is_revised(revised.amounts[index], earlier.amounts, index, meter.name, named)
    })
    and every index, store in network.stores {
      is_revised(revised.levels[index], earlier.levels, index, network.zones[store.zone], named)
    }
}

spec fn is_revised(value: Int?, earlier: [Int?], index: Size, name: Str, named: [Reading]) -> Bool {
  if named.any(reading => reading.0 == name) {
    is_given(value, name, named)
  } else {
    index < earlier.size and value == earlier[index]
  }
}

// The value is the one that came with this name, or is none if the name was left out.
spec fn is_given(value: Int?, name: Str, named: [Reading]) -> Bool {
  (every reading in named {
    if reading.0 == name { reading.1 == value }
  }) and (value is none or any reading in named { reading.0 == name })
}
