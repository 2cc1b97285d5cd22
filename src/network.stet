// The description of a network: its zones, its meters and their tolerances.

part proofs/network

// The name of everything beyond the network. A meter at the network's edge has it as one end.
pub const outside: Str = "outside"

pub type Percent = Decimal(4) where 0 <= it <= 100

// A good instrument is never further from the truth than `units` plus `percent` of its reading.
pub data Tolerance { units: Size = 0, percent: Percent = 0 }

// A meter's or a store's name, and what it read. None means that the reading is missing.
pub type Reading = (Str, Int?)

pub type Problem =
  | name_in_use(Text)
  | unknown_zone(Text)
  | meter_goes_nowhere(Text)
  | nothing_to_read(Text)
  | read_twice(Text)
  | not_a_store(Text)
  | rollover_too_small(Text)
  | out_of_range(Text)
  | not_a_register(Text)

Problem is Shown {
  fn text(self) -> Text {
    match self {
      :name_in_use(name) => "the name \"{name}\" is already in use"
      :unknown_zone(name) => "there's no junction or store named \"{name}\""
      :meter_goes_nowhere(name) => "the meter \"{name}\" has the same zone at both ends"
      :nothing_to_read(name) => "there's no meter or store named \"{name}\""
      :read_twice(name) => "there's more than one reading for \"{name}\""
      :not_a_store(name) => "\"{name}\" is a meter, so it has no level"
      :rollover_too_small(name) => "the rollover of \"{name}\" has to be 2 or more"
      :out_of_range(name) =>
        "the reading for \"{name}\" has to be 0 or more, and under its rollover"
      :not_a_register(name) => "there's no register named \"{name}\""
    }
  }
}

// An ordinary meter shows what passed in the interval, and a register shows its running total.
internal type Kind = ordinary | register(rollover: Rollover?)
internal type Rollover = Int where it >= 2

// Zones are known by their position in Network.zones.
internal data Meter { name: Text, from: Size, to: Size, tolerance: Tolerance, kind: Kind }
internal data Store { zone: Size, tolerance: Tolerance }

internal type Part = junction(zone: Size) | store(zone: Size, index: Size) | meter(index: Size)

// Zones, which are junctions and stores, and the meters between them. Zone 0 is the outside.
pub type Network {
  internal readonly zones: List<Text>,
  internal readonly stores: List<Store>,
  internal readonly meters: List<Meter>,
  internal readonly parts: Map<Text, Part>,
}
  claim @zones.size > 0
  claim every meter in @meters { meter.from < @zones.size and meter.to < @zones.size }
  claim every store in @stores { store.zone < @zones.size }
  claim every _, part in @parts {
    if part is :junction(zone) | :store(zone, _) { zone < @zones.size }
  }

  // Each name leads to the one zone or meter that has it.
  claim every name, part in @parts {
    match part {
      :junction(zone) => @zones.get(zone) == name
      :store(zone, index) => @zones.get(zone) == name and @stores.get(index)?.zone == zone
      :meter(index) => @meters.get(index)?.name == name
    }
  }

  claim every index, meter in @meters { @parts.get(meter.name) == :meter(index) }
  claim every index, store in @stores {
    store.zone < @zones.size and @parts.get(@zones[store.zone]) == :store(store.zone, index)
  }

pub fn Network.new() -> Network {
  var parts = Map<Text, Part>()
  parts[outside] = :junction(0)
  Network { zones: [outside], stores: [], meters: [], parts }
}

// Adds a zone that holds nothing, so that what enters it should leave in the same interval.
pub fn Network.add_junction(edit self, name: Str) fails Problem {
  add_name(edit @parts, name, :junction(@zones.size))
  @zones.push(name)
}

// Adds a zone that holds a stock. The tolerance is that of the gauge that reads its level.
pub fn Network.add_store(edit self, name: Str, tolerance: Tolerance) fails Problem {
  add_name(edit @parts, name, :store(@zones.size, @stores.size))
  @stores.push(Store { zone: @zones.size, tolerance })
  @zones.push(name)
}

// Adds a meter between two zones, or between a zone and the outside. It reads a negative amount
// when the flow runs backward.
pub fn Network.add_meter(edit self, name: Str, from: Str, to: Str, tolerance: Tolerance)
    fails Problem {
  @connect(name, from, to, tolerance, :ordinary)
}

// Adds a meter whose reading is its running total at the end of the interval. What passed while it
// wasn't read is counted at its next reading. The tolerance's units are for each interval. With
// a rollover of 10,000, it shows 0 to 9,999 and then starts again.
pub fn Network.add_register(
  edit self,
  name: Str,
  from: Str,
  to: Str,
  tolerance: Tolerance,
  rollover: Int? = none,
) fails Problem {
  if rollover is some(limit) and limit < 2 { fail :rollover_too_small(name) }
  @connect(name, from, to, tolerance, :register(rollover))
}

fn Network.connect(edit self, name: Str, from: Str, to: Str, tolerance: Tolerance, kind: Kind)
    fails Problem {
  meter = Meter { name, from: @zone_named(from), to: @zone_named(to), tolerance, kind }
  if meter.from == meter.to { fail :meter_goes_nowhere(name) }
  add_name(edit @parts, name, :meter(@meters.size))
  @meters.push(meter)
}

fn add_name(edit parts: Map<Text, Part>, name: Str, part: Part) fails Problem {
  if parts.has(name) { fail :name_in_use(name) }
  parts[name] = part
}

fn Network.zone_named(self, name: Str) -> Size fails Problem {
  match @parts.get(name) {
    some(:junction(zone)) | some(:store(zone, _)) => zone
    else => fail :unknown_zone(name)
  }
}

spec fn Network.has_register(self, name: Str) -> Bool {
  any meter in @meters { meter.name == name and meter.kind is not :ordinary }
}

pub spec fn Network.has_meter(self, name: Str) -> Bool {
  any meter in @meters { meter.name == name }
}

pub spec fn Network.has_store(self, name: Str) -> Bool {
  any store in @stores { @zones.get(store.zone) == name }
}
