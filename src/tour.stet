// Puts suspects in the order that's quickest to try them in.
//
// Each trial starts from where the last one's flow ended. That leaves little to move if the two
// suspects are neighbors, and a lot if they're at opposite ends of a long pipe.

import bitset { BitSet }
import ./network { Network }
import ./suspects { Suspect, SuspectId }

// Each suspect's turn, in the order that a walk through the network meets them.
pub type Tour { turns: List<Size> }

pub fn Tour.new(network: Network, suspects: [Suspect]) -> Tour {
  stops = walk(network)
  var ids = List<SuspectId>.filled_by(suspects.size, id => id)
  ids.sort_by_int(id => stops[suspects[id].causes[0].name()])
  var turns = List<Size>.filled(ids.size, 0)
  for turn, id in ids { turns[id] = turn }
  Tour { turns }
}

pub fn Tour.turn_of(self, suspect: SuspectId) -> Size { @turns[suspect] }

// These suspects, in the order to try them in.
pub fn Tour.through(self, suspects: BitSet) -> List<SuspectId> {
  var ids = suspects.list()
  ids.sort_by_int(id => @turn_of(id))
  ids
}

// Numbers each zone and meter by name, depth first. No way from one zone to another leads through
// the outside.
fn walk(network: Network) -> Map<Text, Size> {
  var meters_at = List<List<Size>>.filled(network.zones.size, [])
  for index, meter in network.meters {
    for zone in [meter.from, meter.to] { meters_at[zone].push(index) }
  }

  var stops = Map<Text, Size>(), to_visit = List<Size>.filled_by(network.zones.size, zone => zone)
  while to_visit.pop() is some(zone) {
    if zone == 0 or stops.has(network.zones[zone]) { continue }
    stops[network.zones[zone]] = stops.size
    for index in meters_at[zone] {
      meter = network.meters[index]
      _ = stops.get_or_insert(meter.name, stops.size)
      to_visit.push(if meter.from == zone { meter.to } else { meter.from })
    }
  }

  stops
}
