// Puts suspects in the order that's quickest to try them in.
//
// Each trial starts from where the last one's flow ended. That leaves little to move if the two
// suspects are neighbors, and a lot if they're at opposite ends of a long pipe.

import ./network { Network }
import ./suspects { Suspect }

// The position of each suspect, in the order that a walk through the network meets them.
pub fn tour_of(network: Network, all: [Suspect]) -> List<Size> {
  stops = walk(network)
  var positions = List<Size>.filled_by(all.size, at => at)
  positions.sort_by_int(at => stops[all[at].causes[0].name()])
  positions
}

// Numbers each zone and meter by name, depth first. No way from one zone to another leads through
// the outside.
fn walk(network: Network) -> Map<Text, Size> {
  var meters_at = List<List<Size>>.filled(network.zones.size, [])
  for index, meter in network.meters {
    for zone in [meter.from, meter.to] { meters_at[zone].push(index) }
  }

  var stops = Map<Text, Size>(), to_visit = List<Size>.filled_by(network.zones.size, zone => zone)
  while to_visit.pop() is some(zone) {
    if zone == 0 or stops.has(network.zones[zone]) { continue }
    stops[network.zones[zone]] = stops.size
    for index in meters_at[zone] {
      meter = network.meters[index]
      _ = stops.get_or_insert(meter.name, stops.size)
      to_visit.push(if meter.from == zone { meter.to } else { meter.from })
    }
  }

  stops
}
