// Works out which zones are balanced as one in an interval, and which waiting pools they join.

import graph { UnionFind }
import ./books { Pool }

// A pool is formed from zones, and from pools that were waiting. Each is known by its position.
pub type Member = zone(Size) | waiting(Size)

// A member, and a zone that has to be in the same pool. With both sides of a missing reading in one
// pool, whatever it would have said cancels out.
pub type Link = (Member, Size)

// Members have the same label if they're linked, directly or through others. Those that are linked
// to the outside have label 0.
pub data Labels { zones: List<Size>, waiting: List<Size> }

pub fn Labels.new(zone_count: Size, waiting_count: Size, links: [Link]) -> Labels {
  require zone_count > 0

  claim result.zones.size == zone_count and result.waiting.size == waiting_count
  claim result.zones[0] == 0
  claim every link in links {
    if result.of(link.0) is some(label) and link.1 < zone_count { label == result.zones[link.1] }
  }

  var sets = UnionFind()
  for at, (member, zone) in links {
    invariant every link in links[..at] {
      sets.smallest_in_set(link.0.number(zone_count)) == sets.smallest_in_set(link.1)
    }

    _ = sets.union(member.number(zone_count), zone)
  }

  var zones = sets.labels(zone_count + waiting_count)
  waiting = zones.split_off(zone_count)
  Labels { zones, waiting }
}

// A UnionFind only has numbers, so there the waiting pools come after the zones.
fn Member.number(self, zone_count: Size) -> Size {
  match self {
    :zone(zone) => zone
    :waiting(index) => zone_count + index
  }
}

pub spec fn Labels.of(self, member: Member) -> Size? {
  match member {
    :zone(zone) => @zones.get(zone)
    :waiting(index) => @waiting.get(index)
  }
}

// Every label is less than this, and some may be unused.
fn Labels.limit(self) -> Size { @zones.size + @waiting.size }

// The pool that has each label, with this interval for its zones and all that was waiting in it.
pub fn Labels.pools(self, waiting: [Pool]) -> List<Pool> {
  var pools = List<Pool>.filled(@limit(), Map())
  for zone in 1..@zones.size { pools[@zones[zone]].increment(zone) }
  for index, pool in waiting { add_intervals(edit pools[@waiting[index]], pool) }
  pools
}

// For each label, whether one of these zones has it.
pub fn Labels.marking(self, zones: [Size]) -> List<Bool> {
  claim every zone in zones { zone < @zones.size and result.get(@zones[zone]) == true }

  var is_marked = List.filled(@limit(), false)
  for zone in zones { is_marked[@zones[zone]] = true }

  is_marked
}

pub fn add_intervals(edit total: Pool, pool: Pool) {
  for zone, intervals in pool { total.get_or_insert(zone, 0) += intervals }
}
