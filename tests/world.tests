// Random networks in which the truth is known, so that tests can judge what a monitor says.

import flowbalance { Monitor, Network, Percent, Reading, Tolerance, outside }
import random { Rng }

pub data Pipe { from: Size, to: Size, tolerance: Tolerance }

// Zone 0 is the outside, and a zone with a gauge is a store. The first pipes make a tree, in which
// pipe i joins zone i + 1 to an earlier zone.
pub data World { gauges: List<Tolerance?>, pipes: List<Pipe> }

// An amount for each pipe, and a level for each zone at the end of the interval.
pub data Interval { amounts: List<Int?>, levels: List<Int?> }

pub fn zone_name(zone: Size) -> Text {
  if zone == 0 { outside } else { "z{zone}" }
}

pub fn meter_name(pipe: Size) -> Text { "m{pipe}" }

pub fn random_world(edit rng: Rng, zone_count: Size) -> World {
  var gauges: List<Tolerance?> = [none], pipes = List<Pipe>()
  for zone in 1..=zone_count {
    gauges.push(if rng.chance(0.4) { random_tolerance(edit rng) } else { none })
    earlier = rng.below(zone)
    (from, to) = if rng.chance(0.7) { (earlier, zone) } else { (zone, earlier) }
    pipes.push(Pipe { from, to, tolerance: random_tolerance(edit rng) })
  }

  for _ in 0..rng.below(zone_count + 2) {
    from = rng.below(zone_count + 1)
    to = rng.below(zone_count + 1)
    if from != to {
      pipes.push(Pipe { from, to, tolerance: random_tolerance(edit rng) })
    }
  }

  World { gauges, pipes }
}

fn random_tolerance(edit rng: Rng) -> Tolerance {
  percents: List<Percent> = [0, 0, 0.5, 2]
  Tolerance { units: [0, 1, 5, 20][rng.below(4)], percent: percents[rng.below(4)] }
}

pub fn World.monitor(self, opening: Interval) -> Monitor {
  var network = Network()
  for zone in 1..@gauges.size {
    match @gauges[zone] {
      some(gauge) => network.add_store(zone_name(zone), gauge)
      none => network.add_junction(zone_name(zone))
    }
  }

  for index, pipe in @pipes {
    network.add_meter(meter_name(index), zone_name(pipe.from), zone_name(pipe.to), pipe.tolerance)
  }

  levels = @named(Interval { ..opening, amounts: [] })
  Monitor(network, levels.map(((name, value)) => (name[..], value)))
}

pub fn World.record(self, edit monitor: Monitor, interval: Interval) {
  readings = @named(interval)
  monitor.record(readings.map(((name, value)) => (name[..], value)))
}

fn World.named(self, interval: Interval) -> List<(Text, Int?)> {
  var readings = List<(Text, Int?)>()
  for pipe, amount in interval.amounts { readings.push((meter_name(pipe), amount)) }
  for zone, level in interval.levels {
    if @gauges[zone] is not none { readings.push((zone_name(zone), level)) }
  }

  readings
}

// Readings that needn't add up at all. Each is missing with the given probability.
pub fn World.arbitrary_interval(self, edit rng: Rng, silence: F64) -> Interval {
  Interval {
    amounts: @pipes.map(_ => if rng.chance(silence) { none } else { rng.below(2000) - 500 }),
    levels: @gauges.map(_ => if rng.chance(silence) { none } else { rng.below(2000) }),
  }
}
