// Shapes of network that are hard to diagnose quickly, with what their meters read.

import flowbalance { Monitor, Network, Reading, Tolerance, outside }
import random { Rng }

pub data Meter { name: Text, from: Text, to: Text, tolerance: Tolerance, amount: Int }

// Each reading is the meter's amount, give or take `noise`.
pub data Layout { zones: List<Text>, meters: List<Meter>, noise: Int = 0 }

// One leak, half way along a row of zones whose inner meters are too loose to say where.
pub fn pipe(length: Size) -> Layout {
  zones = List.filled_by(length, step => "zone {step}")
  meters =
    meters_along(zones, "meter ", 5, 500, step => if step <= length / 2 { 1000 } else { 900 })
  Layout { zones, meters, noise: 2 }
}

// A trunk main that feeds each district directly. The first few of those leak.
pub fn trunk(districts: Size, leaks: Size) -> Layout {
  tolerance = Tolerance { percent: 2 }
  supplied = 1000 * districts + 400 * leaks
  var zones: List<Text> = ["trunk"], meters = List<Meter>()
  meters.push(Meter { name: "main", from: outside, to: "trunk", tolerance, amount: supplied })
  for number in 0..districts {
    zone = "district {number}"
    amount = if number < leaks { 1400 } else { 1000 }
    zones.push(zone)
    meters.push(Meter { name: "into {number}", from: "trunk", to: zone, tolerance, amount })
    meters.push(Meter { name: "out of {number}", from: zone, to: outside, tolerance, amount: 1000 })
  }

  Layout { zones, meters }
}

// A square grid in which every zone loses 2, and only the meters at the edge are precise.
pub fn grid(width: Size) -> Layout {
  var zones = List<Text>(), meters = List<Meter>()
  for line in 0..width {
    row = List.filled_by(width, step => "zone {line},{step}")
    column = List.filled_by(width, step => "zone {step},{line}")
    zones += row
    meters += meters_along(row, "across {line},", 1, 100, step => 1000 + 2 * (width - step))
    meters += meters_along(column, "down {line},", 1, 100, _ => 1000)
  }

  Layout { zones, meters }
}

// Meters from outside, through each zone in turn, to outside. The tolerances are in units.
fn meters_along(
  zones: [Text],
  prefix: Str,
  at_edge: Size,
  inner: Size,
  amount: fn(Int) -> Int,
) -> List<Meter> {
  List.filled_by(zones.size + 1, step => Meter {
    name: "{prefix}{step}",
    from: if step == 0 { outside } else { zones[step - 1] },
    to: if step == zones.size { outside } else { zones[step] },
    tolerance: Tolerance { units: if 0 < step < zones.size { inner } else { at_edge } },
    amount: amount(step),
  })
}

pub fn Layout.monitor(self) -> Monitor {
  var network = Network()
  for zone in @zones { network.add_junction(zone) }
  for meter in @meters {
    network.add_meter(meter.name, meter.from, meter.to, meter.tolerance)
  }

  Monitor(network)
}

// A monitor that has recorded some intervals, with each reading missing at random.
pub fn Layout.watch(self, edit rng: Rng, intervals: Size, percent_missing: Size) -> Monitor {
  var monitor = @monitor()
  for _ in 0..intervals {
    var readings = List<Reading>()
    for meter in @meters {
      if rng.below(100) < percent_missing { continue }
      readings.push((meter.name, meter.amount + rng.below(2 * @noise + 1) - @noise))
    }

    monitor.record(readings)
  }

  monitor
}
