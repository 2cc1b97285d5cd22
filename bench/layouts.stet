// The networks that the benchmarks time, with what their meters read.

import flowbalance { Monitor, Network, Reading, Tolerance, outside }
import random { Rng }

pub data Meter { name: Text, from: Text, to: Text, tolerance: Tolerance, amount: Int }

// Each reading is the meter's amount, give or take `noise`.
pub data Layout { zones: List<Text>, meters: List<Meter>, noise: Int = 0 }

// One leak, half way along a row of zones whose inner meters are too loose to say where.
pub fn pipe(length: Size) -> Layout { Layout { ..leaking_pipe(length, ""), noise: 2 } }

// Several of those, with no noise.
pub fn mains(count: Size, length: Size) -> Layout {
  pipes = List.filled_by(count, line => leaking_pipe(length, "{line},"))
  Layout { zones: pipes.flat_map(each => each.zones), meters: pipes.flat_map(each => each.meters) }
}

fn leaking_pipe(length: Size, prefix: Str) -> Layout {
  zones = List.filled_by(length, step => "zone {prefix}{step}")
  (at_edge, inner) = (Tolerance { units: 5 }, Tolerance { units: 500 })
  meters = meters_along(zones, "meter {prefix}", at_edge, inner, step => {
    if step <= length / 2 { 1000 } else { 900 }
  })

  Layout { zones, meters }
}

// A trunk main that feeds each district directly. The first few of those leak.
pub fn trunk(districts: Size, leaks: Size) -> Layout {
  tolerance = Tolerance { percent: 2 }
  supplied = 1000 * districts + 400 * leaks
  var zones: List<Text> = ["trunk"], meters = List<Meter>()
  meters.push(Meter { name: "main", from: outside, to: "trunk", tolerance, amount: supplied })
  for number in 0..districts {
    zone = "district {number}"
    amount = if number < leaks { 1400 } else { 1000 }
    zones.push(zone)
    meters.push(Meter { name: "into {number}", from: "trunk", to: zone, tolerance, amount })
    meters.push(Meter { name: "out of {number}", from: zone, to: outside, tolerance, amount: 1000 })
  }

  Layout { zones, meters }
}

// A square grid in which every zone loses 2, and only the meters at the edge are precise.
pub fn seeping_grid(width: Size) -> Layout {
  (at_edge, inner) = (Tolerance { units: 1 }, Tolerance { units: 100 })
  lines = grid_lines(width, at_edge, inner, (_, step) => 2 * (width - step))
  Layout {
    zones: lines.flat_map(line => line.zones),
    meters: lines.flat_map(line => line.across + line.down),
  }
}

// A square grid that loses 400 at each of these rows and columns. Its meters are good to 2%.
pub fn leaking_grid(width: Size, leaks: [(Int, Int)]) -> Layout {
  tolerance = Tolerance { percent: 2 }
  lines = grid_lines(width, tolerance, tolerance, (line, step) => {
    400 * leaks.count(((row, column)) => row == line and column >= step)
  })

  var meters = List<Meter>()
  for line in lines {
    for step in 0..=width { meters.extend([line.across[step], line.down[step]]) }
  }

  Layout { zones: lines.flat_map(line => line.zones), meters, noise: 15 }
}

pub fn grid_zone(row: Int, column: Int) -> Text { "zone {row},{column}" }

// A row of a grid's zones, its meters, and those of the column that has the same number.
data Line { zones: List<Text>, across: List<Meter>, down: List<Meter> }

// 1,000 runs along each row and down each column. A row also carries what's lost further along it,
// which `lost_after` gives for the row's number and the meter's.
fn grid_lines(
  width: Size,
  at_edge: Tolerance,
  inner: Tolerance,
  lost_after: fn(Int, Int) -> Int,
) -> List<Line> {
  List.filled_by(width, line => {
    row = List.filled_by(width, step => grid_zone(line, step))
    column = List.filled_by(width, step => grid_zone(step, line))
    Line {
      across: meters_along(
        row,
        "across {line},",
        at_edge,
        inner,
        step => 1000 + lost_after(line, step),
      ),
      down: meters_along(column, "down {line},", at_edge, inner, _ => 1000),
      zones: row,
    }
  })
}

// Meters from outside, through each zone in turn, to outside.
fn meters_along(
  zones: [Text],
  prefix: Str,
  at_edge: Tolerance,
  inner: Tolerance,
  amount: fn(Int) -> Int,
) -> List<Meter> {
  List.filled_by(zones.size + 1, step => Meter {
    name: "{prefix}{step}",
    from: if step == 0 { outside } else { zones[step - 1] },
    to: if step == zones.size { outside } else { zones[step] },
    tolerance: if 0 < step < zones.size { inner } else { at_edge },
    amount: amount(step),
  })
}

// Zones that are fed in a row, from a few hubs, as a tree or as a mesh, and are listed in any
// order. The inner meters are loose or precise. What's lost, or gained, goes at a few places or all
// over.
pub fn drawn(edit rng: Rng, size: Size) -> Layout {
  shape = Shape.all[rng.below(Shape.all.size)]
  inner = Tolerance { units: [5, 100, 500][rng.below(3)] }
  sign = if rng.chance(0.5) { 1 } else { -1 }
  var needs = List.filled(size, 0)
  if inner.units > 5 and rng.chance(0.5) {
    needs.fill(2 * sign)
  } else {
    for _ in 0..1 + rng.below(6) { needs[rng.below(size)] += 400 * sign }
  }

  var zones = List.filled_by(size, number => "zone {number}"), meters = List<Meter>()
  at_edge = Tolerance { units: 5 }
  for number, zone in reverse zones {
    if number == size - 1 or rng.below(size) < 10 {
      needs[number] += 1000
      meters.push(Meter {
        name: "out of {number}",
        from: zone,
        to: outside,
        tolerance: at_edge,
        amount: 1000,
      })
    }

    for feeder in shape.feeders(edit rng, number) {
      amount = replace(edit needs[number], 0)
      needs[feeder] += amount
      meters.push(Meter {
        name: "meter {meters.size}",
        from: zones[feeder],
        to: zone,
        tolerance: inner,
        amount,
      })
    }
  }

  meters.push(Meter {
    name: "main",
    from: outside,
    to: zones[0],
    tolerance: at_edge,
    amount: needs[0],
  })

  rng.shuffle(edit zones)
  rng.shuffle(edit meters)
  Layout { zones, meters, noise: 2 }
}

type Shape = row | hubs | tree | mesh

// The earlier zones that have a meter into this one.
fn Shape.feeders(self, edit rng: Rng, zone: Size) -> List<Size> {
  if zone == 0 { return [] }
  match self {
    :row => [zone - 1]
    :hubs => [rng.below(min(zone, 5))]
    :tree => [rng.below(zone)]
    :mesh => if zone < 30 { [zone - 1] } else { [zone - 1, zone - 30] }
  }
}

// If the meters are registers, each opens at 0.
pub fn Layout.monitor(self, has_registers: Bool = false) -> Monitor {
  var network = Network(), opening = List<Reading>()
  for zone in @zones { network.add_junction(zone) }
  for meter in @meters {
    if has_registers {
      network.add_register(meter.name, meter.from, meter.to, meter.tolerance)
      opening.push((meter.name, 0))
    } else {
      network.add_meter(meter.name, meter.from, meter.to, meter.tolerance)
    }
  }

  Monitor(network, opening)
}

pub fn Layout.random_error(self, edit rng: Rng) -> Int { rng.below(2 * @noise + 1) - @noise }

// A monitor that has recorded some intervals, with each reading missing at random.
pub fn Layout.watch(self, edit rng: Rng, intervals: Size, percent_missing: Size) -> Monitor {
  var monitor = @monitor()
  for _ in 0..intervals {
    var readings = List<Reading>()
    for meter in @meters {
      if rng.below(100) < percent_missing { continue }
      readings.push((meter.name, meter.amount + @random_error(edit rng)))
    }

    monitor.record(readings)
  }

  monitor
}
