// Random networks in which the truth is known, so that tests can judge what a monitor says.

import flowbalance { Cause, Monitor, Network, Percent, Reading, Tolerance, outside }
import random { Rng }

// Only a register has a rollover.
pub data Pipe {
  from: Size,
  to: Size,
  tolerance: Tolerance,
  is_register: Bool = false,
  rollover: Int? = none,
}

// Zone 0 is the outside, and a zone with a gauge is a store. The first pipes make a tree, in which
// pipe i joins zone i + 1 to an earlier zone.
pub data World { gauges: List<Tolerance?>, pipes: List<Pipe> }

pub data Swap { pipe: Size, final: Int?, starting: Int }

// An amount or a running total for each pipe, and a level for each zone at the end of the interval.
// The swaps fell within it, in this order.
pub data Interval { amounts: List<Int?>, levels: List<Int?>, swaps: List<Swap> = [] }

pub fn zone_name(zone: Size) -> Text {
  if zone == 0 { outside } else { "z{zone}" }
}

pub fn meter_name(pipe: Size) -> Text { "m{pipe}" }

// Each random test is run with no registers, with some, and with all its meters registers.
pub const register_shares: List<F64> = [0.0, 0.5, 1.0]

pub fn random_world(edit rng: Rng, zone_count: Size, registers: F64) -> World {
  var gauges: List<Tolerance?> = [none], pipes = List<Pipe>()
  for zone in 1..=zone_count {
    gauges.push(if rng.chance(0.4) { random_tolerance(edit rng) } else { none })
    earlier = rng.below(zone)
    (from, to) = if rng.chance(0.7) { (earlier, zone) } else { (zone, earlier) }
    pipes.push(Pipe { from, to, tolerance: random_tolerance(edit rng) })
  }

  for _ in 0..rng.below(zone_count + 2) {
    from = rng.below(zone_count + 1)
    to = rng.below(zone_count + 1)
    if from != to {
      pipes.push(Pipe { from, to, tolerance: random_tolerance(edit rng) })
    }
  }

  // This rollover is more than twice any amount. Totals start near 0, so they often pass it.
  for edit pipe in pipes {
    pipe.is_register = rng.chance(registers)
    if pipe.is_register and rng.chance(0.5) { pipe.rollover = 10_000_000 }
  }

  World { gauges, pipes }
}

fn random_tolerance(edit rng: Rng) -> Tolerance {
  percents: List<Percent> = [0, 0, 0.5, 2, random_percent(edit rng)]
  Tolerance { units: [0, 1, 5, 20][rng.below(4)], percent: percents[rng.below(percents.size)] }
}

// From 0.1% to 2%, using all four places.
pub fn random_percent(edit rng: Rng) -> Percent { Percent.units(1000 + rng.below(19_001)) }

pub fn World.monitor(self, opening: Interval) -> Monitor {
  var network = Network()
  for zone in 1..@gauges.size {
    match @gauges[zone] {
      some(gauge) => network.add_store(zone_name(zone), gauge)
      none => network.add_junction(zone_name(zone))
    }
  }

  for index, pipe in @pipes {
    (name, from, to) = (meter_name(index), zone_name(pipe.from), zone_name(pipe.to))
    if pipe.is_register {
      network.add_register(name, from, to, pipe.tolerance, pipe.rollover)
    } else {
      network.add_meter(name, from, to, pipe.tolerance)
    }
  }

  var given = @named(Interval { ..opening, amounts: [] })
  for index, pipe in @pipes {
    if pipe.is_register { given.push((meter_name(index), opening.amounts[index])) }
  }

  Monitor(network, given.map(((name, value)) => (name[..], value)))
}

pub fn World.record(self, edit monitor: Monitor, interval: Interval) {
  for swap in interval.swaps { swap.report(edit monitor) }
  readings = @named(interval)
  monitor.record(readings.map(((name, value)) => (name[..], value)))
}

pub fn Swap.report(self, edit monitor: Monitor) {
  monitor.swap(meter_name(@pipe), @final, @starting)
}

// Restarts with a random reading, or none, for some of the stores and registers. Returns the
// readings that the monitor should now open on, and removes the swaps that it should have canceled.
pub fn World.restart_with_levels(
  self,
  edit rng: Rng,
  edit monitor: Monitor,
  last: Interval,
  edit waiting: List<Swap>,
) -> Interval {
  var opening = copy last, given = List<(Text, Int?)>()
  offered = @arbitrary_interval(edit rng, 0.3)
  for zone, level in reverse offered.levels {
    if @gauges[zone] is none or rng.chance(0.5) { continue }
    opening.levels[zone] = level
    given.push((zone_name(zone), level))
  }

  for pipe, total in offered.amounts {
    if not @pipes[pipe].is_register or rng.chance(0.5) { continue }
    opening.amounts[pipe] = total
    waiting.retain(swap => swap.pipe != pipe)
    given.push((meter_name(pipe), total))
  }

  monitor.restart(given.map(((name, value)) => (name[..], value)))
  opening
}

// A monitor that opened on the levels and totals in history[0], and has recorded the rest.
pub fn World.watch(self, history: [Interval]) -> Monitor {
  var monitor = @monitor(history[0])
  for interval in history[1..] { @record(edit monitor, interval) }
  monitor
}

fn World.named(self, interval: Interval) -> List<(Text, Int?)> {
  var readings = List<(Text, Int?)>()
  for pipe, amount in interval.amounts { readings.push((meter_name(pipe), amount)) }
  for zone, level in interval.levels {
    if @gauges[zone] is not none { readings.push((zone_name(zone), level)) }
  }

  readings
}

// Readings that needn't add up at all. Each is missing with the given probability.
pub fn World.arbitrary_interval(self, edit rng: Rng, silence: F64) -> Interval {
  Interval {
    amounts: @pipes.map(pipe => if rng.chance(silence) {
      none
    } else {
      pipe.shown(rng.below(2000) - 500)
    }),
    levels: @gauges.map(_ => if rng.chance(silence) { none } else { rng.below(2000) }),
  }
}

// Swaps for some of the registers, with readings from anywhere on their dials.
pub fn World.arbitrary_swaps(self, edit rng: Rng, silence: F64) -> List<Swap> {
  var swaps = List<Swap>()
  for index, pipe in @pipes {
    while pipe.is_register and rng.chance(0.3) {
      final: Int? = if rng.chance(silence) { none } else { pipe.any_total(edit rng) }
      swaps.push(Swap { pipe: index, final, starting: pipe.any_total(edit rng) })
    }
  }

  swaps
}

// The readings that the same flows would give if registers were swapped now and then. Each final
// reading is missing with the given probability.
pub fn World.with_swaps(self, edit rng: Rng, history: [Interval], silence: F64) -> List<Interval> {
  // How far each register is ahead of one that was never swapped.
  var leads = @pipes.map(_ => 0), swapped = copy history
  for edit interval in swapped[1..] {
    for swap in @arbitrary_swaps(edit rng, silence) {
      // What the first register would have shown just then. Like all its totals, that's near 0.
      total = rng.below(4000) - 2000
      final = swap.final.map(_ => @pipes[swap.pipe].shown(total + leads[swap.pipe]))
      interval.swaps.push(Swap { ..swap, final })
      leads[swap.pipe] = swap.starting - total
    }

    for pipe, edit amount in interval.amounts {
      amount = amount.map(total => @pipes[pipe].shown(total + leads[pipe]))
    }
  }

  swapped
}

fn Pipe.any_total(self, edit rng: Rng) -> Int { @shown(rng.below(20_000_000) - 10_000_000) }

fn Pipe.shown(self, total: Int) -> Int { total.floor_mod(@rollover else return total) }

// The same network, measured in a unit that's `factor` times smaller.
pub fn World.scaled(self, factor: Size) -> World {
  World {
    gauges: @gauges.map(gauge => scaled_tolerance(try gauge, factor)),
    pipes: @pipes.map(pipe => Pipe {
      ..pipe,
      tolerance: scaled_tolerance(pipe.tolerance, factor),
      rollover: pipe.rollover.map(rollover => rollover * factor),
    }),
  }
}

// The same network, with each instrument said to be only half as good.
pub fn World.with_twice_the_tolerance(self) -> World {
  World {
    gauges: @gauges.map(gauge => doubled(try gauge)),
    pipes: @pipes.map(pipe => Pipe { ..pipe, tolerance: doubled(pipe.tolerance) }),
  }
}

fn doubled(tolerance: Tolerance) -> Tolerance {
  Tolerance { units: 2 * tolerance.units, percent: tolerance.percent * 2 }
}

fn scaled_tolerance(tolerance: Tolerance, factor: Size) -> Tolerance {
  Tolerance { ..tolerance, units: tolerance.units * factor }
}

pub fn Interval.scaled(self, factor: Size) -> Interval {
  Interval {
    amounts: @amounts.map(amount => amount.map(value => value * factor)),
    levels: @levels.map(level => level.map(value => value * factor)),
    swaps: @swaps.map(swap => Swap {
      ..swap,
      final: swap.final.map(value => value * factor),
      starting: swap.starting * factor,
    }),
  }
}

// The zones between which each cause lets more pass than the readings show. Two causes with the
// same zones can give the very same readings.
pub fn World.unseen_flows(self) -> Map<Cause, (Size, Size)> {
  var flows = Map<Cause, (Size, Size)>()
  for index, pipe in @pipes {
    flows[:meter_reads_low(meter_name(index))] = (pipe.from, pipe.to)
    flows[:meter_reads_high(meter_name(index))] = (pipe.to, pipe.from)
  }

  for zone in 1..@gauges.size {
    flows[:leak(zone_name(zone))] = (zone, 0)
    flows[:unmetered_inflow(zone_name(zone))] = (0, zone)
    if @gauges[zone] is none { continue }
    flows[:gauge_drifts_down(zone_name(zone))] = (zone, 0)
    flows[:gauge_drifts_up(zone_name(zone))] = (0, zone)
  }

  flows
}

// A fault, and how much it amounts to in each interval.
pub data Fault { cause: Cause, sizes: List<Int> }

// A fault that starts at some point, and varies from then on.
pub fn World.random_fault(self, edit rng: Rng, intervals: Size) -> Fault {
  zone = 1 + rng.below(@gauges.size - 1)
  meter = meter_name(rng.below(@pipes.size))
  name = zone_name(zone)
  var causes: List<Cause> = [
    :leak(name),
    :unmetered_inflow(name),
    :meter_reads_high(meter),
    :meter_reads_low(meter),
  ]

  if @gauges[zone] is not none {
    causes.extend([:gauge_drifts_down(name), :gauge_drifts_up(name)])
  }

  start = rng.below(intervals)
  largest = [10, 100, 1000][rng.below(3)]
  sizes = List.filled_by(intervals, at => if at < start { 0 } else { rng.below(largest) })
  Fault { cause: causes[rng.below(causes.size)], sizes }
}

// Some faults, and the readings that they give.
pub data Run { faults: List<Fault>, history: List<Interval> }

// Registers are swapped in about half the runs that allow it.
pub fn World.random_run(
  self,
  edit rng: Rng,
  intervals: Size,
  silence: F64,
  fault_count: Size,
  allows_swaps: Bool = true,
) -> Run {
  faults = List.filled_by(fault_count, _ => @random_fault(edit rng, intervals))
  var history = @history(edit rng, intervals, silence, faults)
  if allows_swaps and rng.chance(0.5) { history = @with_swaps(edit rng, history, silence) }
  Run { faults, history }
}

// The opening readings, and then each interval's readings. Apart from the faults, everything adds
// up and every instrument is within its tolerance, though most of them stay at the very edge of it.
pub fn World.history(
  self,
  edit rng: Rng,
  intervals: Size,
  silence: F64,
  faults: [Fault],
) -> List<Interval> {
  meter_leans = @pipes.map(_ => rng.below(3) - 1)
  gauge_leans = @gauges.map(_ => rng.below(3) - 1)
  var levels = @gauges.map(_ => 0), drifts = @gauges.map(_ => 0)
  var dials = @pipes.map(_ => Dial { total: rng.below(2000) - 1000 })
  var history: List<Interval> = [
    Interval {
      amounts: List<Int?>.filled_by(@pipes.size, pipe => {
        if rng.chance(silence) { none } else { @pipes[pipe].shown(dials[pipe].total) }
      }),
      levels: @read_levels(edit rng, levels, gauge_leans, silence),
    },
  ]

  for at in 0..intervals {
    var needs = List<Int>()
    for zone, gauge in @gauges {
      name = zone_name(zone)
      level = if gauge is none { 0 } else { rng.below(2000) }
      needs.push(level - levels[zone] + net(faults, at, :leak(name), :unmetered_inflow(name)))
      levels[zone] = level
      drifts[zone] += net(faults, at, :gauge_drifts_up(name), :gauge_drifts_down(name))
    }

    var amounts = List<Int?>()
    for pipe, amount in @flows_that_supply(edit rng, needs) {
      name = meter_name(pipe)
      shown = amount + net(faults, at, :meter_reads_high(name), :meter_reads_low(name))
      amounts.push(
        if @pipes[pipe].is_register {
          dials[pipe].read(edit rng, shown, @pipes[pipe], meter_leans[pipe], silence)
        } else {
          measure(edit rng, shown, @pipes[pipe].tolerance, meter_leans[pipe], silence)
        }
      )
    }

    shown = List.filled_by(levels.size, zone => levels[zone] + drifts[zone])
    closing = @read_levels(edit rng, shown, gauge_leans, silence)
    history.push(Interval { amounts, levels: closing })
  }

  history
}

// A register's total when it was last read, and what has passed it in how many intervals since.
data Dial { total: Int, passed: Int = 0, intervals: Size = 0 }

// It errs within the tolerance of the whole stretch.
fn Dial.read(edit self, edit rng: Rng, amount: Int, pipe: Pipe, lean: Int, silence: F64) -> Int? {
  @passed += amount
  @intervals += 1
  measured =
    try measure(edit rng, @passed, scaled_tolerance(pipe.tolerance, @intervals), lean, silence)
  self = Dial { total: @total + measured }
  pipe.shown(@total)
}

fn net(faults: [Fault], at: Size, plus: Cause, minus: Cause) -> Int {
  faults.sum(fault => (Int(fault.cause == plus) - Int(fault.cause == minus)) * fault.sizes[at])
}

// Picks any flows for the extra pipes, and has the tree make up what each zone still needs.
fn World.flows_that_supply(self, edit rng: Rng, take needs: List<Int>) -> List<Int> {
  var flows = List.filled(@pipes.size, 0)
  for index, pipe in reverse @pipes {
    zone = index + 1
    flows[index] = if zone >= needs.size {
      rng.below(1000)
    } else if pipe.to == zone {
      needs[zone]
    } else {
      -needs[zone]
    }

    needs[pipe.from] += flows[index]
    needs[pipe.to] -= flows[index]
  }

  flows
}

fn World.read_levels(self, edit rng: Rng, levels: [Int], leans: [Int], silence: F64) -> List<Int?> {
  List.filled_by(levels.size, zone => {
    measure(edit rng, levels[zone], try @gauges[zone], leans[zone], silence)
  })
}

// A lean of 1 or -1 errs as far as the tolerance allows. With 0, the direction is random.
fn measure(edit rng: Rng, truth: Int, tolerance: Tolerance, lean: Int, silence: F64) -> Int? {
  if rng.chance(silence) { return none }
  step = if lean == 0 { rng.below(3) - 1 } else { lean }
  var reading = truth
  while step != 0 and is_within(reading + step, truth, tolerance) { reading += step }
  reading
}

fn is_within(reading: Int, truth: Int, tolerance: Tolerance) -> Bool {
  allowed = (tolerance.percent * reading.abs()).to_int(:down) / 100 + tolerance.units
  (reading - truth).abs() <= allowed
}
