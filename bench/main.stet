// Times the package on a square grid of zones. Its arguments are the grid's width, the number of
// intervals, the number of leaks, and the percentage of the readings that are missing. With the
// word `registers` after those, every meter is a register. With `stalled` too, one is never read,
// and with `swapped`, each is swapped in every interval.

import flowbalance { Monitor, Network, Reading, Tolerance, outside }
import random

const leak_size = 400

data Pipe { name: Text, from: Text, to: Text, amount: Int }

fn zone_name(row: Int, column: Int) -> Text { "zone {row},{column}" }

// Water runs along each row and down each column. A leak is fed by the pipes to its left.
fn grid(width: Int, leaks: [(Int, Int)]) -> List<Pipe> {
  var pipes = List<Pipe>()
  for line in 0..width {
    for step in 0..=width {
      leaked = leak_size * leaks.count(((row, column)) => row == line and column >= step)
      pipes.push(Pipe {
        name: "across {line},{step}",
        from: if step == 0 { outside } else { zone_name(line, step - 1) },
        to: if step == width { outside } else { zone_name(line, step) },
        amount: 1000 + leaked,
      })

      pipes.push(Pipe {
        name: "down {line},{step}",
        from: if step == 0 { outside } else { zone_name(step - 1, line) },
        to: if step == width { outside } else { zone_name(step, line) },
        amount: 1000,
      })
    }
  }

  pipes
}

fn main() -> u8 {
  numbers = Env.args().filter_map(arg => arg.to_int()).filter(n => n > 0)
  [width, intervals, leak_count, percent_missing] = numbers else {
    Log.line("usage: bench WIDTH INTERVALS LEAKS PERCENT_MISSING [registers [stalled] [swapped]]")
    return 2
  }

  has_registers = Env.args().any(arg => arg == "registers")
  is_stalled = Env.args().any(arg => arg == "stalled")
  is_swapped = Env.args().any(arg => arg == "swapped")
  var rng = random.new(1)
  leaks = List.filled_by(leak_count, _ => (rng.below(width), rng.below(width)))
  pipes = grid(width, leaks)
  var network = Network()
  for zone in 0..width * width { network.add_junction(zone_name(zone / width, zone % width)) }
  var opening = List<Reading>()
  for pipe in pipes {
    if has_registers {
      network.add_register(pipe.name, pipe.from, pipe.to, Tolerance { percent: 2 })
      opening.push((pipe.name, 0))
    } else {
      network.add_meter(pipe.name, pipe.from, pipe.to, Tolerance { percent: 2 })
    }
  }

  var monitor = Monitor(network, opening), totals = pipes.map(_ => 0)
  started = Clock.monotonic()
  for _ in 0..intervals {
    var readings = List<Reading>()
    for index, pipe in pipes {
      is_missed = rng.chance(F64(percent_missing) / 100.0)
      amount = pipe.amount + if is_missed { 0 } else { rng.below(31) - 15 }
      if is_swapped { monitor.swap(pipe.name, replace(edit totals[index], 0), 0) }
      totals[index] += amount
      if is_missed or (is_stalled and index == pipes.size / 2) { continue }
      readings.push((pipe.name, if has_registers { totals[index] } else { amount }))
    }

    monitor.record(readings)
  }

  recorded = Clock.monotonic()
  findings = monitor.diagnose().findings
  Console.print("{width * width} zones, {pipes.size} meters and {intervals} intervals")
  Console.print("recording: {(recorded - started) / intervals} for each interval")
  Console.print("diagnosing: {Clock.monotonic() - recorded}")

  best = findings.flat_map(finding => finding.ranking[0].map(explanation => explanation.cause))
  placed = leaks.count(((row, column)) => best.has(:leak(zone_name(row, column))))
  Console.print("{findings.size} findings, which rank {placed} of the {leak_count} leaks first")
  0
}
