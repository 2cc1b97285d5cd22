// Times the package on a square grid of zones. Its arguments are the grid's width, the number of
// intervals, the number of leaks, and the percentage of the readings that are missing. With the
// word `registers` after those, every meter is a register. With `stalled` too, one is never read,
// and with `swapped`, each is swapped in every interval.

import flowbalance { Reading }
import random
import ./layouts { grid_zone, leaking_grid }

fn main() -> u8 {
  numbers = Env.args().filter_map(arg => arg.to_int()).filter(n => n > 0)
  [width, intervals, leak_count, percent_missing] = numbers else {
    Log.line("usage: bench WIDTH INTERVALS LEAKS PERCENT_MISSING [registers [stalled] [swapped]]")
    return 2
  }

  has_registers = Env.args().any(arg => arg == "registers")
  is_stalled = Env.args().any(arg => arg == "stalled")
  is_swapped = Env.args().any(arg => arg == "swapped")
  var rng = random.new(1)
  leaks = List.filled_by(leak_count, _ => (rng.below(width), rng.below(width)))
  layout = leaking_grid(width, leaks)
  var monitor = layout.monitor(has_registers), totals = layout.meters.map(_ => 0)
  started = Clock.monotonic()
  for _ in 0..intervals {
    var readings = List<Reading>()
    for index, meter in layout.meters {
      is_missed = rng.chance(F64(percent_missing) / 100.0)
      amount = meter.amount + if is_missed { 0 } else { layout.random_error(edit rng) }
      if is_swapped { monitor.swap(meter.name, replace(edit totals[index], 0), 0) }
      totals[index] += amount
      if is_missed or (is_stalled and index == layout.meters.size / 2) { continue }
      readings.push((meter.name, if has_registers { totals[index] } else { amount }))
    }

    monitor.record(readings)
  }

  recorded = Clock.monotonic()
  findings = monitor.diagnose().findings
  Console.print("{width * width} zones, {layout.meters.size} meters and {intervals} intervals")
  Console.print("recording: {(recorded - started) / intervals} for each interval")
  Console.print("diagnosing: {Clock.monotonic() - recorded}")

  best = findings.flat_map(finding => finding.ranking[0].map(explanation => explanation.cause))
  placed = leaks.count(((row, column)) => best.has(:leak(grid_zone(row, column))))
  Console.print("{findings.size} findings, which rank {placed} of the {leak_count} leaks first")
  0
}
