// Times a diagnosis of one of the networks in layouts.stet. The arguments are its shape, its size,
// the number of intervals, the percentage of the readings that are missing, and a seed.

import random
import ./layouts

fn usage() -> u8 {
  Log.line("usage: shapes pipe|trunk|grid|drawn SIZE INTERVALS PERCENT_MISSING [SEED]")
  2
}

fn main() -> u8 {
  args = Env.args()
  numbers = args.filter_map(arg => Size.of(try arg.to_int()))
  [size, intervals, percent_missing, ..] = numbers else return usage()
  var rng = random.new(numbers.get(3) else 1)
  layout = if args[0] == "pipe" {
    layouts.pipe(size)
  } else if args[0] == "trunk" {
    layouts.trunk(size, size / 10)
  } else if args[0] == "grid" {
    layouts.seeping_grid(size)
  } else if args[0] == "drawn" {
    layouts.drawn(edit rng, size)
  } else {
    return usage()
  }

  monitor = layout.watch(edit rng, intervals, percent_missing)
  started = Clock.monotonic()
  findings = monitor.diagnose().findings
  Console.print("diagnosing: {Clock.monotonic() - started}")
  causes = findings.sum(finding => finding.ranking.sum(group => group.size))
  Console.print("{findings.size} findings, with {causes} causes")
  0
}
