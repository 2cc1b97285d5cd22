// Times a diagnosis in which very many causes fit. Each of several mains leaks, and its inner
// meters are too loose to say where. The arguments are the number of mains, and the zones along
// each.

import random
import ./layouts

fn main() -> u8 {
  [mains, length] = Env.args().filter_map(arg => arg.to_int()).filter(n => n > 0) else {
    Log.line("usage: pairs MAINS LENGTH")
    return 2
  }

  var rng = random.new(1)
  monitor = layouts.mains(mains, length).watch(edit rng, intervals: 1, percent_missing: 0)
  started = Clock.monotonic()
  diagnosis = monitor.diagnose()
  Console.print("diagnosing: {Clock.monotonic() - started}")
  count = match diagnosis.pairs {
    :listed(pairs) => "{pairs.size}"
    :too_many => "too many"
  }

  Console.print("{diagnosis.findings.size} findings, and {count} pairs")
  0
}
