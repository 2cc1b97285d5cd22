// Times a diagnosis in which very many causes fit. Each of several mains leaks, and its inner
// meters are too loose to say where. The arguments are the number of mains, and the zones along
// each.

import flowbalance { Monitor, Network, Tolerance, outside }

fn main() -> u8 {
  [mains, length] = Env.args().filter_map(arg => arg.to_int()).filter(n => n > 0) else {
    Log.line("usage: pairs MAINS LENGTH")
    return 2
  }

  var network = Network(), readings = List<(Text, Int?)>()
  for line in 0..mains {
    for step in 0..length { network.add_junction("zone {line},{step}") }
    for step in 0..=length {
      name = "meter {line},{step}"
      from: Text = if step == 0 { outside } else { "zone {line},{step - 1}" }
      to: Text = if step == length { outside } else { "zone {line},{step}" }
      network.add_meter(name, from, to, Tolerance {
        units: if 0 < step < length { 500 } else { 5 },
      })

      readings.push((name, if step <= length / 2 { 1000 } else { 900 }))
    }
  }

  var monitor = Monitor(network)
  monitor.record(readings.map(((name, amount)) => (name[..], amount)))
  started = Clock.monotonic()
  diagnosis = monitor.diagnose()
  Console.print("diagnosing: {Clock.monotonic() - started}")
  count = match diagnosis.pairs {
    :listed(pairs) => "{pairs.size}"
    :too_many => "too many"
  }

  Console.print("{diagnosis.findings.size} findings, and {count} pairs")
  0
}
