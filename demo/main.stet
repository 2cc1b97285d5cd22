// Five days in a small town's water supply, read every hour in liters.
//
//   outside -well-> tower -main-> square -hill_road-> hill -hill_homes-> outside
//                                 square -quay_road-> quay -quay_homes-> outside
//
// On the second day a pipe bursts under the square, while the tower's gauge and one meter are
// silent for a while. On the third the meter on the hill road sticks, and on the fourth the quay
// loses water, which its meters can't tell from a fault in the last of them. On the fifth, the hill
// leaks and the meter on its road reads low. Each is mended at night.

import flowbalance { Balance, Explanation, Monitor, Network, Tolerance, outside }
import random { Rng }

const tower_level = 50_000

fn town() -> Network {
  var network = Network()
  network.add_store("tower", Tolerance { units: 200 })
  for name in ["square", "hill", "quay"] { network.add_junction(name) }

  tolerance = Tolerance { units: 1, percent: 2 }
  network.add_meter("well", outside, "tower", tolerance)
  network.add_meter("main", "tower", "square", tolerance)
  network.add_meter("hill_road", "square", "hill", tolerance)
  network.add_meter("quay_road", "square", "quay", tolerance)
  network.add_meter("hill_homes", "hill", outside, tolerance)
  network.add_meter("quay_homes", "quay", outside, tolerance)
  network
}

// What the meters make of an amount, which is up to 1% out.
fn measured(edit rng: Rng, amount: Int) -> Int { amount + amount * (rng.below(21) - 10) / 1000 }

fn record_day(edit monitor: Monitor, edit rng: Rng, day: Int) {
  for hour in 0..24 {
    hill = 800 + rng.below(400)
    quay = 1500 + rng.below(1000)
    quay_road = quay + if day == 4 { 200 } else { 0 }
    hill_road = hill + if day == 5 { 300 } else { 0 }
    supplied = hill_road + quay_road + if day == 2 { 300 } else { 0 }
    is_power_cut = day == 2 and 8 <= hour < 12
    monitor.record([
      ("well", measured(edit rng, supplied)),
      ("tower", if is_power_cut { none } else { tower_level + rng.below(201) - 100 }),
      ("main", measured(edit rng, supplied)),
      ("hill_road", if day == 3 or day == 5 { 600 } else { measured(edit rng, hill_road) }),
      ("quay_road", if is_power_cut { none } else { measured(edit rng, quay_road) }),
      ("hill_homes", measured(edit rng, hill)),
      ("quay_homes", measured(edit rng, quay)),
    ])
  }
}

fn print_balances(monitor: Monitor) {
  balances = monitor.balances()
  for pool in balances.pools {
    print_row(pool.zones.join(" + "), pool.intervals, pool.balance)
  }

  print_row("whole network", balances.intervals, balances.whole)
}

fn print_row(name: Str, hours: Int, balance: Balance) {
  figures = "{"{hours}".pad_start(3)} hours {"{balance.imbalance()}".pad_start(6)} missing"
  Console.print("  {name.pad_end(14)} {figures}, give or take {balance.tolerance}")
}

fn print_diagnosis(monitor: Monitor) {
  diagnosis = monitor.diagnose()
  if diagnosis.findings.is_empty() { Console.print("  That's all within tolerance.") }
  for finding in diagnosis.findings {
    Console.print("  Over the last {finding.intervals} hours, that's explained by:")
    for place, group in finding.ranking { Console.print("    {place + 1}. {any_one_of(group)}") }
  }

  match diagnosis.pairs {
    :listed(pairs) => for pair in pairs {
      Console.print("  Over the last {pair.intervals} hours, these two faults explain it all:")
      for side in [pair.first, pair.second] { Console.print("     - {any_one_of(side)}") }
    }
    :too_many => Console.print("  Too many pairs of faults fit to list them.")
  }

  for gap in diagnosis.gaps {
    Console.print("  {gap.zone} went unchecked for {gap.intervals} hours.")
  }
}

fn any_one_of(group: [Explanation]) -> Text { group.map(each => "{each}").join("\n       or ") }

fn main() {
  var monitor = Monitor(town(), [("tower", tower_level)]), rng = random.new(1)
  for day in 1..=5 {
    Console.print("Day {day}")
    record_day(edit monitor, edit rng, day)
    print_balances(monitor)
    print_diagnosis(monitor)
    monitor.restart()
  }
}
