// Compares the diagnosis with a slow model, which has no flows. It tries every group of accounts in
// every window, and asks whether the readings around the group add up.

import flowbalance { Cause, Diagnosis, Estimate, Explanation, Finding, Pair }
import random { Rng }
import ./model { Account, Model, million, windows }
import ./world { Interval, World, meter_name, random_world, register_shares }

// A group of accounts that lost or gained more than its tolerance, and the causes that could have
// done that. The excess is in millionths of a unit.
data Breach { window: Size, group: List<Account>, is_loss: Bool, excess: Int, culprits: Set<Cause> }

// Each imbalance is multiplied by `strictness`, which is exact where dividing a tolerance isn't.
fn breaches_in(world: World, model: Model, window: Size, strictness: Int) -> List<Breach> {
  patterns = world.unseen_flows().map((cause, flow) => (cause, model.pattern(flow)))
  var breaches = List<Breach>()
  for group in subsets(model.pools()) {
    missing = model.net_inflow(group)
    excess = missing.abs() * million * strictness - model.tolerance_around(group)
    if excess <= 0 { continue }
    is_loss = missing > 0
    culprits = patterns.filter(((_, pattern)) => {
      pattern.any(((from, to)) => group.has(from) == is_loss and group.has(to) != is_loss)
    })

    breaches.push(Breach {
      window,
      group,
      is_loss,
      excess,
      culprits: Set.of(culprits.map(each => each.0)),
    })
  }

  breaches
}

fn subsets(accounts: [Account]) -> List<List<Account>> {
  var all: List<List<Account>> = [[]]
  for account in accounts { all += all.map(group => group + [account]) }
  all
}

fn unexplained_by(causes: [Cause], breaches: [Breach]) -> List<Breach> {
  breaches.filter(breach => not causes.any(cause => breach.culprits.has(cause)))
}

fn worst(breaches: [Breach], is_loss: Bool) -> Int {
  breaches.filter(breach => breach.is_loss == is_loss).map(breach => breach.excess).max() else 0
}

// `strict` has the breaches that there would be if every tolerance were half as large.
data Case { world: World, windows: List<Model>, breaches: List<Breach>, strict: List<Breach> }

fn Case.new(world: World, history: [Interval]) -> Case {
  models = windows(world, history)
  var breaches = List<Breach>(), strict = List<Breach>()
  for window, model in models {
    breaches += breaches_in(world, model, window, 1)
    strict += breaches_in(world, model, window, 2)
  }

  Case { world, windows: models, breaches, strict }
}

// Whether a finding is just what the other causes leave: its window is the one with the worst
// breach, and it has each cause that accounts for every breach, with its size. The far-fetched ones
// come last, and otherwise they're ranked by the strict breaches that they leave in that window.
fn Case.calls_for(self, finding: Finding, others: [Cause]) -> Bool {
  rest = unexplained_by(others, @breaches)
  clearest = rest.min_by(breach => (-breach.excess, breach.window)) else return false
  model = @windows[clearest.window]
  fitting = @world.unseen_flows().keys().filter(cause => unexplained_by([cause], rest) == [])
  if finding.intervals != model.intervals { return false }
  if Set.of(causes_of(finding)) != Set.of(fitting) { return false }

  for explanation in finding.ranking.join([]) {
    if not @has_tightest_range(explanation, others, clearest.window) { return false }
  }

  strict = unexplained_by(others, @strict)
  by_strain = fitting.group_by(cause => {
    left = unexplained_by([cause], strict).filter(breach => breach.window == clearest.window)
    is_far_fetched = fitting.any(each => @look_alike(each, cause) and @needs_another(each, strict))
    (is_far_fetched, worst(left, true) + worst(left, false))
  })

  causes_of(finding).size == fitting.size
    and finding.ranking.map(group => Set.of(group.map(each => each.cause)))
      == by_strain.keys().sorted().map(strain => Set.of(by_strain[strain]))
}

// Whether some strict breach is left, though the cause's own meter has all its tolerance. A gauge
// isn't let off, since it looks like a leak or an inflow, for which it's another instrument.
fn Case.needs_another(self, cause: Cause, strict: [Breach]) -> Bool {
  unexplained_by([cause], strict).any(breach => {
    own = @windows[breach.window].totals.filter(total => {
      name = meter_name(total.pipe else return false)
      (cause == :meter_reads_high(name) or cause == :meter_reads_low(name))
        and breach.group.has(total.from) != breach.group.has(total.to)
    })

    breach.excess > own.sum(total => total.tolerance)
  })
}

fn Case.look_alike(self, a: Cause, b: Cause) -> Bool {
  flows = @world.unseen_flows()
  @windows.all(model => model.pattern(flows[a]) == model.pattern(flows[b]))
}

// A fault is at least its worst breach, and at most what can be missing from any group that it
// leads out of, unless another fault leads in. That's exact if its pairs of accounts share an end.
// For the other patterns, planted_faults.tests checks that the range holds the truth.
fn Case.has_tightest_range(self, explanation: Explanation, others: [Cause], window: Size) -> Bool {
  model = @windows[window]
  flows = @world.unseen_flows()
  pairs = model.pattern(flows[explanation.cause]).keys()
  if pairs.is_empty() {
    return explanation.size == Estimate { likely: 0, at_least: 0, at_most: none }
  }

  if pairs.any(pair => pair.0 != pairs[0].0) and pairs.any(pair => pair.1 != pairs[0].1) {
    return true
  }

  other_pairs = others.flat_map(other => model.pattern(flows[other]).keys())
  at_most = subsets(model.pools() + [[]])
    .filter(group => pairs.all(((from, to)) => group.has(from) and not group.has(to)))
    .filter(group => other_pairs.all(((from, to)) => group.has(from) or not group.has(to)))
    .map(group => i128(model.net_inflow(group) + model.tolerance_around(group).ceil_div(million)))
    .min()

  at_least = i128(@worst_left_by(others)[window] / million)
  explanation.size
    == Estimate { likely: (at_least + (at_most else at_least)) / 2, at_least, at_most }
}

// The worst breach in each window that these causes can't account for.
fn Case.worst_left_by(self, causes: [Cause]) -> List<Int> {
  var excesses = @windows.map(_ => 0)
  for breach in unexplained_by(causes, @breaches) {
    excesses[breach.window] = max(excesses[breach.window], breach.excess)
  }

  excesses
}

fn causes_of(finding: Finding) -> List<Cause> { finding.ranking.join([]).map(each => each.cause) }

// Each finding assumes one cause from each of the others, and doesn't say which. This looks for
// such a choice, of which `chosen` is the start.
fn Case.bears_out(self, findings: [Finding], chosen: [Cause]) -> Bool {
  if findings.get(chosen.size) is some(next) {
    return causes_of(next).any(cause => @bears_out(findings, chosen + [cause]))
  }

  if unexplained_by(chosen, @breaches) != [] { return false }
  for at, finding in findings {
    if not @calls_for(finding, chosen[..at] + chosen[at + 1..]) { return false }
  }

  true
}

// Every two causes that account for every breach between them, both ways round.
fn Case.fitting_pairs(self) -> Set<(Cause, Cause)> {
  causes = @world.unseen_flows().keys()
  Set.of(causes.flat_map(first => {
    rest = unexplained_by([first], @breaches)
    causes
      .filter(second => rest.all(breach => breach.culprits.has(second)))
      .map(second => (first, second))
  }))
}

// The shortest window in which the less clear of two causes shows best. If none shows both, it's
// the longer of those in which each shows best.
fn Case.window_for(self, first: Cause, second: Cause) -> Size {
  (a, b) = (@worst_left_by([second]), @worst_left_by([first]))
  all = List.filled_by(@windows.size, window => window)
  shared_by_both = all.filter(window => a[window] > 0 and b[window] > 0)
  shared_by_both.sorted_by(window => -min(a[window], b[window])).first()
    else max(all.sorted_by(window => -a[window])[0], all.sorted_by(window => -b[window])[0])
}

// Each pair that fits is listed once, with the sizes that it calls for, and no other pair is.
fn Case.expect_pairs(self, pairs: [Pair]) {
  var listed = List<(Cause, Cause)>()
  for pair in pairs {
    (first, second) = (pair.first[0].cause, pair.second[0].cause)
    window = @window_for(first, second)
    expect pair.intervals == @windows[window].intervals
    for a in pair.first { expect @has_tightest_range(a, [second], window) }
    for b in pair.second { expect @has_tightest_range(b, [first], window) }
    for a in pair.first {
      for b in pair.second { listed.extend([(a.cause, b.cause), (b.cause, a.cause)]) }
    }
  }

  expect Set.of(listed) == @fitting_pairs()
  expect Set.of(listed).size == listed.size
}

fn expect_agreement(
  edit rng: Rng,
  registers: F64,
  zones: Size,
  intervals: Size,
  silence: F64,
  fault_count: Size,
) {
  world = random_world(edit rng, zones, registers)
  history = world.random_run(edit rng, intervals, silence, fault_count).history
  monitor = world.watch(history)
  Diagnosis { findings, pairs, gaps } = monitor.diagnose()
  case = Case(world, history)
  expect findings.is_empty() == case.breaches.is_empty()
  expect case.bears_out(findings, [])
  expect gaps == monitor.balances().gaps

  :listed(listed) = pairs else panic("a small network can't have too many pairs")
  if findings.size < 2 { expect listed == [] } else { case.expect_pairs(listed) }
}

test "a single fault's finding has just the causes that fit every window, in order" (seed: Int) {
  var rng = random.new(seed)
  registers = each(register_shares)
  expect_agreement(edit rng, registers, 1 + rng.below(6), 1 + rng.below(12), 0.0, 1)

  // Four zones can't make more than 15 accounts, which keeps the groups few enough to try.
  for silence in [0.1, 0.3] {
    expect_agreement(edit rng, registers, 1 + rng.below(4), 1 + rng.below(12), silence, 1)
  }
}

test "several findings account for everything, and each has just the causes that fit" (seed: Int) {
  var rng = random.new(seed)
  registers = each(register_shares)
  for silence in [0.0, 0.1, 0.3] {
    expect_agreement(
      edit rng,
      registers,
      1 + rng.below(4),
      1 + rng.below(8),
      silence,
      2 + rng.below(2),
    )
  }
}

test "the pairs are just those that fit every window, each with its own sizes" (seed: Int) {
  var rng = random.new(seed)
  registers = each(register_shares)
  for fault_count in [2, 2, 3] {
    expect_agreement(edit rng, registers, 3 + rng.below(4), 1 + rng.below(12), 0.0, fault_count)
    expect_agreement(edit rng, registers, 2 + rng.below(3), 1 + rng.below(8), 0.1, fault_count)
  }
}

test "after a restart, the diagnosis is that of a new monitor" (seed: Int) {
  var rng = random.new(seed)
  registers = each(register_shares)
  world = random_world(edit rng, 1 + rng.below(6), registers)
  history = world.history(edit rng, 12, 0.1, [world.random_fault(edit rng, 12)])
  restart_at = rng.below(history.size)
  var monitor = world.watch(history[..=restart_at])
  monitor.restart()
  for interval in history[restart_at + 1..] { world.record(edit monitor, interval) }
  expect monitor.diagnose() == world.watch(history[restart_at..]).diagnose()
}

test "after a restart with levels, the diagnosis is that of a new monitor with those" (seed: Int) {
  var rng = random.new(seed)
  registers = each(register_shares)
  world = random_world(edit rng, 1 + rng.below(6), registers)
  history = world.history(edit rng, 12, 0.1, [world.random_fault(edit rng, 12)])
  restart_at = rng.below(history.size)
  var monitor = world.watch(history[..=restart_at])
  var waiting = if each(false, true) { world.arbitrary_swaps(edit rng, 0.2) } else { [] }
  for swap in waiting { swap.report(edit monitor) }
  opening = world.restart_with_levels(edit rng, edit monitor, history[restart_at], edit waiting)
  var fresh = world.monitor(opening)
  for swap in waiting { swap.report(edit fresh) }
  for interval in history[restart_at + 1..] {
    world.record(edit monitor, interval)
    world.record(edit fresh, interval)
  }

  expect monitor.diagnose() == fresh.diagnose()
}
