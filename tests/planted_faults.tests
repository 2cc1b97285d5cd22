// Plants faults in random networks, and checks the diagnosis against the truth.

import flowbalance { Cause, Diagnosis, Explanation, Finding, Pair }
import random { Rng }
import ./model { Model, million, windows }
import ./world { Fault, Interval, Run, World, random_world, register_shares, zone_name }

data Trial {
  world: World,
  faults: List<Fault>,
  history: List<Interval>,
  findings: List<Finding>,
  pairs: List<Pair>,
}

fn run_trial(edit rng: Rng, registers: F64, fault_count: Size, silence: F64) -> Trial {
  world = random_world(edit rng, 1 + rng.below(6), registers)
  Run { faults, history } = world.random_run(edit rng, 1 + rng.below(12), silence, fault_count)
  Trial.of(world, faults, history)
}

fn Trial.of(world: World, faults: [Fault], history: [Interval]) -> Trial {
  Diagnosis { findings, pairs, .. } = world.watch(history).diagnose()
  :listed(listed) = pairs else panic("a small network can't have too many pairs")
  Trial { world, faults, history, findings, pairs: listed }
}

fn Trial.findings_in_smaller_unit(self, factor: Size) -> List<Finding> {
  @world.scaled(factor).watch(@history.map(interval => interval.scaled(factor))).diagnose().findings
}

test "good instruments on a tight network are never reported" (seed: Int) {
  var rng = random.new(seed)
  registers = each(register_shares)
  for silence in [0.0, 0.1, 0.4] {
    expect run_trial(edit rng, registers, 0, silence).findings == []
  }
}

// How much of a fault silence didn't hide in the latest intervals.
fn Trial.visible_size(self, fault: Fault, intervals: Size) -> Int {
  model = Model(@world, @history.last_items(intervals + 1))
  flow = @world.unseen_flows()[fault.cause]
  var total = 0
  for at, size in fault.sizes.last_items(intervals) {
    if model.passage(flow, at + 1) is not none { total += size }
  }

  total
}

// Whether a fault could cancel itself out, by carrying an amount around a ring of accounts.
fn Trial.runs_in_a_ring(self, fault: Fault, intervals: Size) -> Bool {
  model = Model(@world, @history.last_items(intervals + 1))
  var links = model.pattern(@world.unseen_flows()[fault.cause]).keys()
  for _ in 0..links.size {
    links = links.filter(link => links.any(next => next.0 == link.1))
  }

  not links.is_empty()
}

test "a single fault gives at most one finding, which has the real cause and size" (seed: Int) {
  var rng = random.new(seed)
  registers = each(register_shares)
  for silence in [0.0, 0.1, 0.4] {
    trial = run_trial(edit rng, registers, 1, silence)
    expect trial.findings.size <= 1
    finding = trial.findings.first() else continue
    fault = trial.faults[0]
    [right] = finding.ranking.join([]).filter(each => each.cause == fault.cause)
      else panic("the real cause should be listed once")

    size = trial.visible_size(fault, finding.intervals)
    expect 0 <= right.size.at_least <= min(right.size.likely, size)
    expect (right.size.at_most is none) == trial.runs_in_a_ring(fault, finding.intervals)
    if right.size.at_most is some(most) { expect max(right.size.likely, size) <= most }

    // Only rounding makes the lower end 0, and in millionths there's none.
    exact = trial.findings_in_smaller_unit(million)[0].ranking.join([])
    expect exact.any(each => each.cause == fault.cause and each.size.at_least > 0)
  }
}

test "the real cause ranks first if no instrument is out by over half its tolerance" (seed: Int) {
  var rng = random.new(seed)
  registers = each(register_shares)
  for silence in [0.0, 0.1, 0.4] {
    Trial { world, faults, history, .. } = run_trial(edit rng, registers, 1, silence)
    for finding in Trial.of(world.with_twice_the_tolerance(), faults, history).findings {
      expect finding.ranking[0].any(each => each.cause == faults[0].cause)
    }
  }
}

// Each way of taking one cause from each side of a pair, both ways round, with the pair's
// intervals.
fn Trial.accounts(self) -> List<(Explanation, Explanation, Int)> {
  @pairs.flat_map(pair => {
    pair.first.flat_map(a => pair.second.flat_map(b => [
      (a, b, pair.intervals),
      (b, a, pair.intervals),
    ]))
  })
}

test "if two faults give several findings, they're listed as a pair, with their sizes" (seed: Int) {
  var rng = random.new(seed)
  registers = each(register_shares)
  for silence in [0.0, 0.0, 0.1, 0.1, 0.25, 0.4] {
    trial = run_trial(edit rng, registers, 2, silence)
    if trial.findings.size < 2 { continue }
    [one, other] = trial.faults else panic("there are two faults")
    [(a, b, intervals)] = trial.accounts()
        .filter(((a, b, _)) => a.cause == one.cause and b.cause == other.cause)
      else panic("the real pair should be listed once")

    for (fault, size) in [(one, a.size), (other, b.size)] {
      real = trial.visible_size(fault, intervals)
      expect 0 <= size.at_least <= min(size.likely, real)
      if size.at_most is some(most) { expect max(size.likely, real) <= most }
    }
  }
}

// In one interval with nothing missing, this is what two faults of the same size do to each zone.
fn effect(world: World, causes: [Cause]) -> List<Int> {
  flows = world.unseen_flows()
  List.filled_by(world.gauges.size, zone => {
    causes.sum(cause => Int(flows[cause].0 == zone) - Int(flows[cause].1 == zone))
  })
}

test "pairs that would give the very same readings are listed together" (seed: Int) {
  var rng = random.new(seed)
  registers = each(register_shares)
  world = random_world(edit rng, 2 + rng.below(5), registers)
  faults = List.filled_by(2, _ => Fault { ..world.random_fault(edit rng, 1), sizes: [5000] })
  trial = Trial.of(world, faults, world.history(edit rng, 1, 0.0, faults))
  if trial.findings.size < 2 { return }

  listed = Set.of(trial.accounts().map(((a, b, _)) => (a.cause, b.cause)))
  real = effect(world, faults.map(fault => fault.cause))
  causes = world.unseen_flows().keys()
  for a in causes {
    for b in causes {
      if effect(world, [a, b]) == real { expect listed.has((a, b)) }
    }
  }
}

test "a fault that's larger than all the tolerances is reported" (seed: Int) {
  var rng = random.new(seed)
  registers = each(register_shares)
  world = random_world(edit rng, 1 + rng.below(6), registers)
  fault = Fault { ..world.random_fault(edit rng, 3), sizes: [0, 100_000, 0] }
  expect world.watch(world.history(edit rng, 3, 0.0, [fault])).diagnose().findings.size == 1
}

// What's said of each finding, apart from its sizes. They set the order, so that's left out too.
fn conclusions(findings: [Finding]) -> Set<(Int, List<List<Cause>>)> {
  Set.of(findings.map(finding => {
    (finding.intervals, finding.ranking.map(group => group.map(each => each.cause)))
  }))
}

test "the same faults are found and ranked, whatever unit the readings are in" (seed: Int) {
  var rng = random.new(seed)
  registers = each(register_shares)
  for silence in [0.0, 0.1, 0.4] {
    trial = run_trial(edit rng, registers, 1 + rng.below(3), silence)
    expect conclusions(trial.findings_in_smaller_unit(1000)) == conclusions(trial.findings)
  }
}

test "with several faults, every finding has a cause" (seed: Int) {
  var rng = random.new(seed)
  registers = each(register_shares)
  for silence in [0.0, 0.1, 0.4] {
    expect run_trial(edit rng, registers, 4, silence).findings
      .all(finding => not finding.ranking[0].is_empty())
  }
}

test "if there are only leaks, no finding blames instruments alone" (seed: Int) {
  var rng = random.new(seed)
  registers = each(register_shares)
  for silence in [0.0, 0.1, 0.4] {
    world = random_world(edit rng, 1 + rng.below(6), registers)
    leaks = List.filled_by(4, _ => {
      zone = zone_name(1 + rng.below(world.gauges.size - 1))
      Fault { ..world.random_fault(edit rng, 6), cause: :leak(zone) }
    })

    findings = world.watch(world.history(edit rng, 6, silence, leaks)).diagnose().findings
    expect findings.all(finding => finding.ranking.join([]).any(each => each.cause is :leak(_)))
  }
}

test "causes that can give the same readings are always in one group" (seed: Int) {
  var rng = random.new(seed)
  registers = each(register_shares)
  for silence in [0.0, 0.1, 0.4] {
    trial = run_trial(edit rng, registers, 1 + rng.below(3), silence)
    flows = trial.world.unseen_flows()
    for group in trial.findings.flat_map(finding => finding.ranking) {
      causes = group.map(explanation => explanation.cause)
      for cause in causes {
        expect flows.all((other, flow) => flows.get(cause) != flow or causes.has(other))
      }
    }
  }
}

test "causes that silence has made alike are in one group, with one size" (seed: Int) {
  var rng = random.new(seed)
  registers = each(register_shares)
  for silence in [0.1, 0.25, 0.4] {
    trial = run_trial(edit rng, registers, 1 + rng.below(3), silence)
    models = windows(trial.world, trial.history)
    patterns = Map.of_pairs(trial.world.unseen_flows()
      .map((cause, flow) => { (cause, models.map(model => model.pattern(flow))) }))

    for group in trial.findings.flat_map(finding => finding.ranking) {
      for explanation in group {
        for cause, pattern in patterns {
          if pattern != patterns[explanation.cause] { continue }
          expect group.has(Explanation { ..explanation, cause })
        }
      }
    }
  }
}

test "readings that make no sense at all are still explained" (seed: Int) {
  var rng = random.new(seed)
  registers = each(register_shares)
  world = random_world(edit rng, 1 + rng.below(6), registers)
  var monitor = world.monitor(world.arbitrary_interval(edit rng, 0.2))
  for _ in 0..6 {
    world.record(edit monitor, world.arbitrary_interval(edit rng, 0.2))
  }

  findings = monitor.diagnose().findings
  expect findings.all(finding => finding.ranking.all(group => group.size > 0))
  expect findings.map(finding => -finding.ranking[0][0].size.likely).is_sorted()
  for pool in monitor.balances().pools {
    if pool.balance.imbalance().abs() > pool.balance.tolerance { expect findings.size > 0 }
  }
}
