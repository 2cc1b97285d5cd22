// Plants faults in random networks, and checks the diagnosis against the truth.

import flowbalance { Finding }
import random { Rng }
import ./world { Fault, random_world }

data Trial { faults: List<Fault>, findings: List<Finding> }

fn run_trial(edit rng: Rng, fault_count: Size, silence: F64) -> Trial {
  world = random_world(edit rng, 1 + rng.below(6))
  intervals = 1 + rng.below(12)
  faults = List.filled_by(fault_count, _ => world.random_fault(edit rng, intervals))
  Trial { faults, findings: world.watch(edit rng, intervals, silence, faults).diagnose().findings }
}

test "good instruments on a tight network are never reported" (seed: Int) {
  var rng = random.new(seed)
  for silence in [0.0, 0.1, 0.4] { expect run_trial(edit rng, 0, silence).findings == [] }
}

test "a single fault gives at most one finding, which has the real cause" (seed: Int) {
  var rng = random.new(seed)
  for silence in [0.0, 0.1, 0.4] {
    trial = run_trial(edit rng, 1, silence)
    expect trial.findings.size <= 1
    for finding in trial.findings { expect finding.causes.has(trial.faults[0].cause) }
  }
}

test "a fault that's larger than all the tolerances is reported" (seed: Int) {
  var rng = random.new(seed)
  world = random_world(edit rng, 1 + rng.below(6))
  fault = Fault { ..world.random_fault(edit rng, 3), sizes: [0, 100_000, 0] }
  expect world.watch(edit rng, 3, 0.0, [fault]).diagnose().findings.size == 1
}

test "with several faults, every finding has a cause" (seed: Int) {
  var rng = random.new(seed)
  for silence in [0.0, 0.1, 0.4] {
    expect run_trial(edit rng, 4, silence).findings.all(finding => not finding.causes.is_empty())
  }
}
