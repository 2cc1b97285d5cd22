// Works out how much of the imbalance can't be put down to the instruments' tolerances.
//
// If a meter may be off by 5, then up to 5 of one account's imbalance may really belong to the
// account on its other side. The readings are consistent if all of it can be passed on like that,
// until it cancels out or reaches the outside. That's a problem in maximum flow, and its answer is
// exact. It takes in every group of accounts, so a loose meter can't hide a loss from the precise
// ones around it.

import ./books { Books }
import ./flow { Flow, unlimited }
import ./suspects { Pattern, Suspect }

// Losses and gains are checked separately. For gains, every sign and direction is reversed.
type Side = loss | gain

type Check { side: Side, flow: Flow }

// The checks that have failed. Allowing for a suspect can only help, so the others aren't kept.
pub type Evidence { checks: List<Check> }

pub fn Evidence.of(books: Books) -> Evidence {
  imbalances = books.imbalances()
  var checks = List<Check>()
  for side in Side.all {
    var excess = imbalances.map(imbalance => if side is :loss { imbalance } else { -imbalance })
    excess[0] = -unlimited
    var flow = Flow(excess)
    for transfer in books.transfers { flow.connect(transfer.from, transfer.to, transfer.tolerance) }
    checks.push(Check { side, flow })
  }

  still_failing(checks)
}

// The evidence that's left if these suspects are at fault, each by as much as helps.
pub fn Evidence.allowing(self, suspects: [Suspect]) -> Evidence {
  var checks = copy @checks
  for edit check in checks {
    for suspect in suspects {
      for (from, to) in check.side.turned(suspect.pattern) { check.flow.open(from, to) }
    }
  }

  still_failing(checks)
}

fn still_failing(take checks: List<Check>) -> Evidence {
  for edit check in checks { check.flow.drain() }
  checks.retain(check => check.flow.stuck() > 0)
  Evidence { checks }
}

pub fn Evidence.is_explained(self) -> Bool { @checks.is_empty() }

pub fn Evidence.unexplained(self) -> i128 { @checks.sum(check => check.flow.stuck()) }

// The suspects that could relieve the worst imbalance. No other can explain the evidence by itself.
pub fn Evidence.leads(self, suspects: [Suspect]) -> List<Suspect> {
  worst = @checks.max_by(check => check.flow.stuck()) else return []
  is_stuck = worst.flow.stuck_region()
  suspects.filter(suspect => {
    worst.side.turned(suspect.pattern).any(((from, to)) => is_stuck[from] and not is_stuck[to])
  })
}

fn Side.turned(self, pattern: Pattern) -> Pattern {
  match self {
    :loss => pattern
    :gain => pattern.map(((from, to)) => (to, from))
  }
}
