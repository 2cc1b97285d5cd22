// Works out how much of the imbalance can't be put down to the instruments' tolerances.
//
// If a meter may be off by 5, then up to 5 of one account's imbalance may really belong to the
// account on its other side. The readings are consistent if all of it can be passed on like that,
// until it cancels out or reaches the outside. That's a problem in maximum flow, and its answer is
// exact. It takes in every group of accounts, so a loose meter can't hide a loss from the precise
// ones around it.

import bitset { BitSet }
import ./books { Books }
import ./flow { Flow, Limits, unlimited }
import ./suspects { Pattern, Suspect }

// Losses and gains are checked separately. For gains, every sign and direction is reversed.
type Side = loss | gain

type Check { window: Size, side: Side, flow: Flow }

// The checks that have failed. Allowing for a suspect can only help, so the others aren't kept.
pub type Evidence { checks: List<Check> }

pub fn Evidence.of(windows: [Books]) -> Evidence {
  var checks = List<Check>()
  for window, books in windows { checks.append(checks_of(books, window)) }
  still_failing(checks, [])
}

// The evidence that one window would give, apart from some known faults, if the instruments were
// twice as good as they're said to be.
pub fn Evidence.strict(windows: [Books], window: Size, faults: [Suspect]) -> Evidence {
  still_failing(checks_of(windows[window].with_half_the_tolerance(), window), faults)
}

fn checks_of(books: Books, window: Size) -> List<Check> {
  imbalances = books.imbalances_in_millionths()
  Side.all.map(side => {
    var excess = imbalances.map(imbalance => if side is :loss { imbalance } else { -imbalance })
    excess[0] = -unlimited
    var flow = Flow(excess)
    for transfer in books.transfers { flow.connect(transfer.from, transfer.to, transfer.tolerance) }
    Check { window, side, flow }
  })
}

// The evidence that's left if these suspects are at fault, each by as much as helps.
pub fn Evidence.allowing(self, faults: [Suspect]) -> Evidence {
  still_failing(copy @checks, faults)
}

fn still_failing(take checks: List<Check>, faults: [Suspect]) -> Evidence {
  for edit check in checks {
    for fault in faults {
      for (from, to) in check.pattern_of(fault) { check.flow.open(from, to) }
    }

    check.flow.drain()
  }

  checks.retain(check => check.flow.stuck() > 0)
  Evidence { checks }
}

pub fn Evidence.in_window(self, window: Size) -> Evidence {
  Evidence { checks: @checks.filter(check => check.window == window) }
}

pub fn Evidence.is_explained_by(self, faults: [Suspect]) -> Bool {
  @first_objection_to(faults) is none
}

// The first check that still fails with these faults. Most suspects fail in a short window, which
// saves trying the long ones.
pub fn Evidence.first_objection_to(self, faults: [Suspect]) -> Evidence? {
  for check in @checks {
    rest = still_failing([check], faults)
    if not rest.is_explained() { return rest }
  }

  none
}

pub fn Evidence.is_explained(self) -> Bool { @checks.is_empty() }

pub fn Evidence.unexplained(self) -> i128 { @checks.sum(check => check.flow.stuck()) }

// The suspects that could relieve the worst imbalance. No other can explain the evidence by itself.
pub fn Evidence.leads(self, suspects: [Suspect]) -> List<Suspect> {
  @lead_positions(suspects).list().map(index => suspects[index])
}

pub fn Evidence.lead_positions(self, suspects: [Suspect]) -> BitSet {
  worst = @worst()
  is_stuck = worst.flow.stuck_region()
  var positions = BitSet()
  for index, suspect in suspects {
    if worst.pattern_of(suspect).any(((from, to)) => is_stuck[from] and not is_stuck[to]) {
      positions.add(index)
    }
  }

  positions
}

// Rules out two suspects that are too small for the evidence, without solving a flow.
pub type Screen { evidence: read Evidence, limits: List<Limits> }

pub fn Evidence.screen(self) -> Screen {
  Screen { evidence: self, limits: @checks.map(check => check.flow.limits()) }
}

pub fn Screen.passes(self, first: Suspect, second: Suspect) -> Bool {
  for index, check in @evidence.checks {
    if not @limits[index].could_free_all(check.pattern_of(first) + check.pattern_of(second)) {
      return false
    }
  }

  true
}

// For each suspect, a limit on what it could explain, which is much quicker to find than the
// answer.
pub fn Evidence.most_explained_by_each(self, suspects: [Suspect]) -> List<i128> {
  var totals = List.filled(suspects.size, i128(0))
  for check in @checks {
    limits = check.flow.limits()
    for index, suspect in suspects {
      totals[index] += limits.most_freed_by(check.pattern_of(suspect))
    }
  }

  totals
}

// The largest loss or gain that's unexplained in each window.
pub fn Evidence.worst_in_each(self, window_count: Size) -> List<i128> {
  var amounts = List.filled(window_count, i128(0))
  for check in @checks {
    amounts[check.window] = max(amounts[check.window], check.flow.stuck())
  }

  amounts
}

// The window in which the most is unexplained. If several tie, it's the first.
pub fn Evidence.clearest_window(self) -> Size { @worst().window }

fn Evidence.worst(self) -> read Check {
  require not @is_explained()

  @checks.max_by(check => check.flow.stuck()) else panic("a check has failed")
}

fn Check.pattern_of(self, suspect: Suspect) -> Pattern {
  pattern = suspect.patterns[@window]
  match @side {
    :loss => pattern
    :gain => pattern.map(((from, to)) => (to, from))
  }
}
