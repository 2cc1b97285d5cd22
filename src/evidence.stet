// Works out how much of the imbalance can't be put down to the instruments' tolerances.
//
// If a meter may be off by 5, then up to 5 of one account's imbalance may really belong to the
// account on its other side. The readings are consistent if all of it can be passed on like that,
// until it cancels out or reaches the outside. That's a problem in maximum flow, and its answer is
// exact. It takes in every group of accounts, so a loose meter can't hide a loss from the precise
// ones around it.

import bitset { BitSet }
import ./books { Books, Transfer }
import ./flow { Flow, Limits, Way, unlimited }
import ./suspects { Suspect, SuspectId }

// Losses and gains are checked separately. For gains, every amount and direction is reversed.
type Sign = loss | gain

// What's being checked, which is one window's losses or its gains.
type Scope { suspects: [Suspect], window: Size, sign: Sign }

// `unexplained` is what's stuck with the faults that are assumed. A trial leaves the flow as it
// ended, less the ways that it tried, so the flow needs a `drain` before it's read.
type Check { scope: Scope, flow: Flow, unexplained: i128 }

// The checks that fail if nothing is assumed. Allowing for a suspect can only help, so the others
// aren't kept.
pub type Evidence { pub readonly suspects: [Suspect], checks: List<Check> }

pub fn Evidence.of(windows: [Books], suspects: [Suspect]) -> Evidence {
  var checks = List<Check>()
  for window, books in windows { checks.append(failing_checks(books, window, suspects, 1)) }
  Evidence { suspects, checks }
}

fn failing_checks(books: Books, window: Size, suspects: [Suspect], scale: Int) -> List<Check> {
  imbalances = books.imbalances_in_millionths().map(imbalance => imbalance * scale)
  Sign.all.filter_map(sign => {
    var excess = imbalances.map(imbalance => if sign is :loss { imbalance } else { -imbalance })
    excess[0] = -unlimited
    var flow = books.flow(excess)
    flow.drain()
    unexplained = flow.stuck()
    if unexplained == 0 { return none }
    Check { scope: Scope { suspects, window, sign }, unexplained, flow }
  })
}

// Assumes that these suspects are at fault too, each by as much as helps.
pub fn Evidence.assume(edit self, faults: [SuspectId]) {
  for edit check in @checks {
    if check.unexplained > 0 { check.unexplained = check.drain_with(faults) }
  }
}

// Assumes that just these suspects are at fault.
pub fn Evidence.assume_only(edit self, faults: [SuspectId]) {
  for edit check in @checks {
    check.flow.close_since(0)
    check.unexplained = check.drain_with(faults)
  }
}

pub fn Evidence.is_explained(self) -> Bool { @checks.all(check => check.unexplained == 0) }

// Whether these faults would explain what the assumed ones leave. Most suspects fail in a short
// window, which saves trying the long ones.
pub fn Evidence.is_explained_by(edit self, faults: [SuspectId]) -> Bool {
  for edit check in @checks {
    if check.left_by(faults) > 0 { return false }
  }

  true
}

// What would be unexplained with these faults too, in one window or else in them all.
pub fn Evidence.left_by(edit self, faults: [SuspectId], window: Size?) -> i128 {
  var total = i128(0)
  for edit check in @checks {
    if check.scope.is_in(window) { total += check.left_by(faults) }
  }

  total
}

// The suspects that could relieve the worst imbalance. No other can explain the evidence by itself.
// Which imbalance that is can depend on what has been tried.
pub fn Evidence.leads(edit self) -> BitSet {
  @checks[@worst()].leads_with([]) else panic("the worst check has failed")
}

// The leads in the first check that would still fail with these faults, or none if no check would.
pub fn Evidence.objection_to(edit self, faults: [SuspectId]) -> BitSet? {
  for edit check in @checks {
    if check.leads_with(faults) is some(leads) { return leads }
  }

  none
}

// Rules out suspects that are too small for the evidence, without solving a flow.
pub type Screen { sieves: List<Sieve> }

// The most that any ways could free of what one check leaves unexplained.
type Sieve { scope: Scope, limits: Limits }

pub fn Evidence.screen(edit self) -> Screen {
  var sieves = List<Sieve>()
  for edit check in @checks {
    if check.unexplained == 0 { continue }
    sieves.push(Sieve { scope: check.scope, limits: check.flow.limits() })
  }

  Screen { sieves }
}

// A lower limit on what Evidence.left_by would give for this suspect.
pub fn Screen.least_left_by(self, suspect: SuspectId, window: Size?) -> i128 {
  @sieves.sum(sieve => if sieve.scope.is_in(window) { sieve.least_left_by([suspect]) } else { 0 })
}

pub fn Screen.passes(self, first: SuspectId, second: SuspectId) -> Bool {
  @sieves.all(sieve => sieve.least_left_by([first, second]) == 0)
}

fn Sieve.least_left_by(self, faults: [SuspectId]) -> i128 {
  @limits.stuck - @limits.most_freed_by(@scope.ways_of(faults))
}

// The largest loss or gain that's unexplained in each window.
pub fn Evidence.worst_in_each(self, window_count: Size) -> List<i128> {
  var amounts = List.filled(window_count, i128(0))
  for check in @checks {
    amounts[check.scope.window] = max(amounts[check.scope.window], check.unexplained)
  }

  amounts
}

// The window in which the most is unexplained. If several tie, it's the first.
pub fn Evidence.clearest_window(self) -> Size { @checks[@worst()].scope.window }

fn Evidence.worst(self) -> Size {
  require not @is_explained()

  @checks.find_max_by(check => check.unexplained) else panic("a check has failed")
}

// The evidence that one window would give if the instruments were twice as good as they're said to
// be. The imbalances are doubled, since half a tolerance needn't be a whole number of millionths.
pub type StrictEvidence { doubled: Evidence }

pub fn StrictEvidence.of(windows: [Books], window: Size, suspects: [Suspect]) -> StrictEvidence {
  checks = failing_checks(windows[window], window, suspects, 2)
  StrictEvidence { doubled: Evidence { suspects, checks } }
}

pub fn StrictEvidence.assume_only(edit self, faults: [SuspectId]) { @doubled.assume_only(faults) }

// Twice what each of these suspects would leave unexplained. They're tried in this order.
pub fn StrictEvidence.left_by_each(edit self, suspects: [SuspectId]) -> Map<SuspectId, i128> {
  Map.of(suspects, id => (id, @doubled.left_by([id], none)))
}

// Whether the suspect would leave nothing, if these transfers had all their tolerance back.
pub fn StrictEvidence.is_explained_with_leeway(
  edit self,
  suspect: SuspectId,
  transfers: [Transfer],
) -> Bool {
  for edit check in @doubled.checks {
    mark = check.flow.mark()
    for Transfer { from, to, tolerance, .. } in transfers {
      check.flow.open(from, to, tolerance)
      check.flow.open(to, from, tolerance)
    }

    left = check.left_by([suspect])
    check.flow.close_since(mark)
    if left > 0 { return false }
  }

  true
}

fn Check.left_by(edit self, faults: [SuspectId]) -> i128 {
  if @unexplained == 0 { return 0 }
  mark = @flow.mark()
  left = @drain_with(faults)
  @flow.close_since(mark)
  left
}

// The suspects that could relieve what these faults would leave, or none if they'd leave nothing.
fn Check.leads_with(edit self, faults: [SuspectId]) -> BitSet? {
  mark = @flow.mark()
  _ = @drain_with(faults)
  is_stuck = @flow.stuck_region()
  @flow.close_since(mark)
  if not is_stuck.has(true) { return none }

  var leads = BitSet()
  for id in 0..@scope.suspects.size {
    if @scope.ways_of([id]).any(((from, to)) => is_stuck[from] and not is_stuck[to]) {
      leads.add(id)
    }
  }

  leads
}

// Opens these faults' ways, and returns what's still stuck.
fn Check.drain_with(edit self, faults: [SuspectId]) -> i128 {
  for (from, to) in @scope.ways_of(faults) { @flow.open(from, to) }
  @flow.drain()
  @flow.stuck()
}

fn Scope.is_in(self, window: Size?) -> Bool { window is none or window == @window }

// The ways that these faults would open in this scope's flow.
fn Scope.ways_of(self, faults: [SuspectId]) -> List<Way> {
  var ways = List<Way>()
  for fault in faults { ways.extend(@suspects[fault].patterns[@window]) }
  if @sign is :gain {
    for edit way in ways { way = (way.1, way.0) }
  }

  ways
}
