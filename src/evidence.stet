// Works out how much of the imbalance can't be put down to the instruments' tolerances.
//
// If a meter may be off by 5, then up to 5 of one account's imbalance may really belong to the
// account on its other side. The readings are consistent if all of it can be passed on like that,
// until it cancels out or reaches the outside. That's a problem in maximum flow, and its answer is
// exact. It takes in every group of accounts, so a loose meter can't hide a loss from the precise
// ones around it.

import bitset { BitSet }
import ./books { Books, Transfer }
import ./flow { Flow, Limits, unlimited }
import ./suspects { Pattern, Suspect, SuspectId, backward }

// Losses and gains are checked separately. For gains, every sign and direction is reversed.
type Side = loss | gain

// `unexplained` is what's stuck with the faults that are assumed. A trial leaves the flow as it
// ended, less the ways that it tried, so the flow needs a `drain` before it's read.
type Check { window: Size, side: Side, flow: Flow, unexplained: i128 }

// The checks that fail if nothing is assumed. Allowing for a suspect can only help, so the others
// aren't kept.
pub type Evidence { pub readonly suspects: [Suspect], checks: List<Check> }

pub fn Evidence.of(windows: [Books], suspects: [Suspect]) -> Evidence {
  var checks = List<Check>()
  for window, books in windows { checks.append(failing_checks(books, window, 1)) }
  Evidence { suspects, checks }
}

// The evidence that one window would give if the instruments were twice as good as they're said to
// be. The imbalances are doubled, since half a tolerance needn't be a whole number of millionths.
pub fn Evidence.strict(windows: [Books], window: Size, suspects: [Suspect]) -> Evidence {
  Evidence { suspects, checks: failing_checks(windows[window], window, 2) }
}

fn failing_checks(books: Books, window: Size, scale: Int) -> List<Check> {
  imbalances = books.imbalances_in_millionths().map(imbalance => imbalance * scale)
  Side.all.filter_map(side => {
    var excess = imbalances.map(imbalance => if side is :loss { imbalance } else { -imbalance })
    excess[0] = -unlimited
    var flow = Flow(excess)
    for transfer in books.transfers { flow.connect(transfer.from, transfer.to, transfer.tolerance) }
    flow.drain()
    unexplained = flow.stuck()
    if unexplained == 0 { return none }
    Check { window, side, unexplained, flow }
  })
}

// Assumes that these suspects are at fault too, each by as much as helps.
pub fn Evidence.assume(edit self, faults: [SuspectId]) {
  for edit check in @checks {
    if check.unexplained > 0 { check.unexplained = check.drain_with(faults, @suspects) }
  }
}

// Assumes that just these suspects are at fault.
pub fn Evidence.assume_only(edit self, faults: [SuspectId]) {
  for edit check in @checks {
    check.flow.close_since(0)
    check.unexplained = check.drain_with(faults, @suspects)
  }
}

pub fn Evidence.is_explained(self) -> Bool { @checks.all(check => check.unexplained == 0) }

// Whether these faults would explain what the assumed ones leave. Most suspects fail in a short
// window, which saves trying the long ones.
pub fn Evidence.is_explained_by(edit self, faults: [SuspectId]) -> Bool {
  for edit check in @checks {
    if check.left_by(faults, @suspects) > 0 { return false }
  }

  true
}

// The same, if these transfers may each be out by their tolerance once more. In strict evidence,
// that gives them back the other half.
pub fn Evidence.is_explained_with_leeway(
  edit self,
  faults: [SuspectId],
  transfers: [Transfer],
) -> Bool {
  for edit check in @checks {
    mark = check.flow.mark()
    for Transfer { from, to, tolerance, .. } in transfers {
      check.flow.open(from, to, tolerance)
      check.flow.open(to, from, tolerance)
    }

    left = check.left_by(faults, @suspects)
    check.flow.close_since(mark)
    if left > 0 { return false }
  }

  true
}

// What would be unexplained with these faults too, in one window or else in them all.
pub fn Evidence.left_by(edit self, faults: [SuspectId], window: Size?) -> i128 {
  var total = i128(0)
  for edit check in @checks {
    if check.is_in(window) { total += check.left_by(faults, @suspects) }
  }

  total
}

// The suspects that could relieve the worst imbalance. No other can explain the evidence by itself.
// Which imbalance that is can depend on what has been tried.
pub fn Evidence.leads(edit self) -> BitSet {
  @checks[@worst()].leads_with([], @suspects) else panic("the worst check has failed")
}

// The leads in the first check that would still fail with these faults, or none if no check would.
pub fn Evidence.objection_to(edit self, faults: [SuspectId]) -> BitSet? {
  for edit check in @checks {
    if check.leads_with(faults, @suspects) is some(leads) { return leads }
  }

  none
}

// Rules out suspects that are too small for the evidence, without solving a flow.
pub type Screen { suspects: [Suspect], checks: List<(Size, Side, Limits)> }

pub fn Evidence.screen(edit self) -> Screen {
  var checks = List<(Size, Side, Limits)>()
  for edit check in @checks {
    if check.unexplained > 0 { checks.push((check.window, check.side, check.flow.limits())) }
  }

  Screen { suspects: @suspects, checks }
}

// A lower limit on what Evidence.left_by would give for this suspect.
pub fn Screen.least_left_by(self, suspect: SuspectId, only: Size?) -> i128 {
  @checks.sum(((window, side, limits)) => {
    if only is not none and only != window { return 0 }
    limits.stuck - limits.most_freed_by(side.ways(@suspects[suspect].patterns[window]))
  })
}

pub fn Screen.passes(self, first: SuspectId, second: SuspectId) -> Bool {
  @checks.all(((window, side, limits)) => {
    ways = @suspects[first].patterns[window] + @suspects[second].patterns[window]
    limits.could_free_all(side.ways(ways))
  })
}

// The largest loss or gain that's unexplained in each window.
pub fn Evidence.worst_in_each(self, window_count: Size) -> List<i128> {
  var amounts = List.filled(window_count, i128(0))
  for check in @checks {
    amounts[check.window] = max(amounts[check.window], check.unexplained)
  }

  amounts
}

// The window in which the most is unexplained. If several tie, it's the first.
pub fn Evidence.clearest_window(self) -> Size { @checks[@worst()].window }

fn Evidence.worst(self) -> Size {
  require not @is_explained()

  @checks.find_max_by(check => check.unexplained) else panic("a check has failed")
}

fn Check.is_in(self, window: Size?) -> Bool { window is none or window == @window }

fn Check.left_by(edit self, faults: [SuspectId], suspects: [Suspect]) -> i128 {
  if @unexplained == 0 { return 0 }
  mark = @flow.mark()
  left = @drain_with(faults, suspects)
  @flow.close_since(mark)
  left
}

// The suspects that could relieve what these faults would leave, or none if they'd leave nothing.
fn Check.leads_with(edit self, faults: [SuspectId], suspects: [Suspect]) -> BitSet? {
  mark = @flow.mark()
  _ = @drain_with(faults, suspects)
  is_stuck = @flow.stuck_region()
  @flow.close_since(mark)
  if not is_stuck.has(true) { return none }

  var leads = BitSet()
  for id, suspect in suspects {
    if @pattern_of(suspect).any(((from, to)) => is_stuck[from] and not is_stuck[to]) {
      leads.add(id)
    }
  }

  leads
}

// Opens these faults' ways, and returns what's still stuck.
fn Check.drain_with(edit self, faults: [SuspectId], suspects: [Suspect]) -> i128 {
  for fault in faults {
    for (from, to) in @pattern_of(suspects[fault]) { @flow.open(from, to) }
  }

  @flow.drain()
  @flow.stuck()
}

fn Check.pattern_of(self, suspect: Suspect) -> Pattern { @side.ways(suspect.patterns[@window]) }

fn Side.ways(self, pattern: Pattern) -> Pattern {
  match self {
    :loss => pattern
    :gain => backward(pattern)
  }
}
