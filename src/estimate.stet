// Works out how large a fault would have to be, and how large it could be.

import ./books { Books, million }
import ./flow { Flow, Way }
import ./suspects { Pattern, Suspect, SuspectId, backward }

// A total over a finding's or a pair's intervals, in the readings' unit. If the explanation is
// right and nothing else is wrong, the real size is in this range. A finding's range assumes one of
// the explanations in each other finding, and a pair's assumes its other side.
pub data Estimate {
  // The middle of the range, or `at_least` if the range has no upper end.
  likely: i128,
  at_least: i128,
  // This is none if any amount of the fault could be cancelled out: by another fault, or by itself
  // if silence has made a meter lead out of a pool and back into it.
  at_most: i128?,
}

Estimate is Shown {
  fn text(self) -> Text {
    match @at_most {
      none => "at least {@at_least}"
      some(most) if most == @at_least => "exactly {most}"
      some(most) => "about {@likely} ({@at_least} to {most})"
    }
  }
}

// Each window's estimator is made when it's first needed, and then kept.
pub type Estimators { windows: [Books], suspects: [Suspect], made: Map<Size, Estimator> }

pub fn Estimators.new(windows: [Books], suspects: [Suspect]) -> Estimators {
  Estimators { windows, suspects, made: Map() }
}

// The size in a window of each of these suspects, any of which explains all that the other faults
// leave. They're tried in the order that they're given.
pub fn Estimators.sizes(
  edit self,
  window: Size,
  fitting: [SuspectId],
  other_faults: [SuspectId],
) -> Map<SuspectId, Estimate> {
  edit estimator = @made.get_or_insert_by(window, () => Estimator(@windows[window]))
  estimator.assume_only(other_faults.flat_map(id => @suspects[id].patterns[window]))

  // One fault's least is much like the next one's, and far from its own most.
  leasts = fitting.map(id => (id, estimator.least(@suspects[id].patterns[window])))
  Map.of(leasts, ((id, least)) => {
    (id, Estimate.of(least, estimator.most(@suspects[id].patterns[window])))
  })
}

// The range is rounded outward from millionths, since what really passed needn't be a whole number.
fn Estimate.of(least: i128, most: i128?) -> Estimate {
  at_least = least / million
  upper = most else return Estimate { likely: at_least, at_least, at_most: none }
  at_most = (upper + million - 1) / million
  Estimate { likely: (at_least + at_most) / 2, at_least, at_most }
}

// One window's imbalances, in millionths. `ceiling` is more than all the imbalances and tolerances
// together, so only a fault that's being cancelled out can carry that much between one pair of
// accounts. The flow is left as each estimate ends, which saves most of the next one's work.
type Estimator { flow: Flow, ceiling: i128 }

fn Estimator.new(books: Books) -> Estimator {
  imbalances = books.imbalances_in_millionths()
  ceiling = 1
    + imbalances.sum(imbalance => imbalance.abs())
    + books.transfers.sum(transfer => transfer.tolerance)

  Estimator { flow: books.flow(imbalances), ceiling }
}

fn Estimator.assume_only(edit self, ways: [Way]) {
  @flow.close_since(0)
  for (from, to) in ways { @flow.open(from, to) }
}

fn Estimator.least(edit self, pattern: Pattern) -> i128 { @cost_to_balance(pattern, @ceiling) }

// Supposes that the fault is far too large, and finds how little of it has to be taken back.
fn Estimator.most(edit self, pattern: Pattern) -> i128? {
  // The same amount may pass between several of the pattern's pairs, and counts for each.
  too_large = @ceiling * pattern.size
  for (from, to) in pattern { @flow.shift(from, to, too_large) }
  most = too_large * pattern.size - @cost_to_balance(backward(pattern), too_large)
  for (from, to) in pattern { @flow.shift(to, from, too_large) }
  if most < too_large { most } else { none }
}

// The least that has to pass along these ways, if each has this much room.
fn Estimator.cost_to_balance(edit self, ways: Pattern, room: i128) -> i128 {
  mark = @flow.mark()
  for (from, to) in ways { @flow.open_with_toll(from, to, room) }
  @flow.drain()
  if @flow.stuck() > 0 { panic("only a fault that fits is given a size") }
  cost = @flow.spent
  @flow.close_since(mark)
  cost
}
