// Works out how large a fault would have to be, and how large it could be.

import ./books { Books, million }
import ./flow { Flow }
import ./suspects { Pattern }

// A total over a finding's or a pair's intervals, in the readings' unit. If the explanation is
// right and nothing else is wrong, the real size is in this range. A finding's range assumes one of
// the explanations in each other finding, and a pair's assumes its other side.
pub data Estimate {
  // The middle of the range, or `at_least` if the range has no upper end.
  likely: i128,
  at_least: i128,
  // This is none if any amount of the fault could be cancelled out: by another fault, or by itself
  // if silence has made a meter lead out of a pool and back into it.
  at_most: i128?,
}

Estimate is Shown {
  fn text(self) -> Text {
    match @at_most {
      none => "at least {@at_least}"
      some(most) if most == @at_least => "exactly {most}"
      some(most) => "about {@likely} ({@at_least} to {most})"
    }
  }
}

// The imbalance that's left for one fault to explain, in millionths. `ceiling` is more than all the
// imbalances and tolerances together, so only a fault that's being cancelled out can carry that
// much between one pair of accounts.
pub type Estimator { flow: Flow, ceiling: i128 }

pub fn Estimator.new(books: Books, other_faults: [Pattern]) -> Estimator {
  imbalances = books.imbalances_in_millionths()
  ceiling = 1
    + imbalances.sum(imbalance => imbalance.abs())
    + books.transfers.sum(transfer => transfer.tolerance)

  var flow = Flow(imbalances)
  for transfer in books.transfers { flow.connect(transfer.from, transfer.to, transfer.tolerance) }
  for pattern in other_faults {
    for (from, to) in pattern { flow.open(from, to) }
  }

  flow.drain()
  Estimator { flow, ceiling }
}

// The size of a fault whose pattern explains all that's left. The range is rounded outward, since
// what really passed needn't be a whole number.
pub fn Estimator.size(self, pattern: Pattern) -> Estimate {
  at_least = @least(pattern) / million
  most = @most(pattern) else return Estimate { likely: at_least, at_least, at_most: none }
  at_most = (most + million - 1) / million
  Estimate { likely: (at_least + at_most) / 2, at_least, at_most }
}

fn Estimator.least(self, pattern: Pattern) -> i128 {
  var flow = copy @flow
  for (from, to) in pattern { flow.open_with_toll(from, to, @ceiling) }
  cost_to_balance(flow)
}

// Supposes that the fault is far too large, and finds how little of it has to be taken back.
fn Estimator.most(self, pattern: Pattern) -> i128? {
  // The same amount may pass between several of the pattern's pairs, and counts for each.
  too_large = @ceiling * pattern.size
  var flow = copy @flow
  for (from, to) in pattern {
    flow.shift(from, to, too_large)
    flow.open_with_toll(to, from, too_large)
  }

  most = too_large * pattern.size - cost_to_balance(flow)
  if most < too_large { most } else { none }
}

fn cost_to_balance(take flow: Flow) -> i128 {
  flow.drain()
  if flow.stuck() > 0 { panic("only a fault that fits is given a size") }
  flow.spent
}
