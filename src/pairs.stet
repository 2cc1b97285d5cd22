// Lists every pair of faults that accounts for the books.

import ./books { Books }
import ./diagnosis { Explanation }
import ./estimate { Estimator }
import ./evidence { Evidence }
import ./suspects { Suspect }

// Two faults that explain all the readings: any one of the first causes, with any one of the
// second. The meters can't tell the causes on one side apart. Neither side is empty, and each size
// assumes only a cause from the other side.
pub data Pair {
  // The sizes are totals over this many of the latest intervals.
  intervals: Int,
  first: List<Explanation>,
  second: List<Explanation>,
}

// Every pair that fits, unranked, unless listing them would take too long.
pub type Pairs = listed(List<Pair>) | too_many

// No one suspect may explain the evidence by itself.
pub fn list_pairs(windows: [Books], evidence: Evidence, all: [Suspect]) -> Pairs {
  fitting = fitting_pairs(evidence, all)
  :listed(fitting.map(((first, second)) => with_sizes(windows, evidence, all[first], all[second])))
}

// The positions of each two suspects that explain the evidence, in order.
fn fitting_pairs(evidence: Evidence, all: [Suspect]) -> List<(Size, Size)> {
  var fitting = List<(Size, Size)>()
  for first in 0..all.size {
    rest = evidence.allowing([all[first]])
    for second in first + 1..all.size {
      if rest.is_explained_by([all[second]]) { fitting.push((first, second)) }
    }
  }

  fitting
}

fn with_sizes(windows: [Books], evidence: Evidence, first: Suspect, second: Suspect) -> Pair {
  window = window_for_both(
    evidence.allowing([second]).worst_in_each(windows.size),
    evidence.allowing([first]).worst_in_each(windows.size),
  )

  Pair {
    intervals: windows[window].intervals,
    first: explanations(windows, window, first, second),
    second: explanations(windows, window, second, first),
  }
}

// Given how much each fault has to explain in each window, finds where the less clear one shows
// best. If no window shows both, it's the longer of their own best ones, which has both in it.
fn window_for_both(first: [i128], second: [i128]) -> Size {
  both = List.filled_by(first.size, window => min(first[window], second[window]))
  if both.any(amount => amount > 0) { peak(both) } else { max(peak(first), peak(second)) }
}

fn peak(amounts: [i128]) -> Size {
  amounts.find_max_by(amount => amount) else panic("there's a window")
}

fn explanations(
  windows: [Books],
  window: Size,
  suspect: Suspect,
  other: Suspect,
) -> List<Explanation> {
  size = Estimator(windows[window], [other.patterns[window]]).size(suspect.patterns[window])
  suspect.causes.map(cause => Explanation { cause, size })
}
