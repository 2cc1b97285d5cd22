// Lists every pair of faults that accounts for the books.

import ./books { Books }
import ./estimate { Estimate }
import ./evidence { Evidence }
import ./explanation { Explanation, explanations, keeps_together }
import ./inquiry { Inquiry }
import ./pair_search { fitting_pairs }
import ./suspects { SuspectId }

// Two faults that explain all the readings: any one of the first causes, with any one of the
// second. The meters can't tell the causes on one side apart. Neither side is empty, and each size
// assumes only a cause from the other side.
pub data Pair {
  // The sizes are totals over this many of the latest intervals.
  intervals: Int,
  first: List<Explanation>,
  second: List<Explanation>,
}

// Every pair that fits, unranked, unless listing them would take too long.
pub type Pairs = listed(List<Pair>) | too_many

// Half of a pair: a suspect, the one that it's paired with, and the window that both are sized in.
data Half { suspect: SuspectId, partner: SuspectId, window: Size }

fn Half.other(self) -> Half {
  Half { suspect: @partner, partner: @suspect, window: @window }
}

// No one suspect may explain the evidence by itself.
pub fn list_pairs(edit inquiry: Inquiry) -> Pairs {
  claim if result is :listed(pairs) {
    every pair in pairs {
      keeps_together(pair.first, inquiry.suspects) and keeps_together(pair.second, inquiry.suspects)
    }
  }

  inquiry.evidence.assume_only([])
  limit = most_pairs(inquiry.windows, inquiry.evidence)
  fitting = fitting_pairs(edit inquiry.evidence, limit) else return :too_many

  // What each suspect leaves for another to explain, in each window. Many pairs may share one.
  left_by = Map.of(Set.of(fitting.flat_map(pair => [pair.0, pair.1])).keys(), id => {
    inquiry.evidence.assume_only([id])
    (id, inquiry.evidence.worst_in_each(inquiry.windows.size))
  })

  firsts = fitting.map(((suspect, partner)) => {
    Half { suspect, partner, window: window_for_both(left_by[partner], left_by[suspect]) }
  })

  sizes = sizes_of(firsts.flat_map(half => [half, half.other()]), edit inquiry)
  :listed(firsts.map(half => Pair {
    intervals: inquiry.windows[half.window].intervals,
    first: explanations(inquiry.suspects[half.suspect].causes, sizes[half]),
    second: explanations(inquiry.suspects[half.partner].causes, sizes[half.other()]),
  }))
}

// The halves that have the same partner are sized together, in the tour's order.
fn sizes_of(halves: [Half], edit inquiry: Inquiry) -> Map<Half, Estimate> {
  in_turn = halves.sorted_by(half => {
    (inquiry.tour.turn_of(half.partner), inquiry.tour.turn_of(half.suspect))
  })

  var sizes = Map<Half, Estimate>()
  for (window, partner), group in in_turn.group_by(half => (half.window, half.partner)) {
    suspects = group.map(half => half.suspect)
    for suspect, size in inquiry.estimators.sizes(window, suspects, [partner]) {
      sizes[Half { suspect, partner, window }] = size
    }
  }

  sizes
}

// A pair takes up to about a microsecond for each transfer in the windows that don't add up, so
// this many take some seconds. README.md gives this limit.
fn most_pairs(windows: [Books], evidence: Evidence) -> Size {
  var transfers = 0
  for window, unexplained in evidence.worst_in_each(windows.size) {
    if unexplained > 0 { transfers += windows[window].transfers.size }
  }

  max(20_000_000 / transfers, 100)
}

// Given how much each fault has to explain in each window, finds where the less clear one shows
// best. If no window shows both, it's the longer of their own best ones, which has both in it.
fn window_for_both(first: [i128], second: [i128]) -> Size {
  both = List.filled_by(first.size, window => min(first[window], second[window]))
  if both.any(amount => amount > 0) { peak(both) } else { max(peak(first), peak(second)) }
}

fn peak(amounts: [i128]) -> Size {
  amounts.find_max_by(amount => amount) else panic("there's a window")
}
