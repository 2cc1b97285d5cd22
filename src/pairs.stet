// Lists every pair of faults that accounts for the books.

import ./books { Books }
import ./diagnosis { Explanation, keeps_together }
import ./estimate { Estimate, Estimators }
import ./evidence { Evidence }
import ./pair_search { fitting_pairs }
import ./suspects { Suspect }

// Two faults that explain all the readings: any one of the first causes, with any one of the
// second. The meters can't tell the causes on one side apart. Neither side is empty, and each size
// assumes only a cause from the other side.
pub data Pair {
  // The sizes are totals over this many of the latest intervals.
  intervals: Int,
  first: List<Explanation>,
  second: List<Explanation>,
}

// Every pair that fits, unranked, unless listing them would take too long.
pub type Pairs = listed(List<Pair>) | too_many

// Half of a pair: the window that it's sized in, and the positions of its suspect and the other's.
data Side { window: Size, suspect: Size, other: Size }

// No one suspect may explain the evidence by itself.
pub fn list_pairs(
  windows: [Books],
  edit evidence: Evidence,
  edit estimators: Estimators,
  all: [Suspect],
  tour: [Size],
) -> Pairs {
  claim if result is :listed(pairs) {
    every pair in pairs {
      keeps_together(pair.first, all) and keeps_together(pair.second, all)
    }
  }

  evidence.assume_only([])
  fitting = fitting_pairs(edit evidence, most_pairs(windows, evidence)) else return :too_many

  // What each suspect leaves for another to explain, in each window. Many pairs may share one.
  left_by = Map.of(Set.of(fitting.flat_map(pair => [pair.0, pair.1])).keys(), index => {
    evidence.assume_only([index])
    (index, evidence.worst_in_each(windows.size))
  })

  sides = fitting.flat_map(((first, second)) => {
    window = window_for_both(left_by[second], left_by[first])
    [Side { window, suspect: first, other: second }, Side { window, suspect: second, other: first }]
  })

  sizes = sizes_of(sides, edit estimators, tour)
  :listed(List.filled_by(fitting.size, index => {
    (first, second) = (sides[2 * index], sides[2 * index + 1])
    Pair {
      intervals: windows[first.window].intervals,
      first: explanations(all[first.suspect], sizes[first]),
      second: explanations(all[second.suspect], sizes[second]),
    }
  }))
}

// Sizes all of one suspect's partners together, in the tour's order.
fn sizes_of(sides: [Side], edit estimators: Estimators, tour: [Size]) -> Map<Side, Estimate> {
  var stops = List.filled(tour.size, 0), sizes = Map<Side, Estimate>()
  for stop, at in tour { stops[at] = stop }
  in_order = sides.sorted_by(side => (stops[side.other], stops[side.suspect]))
  for (window, other), group in in_order.group_by(side => (side.window, side.other)) {
    partners = group.map(side => side.suspect)
    for suspect, size in estimators.sizes(window, partners, [other]) {
      sizes[Side { window, suspect, other }] = size
    }
  }

  sizes
}

// A pair takes up to about a microsecond for each transfer in the windows that don't add up, so
// this many take some seconds. README.md gives this limit.
fn most_pairs(windows: [Books], evidence: Evidence) -> Size {
  var transfers = 0
  for window, unexplained in evidence.worst_in_each(windows.size) {
    if unexplained > 0 { transfers += windows[window].transfers.size }
  }

  max(20_000_000 / transfers, 100)
}

// Given how much each fault has to explain in each window, finds where the less clear one shows
// best. If no window shows both, it's the longer of their own best ones, which has both in it.
fn window_for_both(first: [i128], second: [i128]) -> Size {
  both = List.filled_by(first.size, window => min(first[window], second[window]))
  if both.any(amount => amount > 0) { peak(both) } else { max(peak(first), peak(second)) }
}

fn peak(amounts: [i128]) -> Size {
  amounts.find_max_by(amount => amount) else panic("there's a window")
}

fn explanations(suspect: Suspect, size: Estimate) -> List<Explanation> {
  suspect.causes.map(cause => Explanation { cause, size })
}
