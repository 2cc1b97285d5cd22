// Lists every pair of faults that accounts for the books.

import ./diagnosis { Explanation }

// Two faults that explain all the readings: any one of the first causes, with any one of the
// second. The meters can't tell the causes on one side apart. Neither side is empty, and each size
// assumes only a cause from the other side.
pub data Pair {
  // The sizes are totals over this many of the latest intervals.
  intervals: Int,
  first: List<Explanation>,
  second: List<Explanation>,
}

// Every pair that fits, unranked, unless listing them would take too long.
pub type Pairs = listed(List<Pair>) | too_many
