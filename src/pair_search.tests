import random { Rng }
import ./books { Books, Transfer, million }

fn random_way(edit rng: Rng, accounts: Size) -> (Size, Size) {
  from = rng.below(accounts)
  (from, (from + 1 + rng.below(accounts - 1)) % accounts)
}

// Books in which a few of the transfers are out, by about as much as the tolerances around them.
fn random_books(edit rng: Rng, accounts: Size) -> Books {
  transfers = List.filled_by(2 * accounts, meter => {
    (from, to) = random_way(edit rng, accounts)
    amount = if rng.below(accounts) < 2 { rng.below(60) } else { 0 }
    Transfer { meter, from, to, amount, tolerance: rng.below(20) * million }
  })

  Books { intervals: 1, pools: List.filled(accounts, Map()), transfers }
}

fn by_trying_all(evidence: Evidence, all: [Suspect]) -> List<(Size, Size)> {
  var fitting = List<(Size, Size)>()
  for first in 0..all.size {
    for second in first + 1..all.size {
      var rest = copy evidence
      rest.assume_only([all[first], all[second]])
      if rest.is_explained() { fitting.push((first, second)) }
    }
  }

  fitting
}

test "the search finds the same pairs as trying them all, or none past its limit" (seed: Int) {
  var rng = random.new(seed)
  accounts = 3 + rng.below(12)
  windows = List.filled_by(1 + rng.below(2), _ => random_books(edit rng, accounts))
  var evidence = Evidence.of(windows)
  all = List
    .filled_by(30, _ => Suspect {
      causes: [],
      patterns: windows.map(_ => List.filled_by(rng.below(5), _ => random_way(edit rng, accounts))),
    })
    .filter(suspect => not evidence.is_explained_by([suspect]))

  if evidence.is_explained() { return }
  expected = by_trying_all(evidence, all)
  expect fitting_pairs(edit evidence, all, expected.size) == expected
  if expected.size > 0 {
    expect fitting_pairs(edit evidence, all, expected.size - 1) is none
  }
}
