import random
import ./drawn { random_books, random_suspects }

fn by_trying_all(evidence: Evidence, all: [Suspect]) -> List<(Size, Size)> {
  var fitting = List<(Size, Size)>()
  for first in 0..all.size {
    for second in first + 1..all.size {
      var rest = copy evidence
      rest.assume_only([all[first], all[second]])
      if rest.is_explained() { fitting.push((first, second)) }
    }
  }

  fitting
}

test "the search finds the same pairs as trying them all, or none past its limit" (seed: Int) {
  var rng = random.new(seed)
  accounts = 3 + rng.below(12)
  windows = List.filled_by(1 + rng.below(2), _ => random_books(edit rng, accounts))
  var evidence = Evidence.of(windows)
  all = random_suspects(edit rng, windows)
    .filter(suspect => not evidence.is_explained_by([suspect]))

  if evidence.is_explained() { return }
  expected = by_trying_all(evidence, all)
  expect fitting_pairs(edit evidence, all, expected.size) == expected
  if expected.size > 0 {
    expect fitting_pairs(edit evidence, all, expected.size - 1) is none
  }
}
