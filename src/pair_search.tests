import random
import ./books { Books }
import ./drawn { random_books, random_suspects }
import ./suspects { Suspect }

fn by_trying_all(evidence: Evidence) -> List<(Size, Size)> {
  var fitting = List<(Size, Size)>()
  for first in 0..evidence.suspects.size {
    for second in first + 1..evidence.suspects.size {
      var rest = copy evidence
      rest.assume_only([first, second])
      if rest.is_explained() { fitting.push((first, second)) }
    }
  }

  fitting
}

fn is_enough(suspect: Suspect, windows: [Books]) -> Bool {
  var evidence = Evidence.of(windows, [suspect])
  evidence.is_explained_by([0])
}

test "the search finds the same pairs as trying them all, or none past its limit" (seed: Int) {
  var rng = random.new(seed)
  accounts = 3 + rng.below(12)
  windows = List.filled_by(1 + rng.below(2), _ => random_books(edit rng, accounts))
  all = random_suspects(edit rng, windows).filter(suspect => not is_enough(suspect, windows))
  var evidence = Evidence.of(windows, all)
  if evidence.is_explained() { return }

  // In a diagnosis, the search starts from where other trials have left the flows.
  for id in 0..all.size { expect not evidence.is_explained_by([id]) }
  expected = by_trying_all(evidence)
  expect fitting_pairs(edit evidence, expected.size) == expected
  if expected.size > 0 {
    expect fitting_pairs(edit evidence, expected.size - 1) is none
  }
}
