import random
import ./drawn { random_books, random_suspects }

// What a suspect leaves in one window or in all, from a flow in which nothing else was tried.
fn left_afresh(windows: [Books], suspect: Suspect, window: Size?) -> i128 {
  var evidence = Evidence.of(windows, [suspect])
  evidence.left_by([0], window)
}

test "the best lead is the one that trying them all would find" (seed: Int) {
  var rng = random.new(seed)
  accounts = 3 + rng.below(12)
  windows = List.filled_by(1 + rng.below(3), _ => random_books(edit rng, accounts))
  leads = random_suspects(edit rng, windows)
  var evidence = Evidence.of(windows, leads)
  if evidence.is_explained() { return }

  clearest = evidence.clearest_window()
  expected = leads.find_min_by(lead => {
    (left_afresh(windows, lead, clearest), left_afresh(windows, lead, none))
  })

  var positions = List<Size>.filled_by(leads.size, at => at)
  rng.shuffle(edit positions)
  expect best_lead(edit evidence, positions) == expected
}
