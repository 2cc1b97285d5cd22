// Random books and suspects, which need no network behind them.

import random { Rng }
import ./books { Books, Transfer, million }
import ./flow { Way }
import ./suspects { Suspect }

fn random_way(edit rng: Rng, accounts: Size) -> Way {
  from = rng.below(accounts)
  (from, (from + 1 + rng.below(accounts - 1)) % accounts)
}

// Books in which a few of the transfers are out, by about as much as the tolerances around them.
pub fn random_books(edit rng: Rng, accounts: Size) -> Books {
  transfers = List.filled_by(2 * accounts, meter => {
    (from, to) = random_way(edit rng, accounts)
    amount = if rng.below(accounts) < 2 { rng.below(60) } else { 0 }
    Transfer { meter, from, to, amount, tolerance: rng.below(20) * million }
  })

  Books { intervals: 1, pools: List.filled(accounts, Map()), transfers }
}

pub fn random_suspects(edit rng: Rng, windows: [Books]) -> List<Suspect> {
  List.filled_by(30, number => Suspect {
    causes: [:leak("{number}")],
    patterns: windows.map(books => {
      List.filled_by(rng.below(5), _ => random_way(edit rng, books.pools.size))
    }),
  })
}
