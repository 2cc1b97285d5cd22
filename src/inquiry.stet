// What a diagnosis keeps from one finding to the next, and from the findings to the pairs.

import ./books { Books }
import ./estimate { Estimators }
import ./evidence { Evidence }
import ./network { Network }
import ./strain { Strains }
import ./suspects { Suspect }
import ./tour { Tour }

pub data Inquiry {
  windows: [Books],
  suspects: [Suspect],
  tour: Tour,
  evidence: Evidence,
  estimators: Estimators,
  strains: Strains,
}

pub fn Inquiry.new(network: Network, windows: [Books], suspects: [Suspect]) -> Inquiry {
  Inquiry {
    windows,
    suspects,
    tour: Tour(network, suspects),
    evidence: Evidence.of(windows, suspects),
    estimators: Estimators(windows, suspects),
    strains: Strains(network, windows, suspects),
  }
}
