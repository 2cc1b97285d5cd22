// Finds a small set of faults that accounts for the books, and what else each of them could be.

import ./books { Books, Gap }
import ./estimate { Estimate, Estimator }
import ./evidence { Evidence }
import ./network { Network }
import ./suspects { Cause, Suspect, suspects }

pub data Explanation { cause: Cause, size: Estimate }

Explanation is Shown {
  fn text(self) -> Text { "{@cause}, of {@size}" }
}

// One thing that's wrong, and every cause that could explain it.
pub data Finding { explanations: List<Explanation> }

// No findings means that the readings are within tolerance. It says nothing about the gaps.
pub data Diagnosis { findings: List<Finding>, gaps: List<Gap> }

pub fn diagnose(network: Network, books: Books) -> Diagnosis {
  evidence = Evidence.of(books)
  all = suspects(network, books)
  blamed = choose_faults(evidence, all)

  // Each fault is looked at again with the others allowed for, to find all that could replace it.
  findings = List.filled_by(blamed.size, index => {
    others = all_but(blamed, index)
    rest = evidence.allowing(others)
    fitting = rest.leads(all).filter(suspect => rest.allowing([suspect]).is_explained())
    estimator = Estimator(books, others)
    Finding { explanations: fitting.flat_map(suspect => explanations(suspect, estimator)) }
  })

  Diagnosis { findings, gaps: books.gaps(network) }
}

fn explanations(suspect: Suspect, estimator: Estimator) -> List<Explanation> {
  size = estimator.size(suspect.pattern)
  suspect.causes.map(cause => Explanation { cause, size })
}

// Returns suspects that explain all the evidence between them, none of which could be left out. If
// one is enough, it returns one.
fn choose_faults(evidence: Evidence, all: [Suspect]) -> List<Suspect> {
  var blamed = List<Suspect>(), rest = evidence
  while not rest.is_explained() {
    leads = rest.leads(all)
    best = leads.min_by(suspect => rest.allowing([suspect]).unexplained())
      else panic("a leak or an inflow can relieve any account")
    rest = rest.allowing([best])
    blamed.push(best)
  }

  for index in reverse 0..blamed.size {
    others = all_but(blamed, index)
    if evidence.allowing(others).is_explained() { blamed = others }
  }

  blamed
}

fn all_but(blamed: [Suspect], index: Size) -> List<Suspect> {
  blamed[..index] + blamed[index + 1..]
}
