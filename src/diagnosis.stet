// Finds a small set of faults that accounts for the books, and what else each of them could be.

import ./books { Books, Gap }
import ./estimate { Estimate }
import ./evidence { Evidence }
import ./explanation { Explanation, explanations, keeps_together, lists_all }
import ./flow { unlimited }
import ./inquiry { Inquiry }
import ./lookalikes { is_complete }
import ./network { Network }
import ./pairs { Pairs, list_pairs }
import ./strain { Strain }
import ./suspects { Cause, Suspect, SuspectId, suspects }
import ./tour { Tour }

// One thing that's wrong, and every cause that could explain it.
pub data Finding {
  // The sizes are totals over this many of the latest intervals, in which the fault shows best.
  intervals: Int,
  // Groups of explanations, with the most probable first. The readings give no reason to prefer one
  // explanation to another in its group. There's at least one group, and none is empty.
  ranking: List<List<Explanation>>,
}

// The findings have the largest first. Having none means only that each window's totals are within
// the tolerances added up over that window. An earlier interval may have been far out, if each
// window that has it is long enough to cover that. Nothing is known about the gaps. No pairs are
// listed unless there are two or more findings.
pub data Diagnosis { findings: List<Finding>, pairs: Pairs, gaps: List<Gap> }

// A suspect that fits.
data Verdict { causes: List<Cause>, size: Estimate, strain: Strain }

// The windows have the shortest first, and the last covers every interval.
pub fn diagnose(network: Network, windows: [Books]) -> Diagnosis {
  claim keeps_lookalikes_together(result.findings, network, windows)
  claim pairs_keep_lookalikes_together(result.pairs, network, windows)
  claim if result.findings.size < 2 { result.pairs is :listed(listed) and listed.is_empty() }

  all = suspects(network, windows)
  var inquiry = Inquiry(network, windows, all)
  blamed = choose_faults(edit inquiry.evidence, inquiry.tour)
  var findings = List.filled_by(blamed.size, index => examine(edit inquiry, all_but(blamed, index)))
  findings.sort_by(finding => -finding.ranking[0][0].size.likely)

  // A group is made of whole suspects, and each of those has all its lookalikes.
  prove every finding in findings {
    every group in finding.ranking { is_complete(group.map(each => each.cause), network, windows) }
  } by {
    whole_suspects_are_complete(group, all, network, windows)
  }

  pairs = if findings.size >= 2 { list_pairs(edit inquiry) } else { Pairs.listed([]) }
  Diagnosis { findings, pairs, gaps: windows[windows.size - 1].gaps(network) }
}

// Finds every suspect that could explain what the other faults leave.
fn examine(edit inquiry: Inquiry, other_faults: [SuspectId]) -> Finding {
  claim every group in result.ranking { keeps_together(group, inquiry.suspects) }

  inquiry.evidence.assume_only(other_faults)
  var fitting = inquiry.evidence.leads()
  for lead in inquiry.tour.through(fitting) {
    if not inquiry.evidence.is_explained_by([lead]) { fitting.remove(lead) }
  }

  window = inquiry.evidence.clearest_window()
  in_turn = inquiry.tour.through(fitting)
  sizes = inquiry.estimators.sizes(window, in_turn, other_faults)
  strains = inquiry.strains.of_each(window, in_turn, other_faults)
  verdicts = fitting.list().map(id => Verdict {
    causes: inquiry.suspects[id].causes,
    size: sizes[id],
    strain: strains[id],
  })

  Finding { intervals: inquiry.windows[window].intervals, ranking: rank(verdicts) }
}

fn rank(verdicts: [Verdict]) -> List<List<Explanation>> {
  claim every group in result {
    every explanation in group {
      any verdict in verdicts {
        verdict.causes.has(explanation.cause) and lists_all(group, verdict.causes)
      }
    }
  }

  strains = Set.of(verdicts.map(verdict => verdict.strain)).keys().sorted()
  strains.map(strain => explanations_with(strain, verdicts))
}

fn explanations_with(strain: Strain, verdicts: [Verdict]) -> List<Explanation> {
  claim every verdict in verdicts {
    if verdict.strain == strain { lists_all(result, verdict.causes) }
  }

  claim every explanation in result {
    any verdict in verdicts {
      verdict.strain == strain and verdict.causes.has(explanation.cause)
    }
  }

  verdicts
    .filter(verdict => verdict.strain == strain)
    .flat_map(verdict => explanations(verdict.causes, verdict.size))
}

// Returns suspects that explain all the evidence between them, none of which could be left out. If
// one is enough, it returns one.
fn choose_faults(edit evidence: Evidence, tour: Tour) -> List<SuspectId> {
  // The leads come from a copy in which nothing is tried, so that they don't depend on the trials.
  var blamed = List<SuspectId>(), rest = copy evidence
  while not rest.is_explained() {
    best = best_lead(edit evidence, tour.through(rest.leads()))
    rest.assume([best])
    evidence.assume([best])
    blamed.push(best)
  }

  evidence.assume_only([])
  for index in reverse 0..blamed.size {
    others = all_but(blamed, index)
    if evidence.is_explained_by(others) { blamed = others }
  }

  blamed
}

// What a lead leaves unexplained. The lowest is the best, and a tie goes by the next field.
data Score { in_clearest: i128, in_all: i128, lead: SuspectId }

Score is Ordered

// Finds the lead with the best score. They're tried in the order that they're given.
fn best_lead(edit evidence: Evidence, leads: [SuspectId]) -> SuspectId {
  window = evidence.clearest_window()
  screen = evidence.screen()
  hopes = leads.map(lead => Score {
    in_clearest: screen.least_left_by(lead, window),
    in_all: screen.least_left_by(lead, none),
    lead,
  })

  // No lead scores better than its hope. The most promising goes first, since then few of the rest
  // have to be tried.
  var best = Score { in_clearest: unlimited, in_all: unlimited, lead: 0 }
  for hope in [hopes.min() else panic("a failed check has a lead")] + hopes {
    if hope >= best { continue }
    tried = Score { ..hope, in_clearest: evidence.left_by([hope.lead], window) }
    if tried >= best { continue }
    best = min(best, Score { ..tried, in_all: evidence.left_by([hope.lead], none) })
  }

  best.lead
}

fn all_but(blamed: [SuspectId], index: Size) -> List<SuspectId> {
  blamed[..index] + blamed[index + 1..]
}

// A group that has one cause has every other that would do the same to the balances.
pub spec fn keeps_lookalikes_together(
  findings: [Finding],
  network: Network,
  windows: [Books],
) -> Bool {
  every finding in findings {
    every group in finding.ranking { is_complete(group.map(each => each.cause), network, windows) }
  }
}

// So does each side of a pair.
pub spec fn pairs_keep_lookalikes_together(
  pairs: Pairs,
  network: Network,
  windows: [Books],
) -> Bool {
  :listed(listed) = pairs else return true
  every pair in listed {
    is_complete(pair.first.map(each => each.cause), network, windows)
      and is_complete(pair.second.map(each => each.cause), network, windows)
  }
}

proof fn whole_suspects_are_complete(
  group: [Explanation],
  all: [Suspect],
  network: Network,
  windows: [Books],
) {
  require keeps_together(group, all)
  require every suspect in all { is_complete(suspect.causes, network, windows) }

  claim is_complete(group.map(each => each.cause), network, windows)
}
