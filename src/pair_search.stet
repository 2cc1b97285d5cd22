// Finds every two suspects that explain the evidence, without trying them all.
//
// A check that fails shows a breach: a group of accounts that doesn't add up, whatever was being
// tried. Every pair that fits has one of that breach's leads, so each failure rules out many
// others.

import bitset { BitSet }
import ./evidence { Evidence }
import ./suspects { SuspectId }

// Returns the pairs in order, or none if more than `limit` fit. No one suspect may be enough by
// itself.
pub fn fitting_pairs(edit evidence: Evidence, limit: Size) -> List<(SuspectId, SuspectId)>? {
  screen = evidence.screen()
  var fitting = List<(SuspectId, SuspectId)>(), breaches = List<BitSet>()
  var untried = BitSet().complement(evidence.suspects.size)
  for first in evidence.leads().list() {
    untried.remove(first)

    // Its partner has to account for each breach that it can't, so at least one of those is needed.
    if breaches.all(leads => leads.has(first)) {
      breaches.push(evidence.objection_to([first]) else panic("one suspect isn't enough"))
    }

    var partners = copy untried
    for leads in breaches {
      if not leads.has(first) { partners.retain_all(leads) }
    }

    for second in partners.list() {
      if not partners.has(second) or not screen.passes(first, second) { continue }
      if evidence.objection_to([first, second]) is some(leads) {
        partners.retain_all(leads)
        breaches.push(leads)
      } else if fitting.size == limit {
        return none
      } else {
        fitting.push((min(first, second), max(first, second)))
      }
    }
  }

  fitting.sorted()
}
