// Everything that could be wrong with a network, and the pattern that each would leave in the
// books.

import ./books { Books }
import ./network { Network }

// Each names a zone, a meter or a store. A meter reads high if it reports more than really passed
// in its own direction. A gauge that's always off by the same amount leaves no trace, so only its
// drift is a cause.
pub type Cause =
  | leak(Text)
  | unmetered_inflow(Text)
  | meter_reads_high(Text)
  | meter_reads_low(Text)
  | gauge_drifts_down(Text)
  | gauge_drifts_up(Text)

Cause is Shown {
  fn text(self) -> Text {
    match self {
      :leak(zone) => "a leak in {zone}"
      :unmetered_inflow(zone) => "an unmetered inflow to {zone}"
      :meter_reads_high(meter) => "meter {meter} reading high"
      :meter_reads_low(meter) => "meter {meter} reading low"
      :gauge_drifts_down(store) => "the gauge of {store} drifting down"
      :gauge_drifts_up(store) => "the gauge of {store} drifting up"
    }
  }
}

// The pairs of accounts between which more really passed than the books show, from the first to
// the second. It's sorted, so that patterns can be compared. It doesn't say how much passed, since
// a leak or a fault may come and go.
pub type Pattern = List<(Size, Size)>

// All the causes that leave the same pattern as each other in every window. No readings could tell
// them apart, so they're judged as one.
pub data Suspect { causes: List<Cause>, patterns: List<Pattern> }

data Trace { cause: Cause, pattern: Pattern }

pub fn suspects(network: Network, windows: [Books]) -> List<Suspect> {
  require not windows.is_empty()

  by_window = windows.map(books => traces(network, books))
  merge_alike(List.filled_by(by_window[0].size, index => Suspect {
    causes: [by_window[0][index].cause],
    patterns: by_window.map(window => window[index].pattern),
  }))
}

fn merge_alike(all: [Suspect]) -> List<Suspect> {
  // No cause is dropped, and none is parted from the others that leave its patterns.
  claim every single in all {
    any merged in result { merged.patterns == single.patterns }
  }

  claim every merged in result {
    every single in all {
      if single.patterns == merged.patterns {
        every cause in single.causes { merged.causes.has(cause) }
      }
    }
  }

  claim every merged in result {
    every cause in merged.causes {
      any single in all {
        single.patterns == merged.patterns and single.causes.has(cause)
      }
    }
  }

  all
    .group_by(suspect => suspect.patterns)
    .map((patterns, alike) => Suspect { causes: alike.flat_map(each => each.causes), patterns })
}

// Every cause, in an order that depends only on the network.
fn traces(network: Network, books: Books) -> List<Trace> {
  var escapes = List<Pattern>.filled(network.zones.size, [])
  for account, pool in books.pools {
    for zone, _ in pool { escapes[zone].push((account, 0)) }
  }

  var passages = List<Pattern>.filled(network.meters.size, [])
  for transfer in books.transfers {
    if transfer.meter is some(meter) { passages[meter].push((transfer.from, transfer.to)) }
  }

  var traces = List<Trace>()
  for zone in 1..network.zones.size {
    name = network.zones[zone]
    add_both_ways(edit traces, :leak(name), :unmetered_inflow(name), escapes[zone])
  }

  for index, meter in network.meters {
    name = meter.name
    add_both_ways(edit traces, :meter_reads_low(name), :meter_reads_high(name), passages[index])
  }

  for store in network.stores {
    name = network.zones[store.zone]
    add_both_ways(
      edit traces,
      :gauge_drifts_down(name),
      :gauge_drifts_up(name),
      escapes[store.zone],
    )
  }

  traces
}

fn add_both_ways(edit traces: List<Trace>, forward: Cause, backward: Cause, pattern: Pattern) {
  traces.push(Trace { cause: forward, pattern: pattern.sorted() })
  traces.push(Trace { cause: backward, pattern: pattern.map(((from, to)) => (to, from)).sorted() })
}
