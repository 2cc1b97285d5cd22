// Everything that could be wrong with a network, and the pattern that each would leave in the
// books.

part proofs/suspects

import ./books { Books }
import ./flow { Way }
import ./lookalikes { escapes_by, is_complete, is_possible, look_alike, moves, passes_by }
import ./network { Network }

// Each names a zone, a meter or a store. A meter reads high if it reports more than really passed
// in its own direction. A gauge that's always off by the same amount leaves no trace, so only its
// drift is a cause.
pub type Cause =
  | leak(Text)
  | unmetered_inflow(Text)
  | meter_reads_high(Text)
  | meter_reads_low(Text)
  | gauge_drifts_down(Text)
  | gauge_drifts_up(Text)

Cause is Shown {
  fn text(self) -> Text {
    match self {
      :leak(zone) => "a leak in {zone}"
      :unmetered_inflow(zone) => "an unmetered inflow to {zone}"
      :meter_reads_high(meter) => "meter {meter} reading high"
      :meter_reads_low(meter) => "meter {meter} reading low"
      :gauge_drifts_down(store) => "the gauge of {store} drifting down"
      :gauge_drifts_up(store) => "the gauge of {store} drifting up"
    }
  }
}

internal fn Cause.name(self) -> Str {
  match self {
    :leak(zone) | :unmetered_inflow(zone) => zone
    :meter_reads_high(meter) | :meter_reads_low(meter) => meter
    :gauge_drifts_down(store) | :gauge_drifts_up(store) => store
  }
}

// The pairs of accounts between which more really passed than the books show, from the first to
// the second. It's sorted, so that patterns can be compared. It doesn't say how much passed, since
// a leak or a fault may come and go.
pub type Pattern = List<Way>

// All the causes that leave the same pattern as each other in every window. No readings could tell
// them apart, so they're judged as one.
pub data Suspect { causes: List<Cause>, patterns: List<Pattern> }

// A suspect's position in the list of them all, which is cheap to pass around and to keep.
pub type SuspectId = Size

// For one window, the ways out of each zone's accounts and the ways through each meter, by name.
data Traces { escapes: Map<Text, Pattern>, passages: Map<Text, Pattern> }

pub fn suspects(network: Network, windows: [Books]) -> List<Suspect> {
  require not windows.is_empty()

  claim every suspect in result { is_complete(suspect.causes, network, windows) }

  singles = each_cause_alone(network, windows)
  proof lookalikes_have_equal_patterns(singles, network, windows)
  merge_alike(singles)
}

fn each_cause_alone(network: Network, windows: [Books]) -> List<Suspect> {
  claim every single in result { has_true_patterns(single, network, windows) }
  claim every cause: Cause {
    if is_possible(cause, network) {
      any single in result { single.causes[0] == cause }
    }
  }

  by_window = windows.map(books => Traces {
    escapes: escapes(network, books),
    passages: passages(network, books),
  })

  // This is where the traces meet the definition in lookalikes.stet.
  prove every at, books in windows {
    every cause: Cause, way: Way {
      by_window[at].show(cause, way) == moves(cause, way, network, books)
    }
  }

  possible_causes(network).map(cause => Suspect {
    causes: [cause],
    patterns: by_window.map(traces => traces.pattern_of(cause)),
  })
}

fn merge_alike(all: [Suspect]) -> List<Suspect> {
  // No cause is dropped, and none is parted from the others that leave its patterns.
  claim every single in all {
    any merged in result { merged.patterns == single.patterns }
  }

  claim every merged in result {
    every single in all {
      if single.patterns == merged.patterns {
        every cause in single.causes { merged.causes.has(cause) }
      }
    }
  }

  claim every merged in result {
    every cause in merged.causes {
      any single in all {
        single.patterns == merged.patterns and single.causes.has(cause)
      }
    }
  }

  all
    .group_by(suspect => suspect.patterns)
    .map((patterns, alike) => Suspect { causes: alike.flat_map(each => each.causes), patterns })
}

fn possible_causes(network: Network) -> List<Cause> {
  claim every cause: Cause {
    if is_possible(cause, network) { result.has(cause) }
  }

  var causes = List<Cause>()
  for name in network.zones[1..] { causes.extend([:leak(name), :unmetered_inflow(name)]) }
  for meter in network.meters {
    causes.extend([:meter_reads_low(meter.name), :meter_reads_high(meter.name)])
  }

  for store in network.stores {
    name = network.zones[store.zone]
    causes.extend([:gauge_drifts_down(name), :gauge_drifts_up(name)])
  }

  causes
}

fn escapes(network: Network, books: Books) -> Map<Text, Pattern> {
  claim every name: Text, way: Way {
    lists(result, name, way) == escapes_by(name, way, network, books.pools)
  }

  var ways = Map<Text, Pattern>()
  for account, pool in books.pools {
    invariant every name: Text, way: Way {
      lists(ways, name, way) == escapes_by(name, way, network, books.pools[..account])
    }

    spec earlier = ways
    for zone, _ in pool {
      invariant every name: Text, way: Way {
        spec is_done = any done, _ in pool {
          not _rest.has(done) and network.zones.get(done) == name
        }

        lists(ways, name, way) == (lists(earlier, name, way) or (way == (account, 0) and is_done))
      }

      add_way(edit ways, network.zones[zone], (account, 0))
    }
  }

  ways
}

fn passages(network: Network, books: Books) -> Map<Text, Pattern> {
  claim every name: Text, way: Way {
    lists(result, name, way) == passes_by(name, way, network, books.transfers)
  }

  var ways = Map<Text, Pattern>()
  for transfer in books.transfers {
    meter = transfer.meter else continue
    add_way(edit ways, network.meters[meter].name, (transfer.from, transfer.to))
  }

  ways
}

fn add_way(edit ways: Map<Text, Pattern>, name: Str, added: Way) {
  claim every each: Text, way: Way {
    lists(ways, each, way) == (lists(old ways, each, way) or (each == name and way == added))
  }

  ways.get_or_insert(name, []).push(added)
}

fn Traces.pattern_of(self, cause: Cause) -> Pattern {
  claim is_ascending(result)
  claim every way: Way { result.has(way) == @show(cause, way) }

  in_order(match cause {
    :leak(zone) | :gauge_drifts_down(zone) => ways_of(zone, @escapes)
    :unmetered_inflow(zone) | :gauge_drifts_up(zone) => backward(ways_of(zone, @escapes))
    :meter_reads_low(meter) => ways_of(meter, @passages)
    :meter_reads_high(meter) => backward(ways_of(meter, @passages))
  })
}

fn ways_of(name: Str, ways: Map<Text, Pattern>) -> Pattern { ways.get(name) else [] }

pub fn backward(pattern: Pattern) -> Pattern { pattern.map(((from, to)) => (to, from)) }

fn in_order(take pattern: Pattern) -> Pattern {
  pattern.sort()
  pattern.dedup()
  pattern
}
