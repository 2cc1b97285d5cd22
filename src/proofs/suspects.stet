// Why causes that look alike end up with equal patterns, and so are merged.

part of suspects

spec fn lists(ways: Map<Text, Pattern>, name: Str, way: Way) -> Bool {
  ways.get(name) is some(pattern) and pattern.has(way)
}

spec fn Traces.show(self, cause: Cause, way: Way) -> Bool {
  match cause {
    :leak(zone) | :gauge_drifts_down(zone) => lists(@escapes, zone, way)
    :unmetered_inflow(zone) | :gauge_drifts_up(zone) => lists(@escapes, zone, (way.1, way.0))
    :meter_reads_low(meter) => lists(@passages, meter, way)
    :meter_reads_high(meter) => lists(@passages, meter, (way.1, way.0))
  }
}

spec fn is_ascending(pattern: [Way]) -> Bool { pattern.strictly_sorted((a, b) => a < b) }

// The suspect has one cause, and each of its patterns lists just the ways of that cause, in order.
spec fn has_true_patterns(single: Suspect, network: Network, windows: [Books]) -> Bool {
  single.causes.size == 1
    and single.patterns.size == windows.size
    and every at, pattern in single.patterns {
      is_ascending(pattern) and every way: Way {
        pattern.has(way) == moves(single.causes[0], way, network, windows[at])
      }
    }
}

proof fn lookalikes_have_equal_patterns(singles: [Suspect], network: Network, windows: [Books]) {
  require every single in singles { has_true_patterns(single, network, windows) }

  claim every a in singles {
    every b in singles {
      if look_alike(a.causes[0], b.causes[0], network, windows) { a.patterns == b.patterns }
    }
  } by {
    prove every at in 0..windows.size { a.patterns[at] == b.patterns[at] } by {
      same_members_sorted(a.patterns[at], b.patterns[at], (x, y) => x < y)
    }
  }
}
