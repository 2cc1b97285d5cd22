// The networks that bench/shapes.stet times, made small enough to check every answer.

import flowbalance { Cause, Explanation, Monitor }
import random
import /bench/layouts { Layout, pipe, seeping_grid, trunk }
import ./answers { only_finding }

// Each of these meters is missing in turn, for one interval.
fn with_missing_in_turn(layout: Layout, names: [Text]) -> Monitor {
  var monitor = layout.monitor()
  for missing in names {
    present = layout.meters.filter(meter => meter.name != missing)
    monitor.record(present.map(meter => (meter.name[..], some(meter.amount))))
  }

  monitor
}

fn expect_group(group: [Explanation], causes: [Cause], at_least: Int, at_most: Int) {
  expect group.size == causes.size and Set.of(group.map(each => each.cause)) == Set.of(causes)
  expect group.all(each => each.size.at_least == at_least and each.size.at_most == i128(at_most))
}

test "a leak in a pipe with loose meters could be anywhere along it" {
  layout = pipe(40)
  monitor = with_missing_in_turn(layout, List.filled_by(39, at => "meter {at + 1}"))
  finding = only_finding(monitor)
  expect finding.intervals == 39 and finding.ranking.size == 1

  ends: List<Cause> = [:meter_reads_high("meter 0"), :meter_reads_low("meter 40")]
  expect_group(finding.ranking[0], layout.zones.map(zone => Cause.leak(zone)) + ends, 3510, 4290)
}

test "each district that leaks is found, though others were pooled with the trunk" {
  monitor = with_missing_in_turn(trunk(10, 2), List.filled_by(8, at => "into {at + 2}"))
  findings = monitor.diagnose().findings
  expect findings.map(finding => finding.intervals) == [8, 8]
  for number, finding in findings {
    causes: List<Cause> = [:leak("district {number}"), :meter_reads_low("out of {number}")]
    expect_group(finding.ranking[0], causes, 2816, 3584)
  }
}

test "seepage all over a small grid could be one leak anywhere, or any meter at the edge" {
  layout = seeping_grid(8)
  var rng = random.new(1)
  finding = only_finding(layout.watch(edit rng, 24, 0))
  var causes = layout.zones.map(zone => Cause.leak(zone))
  for line in 0..8 {
    for way in ["across", "down"] {
      causes.extend([:meter_reads_high("{way} {line},0"), :meter_reads_low("{way} {line},8")])
    }
  }

  expect finding.intervals == 24 and causes.size == 96
  expect_group(finding.ranking.join([]), causes, 2304, 3840)
}
