// A street with one register, and short ways to record its readings and to say what they show.

import flowbalance { Balances, Gap, Monitor, Network, Tolerance, outside }

pub const exact = Tolerance {}

// outside -main-> street -homes-> outside, in which homes is a register.
pub fn street(homes: Tolerance = exact, rollover: Int? = none) -> Network {
  var network = Network()
  network.add_junction("street")
  network.add_meter("main", outside, "street", exact)
  network.add_register("homes", "street", outside, homes, rollover)
  network
}

pub fn record_all(edit monitor: Monitor, intervals: [(Int?, Int?)]) {
  for (main, homes) in intervals { monitor.record([("main", main), ("homes", homes)]) }
}

// The street, after homes opened at 5,000.
pub fn street_after(intervals: [(Int?, Int?)]) -> Monitor {
  var monitor = Monitor(street(), [("homes", 5000)])
  record_all(edit monitor, intervals)
  monitor
}

// Each finding's intervals and explanations.
pub fn findings(monitor: Monitor) -> List<Text> {
  monitor.diagnose().findings.map(finding => {
    "{finding.intervals}: {finding.ranking.join([]).map(each => "{each}").join("; ")}"
  })
}

pub fn gap_of(intervals: Int) -> List<Gap> { [Gap { zone: "street", intervals }] }

// Each pool's zones, imbalance and intervals, and then each gap.
pub fn summary(monitor: Monitor) -> Text {
  Balances { pools, gaps, .. } = monitor.balances()
  balanced =
    pools.map(pool => "{pool.zones.join("+")} {pool.balance.imbalance()} in {pool.intervals}")
  (balanced + gaps.map(gap => "{gap.zone} gap of {gap.intervals}")).join(", ")
}
