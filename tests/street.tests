// A street with one register, and short ways to record its readings.

import flowbalance { Gap, Monitor, Network, Tolerance, outside }
import ./samples { exact }

// outside -main-> street -homes-> outside, in which homes is a register.
pub fn street(homes: Tolerance = exact, rollover: Int? = none) -> Network {
  var network = Network()
  network.add_junction("street")
  network.add_meter("main", outside, "street", exact)
  network.add_register("homes", "street", outside, homes, rollover)
  network
}

pub fn record_all(edit monitor: Monitor, intervals: [(Int?, Int?)]) {
  for (main, homes) in intervals { monitor.record([("main", main), ("homes", homes)]) }
}

// The street, after homes opened at 5,000.
pub fn street_after(intervals: [(Int?, Int?)]) -> Monitor {
  var monitor = Monitor(street(), [("homes", 5000)])
  record_all(edit monitor, intervals)
  monitor
}

pub fn gap_of(intervals: Int) -> List<Gap> { [Gap { zone: "street", intervals }] }
