// What it means for the meters not to tell two causes apart. This is only for claims, and calls
// none of the code that they judge.

import ./books { Books, Pool, Transfer }
import ./flow { Way }
import ./network { Network }
import ./suspects { Cause }

// With each of its causes, the list has every other one that looks the same.
pub spec fn is_complete(causes: [Cause], network: Network, windows: [Books]) -> Bool {
  every cause in causes {
    every other: Cause {
      if is_possible(other, network) and look_alike(cause, other, network, windows) {
        causes.has(other)
      }
    }
  }
}

// The cause names a part of the network that could have such a fault.
pub spec fn is_possible(cause: Cause, network: Network) -> Bool {
  match cause {
    :leak(zone) | :unmetered_inflow(zone) => network.zones[1..].has(zone)
    :meter_reads_high(meter) | :meter_reads_low(meter) => network.has_meter(meter)
    :gauge_drifts_down(store) | :gauge_drifts_up(store) => network.has_store(store)
  }
}

// In every window, whatever one cause could do to the balances, the other could too.
pub spec fn look_alike(a: Cause, b: Cause, network: Network, windows: [Books]) -> Bool {
  every books in windows {
    every way: Way {
      moves(a, way, network, books) == moves(b, way, network, books)
    }
  }
}

// Whether a cause lets more pass from one account to another than the books show.
pub spec fn moves(cause: Cause, way: Way, network: Network, books: Books) -> Bool {
  back = (way.1, way.0)
  match cause {
    :leak(zone) | :gauge_drifts_down(zone) => escapes_by(zone, way, network, books.pools)
    :unmetered_inflow(zone) | :gauge_drifts_up(zone) => escapes_by(zone, back, network, books.pools)
    :meter_reads_low(meter) => passes_by(meter, way, network, books.transfers)
    :meter_reads_high(meter) => passes_by(meter, back, network, books.transfers)
  }
}

// The way leads to the outside, from a pool that has this zone.
pub spec fn escapes_by(zone: Str, way: Way, network: Network, pools: [Pool]) -> Bool {
  way.1 == 0
    and way.0 < pools.size
    and any member, _ in pools[way.0] { network.zones.get(member) == zone }
}

// This meter has measured something along the way.
pub spec fn passes_by(meter: Str, way: Way, network: Network, transfers: [Transfer]) -> Bool {
  any transfer in transfers {
    (transfer.from, transfer.to) == way
      and transfer.meter is some(index)
      and network.meters.get(index)?.name == meter
  }
}
