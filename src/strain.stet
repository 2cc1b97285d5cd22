// Works out how near their limits a suspect needs the other instruments to be, which sets its rank.

import ./books { Books, Transfer }
import ./evidence { Evidence }
import ./network { Network }
import ./suspects { Cause, Suspect, SuspectId }

// The lowest ranks first.
pub data Strain {
  // It needs another instrument to be out by more than half its tolerance, in some window.
  is_far_fetched: Bool,
  // What it would leave unexplained in the clearest window, if every tolerance were half as large.
  left: i128,
}

pub Strain is Ordered

// The strict evidence of each window is made when a finding first needs it, and then kept.
pub type Strains {
  network: read Network,
  windows: [Books],
  suspects: [Suspect],
  strict: List<Evidence>,
}

pub fn Strains.new(network: Network, windows: [Books], suspects: [Suspect]) -> Strains {
  Strains { network, windows, suspects, strict: [] }
}

// The strain of each of these suspects, if the other faults are real. One that has no rival is
// given none, since it ranks first anyway.
pub fn Strains.of_each(
  edit self,
  clearest: Size,
  fitting: [SuspectId],
  other_faults: [SuspectId],
) -> Map<SuspectId, Strain> {
  var strains = Map.of(fitting, id => (id, Strain { is_far_fetched: false, left: 0 }))
  if fitting.size == 1 { return strains }
  if @strict.is_empty() {
    @strict = List.filled_by(@windows.size, window => Evidence.strict(@windows, window, @suspects))
  }

  // The clearest window goes first, since every suspect has to be tried in that one.
  others = List<Size>.filled_by(@windows.size, at => at).filter(at => at != clearest)
  for window in [clearest] + others {
    edit strict = @strict[window]
    strict.assume_only(other_faults)
    for id, edit strain in strains {
      if strain.is_far_fetched { continue }
      left = strict.left_by([id], window)
      if window == clearest { strain.left = left }

      // Causes that look alike can't be parted, so they're all far-fetched if one is.
      strain.is_far_fetched = left > 0 and @suspects[id].causes.any(cause => {
        own = own_transfers(cause, @network, @windows[window])
        own.is_empty() or not strict.is_explained_with_leeway([id], own)
      })
    }
  }

  strains
}

// What a faulty meter measured. A gauge needs none, since it always looks like a leak or an inflow,
// for which it's another instrument.
fn own_transfers(cause: Cause, network: Network, books: Books) -> List<Transfer> {
  if cause is not (:meter_reads_high(_) | :meter_reads_low(_)) { return [] }
  meter = network.meters.find_where(meter => meter.name == cause.name())
  books.transfers.filter(transfer => transfer.meter == meter)
}
