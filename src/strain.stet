// Works out how near their limits a suspect needs the other instruments to be, which sets its rank.

import ./books { Books, Transfer }
import ./evidence { StrictEvidence }
import ./network { Network }
import ./suspects { Cause, Suspect, SuspectId }

// The lowest ranks first.
pub data Strain {
  // It needs another instrument to be out by more than half its tolerance, in some window.
  is_far_fetched: Bool,
  // What it would leave unexplained in the clearest window, if every tolerance were half as large.
  left: i128,
}

pub Strain is Ordered

// The strict evidence of each window is made when a finding first needs it, and then kept.
pub type Strains {
  network: read Network,
  windows: [Books],
  suspects: [Suspect],
  strict: List<StrictEvidence>,
}

pub fn Strains.new(network: Network, windows: [Books], suspects: [Suspect]) -> Strains {
  Strains { network, windows, suspects, strict: [] }
}

// The strain of each of these suspects, if the other faults are real. One that has no rival is
// given none, since it ranks first anyway.
pub fn Strains.of_each(
  edit self,
  clearest: Size,
  fitting: [SuspectId],
  other_faults: [SuspectId],
) -> Map<SuspectId, Strain> {
  if fitting.size == 1 {
    return Map.of(fitting, id => (id, Strain { is_far_fetched: false, left: 0 }))
  }

  @assume_only(other_faults)
  left = @strict[clearest].left_by_each(fitting)
  plausible = @plausible_in_all(clearest, left)
  Map.of(fitting, id => (id, Strain { is_far_fetched: not plausible.has(id), left: left[id] }))
}

fn Strains.assume_only(edit self, faults: [SuspectId]) {
  if @strict.is_empty() {
    @strict = List.filled_by(@windows.size, at => StrictEvidence.of(@windows, at, @suspects))
  }

  for edit strict in @strict { strict.assume_only(faults) }
}

// The suspects that aren't far-fetched in any window. What each leaves in the clearest is already
// known, so that one goes first.
fn Strains.plausible_in_all(
  edit self,
  clearest: Size,
  left: Map<SuspectId, i128>,
) -> Set<SuspectId> {
  var plausible = @plausible_in(clearest, left)
  for window in 0..@windows.size {
    if window == clearest { continue }
    left_there = @strict[window].left_by_each(plausible)
    plausible = @plausible_in(window, left_there)
  }

  Set.of(plausible)
}

// The same for one window, given what each suspect leaves there.
fn Strains.plausible_in(edit self, window: Size, left: Map<SuspectId, i128>) -> List<SuspectId> {
  left.filter_map((id, amount) => {
    if amount > 0 and @needs_another_instrument(id, window) { none } else { id }
  })
}

// For a suspect that leaves something, whether that's more than its own meter could be out by.
// Causes that look alike can't be parted, so they all need another instrument if one does.
fn Strains.needs_another_instrument(edit self, suspect: SuspectId, window: Size) -> Bool {
  @suspects[suspect].causes.any(cause => {
    own = own_transfers(cause, @network, @windows[window])
    own.is_empty() or not @strict[window].is_explained_with_leeway(suspect, own)
  })
}

// What a faulty meter measured. A gauge needs none, since it always looks like a leak or an inflow,
// for which it's another instrument.
fn own_transfers(cause: Cause, network: Network, books: Books) -> List<Transfer> {
  if cause is not (:meter_reads_high(_) | :meter_reads_low(_)) { return [] }
  meter = network.meters.find_where(meter => meter.name == cause.name())
  books.transfers.filter(transfer => transfer.meter == meter)
}
