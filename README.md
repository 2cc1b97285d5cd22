# flowbalance
This Stet package finds where the flow goes missing. You describe a network of meters and stores, and give it their readings. It keeps running balances, tells a probable leak from a meter that reads wrong, and estimates the size of each fault. It suits water, parts, messages or anything else that should add up.

## Finding a leak
Add the package to a project with `stet add DIR local/flowbalance`, where DIR is this folder. It uses no ports. Then save this program as src/main.stet, and run it with `stet run src/main.stet`.

```stet
import local/flowbalance { Monitor, Network, Tolerance, outside }

fn main() {
  var network = Network()
  network.add_store("tower", Tolerance { units: 20 })
  network.add_junction("town")
  network.add_meter("well", outside, "tower", Tolerance { percent: 1 })
  network.add_meter("main", "tower", "town", Tolerance { percent: 1 })
  network.add_meter("homes", "town", outside, Tolerance { percent: 2 })

  // A meter's reading is what passed in the interval. A store's is its level at the end.
  var monitor = Monitor(network, [("tower", 5000)])
  monitor.record([("well", 1200), ("tower", 5195), ("main", 1000), ("homes", 900)])
  monitor.record([("well", 1200), ("tower", 5400), ("main", none), ("homes", 905)])

  for pool in monitor.balances().pools {
    Console.print("{pool.zones.join(" + ")}: {pool.balance.imbalance()} missing")
  }

  diagnosis = monitor.diagnose()
  for finding in diagnosis.findings {
    Console.print("Over the last {finding.intervals} intervals:")
    for place, group in finding.ranking {
      for explanation in group { Console.print("  {place + 1}. {explanation}") }
    }
  }

  match diagnosis.pairs {
    :listed(pairs) => for pair in pairs {
      Console.print("Or, over the last {pair.intervals}: one of {pair.first}, with one of {pair.second}")
    }
    :too_many => Console.print("Too many pairs of faults fit to list them")
  }

  for gap in diagnosis.gaps { Console.print("{gap.zone} went unchecked") }
}
```
```text
tower: 5 missing
tower + town: 90 missing
town: 100 missing
Over the last 2 intervals:
  1. a leak in town, of about 191 (94 to 289)
  1. meter homes reading low, of about 191 (94 to 289)
```
The program describes a `Network`, starts a `Monitor` with the tower's opening level, and records two intervals. Then `balances()` says how much is missing, and `diagnose()` says why. Here about 191 is missing in the town. That could be a leak, or the meter `homes` reading low, and no reading could tell the two apart. demo/main.stet is a longer program, with five days in the life of a town's water supply.

The rest of this page uses these words:
- A **zone** is a junction, which holds nothing, or a store, whose level is read by a gauge. A meter joins two zones, or is at the edge, where it joins a zone to `outside`.
- An **interval** is the time that one call of `record` covers, such as an hour. A meter whose reading is missing is **silent**.
- A **pool** is what gets a balance. It's one zone, or several for as long as the meters between them are silent. Above, `main` is silent in the second interval, so `tower + town` is a pool then. A pool's **imbalance** is what entered it, less what left or was stored.
- A **gap** is a time in which a zone is in no balance, so that a leak there would go unseen.
- A **window** is a run of intervals that ends with the latest. A diagnosis judges the totals over a few windows of different lengths, and not single readings.
- A **register** is a meter that shows a running total, which may start again from 0 at a **rollover**. A **stretch** is the intervals from one of its readings to the next. A **swap** replaces a register with a new one.
- A **finding** is one fault, with every **cause** that could explain it. A **pair** is two causes that explain all the readings between them.
- A **restart** forgets the past, as after a repair.

## What's proved, and what's only tested
The proofs take the network as it's stored. That it has the ends, tolerances and rollovers that you gave is only tested.

These are proved, for every call that finishes:
- **The pools' imbalances add up exactly to the whole network's.** That each of them matches the readings is only tested.
- **Pools are formed from just the readings that you gave.** Each value goes to the meter or store of that name, and one that's `none` or left out stays missing. That holds in every window, and for opening readings.
- **A missing reading is never treated as zero. Only the forming of each interval's pools is proved.** A silent meter's two zones go in the same pool. A pool isn't balanced in an interval that ends with one of its levels missing, or one of its stretches unfinished. The rest is only tested: that a waiting pool is carried on to the next interval, that no pool is larger than it has to be, that the right readings are added to each, and that whatever is still waiting is left out of the answers and listed under `gaps`.
- **A register's reading ends a stretch that goes back to its last reading,** unless it had none or that would be more than 1,000 intervals. With no swap, the amount is their difference. With a rollover, it's just what passed, if that was less than half a turn either way, or half a turn forward.
- **A stretch runs on through a swap.** Its amount is just what passed the old register and the new one, if each part is within that limit on rollover. With no final reading, the register's next reading ends no stretch.
- **A swap waits for the next interval,** which applies each one once, in order, before its own readings. A restart cancels just the waiting swaps of the registers that it names.
- **After a restart, each store or register that you named has the reading that you gave.** Every other has its reading from the last interval, even if that was missing, or its opening one if there's been no interval since. That a restart forgets the past is only tested.
- **Causes that the meters can't tell apart are reported together,** in one group of a finding, or on one side of a pair. Two causes are alike if they could move amounts between just the same pools, in the same direction, in every window, even if only silence makes it so. The proof takes each window's pools and totals as they are. Which groups and pairs are reported is only tested, and so is listing two pairs together when they're alike but their sides aren't.
- **With fewer than two findings, no pairs are listed,** and `pairs` is never `:too_many`.
- **An interval, a restart or a swap that's refused leaves the monitor as it was.** Each is refused if it has a total that its register can't show. Otherwise, it's refused just in these cases:
  - An interval repeats a name, or has one that isn't a meter's or a store's.
  - A restart repeats a name, or has one that isn't a store's or a register's.
  - A swap's name isn't a register's.

These are only tested, on random networks of up to six zones, with missing readings, and with none, some or all of their meters registers. The tests of the diagnosis against its model, of good instruments and of one or two faults have swaps in about half their runs that have registers.
- Every figure in `balances()` matches a slow model that keeps every reading, after each interval and each restart, with and without swaps.
- The diagnosis matches a slow model that tries every group of pools in every window, with up to three faults. There's a finding just when some group doesn't add up. The findings explain everything between them, and each has just the causes that fit every window, in the right order.
- With two or more findings, the pairs are just those that the model finds by trying every two causes, each once. So pairs that would give the same readings are listed together.
- Nothing is reported while nothing leaks and every instrument is within its tolerance, even at its very edge.
- If there's a single fault, in one direction, and it's reported, then its real cause is listed. The part of it that silence didn't hide is from `at_least` to `at_most`.
- If there's a single fault, and no instrument is otherwise out by more than half its tolerance, then the real cause is in the first group.
- If there are two faults, each in one direction, and two or more findings, then the real pair is listed. The part of each that silence didn't hide is in its range.
- If there are only leaks, however many, each finding lists a leak.
- A size's range is no wider than its window's totals make it. For a meter that had different pools at both its ends at different times, that's only tested on examples.
- The same causes are found and ranked, whatever unit the readings are in, with percentages that use all four places.
- After a restart, the diagnosis is that of a new monitor with the same opening readings.
- Given its final and starting readings, a swapped register gives the same answers as one that counted the same flow and was never swapped. With or without the final one, a swap changes no answer until the register is next read.
- Missed register readings change no zone's imbalance, if nothing else is missing or swapped, and every register was read at the opening and in the latest interval.
- A register that's always read and never swapped gives the same answers as an ordinary meter that's given the differences. Before its first reading and since its latest, it gives those of a silent one.

Nothing is proved about the flow solver, the search for pairs, the tolerances, the sizes or the order of a ranking, or that a diagnosis finishes. Indexes and sums that aren't proved safe are checked at run time.

## Readings and tolerances
Readings are whole numbers, all in one unit, so pick a smaller unit if you have fractions. A flow that runs backward is negative. A reading that's `none`, or is left out, is missing. Where zones are joined with no meter, add one and never read it. A call that's refused fails with a `Problem`, whose text says what was wrong.

You can give a store or a register an opening reading, but not an ordinary meter. One that has none counts from its first reading on.

A tolerance is `units` plus `percent` of the reading. It's the most that a good instrument is ever out by, and not a standard deviation, so a meter that's always 1% high is a good one if its tolerance is 2%. Allow in `units` for rounding, and for meters that aren't read at quite the same moment.

A `Percent` is from 0 to 100, with up to four places. You can write one as a literal, such as `1.5`. To make one from a number that's read at run time, give `Percent.units` a count of ten-thousandths of a percent. It panics outside that range, so check first.

```stet
import local/flowbalance { Percent, Tolerance }

type FourPlaces = Decimal(4)

fn read_percent(text: Str) -> Percent? {
  number = try FourPlaces.read(text)
  if 0 <= number <= 100 { Percent.units(number.units) } else { none }
}

fn main() {
  for text in ["1.5", "101"] {
    match read_percent(text) {
      some(percent) => {
        tolerance = Tolerance { percent }
        Console.print("The meter is good to {tolerance.percent}%")
      }
      none => Console.print("{text} isn't a percentage")
    }
  }
}
```
```text
The meter is good to 1.5000%
101 isn't a percentage
```

## Balances
`balances()` has what entered, left and was stored, and the imbalance, for the whole network and for each pool. Its totals are i128s.

A zone is listed under `gaps` while it's cut off by a silent meter at the edge, or is waiting for a store's level. It's then left out of every balance, and "the whole network" is the rest. A zone that's only waiting is balanced once the level is read again.

## Findings
`diagnose()` has findings that between them explain what the tolerances can't. They're one set of faults, chosen greedily. Each one's causes and sizes assume one of the explanations in each of the others, and it doesn't say which.
- A finding's `ranking` has every cause that fits: a leak, an unmetered inflow, a meter that reads high or low, or a gauge that drifts.
- A cause is *far-fetched* if it needs another instrument to be out by more than half its tolerance, in any window. It ranks below every cause that isn't. Otherwise, causes go by how much they'd leave unexplained over the finding's `intervals` if every tolerance were halved.
- Causes that the readings can't tell apart share a group, so show the whole group. If one of them is far-fetched, they all rank as if they were.
- Each cause has a `size`, with `likely`, `at_least` and `at_most`. It's a total over the finding's `intervals`, which are the latest ones, and leaves out any in which silence hid the fault.

There are several windows so that a long good run doesn't hide a new leak. One covers every interval. For each power of two, another starts after the last odd multiple of it that's less than the number of intervals. So after 10 intervals, the windows have the last 1, 2, 4, 6 and 10. None is more than three times as long as the one before.

## Pairs
Show the diagnosis's `pairs` beside its findings, since with two faults the findings alone can send a crew to the wrong place. For instance, two meters in a row that read low can show as a leak and an inflow. When there are two or more findings, `pairs` lists every pair that fits, by the same windows and tolerances. It's empty if no pair is enough.
- A pair means any one of its `first` causes with any one of its `second`. The meters can't tell the causes on one side apart.
- Each cause has a `size`, which assumes only the other side. Both are totals over the pair's `intervals`, which are the latest ones.
- Each pair is listed once. They aren't ranked, and the same readings always give the same order.
- If too many fit, `pairs` is `:too_many`, and none is listed. That limit is under Speed, below.

## Registers and swaps
A register's reading is its total at the end of the interval, so a missed reading loses nothing: the next one has the sum. You can mix registers, ordinary meters and stores. This program misses two readings, and then swaps the register twice.

```stet
import local/flowbalance { Monitor, Network, Tolerance, outside }

fn report(monitor: Monitor) {
  balances = monitor.balances()
  whole = balances.whole
  unchecked = balances.gaps.sum(gap => gap.intervals)
  Console.print("{whole.entered} entered and {whole.left} left, with a gap of {unchecked}")
}

fn main() {
  var network = Network()
  network.add_junction("street")
  network.add_meter("main", outside, "street", Tolerance { percent: 1 })
  network.add_register("homes", "street", outside, Tolerance { units: 1 }, rollover: 10_000)

  var monitor = Monitor(network, [("homes", 9900)])
  monitor.record([("main", 100), ("homes", none)])
  monitor.record([("main", 120), ("homes", none)])
  report(monitor)
  monitor.record([("main", 80), ("homes", 170)])
  report(monitor)

  // The old register ended at 210, and the new one started at 0.
  monitor.swap("homes", 210, 0)
  monitor.record([("main", 100), ("homes", 50)])
  report(monitor)

  // This fitter's card has no final reading.
  monitor.swap("homes", none, 7)
  monitor.record([("main", 100), ("homes", 60)])
  report(monitor)
}
```
```text
0 entered and 0 left, with a gap of 2
300 entered and 270 left, with a gap of 0
400 entered and 360 left, with a gap of 0
400 entered and 360 left, with a gap of 1
```
- A stretch's amount is the later reading less the earlier. Its tolerance is `units` for each interval, plus `percent` of the amount.
- With a `rollover` of 10,000, a register shows 0 to 9,999, and the amount is the shorter way round, or forward on a tie. A rollover has to be 2 or more. Leave it out if the total never starts again, and then any whole number is a reading.
- Before its first reading, and since its latest, a register is silent, just like an ordinary meter.
- Once it's read again, the zone at each end is balanced over the stretch as a whole. An amount is never shared out, so stretches that overlap at a zone are balanced together. If silence cuts the zone off in any of those intervals, it's a gap for all of them.
- Each window uses only the stretches that lie wholly inside it, and the register is silent in the rest.

Report a swap before you record the interval that it fell within. Unlike a restart, it keeps every zone's history.
- That interval's reading, and later ones, are the new register's. The name, ends, tolerance and rollover stay as they were.
- The stretch runs on through the swap, or through several. Its amount is what the old register counted plus what the new one has counted. With a rollover, each part goes the shorter way round by itself. The tolerance is worked out from the whole amount, and a swap adds nothing to it.
- With `none` for the final reading, the register is silent from its last reading to its next, since what the old one counted is unknown. It counts on from there, and earlier stretches are kept.

## Restarting after a repair
`restart()` forgets every interval. Stores and registers open at their last readings, unless you name them with new ones, or with `none`. If you've mended a gauge, give its true level, as in `restart([("tower", 5400)])`. Otherwise its last wrong level is kept, and the correction is reported as a new fault. Likewise, give the total of a register that you've replaced, unless you've reported the swap.

## Limits, and how to avoid them
A diagnosis can miss a fault, or say less than the readings do:
- **Having no findings means only that each window's totals are within the tolerances added up over that window.** A fault may be smaller than the tolerances around it, or be hidden by silence, or be cancelled out by another. One that has ended is reported only until the tolerances cover it. Say that a junction's two meters are each good to 1 unit, and it loses 50 in one interval. That's reported at once, but not after 24 more good intervals. So diagnose after each interval if you have to see every brief fault.
- **One missing reading at the edge can hide a leak that was already reported.** Say that exact meters lead into `a` and out of `b`, and the one between them is good to 100 units. Readings of 1,040, 1,000 and 1,000 along that row show a loss of exactly 40. If they come again with the last one missing, there's no finding, and just a gap of 1 for `b`. That's because `a` is now judged against the loose meter. Keep the findings of earlier diagnoses, or use registers at the edge, whose next reading brings the finding back.
- **Registers that are never all read together can blank a zone's whole history.** Their stretches overlap without end, so silence at the edge makes a gap all the way back. With two registers between `a` and `b` that are read in turn, a leak of 10,000 over 100 intervals is reported. But if the meter out of `b` misses just the 100th, there's no finding, and each zone has a gap of 100. Read all of a zone's registers in the same interval now and then.
- **The longest stretch is 1,000 intervals,** which you can't change. A register stays silent through a longer one, and counts on from the reading that ends it.
- **A size's range goes by its own window alone,** though earlier readings might narrow it. A store with no meters, and a gauge that's good to 20 units, opens at 1,000 and then reads 1,040 and 900. Its leak is given as 100 to 180 over the last interval, though the opening level shows that it's at most 140. You can't avoid this, but the real size is still in the range.
- **Several faults can look like fewer.** Two that look like one show as one finding, with no pairs, and three can look like a pair. With three or more, the real causes may not be listed, and a real size may be outside its range. Other sets of three or more that fit just as well aren't shown.

These can make a diagnosis report a fault that isn't there:
- **Skipping an interval that was refused** loses its ordinary meters' readings, but a register's next total still includes that interval. So if `main` reads 100 in the skipped interval, the street above shows an inflow of about 100. Record the interval again, with `none` for the bad reading.
- **A swap that's reported twice counts as two.** Repeating one from 5,140 to 0 shows as an inflow of 5,140, if there's no rollover. Report each swap once, since only a restart clears the mistake.
- **A swap that's reported late** comes after the new register's reading was taken for the old one's. The totals come right, but a fault of about the old register's total is still reported. If you don't have a swap's readings yet, record `none` for that register until you've reported it.
- **A restart that names a register cancels its swaps since the last interval.** If the old register counted 40 before a swap to 0, a restart that gives it 0 drops those 40, which then show as a leak. Once you've reported a swap, leave that register out of the restart.
- **Half a rollover or more between readings is misread.** More than half looks like a smaller flow, or one the other way, and so does just half going backward. Read the register before it has gone half way round.
- **A flow that reverses within a stretch gets too little tolerance,** since the percent is of the net amount. Allow for that in `units`.

## Speed
The first table has the times that bench/main.stet gives for a square grid of zones with ordinary meters.

| Zones | Intervals | Leaks | Readings missing | Recording one | Diagnosing | Memory |
|-:|-:|-:|-:|-:|-:|-:|
| 100 | 1,000 | 20 | 1% | 0.1 ms | 0.05 s | 7 MB |
| 256 | 168 | 40 | 10% | 0.3 ms | 0.3 s | 27 MB |
| 1,024 | 100 | 20 | 1% | 0.8 ms | 0.1 s | 28 MB |
| 1,024 | 100 | 2,000 | 1% | 0.7 ms | 10 s | 31 MB |
| 1,024 | 8,760 | 20 | 1% | 1.7 ms | 0.6 s | 130 MB |
| 1,024 | 8,760 | 20 | 10% | 4.5 ms | 11 s | 1.1 GB |
| 10,000 | 100 | 20 | 1% | 14 ms | 1.4 s | 230 MB |

The second table has the times that bench/shapes.stet gives for three harder networks. The pipe has one leak, and the grid seeps all over. Both have precise meters only at the edge. The trunk main feeds each district directly, and a tenth of those leak.

| Network | Intervals | Readings missing | Findings | Causes | Diagnosing | Memory |
|-|-:|-:|-:|-:|-:|-:|
| A pipe of 2,000 zones | 720 | 1% | 1 | 2,002 | 1.9 s | 48 MB |
| A pipe of 10,000 zones | 720 | 1% | 1 | 10,002 | 41 s | 230 MB |
| A trunk with 200 districts | 8,760 | 1% | 20 | 60 | 4.6 s | 980 MB |
| A trunk with 500 districts | 8,760 | 1% | 50 | 150 | 29 s | 3.4 GB |
| A grid of 40 by 40 | 24 | none | 8 | 11,323 | 3.5 s | 25 MB |
| A grid of 48 by 48 | 24 | none | 11 | 22,148 | 10 s | 38 MB |

Three things make a diagnosis slow, and they multiply:
- **Many causes may fit.** Each one is tried in every window, and sized, at a cost that grows with the network. Loose meters inside precise ones let a leak be almost anywhere, so a pipe that's five times as long takes about twenty times as long.
- **There may be many findings.** Each is worked out assuming all the others. Tolerances that are too tight give a finding for nearly every zone, so they're as slow as the first table's row with 2,000 leaks.
- **There may be many different pools,** which also take most of the memory. Missing readings make them, and each has a total for every meter around it. A zone with hundreds of meters is in a new pool in most intervals, so the trunk with 200 districts has a million totals after a year. With no reading missing, it takes 0.01 s and 7 MB. Registers make fewer pools, and `restart()` forgets them.

With registers for all their meters, the grids in the first table take about as long to record, and half the time or less to diagnose, since missed readings leave fewer pools. Swapping every register in every interval adds little to that.

While any register is waiting for its next reading, the intervals since its last are held back, up to 999 of them. Each `balances()` or `diagnose()` goes through those again, and the `record()` that ends the wait catches up on them all. With 999 held, a diagnosis took 1 s and 80 MB for 1,024 zones, and 17 s and 750 MB for 10,000.

Looking for pairs adds little to the times in the first table, but each pair that fits takes time to list. So there's a limit, of 20 million divided by the number of totals in the windows that don't add up, and never less than 100. A window has a total for each meter and two for each store, and more if silence has put them between different pools at different times. A pair counts once, however many causes are on its sides. For instance, 200 meters that were read once allow 100,000 pairs, and 2,000 meters that are out in each of 8 windows allow 1,250. bench/pairs.stet took 1.1 s to list 44,100 pairs among 420 zones, which is near their limit, and 4 s to find that there were too many among 10,000.
