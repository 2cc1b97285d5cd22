# flowbalance
Where the flow goes missing. This Stet package keeps running balances across a network of meters and stores, and tells a probable leak from a meter that reads wrong. It suits water, parts, messages or anything else that should add up.

Add it to a project with `stet add DIR local/flowbalance`, where DIR is this folder. It uses no ports.

```stet
import local/flowbalance { Monitor, Network, Tolerance, outside }

fn main() {
  var network = Network()
  network.add_store("tower", Tolerance { units: 20 })
  network.add_junction("town")
  network.add_meter("well", outside, "tower", Tolerance { percent: 1 })
  network.add_meter("main", "tower", "town", Tolerance { percent: 1 })
  network.add_meter("homes", "town", outside, Tolerance { percent: 2 })

  // A meter's reading is what passed in the interval. A store's is its level at the end.
  var monitor = Monitor(network, [("tower", 5000)])
  monitor.record([("well", 1200), ("tower", 5195), ("main", 1000), ("homes", 900)])
  monitor.record([("well", 1200), ("tower", 5400), ("main", none), ("homes", 905)])

  for pool in monitor.balances().pools {
    Console.print("{pool.zones.join(" + ")}: {pool.balance.imbalance()} missing")
  }

  diagnosis = monitor.diagnose()
  for finding in diagnosis.findings {
    Console.print("Over the last {finding.intervals} intervals:")
    for place, group in finding.ranking {
      for explanation in group { Console.print("  {place + 1}. {explanation}") }
    }
  }

  match diagnosis.pairs {
    :listed(pairs) => for pair in pairs {
      Console.print("Or, over the last {pair.intervals}: one of {pair.first}, with one of {pair.second}")
    }
    :too_many => Console.print("Too many pairs of faults fit to list them")
  }

  for gap in diagnosis.gaps { Console.print("{gap.zone} went unchecked") }
}
```
```text
tower: 5 missing
tower + town: 90 missing
town: 100 missing
Over the last 2 intervals:
  1. a leak in town, of about 191 (94 to 289)
  1. meter homes reading low, of about 191 (94 to 289)
```
demo/main.stet is a longer program, with five days in the life of a town's water supply.

## What you give it
- **Zones** are junctions, which hold nothing, and stores, whose level is read by a gauge. A meter joins two zones, or a zone and `outside`. Where zones are joined with no meter, add one and never read it.
- **A tolerance** is the most that a good instrument is ever out by: `units`, plus `percent` of its reading. Allow in `units` for rounding, and for meters that aren't read at quite the same moment.
- **Readings** are whole numbers, all in one unit. For fractions, pick a smaller unit. A flow that runs backward is negative. A reading that's `none`, or is left out, is missing. An unknown or repeated name fails with a `Problem`.

## Registers
A register is a meter that shows a running total. Its reading is the total at the end of the interval, so a missed reading loses nothing: the next one has the sum. Registers, ordinary meters and stores may be mixed.

```stet
var network = Network()
network.add_junction("street")
network.add_meter("main", outside, "street", Tolerance { percent: 1 })
network.add_register("homes", "street", outside, Tolerance { units: 1 }, rollover: 10_000)

var monitor = Monitor(network, [("homes", 9900)])
monitor.record([("main", 100), ("homes", none)])
monitor.record([("main", 120), ("homes", none)])
Console.print("Unchecked for {monitor.balances().gaps[0].intervals} intervals")

monitor.record([("main", 80), ("homes", 170)])
whole = monitor.balances().whole
Console.print("{whole.entered} entered and {whole.left} left, give or take {whole.tolerance}")
```
```text
Unchecked for 2 intervals
300 entered and 270 left, give or take 6
```
- The intervals from one reading to the next are a *stretch*. Unless the register was swapped, its amount is the later reading less the earlier. Its tolerance is `units` for each interval, plus `percent` of the amount.
- Leave out `rollover` if the total never starts again, and any whole number is a reading. A rollover is 2 or more. With 10,000, the register shows 0 to 9,999, and the amount is the shorter way round, or forward on a tie. Any other rollover or reading fails with a `Problem`.
- Before its first reading, and since its latest, a register is silent, just like an ordinary meter. Give it an opening reading so that it counts from the start.
- Once it's read again, the zone at each end is balanced over the stretch as a whole. An amount is never shared out, so stretches that overlap at a zone are balanced together. If silence cuts the zone off in any of those intervals, it's a gap for all of them.
- Each window uses only the stretches that lie wholly inside it, and the register is silent in the rest.

Registers have these limits:
- **Half a rollover or more between readings is misread.** More than half looks like a smaller flow, or one the other way, and so does just half going backward. That can show as a fault, so read the register before it has gone half way round.
- **A flow that reverses within a stretch gets too little tolerance,** since the percent is of the net amount. A good register may then be reported. Allow for that in `units`.
- **Registers that are never all read together can leave a zone unchecked for ever.** While a register at the edge is silent, its zone is a gap all the way back through the stretches that overlap. So read all of a zone's registers in the same interval now and then.
- **The longest stretch is 1,000 intervals.** A register stays silent through a longer one, and counts on from the reading that ends it.

## Swapping a register
When a register is replaced, report the swap before you record the interval that it fell within. Give its name, the old one's final reading and the new one's starting reading. Unlike a restart, that keeps every zone's history.

```stet
// The street above.
var monitor = Monitor(network, [("homes", 5000)])
monitor.record([("main", 100), ("homes", 5090)])
monitor.swap("homes", 5130, 0)
monitor.record([("main", 100), ("homes", 50)])
whole = monitor.balances().whole
Console.print("{whole.entered} entered and {whole.left} left")

// This fitter's card has no final reading.
monitor.swap("homes", none, 7)
monitor.record([("main", 100), ("homes", 60)])
Console.print("Unchecked for {monitor.balances().gaps[0].intervals} interval")
```
```text
200 entered and 180 left
Unchecked for 1 interval
```
- That interval's reading, and later ones, are the new register's. The name, ends, tolerance and rollover stay as they were, and no answer changes until the register is next read.
- The stretch runs on through the swap, or through several. Its amount is what the old register counted plus what the new one has counted. With a rollover, each part goes the shorter way round by itself. The tolerance is worked out from the whole amount, and a swap adds nothing to it.
- **With `none` for the final reading, the register is silent from its last reading to its next,** since what the old one counted is unknown. It counts on from there, and earlier stretches are kept.
- A restart that names the register cancels its swaps since the last interval. One that doesn't name it leaves them in place.
- A name that isn't a register's, or a reading that the register can't show, fails with a `Problem` and changes nothing.

## What you get
`balances()` has what entered, left and was stored, and the imbalance, for the whole network and for each pool. Totals are i128s.
- A pool is one zone, or several while the meters between them were silent.
- A store whose level is missing is balanced once its level is read again. So are the zones at the ends of a register.
- A zone that's cut off by a silent meter at the edge, or is waiting for a level, is in no balance for those intervals, not even the whole network's. It's listed under `gaps`, since a leak there would go unseen.

`diagnose()` has findings that between them explain what the tolerances can't. It judges totals over a few windows, described below, and not single readings.
- **Having no findings means only that each window's totals are within the tolerances added up over that window.** Something may still be wrong: a fault that's smaller than the tolerances around it, one that silence hid or another cancelled out, or one that has ended. Say that a junction's two meters are each good to 1 unit, and it loses 50 in one interval. That's reported at once, but not after 24 more good intervals, when the tolerances add up to 50. So diagnose after each interval if you have to see every brief fault.
- A finding's `ranking` has every cause that fits: a leak, an unmetered inflow, a meter that reads high or low, or a gauge that drifts.
- A cause is *far-fetched* if it needs another instrument to be out by more than half its tolerance, in any window. It ranks below every cause that isn't. Otherwise, causes go by how much they'd leave unexplained over the finding's `intervals` if every tolerance were halved.
- Causes that the readings can't tell apart share a group, so show the whole group. If one of them is far-fetched, they all rank as if they were.
- Each has a `size`, with `likely`, `at_least` and `at_most`. It's a total over the finding's `intervals`, which are the latest ones, and leaves out any in which silence hid the fault.
- The findings are one set of faults, chosen greedily. Each one's causes and sizes assume one of the explanations in each of the others, and it doesn't say which.

**Show the diagnosis's `pairs` beside its findings,** since with two faults the findings alone can send a crew to the wrong place. Two meters in a row that read low can show as a leak and an inflow. When there are two or more findings, `pairs` lists every two causes that explain all the readings, by the same windows and tolerances.
- A pair means any one of its `first` causes with any one of its `second`. The meters can't tell the causes on one side apart.
- Each cause has a `size`, which assumes only the other side. Both are totals over the pair's `intervals`, which are the latest ones.
- Each pair is listed once. They aren't ranked, and the same readings always give the same order.
- None is listed if no pair is enough, or if there are fewer than two findings. So two faults that look like one still show as one finding.
- If too many fit, `pairs` is `:too_many`, and none is listed. The limit is under Speed, below.
- **With three faults or more, the real causes may not be listed, and a real size may be outside its range.** Other sets of three or more that fit just as well aren't shown, and three faults can look like a pair.

Several windows are tried, so that a long good run doesn't hide a new leak. Each ends with the latest interval. One covers them all, and for each power of two, one starts after the last odd multiple of it that's less than the number of intervals. So after 10 intervals, the windows have the last 1, 2, 4, 6 and 10. None is more than three times as long as the one before.

After a repair, `restart()` forgets the past, and keeps the stores' levels and the registers' totals from the last interval, even those that were missing. If you've mended a gauge, give its true level, as in `restart([("tower", 5400)])`. Otherwise its last wrong level is kept, and the correction is reported as a new fault. Likewise, give the total of a register that you've replaced, unless you've reported the swap. A store or a register that's given `none` counts from its first reading on. An unknown name, an ordinary meter's name, a repeated name or a total that the register can't show fails with a `Problem`.

## What's proved, and what's tested
The proofs take the network as it's stored. That it has the ends, tolerances and rollovers that you gave is only tested.

Proved, for every call that finishes:
- **The pools' imbalances add up exactly to the whole network's.** That each of them matches the readings is only tested.
- **Pools are formed from just the readings that you gave.** Each value goes to the meter or store of that name, and one that's `none` or left out stays missing. That holds in every window, and for opening readings.
- **A missing reading is never treated as zero. Only the forming of each interval's pools is proved.** A silent meter's two zones go in the same pool. A pool isn't balanced in an interval that ends with one of its levels missing, or one of its stretches unfinished. The rest is only tested: that a waiting pool is carried on to the next interval, that no pool is larger than it has to be, that the right readings are added to each, and that whatever is still waiting is left out of the answers and listed under `gaps`.
- **A register's reading ends a stretch that goes back to its last reading,** unless it had none or that would be more than 1,000 intervals. With no swap, the amount is their difference. With a rollover, it's just what passed, if that was less than half a turn either way, or half a turn forward.
- **A stretch runs on through a swap.** Its amount is just what passed the old register and the new one, if each part is within that limit on rollover. With no final reading, the register's next reading ends no stretch.
- **A swap waits for the next interval,** which applies each one once, in order, before its own readings. A restart cancels just the waiting swaps of the registers that it names.
- **After a restart, each store or register that you named has the reading that you gave.** Every other has its reading from the last interval, even if that was missing, or its opening one if there's been no interval since. That a restart forgets the past is only tested.
- **Causes that the meters can't tell apart are reported together,** in one group of a finding, or on one side of a pair. Two causes are alike if they could move amounts between just the same pools, in the same direction, in every window, even if only silence makes it so. The proof takes each window's pools and totals as they are. Which groups and pairs are reported is only tested, and so is listing two pairs together when they're alike but their sides aren't.
- **With fewer than two findings, no pairs are listed,** and `pairs` is never `:too_many`.
- **An interval, a restart or a swap that's refused leaves the monitor as it was.** Each is refused if it has a total that its register can't show. Otherwise, it's refused just in these cases:
  - An interval repeats a name, or has one that isn't a meter's or a store's.
  - A restart repeats a name, or has one that isn't a store's or a register's.
  - A swap's name isn't a register's.

Only tested, on random networks of up to six zones, with missing readings, and with none, some or all of their meters registers:
- Every figure in `balances()` matches a slow model that keeps every reading, after each interval and each restart, with and without swaps.
- The diagnosis matches a slow model that tries every group of pools in every window, with up to three faults. There's a finding just when some group doesn't add up. The findings explain everything between them, and each has just the causes that fit every window, in the right order, with the far-fetched ones last.
- With two or more findings, the pairs are just those that the model finds by trying every two causes, each once. So pairs that would give the same readings are listed together.
- Nothing is reported while nothing leaks and every instrument is within its tolerance, even at its very edge.
- If there's a single fault, in one direction, and it's reported, then its real cause is listed. The part of it that silence didn't hide is from `at_least` to `at_most`.
- If there's a single fault, and no instrument is otherwise out by more than half its tolerance, then the real cause is in the first group.
- If there are two faults, each in one direction, and two or more findings, then the real pair is listed. The part of each that silence didn't hide is in its range.
- If there are only leaks, however many, each finding lists a leak.
- A size's range is no wider than its window's totals make it. For a meter that had different pools at both its ends at different times, that's only tested on examples.
- The same causes are found and ranked, whatever unit the readings are in, with percentages that use all four places.
- After a restart, the diagnosis is that of a new monitor with the same opening readings.
- Given its final and starting readings, a swapped register gives the same answers as one that counted the same flow and was never swapped. With or without the final one, a swap changes no answer until the register is next read. The tests above of the diagnosis against its model, of good instruments and of one or two faults have swaps in about half their runs that have registers.
- Missed register readings change no zone's imbalance, if nothing else is missing or swapped, and every register was read at the opening and in the latest interval.
- A register that's always read and never swapped gives the same answers as an ordinary meter that's given the differences. Before its first reading and since its latest, it gives those of a silent one.

Nothing is proved about the flow solver, the search for pairs, the tolerances, the sizes or the order of a ranking, or that a diagnosis finishes. Indexes and sums that aren't proved safe are checked at run time.

## Speed
bench/main.stet times a grid of zones.

| Zones | Intervals | Leaks | Readings missing | Recording one | Diagnosing | Memory |
|-:|-:|-:|-:|-:|-:|-:|
| 100 | 1,000 | 20 | 1% | 0.1 ms | 0.05 s | 7 MB |
| 256 | 168 | 40 | 10% | 0.3 ms | 0.3 s | 27 MB |
| 1,024 | 100 | 20 | 1% | 0.8 ms | 0.1 s | 28 MB |
| 1,024 | 100 | 2,000 | 1% | 0.7 ms | 10 s | 31 MB |
| 1,024 | 8,760 | 20 | 1% | 1.7 ms | 0.6 s | 130 MB |
| 1,024 | 8,760 | 20 | 10% | 4.5 ms | 11 s | 1.1 GB |
| 10,000 | 100 | 20 | 1% | 14 ms | 1.4 s | 230 MB |

bench/shapes.stet times three harder networks. The pipe has one leak, and the grid seeps all over. Both have precise meters only at the edge. The trunk main feeds each district directly, and a tenth of those leak.

| Network | Intervals | Readings missing | Findings | Causes | Diagnosing | Memory |
|-|-:|-:|-:|-:|-:|-:|
| A pipe of 2,000 zones | 720 | 1% | 1 | 2,002 | 1.9 s | 48 MB |
| A pipe of 10,000 zones | 720 | 1% | 1 | 10,002 | 41 s | 230 MB |
| A trunk with 200 districts | 8,760 | 1% | 20 | 60 | 4.6 s | 980 MB |
| A trunk with 500 districts | 8,760 | 1% | 50 | 150 | 29 s | 3.4 GB |
| A grid of 40 by 40 | 24 | none | 8 | 11,323 | 3.5 s | 25 MB |
| A grid of 48 by 48 | 24 | none | 11 | 22,148 | 10 s | 38 MB |

Three things make a diagnosis slow, and they multiply:
- **Many causes.** Each one that fits is tried in every window, and sized, at a cost that grows with the network. Loose meters inside precise ones let a leak be almost anywhere, so a pipe that's five times as long takes about twenty times as long.
- **Many findings.** Each is worked out assuming all the others. Tolerances that are too tight give a finding for nearly every zone, so they're as slow as the row with 2,000 leaks.
- **Many different pools,** which also take most of the memory. Missing readings make them, and each has a total for every meter around it. A zone with hundreds of meters is in a new pool in most intervals, so the trunk with 200 districts has a million totals after a year. With no reading missing, it takes 0.01 s and 7 MB. Registers make fewer pools, and `restart()` forgets them.

With registers for all their meters, those networks take about as long to record, and half the time or less to diagnose, since missed readings leave fewer pools. Swapping every register in every interval adds little to that.

While any register is waiting for its next reading, the intervals since its last are held back, up to 999 of them. Each `balances()` or `diagnose()` goes through those again, and the `record()` that ends the wait catches up on them all. With 999 held, a diagnosis took 1 s and 80 MB for 1,024 zones, and 17 s and 750 MB for 10,000.

Looking for pairs adds little to those times, but each pair that fits takes time to list. So there's a limit, of 20 million divided by the number of totals in the windows that don't add up, and never less than 100. A window has a total for each meter and two for each store, and more if silence has put them between different pools at different times. A pair counts once, however many causes are on its sides. For instance, 200 meters that were read once allow 100,000 pairs, and 2,000 meters that are out in each of 8 windows allow 1,250. bench/pairs.stet took 1.1 s to list 44,100 pairs among 420 zones, which is near their limit, and 4 s to find that there were too many among 10,000.
