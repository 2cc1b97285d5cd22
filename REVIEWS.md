# Reviews

## 2027-01-09, at e20243f
Two kinds of network take minutes to diagnose, and one size's range is wider than README.md says. I found no wrong balance, false alarm, lost flow or panic.

### What I tried
All of it went through a caller that added the package with `stet add`.
- 12,000 random networks of up to 25 zones and 1,100 intervals, built from known flows with up to two faults, and with every instrument at the edge of its tolerance. They had stores, registers, rollovers, swaps with and without a final reading, stretches of 998 to 1,002 intervals, and up to 40% of readings missing. Each pool's imbalance and tolerance, and each gap, matched a model of my own. No good network was reported. The real cause or pair was listed whenever NOTES.md says that it should be, with its size in range.
- By hand: swaps that are repeated, late or refused, the largest readings, and the cases under "For the owner to decide".
- Times for hubs, chains, trees and grids, changing one thing at a time. For scale, README.md's row for 1,024 zones and 8,760 intervals took 3 s here.

### Bugs
**1. A trunk main with 200 districts takes two minutes and 1.2 GB to diagnose after a year.**
- Input: a junction `trunk`, fed from outside by `main`. Each of 200 junctions has one meter from `trunk` and one to outside. All 401 are ordinary meters, good to 2%. In each of 8,760 intervals, `main` reads 208,000, the meters into 20 districts read 1,400, and the rest read 1,000. Each reading is left out at random, 1% of the time. Then call `diagnose()` once.
- Right answer: the 20 leaks, in seconds. README.md gives 2.5 s and 210 MB for five times as many zones, with the same intervals, leaks and share of missing readings. It also advises diagnosing after each interval.
- What it did: it found the 20, in 107 s and 1,257 MB. With flows that vary, it took 150 s, against 0.02 s and 41 MB with no reading missing. Just two leaks took 35 s. With 500 districts and one leak, it took 35 s and 4.3 GB.

**2. A small loss all over a grid takes minutes to diagnose, with few findings and no reading missing.**
- Input: 40 by 40 junctions, with ordinary meters along each row and down each column, from outside to outside, as in bench/main.stet. Those at the edge are good to 1 unit, and the inner ones to 100. Every zone loses 2 in each of 24 intervals: the meters down the columns read 1,000, and those along each row read 1,080, 1,078 and so on to 1,000. Then call `diagnose()` once.
- Right answer: its findings, in seconds. Seepage everywhere, with good meters only at the boundary, is an ordinary state for a water network. README.md gives 7 s for 10,000 zones with 20 leaks.
- What it did: it gave 8 findings after 164 s. Built the same way, 32 by 32 took 47 s, or 20 s for a single interval. I stopped 48 by 48 after 500 s, though it takes 0.02 s with no loss.

**3. A size's range can be wider than the readings make it.** This one is minor, since the real size is still in the range.
- Input: one store, with a gauge that's good to 20 units, and no meters. It opens at 1,000, and then reads 1,040 and 900.
- Right answer: a leak of 100 to 140. The store held at most 1,020 at first, nothing entered, and it holds at least 880 now. README.md says, as tested, that "a size's range is no wider than the readings make it".
- What it did: "a leak in tank, of about 140 (100 to 180)", over the last interval.

### For the owner to decide
These follow the ticket, README.md or NOTES.md, but could hurt a user. Unless a line says otherwise, instruments are exact, and `main` feeds a junction `street`, which the register `homes` leaves.
- **A swap that's entered twice counts as two.** `homes` last read 5,100. Swap 5,140 to 0 twice, and record 100 and 60. That shows an inflow of exactly 5,140. Only a restart, which forgets every zone's history, takes a swap back.
- **A swap that's reported late shows as a fault.** With the same numbers, record the 60 first, then report the swap once, and record 100 and 160. The totals come right, but the last interval is reported as an inflow of exactly 5,140.
- **A swap with no final reading drops the whole stretch.** `main` passed 1,000 in its two intervals, and the new register 60. There's a gap of 2 and no finding. This is the open question in NOTES.md.
- **A swap adds no tolerance for its two extra readings.** With `homes` good to 1 unit, a swap whose two parts are each 1 short is reported as a leak of 1 to 3.
- **Registers that are read in turn leave their zone unchecked.** With two of them read in alternate intervals, a loss of 80% gave only a gap, for all 6 intervals.
- **Missed readings can pass half a rollover.** With a rollover of 10,000 and 2,000 an interval, two missed readings show a leak of exactly 10,000, with no gap or other warning.
- **A flow that reverses within a stretch gets a good register reported.** With 1,000 out and 1,000 back, a 2% register that ends 10 ahead shows an inflow of 9 to 11.
- **One bad gauge reading shows as an inflow once it has come right.** A store with no meters reads 1,000, 900 and 1,000. The only finding is an unmetered inflow or a gauge drifting up, of exactly 100, though the store has gained nothing.

## 2027-01-09, a second review, at ebb71ee
The code is the same as above, so those bugs stand. Two more inputs take minutes to diagnose, and the ranking breaks two of its rules in small ways. I found no wrong balance, missed cause, missed pair or panic.

### What I tried
I looked at what the first review left: restarts, whether the lists of causes and pairs are complete, the ranking, and other shapes of slow input. Apart from the demo and bench/main.stet, it all went through a caller that added the package with `stet add`.
- 8,000 random networks of up to 12 zones, with up to four faults, up to 30% of readings missing, and amounts up to about 10^15. They had 15,000 restarts, mixed with swaps, refused intervals and refused restarts. At 58,000 points along the way, I compared the answers with a model of my own. It agreed on every balance and gap, on whether there's a finding, on the exact causes of a lone finding, and on the exact pairs in the 9,900 diagnoses that had several findings. It didn't model sizes or ranks.
- By hand: ranks and their ties, a change of unit, clashing and odd names, the largest readings and tolerances through swaps and restarts, and the cases under "For the owner to decide". README.md's three examples print what it says, and the demo's five days fit its story.
- Times for long pipes, grids of stores, gauges and meters that are never read, registers that are read in turn, and lists of pairs near their limit. Up to three ran at once, on four cores.

### Bugs
**1. One leak in a long pipe takes six minutes to diagnose if 1% of readings are missing.**
- Input: 2,000 junctions in a row, with 2,001 ordinary meters from outside to outside, as in bench/pairs.stet. The two at the ends are good to 5 units, and the inner ones to 500. In each of 720 intervals, the first 1,001 meters read 1,000 and the rest read 900, each give or take up to 2 at random. Each reading is left out at random, 1% of the time. Then call `diagnose()` once.
- Right answer: one finding, in seconds. With no reading missing, there's one finding with as many causes, in 1.7 s. So README.md's warning, that it's slower the more causes fit, doesn't account for it.
- What it did: it gave one finding, with 2,002 causes, after 356 s, in under 80 MB. With 1,000 junctions it took 53 s, against 0.5 s with none missing.

**2. The benchmark's own grid takes three minutes after a year with 10% of readings missing.** This is like the first review's bug 1, but needs no trunk main.
- Input: build bench/main.stet, and run it with `32 8760 20 10`.
- Right answer: the 20 leaks, in seconds. README.md gives 2.5 s for the same with 1% missing, and it took 2.4 s here. Its table has a row with 10% missing, and it doesn't say that missing readings slow a diagnosis.
- What it did: it found the 20, in 179 s and 1,557 MB. That row with 10% missing takes 1.2 s for its week, but 74 s for a year, which is `16 8760 40 10`.

**3. A cause that needs another meter to be out by its whole tolerance can rank first.** This one is minor, since every cause that fits is still listed.
- Input: junctions `a`, `b` and `c`. Exact meters lead from outside to `a` (`in`), and from `b` and `c` to outside. The meters `ab` and `ac` lead from `a` to `b` and `c`, and are good to 10%. Record (`in`, `ab`, `ac`) as (2,210, 2,000, 200) and then (2,690, 900, 1,700). The meters out of `b` and `c` read the same as those into them.
- Right answer: a leak in `b` ranks below a leak in `a`. README.md says that a cause "ranks lower if it needs other instruments to be out by more than half their tolerance". The last interval is a window by itself, and there a leak in `b` needs `ab` to be out by all of its 90. A leak in `a` needs no meter to be out at all.
- What it did: the leaks in `a` and `b` share the first group. A leak in `c` is below them, though it needs `ac` to be out by only 53% of its tolerance.

**4. The unit can change a ranking.** This one is minor too, and needs a percentage that uses its fourth place.
- Input: the same network, but with `ab` good to 0.3333%, and two such meters side by side in place of `ac`. Record one interval, in which `in` reads 4,010, the two side by side read 1,001 each, and the other three read 2,002. Then give a new monitor the same readings times 10.
- Right answer: the same ranking both times, with the leaks in `b` and `c` in one group, since each needs just the same share of the same tolerance. NOTES.md says that "the unit that you choose changes no cause or ranking", and README.md lists that as tested.
- What it did: a leak in `b` ranks second and a leak in `c` third. With the readings times 10, they share the second group.

### For the owner to decide
These follow the ticket, README.md or NOTES.md, but could hurt a user. Instruments are exact unless a line says otherwise, and `street`, `main` and `homes` are as in the first review.
- **A missed reading at the edge can hide a steady leak that the other intervals prove.** Meters lead from outside to `a`, on to `b`, and out, and the middle one is good to 100 units. Readings of 1,040, 1,000 and 1,000 show a leak of exactly 40. Record the same again with the last one missing, and there's no finding, and no gap for `a`. It happens over a year too. Take a 16 by 16 grid with the tolerances of the first review's bug 2, and one leak of 200 in each of 8,760 intervals. With 1% of readings missing, it ended with no finding, though the leak is three times the edge's tolerance whenever the edge is all read, which is about half the time.
- **Inner registers that are read in turn let one missed reading blank a zone's whole history.** README.md warns of this for registers at the edge. Two registers lead from `a` to `b`, and are read in alternate intervals. Ordinary meters bring 1,000 into `a` and take 900 out of `b`. After 100 intervals, that's a leak of exactly 10,000. If the meter out of `b` misses just the 100th, there's no finding, and both zones have a gap of 100.
- **Skipping a refused interval makes a false fault.** One bad total refuses all of an interval's readings. `homes` opens at 5,000, with a rollover of 10,000. (100, -1) is refused, and then (100, 5,200) shows an inflow of exactly 100, with no gap. README.md doesn't say that the interval has to be recorded again without that reading.
- **A restart that gives a swapped register's starting reading makes a false fault.** `homes` last read 5,100. Swap 5,140 to 0, restart with `homes` at 0, and record (100, 60). The old register's 40 is dropped, and shows as a leak of exactly 40.
- **Three bad meters can look just like two other faults.** Five meters in a row, through four junctions, read 1,000, 900, 900, 900 and 1,000. The findings and the only pair name the two end zones and the two end meters, each "of exactly 100". None of the three low meters is named.
