# Reviews

## 2027-01-09, at e20243f
Two kinds of network take minutes to diagnose, and one size's range is wider than README.md says. I found no wrong balance, false alarm, lost flow or panic.

### What I tried
All of it went through a caller that added the package with `stet add`.
- 12,000 random networks of up to 25 zones and 1,100 intervals, built from known flows with up to two faults, and with every instrument at the edge of its tolerance. They had stores, registers, rollovers, swaps with and without a final reading, stretches of 998 to 1,002 intervals, and up to 40% of readings missing. Each pool's imbalance and tolerance, and each gap, matched a model of my own. No good network was reported. The real cause or pair was listed whenever NOTES.md says that it should be, with its size in range.
- By hand: swaps that are repeated, late or refused, the largest readings, and the cases under "For the owner to decide".
- Times for hubs, chains, trees and grids, changing one thing at a time. For scale, README.md's row for 1,024 zones and 8,760 intervals took 3 s here.

### Bugs
**1. A trunk main with 200 districts takes two minutes and 1.2 GB to diagnose after a year.**
- Input: a junction `trunk`, fed from outside by `main`. Each of 200 junctions has one meter from `trunk` and one to outside. All 401 are ordinary meters, good to 2%. In each of 8,760 intervals, `main` reads 208,000, the meters into 20 districts read 1,400, and the rest read 1,000. Each reading is left out at random, 1% of the time. Then call `diagnose()` once.
- Right answer: the 20 leaks, in seconds. README.md gives 2.5 s and 210 MB for five times as many zones, with the same intervals, leaks and share of missing readings. It also advises diagnosing after each interval.
- What it did: it found the 20, in 107 s and 1,257 MB. With flows that vary, it took 150 s, against 0.02 s and 41 MB with no reading missing. Just two leaks took 35 s. With 500 districts and one leak, it took 35 s and 4.3 GB.

**2. A small loss all over a grid takes minutes to diagnose, with few findings and no reading missing.**
- Input: 40 by 40 junctions, with ordinary meters along each row and down each column, from outside to outside, as in bench/main.stet. Those at the edge are good to 1 unit, and the inner ones to 100. Every zone loses 2 in each of 24 intervals: the meters down the columns read 1,000, and those along each row read 1,080, 1,078 and so on to 1,000. Then call `diagnose()` once.
- Right answer: its findings, in seconds. Seepage everywhere, with good meters only at the boundary, is an ordinary state for a water network. README.md gives 7 s for 10,000 zones with 20 leaks.
- What it did: it gave 8 findings after 164 s. Built the same way, 32 by 32 took 47 s, or 20 s for a single interval. I stopped 48 by 48 after 500 s, though it takes 0.02 s with no loss.

**3. A size's range can be wider than the readings make it.** This one is minor, since the real size is still in the range.
- Input: one store, with a gauge that's good to 20 units, and no meters. It opens at 1,000, and then reads 1,040 and 900.
- Right answer: a leak of 100 to 140. The store held at most 1,020 at first, nothing entered, and it holds at least 880 now. README.md says, as tested, that "a size's range is no wider than the readings make it".
- What it did: "a leak in tank, of about 140 (100 to 180)", over the last interval.

### For the owner to decide
These follow the ticket, README.md or NOTES.md, but could hurt a user. Unless a line says otherwise, instruments are exact, and `main` feeds a junction `street`, which the register `homes` leaves.
- **A swap that's entered twice counts as two.** `homes` last read 5,100. Swap 5,140 to 0 twice, and record 100 and 60. That shows an inflow of exactly 5,140. Only a restart, which forgets every zone's history, takes a swap back.
- **A swap that's reported late shows as a fault.** With the same numbers, record the 60 first, then report the swap once, and record 100 and 160. The totals come right, but the last interval is reported as an inflow of exactly 5,140.
- **A swap with no final reading drops the whole stretch.** `main` passed 1,000 in its two intervals, and the new register 60. There's a gap of 2 and no finding. This is the open question in NOTES.md.
- **A swap adds no tolerance for its two extra readings.** With `homes` good to 1 unit, a swap whose two parts are each 1 short is reported as a leak of 1 to 3.
- **Registers that are read in turn leave their zone unchecked.** With two of them read in alternate intervals, a loss of 80% gave only a gap, for all 6 intervals.
- **Missed readings can pass half a rollover.** With a rollover of 10,000 and 2,000 an interval, two missed readings show a leak of exactly 10,000, with no gap or other warning.
- **A flow that reverses within a stretch gets a good register reported.** With 1,000 out and 1,000 back, a 2% register that ends 10 ahead shows an inflow of 9 to 11.
- **One bad gauge reading shows as an inflow once it has come right.** A store with no meters reads 1,000, 900 and 1,000. The only finding is an unmetered inflow or a gauge drifting up, of exactly 100, though the store has gained nothing.
