# Notes

## Rules that must always hold
They hold for ordinary meters, stores and registers, with or without swaps.

1. The zones' imbalances add up exactly to the imbalance of the whole network.
2. A missing reading is never treated as zero.
3. Explanations that my meters can't tell apart are always reported together, and so are such pairs.
4. If nothing leaks and every meter is within its tolerance, nothing is reported. A register is within its tolerance if each of its stretches is, taken as a whole.
5. If just one or two things are wrong, each always in the same direction, then the truth is listed. One fault, if it's reported, has its real cause among the explanations. Two faults, if there are two or more findings, are among the pairs, unless the answer says that there were too many. The part of each that silence didn't hide has a size in the range that's given.
6. No cause or pair that fits is dropped to save time.
7. A cause that needs another instrument to be out by more than half its tolerance, in any window, ranks below every cause that doesn't, unless rule 3 ties that one to a cause that does. Exactly half isn't more, and each finding assumes the other findings.
8. The unit that I choose changes no cause or ranking, whatever the percentages are.
9. An interval, a restart or a swap that's refused changes nothing.
10. A register that's always read gives the same answers as an ordinary meter that's given the differences, or across a swap, the amount that rule 12 gives.
11. A missed register reading loses no flow and invents none. If nothing else is missing, not even a swap's final reading, and every register was read at the opening and in the latest interval, then each zone's imbalance is what it would have been with none missed, within the limits on rollover and stretch.
12. A swap changes no answer until that register is next read. Given its final and starting readings, its amount is what the old register counted plus what the new one did, so it gives the same answers as one that counted the same flow and was never swapped, within the limit on rollover. With no final reading, it's silent through that whole stretch, and counts on from the reading that ends it.

## Other rules that a user would notice
- Zones and meters share one set of names, in which "outside" is taken. A meter can't have the same zone at both ends.
- Tolerances are added up and judged exactly. The `tolerance` that a balance shows is rounded down.
- Pools are listed in the order of their zones' names. Findings have the largest first, by the `likely` size of their first cause. That's rounded, so two of nearly the same size may change places in another unit.
- A pool's `intervals` is the most that any one of its zones spent in it.
- "High" and "low" go by a meter's own direction, so one that overstates a backward flow reads low.
- A gauge that's always off by the same amount is never reported.
- An instrument that errs both ways may be two findings, or none if its errors have cancelled out in every window. A gauge that reads low and then comes right has drifted both ways, so it may be reported just as drifting up.
- A size's range is rounded outward to whole numbers, so `at_least` can be 0. `likely` is the middle of the range. `at_most` is none only if any amount of the fault could be cancelled out: by another fault, or by itself if silence has made a meter lead out of a pool and back into it. Then `likely` is `at_least`.
- A pair's sizes cover the window in which the less clear of its faults shows best, and the shortest if several tie. If no window shows both, it's the longer of the two in which each shows best, so one size can start at 0. If silence hid a fault all through that window, its size is "at least 0".
- Opposite causes can be a pair, such as one meter reading high and also low. Their sizes have no upper end, since they can cancel out.
- The shortest window that has the start of a fault can be up to three times as long as the time since then.
- A stretch that a register is silent through adds nothing to any tolerance.
- A swap's readings are taken partway through an interval, so neither begins or ends a stretch. A register that had no stretch under way is still silent until it's read, and a swap doesn't lengthen the 1,000 intervals.
- A restart drops the intervals of a store that's still waiting for its level, and of a register that's still waiting for its reading.
- A restart that gives a register `none` names it, and so cancels its swaps since the last interval.
