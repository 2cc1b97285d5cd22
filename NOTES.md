# Notes

## Open questions about the spec
- Where does a group rank if only some of its causes are far-fetched? A leak beside the edge looks just like the meter there reading wrong. If that meter has to be out by more than half its tolerance in the other direction, it's "another instrument" for the leak, but not for its own fault. Rule 17 would part the two, and rule 3 forbids that. So they stay together, and rank as the leak does.

## Rules that must always hold
1. The zones' imbalances add up exactly to the imbalance of the whole network.
2. A missing reading is never treated as zero.
3. Explanations that my meters can't tell apart are always reported together.
4. If nothing leaks and every meter is within its tolerance, nothing is reported.
5. If just one thing is wrong, always in the same direction, and it's reported, then the real cause is among the explanations. The part of it that silence didn't hide has a size in the range that's given.
6. Readings that are refused change nothing.
7. A restart that's refused changes nothing.
8. If just two things are wrong, each always in the same direction, and there are two or more findings, then the real pair is listed, unless the answer says that there were too many. The part of each that silence didn't hide has a size in its range.
9. Pairs that my meters can't tell apart are always reported together.
10. A missed register reading loses no flow and invents none. If nothing else is missing, not even a swap's final reading, and every register was read at the opening and in the latest interval, then each zone's imbalance is what it would have been with none missed, within the limits on rollover and stretch.
11. A register that's always read gives the same answers as an ordinary meter that's given the differences. Across a swap, that's what the old register counted plus what the new one did, and it's missing if the final reading is.
12. Rules 1 to 9 hold with registers and swaps too. A register is within its tolerance if each of its stretches is, taken as a whole.
13. Given its final and starting readings, a swapped register gives the same answers as one that counted the same flow and was never swapped, within the limit on rollover.
14. A swap that's refused changes nothing.
15. A swap changes no answer until that register is next read.
16. The unit that I choose changes no cause or ranking, whatever the percentages are.
17. A cause that needs another instrument to be out by more than half its tolerance, in any window, ranks below every cause that doesn't, unless rule 3 ties that one to a cause that does. Exactly half isn't more, and each finding assumes the other findings.
18. No cause or pair that fits is dropped to save time, and no size's range gets wider.
19. After a swap with no final reading, the register is silent through that whole stretch, and counts on from the reading that ends it.

## Other rules that a user would notice
- Only whole numbers are taken, so a user with fractions picks a smaller unit.
- A tolerance is a hard limit on every reading, and not a standard deviation. So a meter that's always 1% high, with a tolerance of 2%, is a good meter for ever, and a leak that's smaller than the tolerances around it is never reported.
- While a meter at the edge is silent, the zones behind it are left out, and "the whole network" is the rest.
- An unmetered inflow is a cause too, since otherwise good meters would be blamed for a zone that gains.
- Zones and meters share one set of names, in which "outside" is taken. A meter can't have the same zone at both ends.
- A percentage is from 0 to 100, with up to four places. Tolerances are added up and judged exactly. The `tolerance` that a balance shows is rounded down.
- A store with no opening level is balanced from its first reading on. An ordinary meter can't be given an opening level.
- Pools are listed in the order of their zones' names. Findings have the largest first, by the `likely` size of their first cause. That's rounded, so two of nearly the same size may change places in another unit.
- A pool's `intervals` is the most that any one of its zones spent in it.
- "High" and "low" go by a meter's own direction, so one that overstates a backward flow reads low.
- A gauge that's always off by the same amount is never reported.
- An instrument that errs both ways may be two findings, or none if its errors have cancelled out in every window. A gauge that reads low and then comes right has drifted both ways, so it may be reported just as drifting up.
- A size's range is rounded outward to whole numbers, so `at_least` can be 0. `likely` is the middle of the range. `at_most` is none only if any amount of the fault could be cancelled out: by another fault, or by itself if silence has made a meter lead out of a pool and back into it. Then `likely` is `at_least`.
- A pair's sizes cover the window in which the less clear of its faults shows best, and the shortest if several tie. If no window shows both, it's the longer of the two in which each shows best, so one size can start at 0. If silence hid a fault all through that window, its size is "at least 0".
- Opposite causes can be a pair, such as one meter reading high and also low. Their sizes have no upper end, since they can cancel out.
- A fault that has ended is reported until the tolerances cover it in each window that has it, or until `restart()`. The shortest such window can be up to three times as long as the time since the fault began.
- A restart drops the intervals of a store that's still waiting for its level, and of a register that's still waiting for its reading.
- A store or a register that a restart doesn't name keeps its reading from the last interval, even if that was missing. If there's been no interval since the opening, it keeps its opening one.
- The longest stretch is 1,000 intervals, and isn't a caller's option.
- A stretch that a register is silent through adds nothing to any tolerance.
- A swap's readings are taken partway through an interval, so neither begins or ends a stretch. A register that had no stretch under way is still silent until it's read, and a swap doesn't lengthen the 1,000 intervals.
- A restart that gives a register `none` names it, and so cancels its swaps since the last interval.
