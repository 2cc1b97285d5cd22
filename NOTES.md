# Notes

## Open questions about the spec
- **Fractional readings.** The spec promises exact sums "with whole-number readings", and says nothing of others. Only whole numbers are taken, so a user with fractions picks a smaller unit.
- **What a tolerance means.** It's taken as a limit on every reading, and not as a standard deviation. So a meter that's always 1% high, with a tolerance of 2%, is a good meter for ever, and a leak that's smaller than the tolerances around it is never reported.
- **The whole network, while a meter at its edge is silent.** Nobody can know its imbalance then. The zones behind that meter are left out for those intervals, and "the whole network" is the rest.
- **Zones that gain.** The spec names leaks and faulty meters. An unmetered inflow is offered as an explanation too, since otherwise good meters would be blamed for it.

## Rules that must always hold
1. The zones' imbalances add up exactly to the imbalance of the whole network.
2. A missing reading is never treated as zero.
3. Explanations that my meters can't tell apart are always reported together.
4. If nothing leaks and every meter is within its tolerance, nothing is reported.
5. If just one thing is wrong and it's reported, the real cause is among the explanations, and its real size is in the range that's given.
6. Readings that are refused change nothing.
