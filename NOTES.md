# Notes

## Open questions about the spec
- **Are two exceptions to rule 16 acceptable?** An observed event that the steps jump over costs a check for each expected event that does so. A million of those, each jumped by 100 beats, add 0.4 s to 1 s to a search and 0.15 s to one comparison. And a few far events stay in a search if dropping them would make a list with bursts the shorter one, which can be 100 times slower. README.md's section on speed gives both.

## Rules that must always hold
Offsets and costs are measured after the stretch and the delay.

1. Each of my events is either paired once or listed once as unmatched.
2. Only events with equal labels are paired.
3. Two events are only paired when that costs less than dropping both, even if one is optional. A tie isn't paired.
4. The itemized costs add up exactly to the distance, and each is the price that I set.
5. No other way of pairing my events costs less than the distance.
6. The stretch and the delay that were found are ones that I allowed, and no other allowed stretch and delay give a smaller distance.
7. A full ranking has each stored sequence once, compared with my costs, stretch, delay and optional labels, and never puts a farther one before a nearer one.
8. My call is only refused for the fault that its `Problem` names.
9. The nearest few are exactly the start of the full ranking, ties included.
10. With free shifts, no other cheapest pairing at that stretch and delay has a smaller total of offsets, and `:offset_too_large` is only for an offset of the one that's taken.
11. A call needn't give a stretch. It then takes my times as written, and answers just as a fixed stretch of 1,000,000 does.
12. A missing event with an optional label costs nothing, and is still listed. An extra event has the usual price, whatever its label.
13. Naming a label as optional never makes a distance larger.
14. A call needn't name any optional labels. It then charges for every missing event, and takes no longer for having the choice.
15. My drift's line counts each moment once, so with one pair at each, it's the line through the pairs. Doubling a hit, with another label at the same expected time and the same offset as its moment, never changes the trend, the rate or the total.
16. An event whose label the other side lacks, or an observed one that's out of reach at every allowed stretch and delay, adds about as much time to a search as to one comparison, however many stretches I allow.

## Other rules
- An expected time that doesn't fit in an Int at some allowed stretch is refused, even if that stretch wouldn't win, or the delay would bring the time back. A high that no step lands on isn't an allowed stretch.
- If several pairings cost the same, the same input always gets the same one, but which one isn't promised. With free shifts, it's one of those that rule 10 allows.
- Pairs with one label never cross: the earlier expected event, by my own times, gets the earlier observed one.
- Labels are compared byte for byte, and may be empty.
- Naming an optional label twice, or one that no expected event has, changes nothing in a comparison.
- If one stored sequence can't be compared, the whole ranking fails, even if I ask for the nearest 0.
- With nothing stored, an empty range of delays or of stretches is refused. Otherwise the ranking is empty, whatever the costs are.
- A printed comparison has no rows for events that were on time, and replaces control characters in labels.
- A missing event's row goes where it was due, after the stretch and the delay.
