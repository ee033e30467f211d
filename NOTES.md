# Notes

## Rules that must always hold
Offsets and costs are measured after the stretch and the delay.

1. Each of my events is either paired once or listed once as unmatched.
2. Two events are only paired if their labels are equal and that costs less than dropping both, even if one is optional. A tie isn't paired.
3. The itemized costs add up exactly to the distance, and each is the price that I set. A missing event with an optional label costs nothing, and is still listed. An extra event has the usual price, whatever its label.
4. The stretch and the delay that were found are ones that I allowed, and no way of pairing my events costs less than the distance, at those or at any others that I allowed.
5. With free shifts, no other cheapest pairing at that stretch and delay has a smaller total of offsets.
6. Naming a label as optional never makes a distance larger.
7. A full ranking has each stored sequence once, compared with my costs, stretch, delay and optional labels, and never puts a farther one before a nearer one. The nearest few are exactly its start, ties included.
8. My call is only refused for the fault that its `Problem` names. `:offset_too_large` is only for an offset of the pairing that's taken.
9. My drift's line counts each moment once, so with one pair at each, it's the line through the pairs. Doubling a hit, with another label at the same expected time and the same offset as its moment, never changes the trend, the rate or the total.
10. An event whose label the other side lacks, or an observed one that's out of reach at every allowed stretch and delay, adds about as much time to a search as to one comparison, however many stretches I allow. There are two exceptions:
    - An observed event that the steps jump over costs a check for each expected event that does so, or stays in the search if that's quicker.
    - A few far events stay in the search if dropping them would make a list with bursts the shorter one.

## Other rules
- An expected time that doesn't fit in an Int at some allowed stretch is refused even if that stretch wouldn't win.
- If the rules above allow several pairings, the same input always gets the same one, but which one isn't promised.
- Pairs with one label go by my own times even if a stretch brings two together: the earlier expected event gets the earlier observed one.
- A label may be empty.
- With nothing stored, a ranking is never refused for its costs.
- A report replaces control characters in labels.
- A report's rows go by observed time. A missing event's row goes where it was due, after the stretch and the delay.
