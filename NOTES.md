# Notes

## Open questions about the spec
None.

## Rules that must always hold
1. Each of my events is either paired once or listed once as unmatched.
2. Only events with equal labels are paired.
3. Two events are never paired when dropping both would cost less.
4. The itemized costs add up exactly to the distance, and each is the price that I set.
5. No other way of pairing my events costs less than the distance.
6. The delay that was found is one that I allowed, and no other that I allowed gives a smaller distance.
7. A full ranking has each stored sequence once, compared with my costs and delay, and never puts a farther one before a nearer one.
8. My call is only refused for the fault that its `Problem` names.
9. The nearest few are exactly the start of the full ranking, ties included.
10. With free shifts, no other cheapest pairing at that delay has a smaller total of offsets, and `:offset_too_large` is only for an offset of the one that's taken.

## Other rules
- If several pairings cost the same, the same input always gets the same one, but which one isn't promised. With free shifts, it's one of those that rule 10 allows.
- Pairs with one label never cross: the earlier expected event gets the earlier observed one.
- Labels are compared byte for byte, and may be empty.
- If one stored sequence can't be compared, the whole ranking fails, even if I ask for the nearest 0.
- With nothing stored, an empty range of delays is refused. With any other delay the ranking is empty, whatever the costs are.
- A printed comparison has no rows for events that were on time, and replaces control characters in labels.
