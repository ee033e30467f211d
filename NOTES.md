# Notes

## Open questions about the spec
- **What unit is the distance in?** Victor and Purpura charge 1 for an unmatched event and a fraction for a shift, but fractions in floating point don't add up exactly. So the caller gives two whole-number costs, and the distance is in their unit. `victor_purpura()` gives the textbook's number.
- **What is drift?** It's taken to be a steady change in how late the paired events are, as when one clock runs slow. It's reported, and never corrected for: only a constant delay is.
- **Who stores the sequences that are ranked?** The caller does, and passes them in. The package saves nothing.
- **How sure should a trend be?** It takes three standard errors however few pairs there are, so jitter alone is called a trend in 19% of comparisons with three pairs, and 9% with four. Student's t would keep that low at every size, but would miss more real drift in short rhythms.
- **With free shifts, which events should pair?** Any largest pairing costs the same, and the one that's taken ignores distance: one stray tap before a perfect performance makes every tap early. The alternative is to take the one with the least total offset, or to refuse a shift cost of 0.
- **Should a ranking itemize every stored sequence?** It does, so its memory grows with the number stored times the number observed. The alternative is an option to keep only the nearest few.
- **What if the best delay doesn't fit in an Int?** That takes times over 2^63 apart. `:best` returns the best one that fits, and doesn't say so. The alternative is to refuse the call.
- **Should an empty range of delays be refused when nothing is stored?** `rank` returns an empty ranking, so the caller's mistake only shows once something is stored.

## Rules that must always hold
1. Each of my events is either paired once or listed once as unmatched.
2. Only events with equal labels are paired.
3. Two events are never paired when dropping both would cost less.
4. The itemized costs add up exactly to the distance, and each is the price that I set.
5. No other way of pairing my events costs less than the distance.
6. The delay that was found is one that I allowed, and no other that I allowed gives a smaller distance.
7. A ranking has each stored sequence once, compared with my costs and delay, and never puts a farther one before a nearer one.
8. My call is only refused for the fault that its `Problem` names.

## Other rules
- If several pairings cost the same, the same input always gets the same one, but which one isn't promised. With free shifts, it needn't pair the nearest events, so a call can fail with `:offset_too_large` although another pairing's offsets would fit.
- Pairs with one label never cross: the earlier expected event gets the earlier observed one.
- Labels are compared byte for byte, and may be empty.
- If one stored sequence can't be compared, the whole ranking fails. With nothing stored, the ranking is empty, whatever the costs and the delay are.
- A printed comparison has no rows for events that were on time, and replaces control characters in labels.
