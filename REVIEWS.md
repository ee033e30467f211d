# Reviews

## 2027-01-08, at 82e3f5f
I found two bugs, and no wrong distance, pairing, ranking or refusal, and no panic. Below, a shift costs 1, `unmatched` is 50 and the delay is fixed at 0, unless a case says otherwise. Times are from an optimized build.

### What I tried
Everything went through a separate program that imports the package.
- 100,000 drawn comparisons and 8,000 rankings, with up to seven events a side, against an independent model in exact arithmetic. They mixed ties, empty lists, the ends of Int's range, free shifts, optional labels and each kind of delay and stretch. The comparisons also checked the drift, the printed rows, that pairs don't cross, and that no `:offset_too_large` was needless. All agreed.
- The ticket's seven cases, and labels that are empty, wide, combining or hold control characters.
- About 50 timings, with up to a million events: metronomes, bursts, drifting clocks, `unmatched` from 50 to 10,000,000, and the same call with and without optional labels.

### Bugs
**1. A steady player who strikes two drums together is often told that they drift.**
- Input: a kick and a hat are both expected at 0, 500, 1000 and 1500. Each beat is played off by a random whole number from -20 to 20, with no drift, and both of its hits land together.
- Right answer: `:steady` about 99 times in 100. README.md says that jitter alone "passes for a trend in about 1% of tries, or fewer with many pairs", and its only exception is coarse times.
- What it did: it gave a trend in 17% of 5,000 tries. For example, hits at -8, 503, 999 and 1510 are "steady" for the kick alone, and "falling behind" once the hat is there too, with the same line and jitter. The answers do follow README.md's table of standard errors, so it's the 1% that fails. Giving each hit up to 3 more units of its own error hardly changes these rates:

| False trends | 1 label on each beat | 2 labels | 3 labels |
|-|-|-|-|
| 4 beats | 1% | 17% | 30% |
| 16 beats | 1% | 6% | 12% |
| 200 beats | 0.3% | 4% | 9% |

**2. Labels that only one side has turn a search for the stretch from under a second into minutes.**
- Input: expected "t" at `1000 * k` and observed "t" at `1001 * k`, for k below 3,600. The observed log also has a million other events, "j{k}" at `3 * k`. The stretch is `:best_between(990_000, 1_010_000, 2)`, which is README.md's step for an hour.
- Right answer: distance 50,000,000 at a stretch of 1,001,000, in a second or two. Those other events can't pair at any stretch, and README.md says that such labels "add little to a search's time". The search takes 0.6 s without them, and one comparison with them at a fixed stretch takes 0.6 s.
- What it did: it gave that answer after 260 s. With the delay `:best_between(-500, 500)`, it took 277 s, against 5.5 s without them. With 100,000 such labels it took 11 s, and with a million events under one label that's only expected, 81 s.

### For the owner to decide
Each of these follows the documented rules, but could hurt a user.
- **Optional events pair over only half of the usual gap** (the open question in NOTES.md). Ghosts expected at 0, 500, 1000 and 1500, and played at 0, 530, 1060 and 1590, are "falling behind" if the label isn't optional. If it is, two are missing and extra, and the drift is unknown. The ticket asked for their timing to be judged "just as today".
- **A clock that slips by whole cycles is called steady.** Expect 3,600 cycles 1,000 apart, and observe them 1,010 apart. Events pair with their neighbors' partners, so the drift is "steady, -3.0 from first to last", though the last cycle is 35,990 late. README.md says to raise `unmatched`, but it's still steady at 500 and at 5,000, with 99% of the events paired. It's "falling behind" at 1,000,000.
- **A stored sequence that's full of optional events can beat the right one.** With "ghost" optional, kick 0, ghost 262, snare 500 is at 12 from the ticket's bar, and at 2 from the same kick and snare with a ghost every 65.
- **With free shifts, a fine search for the stretch takes minutes, though every stretch ties.** With 36,000 events a side, `:best_between(800_000, 1_250_000, 2)` took 129 s. Giving no stretch got the same answer in 7 ms.
- **Some slow calls aren't in README.md's tables.** With `:best`, 1,000 even beats among a million jittered ones took 43 s, and 100,000 a side took 126 s. At a fixed delay, the nearest five of 1,000 patterns of 16 events, among a million, took 56 s.

## 2027-01-08, a second review, at 761a26e
I found one more bug, a slow search, and no wrong answer or panic. The code hasn't changed since the review above, so its two bugs stand. The same costs and delay apply unless a case says otherwise, and events have one label.

### What I tried
I looked where that review didn't, through separate programs that add the package with `stet add`.
- 4,000 drawn comparisons of 8 to 150 events a side, against the textbook's table at every allowed stretch and every delay that could matter. They mixed many ties, up to eight labels, optional labels, free shifts and stretches down to 1. The distance, stretch, delay and `victor_purpura()` all agreed, and no pairs crossed.
- The ticket's promise about calls with no optional label, against the package at ee1a7bf. Those 4,000 inputs got the same pairs and reports. A caller that passes `compare` as a function, and has claims of its own, still compiles and proves. On 18 workloads the times were the same within this machine's noise, except that a search for the stretch with 300,000 labels was 3% to 27% slower, in three sets of runs.
- README.md's three examples, its figures for a ranking's memory, its table of steps, and `stet prove deps` in a user's project.
- About 70 timings: like recordings in milliseconds and in nanoseconds, doubled events, wide tolerances, and a short pattern in a long recording.
- False trends on 3 to 1,000 beats, with missed and stray taps, free shifts and searches.
- Reports with a million rows, with a very long label, and with offsets at the ends of Int's range.

### Bug
**3. With a range of delays, observed events that are far out of reach turn a search for the stretch from seconds into minutes.**
- Input: an hour's pattern against a long log. Expected at `10_000 * k` for k below 360, and observed at `10_010 * k` for k below 1,000,000. The delay is `:best_between(-500, 500)`, and the stretch is `:best_between(900_000, 1_100_000, 2)`, which has README.md's step for an hour.
- Right answer: distance 49,982,000 at a delay of 0 and a stretch of 1,001,000, in about five seconds. Only the first 400 observed events are within reach at any allowed stretch and delay, and a range of delays is README.md's advice for long sequences. With the log cut to its first 500 events, the call takes 4.5 s, and finds the same stretch and delay. With the whole log and the delay fixed at 0, it takes 1 s.
- What it did: it gave that answer after 242 s. With 100,000 observed events it took 22 s. Unlike bug 2, this needs no label that only one side has, and doesn't happen at a fixed delay.

### For the owner to decide
Each of these follows the documented rules, but could hurt a user. The first three report a trend for someone who keeps perfect time.
- **One missed tap and one stray tap make a trend, if shifts are free or `unmatched` is high.** Expect 16 taps, 500 apart from 0. Play them exactly, but leave out 4000 and add 7750. That's "steady" with `unmatched` at 50 or 1,000. At 5,000, or with free shifts, the later taps pair with their neighbors, and it's "falling behind, 623.2 from first to last", with nothing missing or extra. With jitter of 20 and the two slips placed at random, free shifts gave a trend in 15% of tries on 16 beats, 44% on 64 and 66% on 200. README.md says to raise `unmatched` to see a large drift, and doesn't warn of this.
- **A search for the stretch turns a constant lag into a change of tempo, if the delay is left out.** Play those 16 taps each 20 late, with `:best_between(800_000, 1_250_000, 1_000)`. It finds a stretch of 1,004,000, and says "running ahead, -30.0 from first to last". With no stretch, or with the delay `:best`, it's "steady".
- **README.md's own steps can skip 1,000,000, so that a sequence drifts against itself.** Compare 121 taps, 500 apart, with themselves, with `:best` and `:best_between(800_000, 1_250_000, 666)`, the table's step for a minute. The distance is 366, and it's "falling behind, 12.0 from first to last". With its other step, 166, the distance is 55, and it's "running ahead".
- **One long label is paid for in every row of a report.** A report of 100,000 late taps is 1 GB if one extra event has a label of 10,000 bytes. A million late taps without it make 48 MB.
- **A pattern that isn't there can be slow to rule out.** README.md gives 3 s for 50 events among a million with `:best`. With `unmatched` from 250 to 1,000,000, an excerpt took 5 s, and 50 unrelated events took 27 s to 42 s.
