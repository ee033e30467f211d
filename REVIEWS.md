# Reviews

## 2027-01-08, at 82e3f5f
I found two bugs, and no wrong distance, pairing, ranking or refusal, and no panic. Below, a shift costs 1, `unmatched` is 50 and the delay is fixed at 0, unless a case says otherwise. Times are from an optimized build.

### What I tried
Everything went through a separate program that imports the package.
- 100,000 drawn comparisons and 8,000 rankings, with up to seven events a side, against an independent model in exact arithmetic. They mixed ties, empty lists, the ends of Int's range, free shifts, optional labels and each kind of delay and stretch. The comparisons also checked the drift, the printed rows, that pairs don't cross, and that no `:offset_too_large` was needless. All agreed.
- The ticket's seven cases, and labels that are empty, wide, combining or hold control characters.
- About 50 timings, with up to a million events: metronomes, bursts, drifting clocks, `unmatched` from 50 to 10,000,000, and the same call with and without optional labels.

### Bugs
**1. A steady player who strikes two drums together is often told that they drift.**
- Input: a kick and a hat are both expected at 0, 500, 1000 and 1500. Each beat is played off by a random whole number from -20 to 20, with no drift, and both of its hits land together.
- Right answer: `:steady` about 99 times in 100. README.md says that jitter alone "passes for a trend in about 1% of tries, or fewer with many pairs", and its only exception is coarse times.
- What it did: it gave a trend in 17% of 5,000 tries. For example, hits at -8, 503, 999 and 1510 are "steady" for the kick alone, and "falling behind" once the hat is there too, with the same line and jitter. The answers do follow README.md's table of standard errors, so it's the 1% that fails. Giving each hit up to 3 more units of its own error hardly changes these rates:

| False trends | 1 label on each beat | 2 labels | 3 labels |
|-|-|-|-|
| 4 beats | 1% | 17% | 30% |
| 16 beats | 1% | 6% | 12% |
| 200 beats | 0.3% | 4% | 9% |

**2. Labels that only one side has turn a search for the stretch from under a second into minutes.**
- Input: expected "t" at `1000 * k` and observed "t" at `1001 * k`, for k below 3,600. The observed log also has a million other events, "j{k}" at `3 * k`. The stretch is `:best_between(990_000, 1_010_000, 2)`, which is README.md's step for an hour.
- Right answer: distance 50,000,000 at a stretch of 1,001,000, in a second or two. Those other events can't pair at any stretch, and README.md says that such labels "add little to a search's time". The search takes 0.6 s without them, and one comparison with them at a fixed stretch takes 0.6 s.
- What it did: it gave that answer after 260 s. With the delay `:best_between(-500, 500)`, it took 277 s, against 5.5 s without them. With 100,000 such labels it took 11 s, and with a million events under one label that's only expected, 81 s.

### For the owner to decide
Each of these follows the documented rules, but could hurt a user.
- **Optional events pair over only half of the usual gap** (the open question in NOTES.md). Ghosts expected at 0, 500, 1000 and 1500, and played at 0, 530, 1060 and 1590, are "falling behind" if the label isn't optional. If it is, two are missing and extra, and the drift is unknown. The ticket asked for their timing to be judged "just as today".
- **A clock that slips by whole cycles is called steady.** Expect 3,600 cycles 1,000 apart, and observe them 1,010 apart. Events pair with their neighbors' partners, so the drift is "steady, -3.0 from first to last", though the last cycle is 35,990 late. README.md says to raise `unmatched`, but it's still steady at 500 and at 5,000, with 99% of the events paired. It's "falling behind" at 1,000,000.
- **A stored sequence that's full of optional events can beat the right one.** With "ghost" optional, kick 0, ghost 262, snare 500 is at 12 from the ticket's bar, and at 2 from the same kick and snare with a ghost every 65.
- **With free shifts, a fine search for the stretch takes minutes, though every stretch ties.** With 36,000 events a side, `:best_between(800_000, 1_250_000, 2)` took 129 s. Giving no stretch got the same answer in 7 ms.
- **Some slow calls aren't in README.md's tables.** With `:best`, 1,000 even beats among a million jittered ones took 43 s, and 100,000 a side took 126 s. At a fixed delay, the nearest five of 1,000 patterns of 16 events, among a million, took 56 s.
