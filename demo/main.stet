// Works out which rhythm a drummer was playing, and how well. Times are in milliseconds.
import cadence { Costs, Event, Sequence }

fn drums(kicks: [Int], snares: [Int]) -> List<Event> {
  kicks.map(time => Event { label: "kick", time })
    + snares.map(time => Event { label: "snare", time })
}

fn main() {
  rhythms = [
    Sequence { name: "waltz", events: drums([0, 1500], [500, 1000, 2000, 2500]) },
    Sequence {
      name: "rock",
      events: drums([0, 1000, 1250, 2000, 3000, 3250], [500, 1500, 2500, 3500]),
    },
    Sequence { name: "tresillo", events: drums([0, 750, 2000, 2750], [1500, 3500]) },
  ]

  played = drums([7184, 8191, 8446, 9200, 10215], [7690, 8700, 9709, 9840, 10720])

  // A missed hit is as bad as one that's 60 ms off.
  costs = Costs { shift: 1, unmatched: 60 }
  ranking = cadence.rank(rhythms, played, costs, :best)
  for entry in ranking { Console.print("{entry.name}: {entry.comparison.distance}") }

  Console.print("\n{ranking[0].comparison}")
}
