// Draws inputs for the scripts and the tests. A script can't import a .tests file, so this is here.
import random
import /core/tracks { Event }

// Events in no order, at times from 0 to below `span`. Their labels are "0", "1" and so on.
pub fn random_events(edit rng: random.Rng, size: Int, span: Int, labels: Int = 1) -> List<Event> {
  List.filled_by(size, _ => Event { label: "{rng.below(labels)}", time: rng.below(span) })
}
