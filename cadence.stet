// Measures how alike two sequences of timestamped events are, by the cost of shifting, adding and
// dropping events.

pub module
