// Bounds what can be saved over a whole range of delays.
//
// It lets each event of a track's shorter side choose its own delay in the range, and its nearest
// partner, even if another event wants the same one. No real pairing can do better.

import ./costs { Costs }
import ./tracks { Mark, Track }

// The delays from `low` to `high`, both included. None of them saves more than `ceiling`, or makes
// more than `most_pairs` pairs. A coincidence is two events of a track that one of them lines up.
pub data Range { low: Int, high: Int, ceiling: Int, most_pairs: Int, coincidences: i128 }

// A track's times, in order. A chooser coincides with a partner at the delay `partner - chooser`.
type Lane { choosers: List<Int>, partners: List<Int> }

pub type Survey { lanes: List<Lane>, costs: Costs }

pub fn Survey.new(tracks: [Track], costs: Costs) -> Survey {
  Survey { lanes: tracks.map(track => Lane.new(track)), costs }
}

fn Lane.new(track: Track) -> Lane {
  if track.expected.size <= track.observed.size {
    Lane { choosers: times(track.expected), partners: times(track.observed) }
  } else {
    Lane { choosers: mirrored_times(track.observed), partners: mirrored_times(track.expected) }
  }
}

fn times(marks: [Mark]) -> List<Int> { marks.map(mark => mark.time) }

// Swapping the sides negates each delay, and running time backward negates it again. The -1 lets
// the smallest Int be mirrored too.
fn mirrored_times(marks: [Mark]) -> List<Int> { marks.reversed().map(mark => -1 - mark.time) }

// Cuts the delays from `low` to `high` into parts of one width, and bounds each. Every part is
// narrowed to its outermost coincidences, and left out if it has none.
pub fn Survey.divide(self, low: Int, high: Int, width: i128) -> List<Range> {
  require low <= high, width >= 1

  empty = Range {
    low: Int.max_value(),
    high: Int.min_value(),
    ceiling: 0,
    most_pairs: 0,
    coincidences: 0,
  }

  var parts = List.filled(Int((i128(high) - low) / width) + 1, empty)
  for lane in @lanes { lane.add_to(edit parts, low, high, width, @costs) }
  parts.retain(part => part.coincidences > 0)
  parts
}

// A chooser jumps over the parts where no partner is in reach. So when few events are near each
// other, many parts cost little more than two do.
fn Lane.add_to(self, edit parts: [Range], low: Int, high: Int, width: i128, costs: Costs) {
  reach = costs.reach()
  full_saving = costs.full_saving()
  var first = 0
  for chooser in @choosers {
    origin = i128(chooser) + low
    limit = i128(chooser) + high
    first = first_not_before(@partners, first, origin)

    // The partners from `start` to before `end` are those that it coincides with in this part.
    var at = 0, start = first
    while at < parts.size {
      from = origin + width * at
      to = min(from + width - 1, limit)
      end = first_not_before(@partners, start, to + 1)
      next = if @partners.get(end) is some(time) { i128(time) } else { limit + reach + 1 }

      edit part = parts[at]
      var gap = next - to
      if start < end {
        gap = 0
        part.low = min(part.low, @partners[start] - chooser)
        part.high = max(part.high, @partners[end - 1] - chooser)
        part.coincidences += end - start
      } else if start > 0 {
        gap = min(gap, from - @partners[start - 1])
      }

      start = end
      if gap <= reach {
        part.ceiling += full_saving - Int(gap) * costs.shift
        part.most_pairs += 1
        at += 1
      } else if next - reach <= limit {
        at = Int((next - reach - origin) / width)
      } else {
        break
      }
    }
  }
}

// Finds the first time from `start` on that's at least `wanted`. It takes strides that double,
// since the answer is usually close by, but may be far off if one sequence is much the longer.
inline fn first_not_before(sorted: [Int], start: Int, wanted: i128) -> Int {
  if start == sorted.size or sorted[start] >= wanted { return start }

  var at = start + 1, stride = 1
  while at + stride <= sorted.size and sorted[at + stride - 1] < wanted {
    at += stride
    stride *= 2
  }

  at + sorted[at..].first_items(stride - 1).partition_point(time => time < wanted)
}
