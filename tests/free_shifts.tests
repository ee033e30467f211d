import cadence { Costs, compare }
import ../core/model { taps }

const free = Costs { shift: 0, unmatched: 50 }

test "one stray tap doesn't spoil a perfect performance" {
  found = compare(taps([0, 500, 750, 1500, 3000]), taps([0, 100, 500, 750, 1500, 3000]), free)
  expect found.distance == 50 and found.on_time().size == 5
  expect found.extra.map(event => event.time) == [100]
  expect found.drift()?.trend == :steady
}

test "the nearest two events are parted if that makes the total of the offsets less" {
  found = compare(taps([0, 10]), taps([-20, 6, 17]), free)
  expect found.distance == 50
  expect found.pairs.map(pair => (pair.expected_time, pair.observed_time)) == [(0, 6), (10, 17)]
  expect found.extra.map(event => event.time) == [-20]
}

test "nearness is measured after the delay" {
  found = compare(taps([0, 500, 1000, 1500]), taps([2010, 2490]), free, :fixed(1000))
  expect found.distance == 100
  expect found.pairs.map(pair => (pair.expected_time, pair.offset)) == [(1000, 10), (1500, -10)]
  expect found.missing.map(event => event.time) == [0, 500]
}

test "an offset that doesn't fit is only refused if its events are paired" {
  found = compare(taps([1]), taps([Int.min_value(), 1]), free)
  expect found.distance == 50 and found.on_time().size == 1
  expect found.extra.map(event => event.time) == [Int.min_value()]
  expect compare(taps([1]), taps([Int.min_value()]), free) fails :offset_too_large
}
