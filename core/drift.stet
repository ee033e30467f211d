// Summarizes how the offsets of a comparison's pairs change over time, by a least-squares line.

import big { Integer }

// A drift is only called one if it's over this many hundredths of a standard error, so that jitter
// passes for it about 1% of the time. Up to 15 pairs, they're Student's t.
table trend_threshold(pairs: Int) -> Int {
  3    => 6366
  4    => 992
  5    => 584
  6    => 460
  7    => 403
  8    => 371
  9    => 350
  10   => 336
  11   => 325
  12   => 317
  13   => 311
  14   => 305
  15   => 301
  else => 300
}

// Whether the observed events get later and later, or earlier and earlier.
pub type Trend = steady | falling_behind | running_ahead

// The line that best fits the pairs' offsets against their expected times.
pub data Drift {
  // It's steady unless `total` is over one unit of time, and stands out from the jitter.
  trend: Trend,
  // How much the offset grows per unit of expected time, as given. At 0.01, the observed intervals
  // are too long by 1% of the expected ones, on top of any stretch.
  rate: F64,
  // How much the line rises from the first pair to the last.
  total: F64,
  mean_offset: F64,
  // The root mean square of the offsets' distances from the line.
  jitter: F64,
}

pub Drift is Shown {
  fn text(self) -> Text {
    total = @total.round_to(1).to_fixed(1)  // Rounding first keeps a tiny fall from being "-0.0".
    "{@trend.name.replace("_", " ")}, {total} from first to last, jitter {@jitter.to_fixed(1)}"
  }
}

pub data Point { time: Int, offset: Int }

// It's none if the points are all at one time, or if there are fewer than three, since any two lie
// on a line.
pub fn fit(points: [Point]) -> Drift? {
  if points.size < 3 { return none }
  first = try points.min_by(point => point.time)
  last = try points.max_by(point => point.time)
  if first.time == last.time { return none }

  // This stays in whole numbers up to each figure's last division. Whole offsets often put a line
  // exactly on the edge of a trend, where a float's rounding could tip it either way.
  spread = covariation(points, point => point.time, point => point.time)
  rise = covariation(points, point => point.time, point => point.offset)
  variation = covariation(points, point => point.offset, point => point.offset)
  misfit = variation.mul(spread).sub(rise.pow(2))
  whole_rise = rise.mul(Integer.from_i128(i128(last.time) - first.time))
  count = Integer.from_int(points.size)

  // A change of one unit can come from rounding times to whole numbers.
  is_over_a_unit = whole_rise.abs().compare(spread) > 0
  threshold = trend_threshold(points.size)
  stands_out =
    rise.mul_int(100).pow(2).mul_int(points.size - 2).compare(misfit.mul_int(threshold.pow(2))) > 0
  direction: Trend = if rise.negative { :running_ahead } else { :falling_behind }
  Drift {
    trend: if is_over_a_unit and stands_out { direction } else { :steady },
    rate: ratio(rise, spread),
    total: ratio(whole_rise, spread),
    mean_offset: ratio(exact_sum(points, point => point.offset), count),
    jitter: ratio(misfit, spread.mul(count.pow(2))).sqrt(),
  }
}

// The covariance of x and y, times the square of the number of points.
fn covariation(points: [Point], x: fn(Point) -> Int, y: fn(Point) -> Int) -> Integer {
  sum_x = exact_sum(points, point => x(point))
  sum_y = exact_sum(points, point => y(point))
  products = exact_sum(points, point => i128(x(point)) * y(point))
  products.mul_int(points.size).sub(sum_x.mul(sum_y))
}

// Big numbers are slow, so terms are gathered in an i128 for as long as they fit.
fn exact_sum(points: [Point], term_of: fn(Point) -> i128) -> Integer {
  var total = Integer.from_int(0), batch = i128(0)
  for point in points {
    term = term_of(point)
    if batch.checked_add(term) is some(sum) {
      batch = sum
    } else {
      total = total.add(Integer.from_i128(batch))
      batch = term
    }
  }

  total.add(Integer.from_i128(batch))
}

fn ratio(dividend: Integer, divisor: Integer) -> F64 {
  dividend.divide_to_float(divisor) else panic("a line through two different times is finite")
}
