// Summarizes how the offsets of a comparison's pairs change over time, by a least-squares line.

// A drift is only called one if it's this many standard errors, so that jitter seldom passes for
// it.
const standard_errors = 3.0

// Whether the observed events get later and later, or earlier and earlier.
pub type Trend = steady | falling_behind | running_ahead

// The line that best fits the pairs' offsets against their expected times.
pub data Drift {
  // It's steady unless `total` is over one unit of time, and stands out from the jitter.
  trend: Trend,
  // How much the offset grows per unit of time. At 0.01, the observed intervals are 1% too long.
  rate: F64,
  // How much the line rises from the first pair to the last.
  total: F64,
  mean_offset: F64,
  // The root mean square of the offsets' distances from the line.
  jitter: F64,
}

pub Drift is Shown {
  fn text(self) -> Text {
    "{@trend.name.replace("_", " ")}, {@total.to_fixed(1)} from first to last, jitter {@jitter.to_fixed(1)}"
  }
}

pub data Point { time: Int, offset: Int }

// It's none if the points are all at one time, or if there are fewer than three, since any two lie
// on a line.
pub fn fit(points: [Point]) -> Drift? {
  if points.size < 3 { return none }
  first = try points.min_by(point => point.time)
  last = try points.max_by(point => point.time)
  if first.time == last.time { return none }

  // Subtracting before converting keeps the low digits of large timestamps.
  (_, times) = centered(points.map(point => difference(point.time, first.time)))
  (mean, offsets) = centered(points.map(point => difference(point.offset, first.offset)))

  spread = times.sum(time => time * time)
  rate = List.filled_by(points.size, i => times[i] * offsets[i]).sum() / spread
  misfit = List.filled_by(points.size, i => (offsets[i] - rate * times[i]).powi(2)).sum()
  rate_error = (misfit / F64(points.size - 2) / spread).sqrt()
  total = rate * difference(last.time, first.time)
  Drift {
    trend: trend_of(rate, rate_error, total),
    rate,
    total,
    mean_offset: F64(first.offset) + mean,
    jitter: (misfit / F64(points.size)).sqrt(),
  }
}

// A change of one unit can come from rounding times to whole numbers.
fn trend_of(rate: F64, rate_error: F64, total: F64) -> Trend {
  if total.abs() <= 1.0 or rate.abs() <= standard_errors * rate_error { return :steady }
  if rate > 0.0 { :falling_behind } else { :running_ahead }
}

fn difference(a: Int, b: Int) -> F64 { F64(i128(a) - b) }

// Returns the mean, and the values less their mean.
fn centered(values: [F64]) -> (F64, List<F64>) {
  mean = values.sum() / F64(values.size)
  (mean, values.map(value => value - mean))
}
