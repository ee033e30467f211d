// Summarizes how the offsets of a comparison's pairs change over time, by a least-squares line.
//
// Pairs that were expected at the same time are one moment, whose offset is the mean of theirs.
// They tend to share one timing error, so counting each would make a line look surer than it is.
//
// It all stays in whole numbers up to each figure's last division. Whole offsets often put a line
// exactly on the edge of a trend, where a float's rounding could tip it either way.

import big { Integer }

// A drift is only called one if it's over this many hundredths of a standard error, so that jitter
// passes for it about 1% of the time. Up to 15 moments, they're Student's t.
table trend_threshold(moments: Int) -> Int {
  3    => 6366
  4    => 992
  5    => 584
  6    => 460
  7    => 403
  8    => 371
  9    => 350
  10   => 336
  11   => 325
  12   => 317
  13   => 311
  14   => 305
  15   => 301
  else => 300
}

// Whether the observed events get later and later, or earlier and earlier.
pub type Trend = steady | falling_behind | running_ahead

// The line that best fits the moments' offsets against their expected times.
pub data Drift {
  // It's steady unless `total` is over one unit of time, and stands out from the moments' scatter.
  trend: Trend,
  // How much the offset grows per unit of expected time, as given. At 0.01, the observed intervals
  // are too long by 1% of the expected ones, on top of any stretch.
  rate: F64,
  // How much the line rises from the first moment to the last.
  total: F64,
  // The mean of all the pairs' offsets.
  mean_offset: F64,
  // The root mean square of all the pairs' distances from the line.
  jitter: F64,
}

pub Drift is Shown {
  fn text(self) -> Text {
    total = @total.round_to(1).to_fixed(1)  // Rounding first keeps a tiny fall from being "-0.0".
    "{@trend.name.replace("_", " ")}, {total} from first to last, jitter {@jitter.to_fixed(1)}"
  }
}

pub data Point { time: Int, offset: Int }

// What least squares needs to know of some times (t) and offsets (y). `ty` is the sum of t * y.
type Sums { count: Int, t: Integer, y: Integer, tt: Integer, ty: Integer, yy: Integer }

// The sums for the moments. Each mean offset is multiplied by `scale`, which makes them all whole.
type Means { sums: Sums, scale: Integer }

// Sums over the times' and the offsets' deviations from their means. Each is multiplied by the
// count, which makes it whole.
type Deviations {
  count: Int,
  spread: Integer,     // Of the times' deviations, squared.
  rise: Integer,       // Of each time's deviation times its offset's.
  variation: Integer,  // Of the offsets' deviations, squared.
}

// The offset at time t is `(start + slope * t) / divisor`.
type Line { start: Integer, slope: Integer, divisor: Integer }

// It's none if there are fewer than three moments, since any two lie on a line.
pub fn fit(take points: List<Point>) -> Drift? {
  points.sort_by_int(point => point.time)  // A caller may have reordered a comparison's pairs.
  moments = points.chunks_by(point => point.time)
  if moments.size < 3 { return none }

  pairs = sums_of(points, point => point.time, point => point.offset)
  span = Integer.from_i128(i128(points[points.size - 1].time) - points[0].time)
  summarize(Means.new(moments, pairs), pairs, span)
}

// `span` is the time from the first moment to the last.
fn summarize(means: Means, pairs: Sums, span: Integer) -> Drift {
  deviations = means.sums.deviations()
  line = means.line(deviations)
  change = line.slope.mul(span)
  Drift {
    trend: trend_of(deviations, change, line.divisor),
    rate: ratio(line.slope, line.divisor),
    total: ratio(change, line.divisor),
    mean_offset: ratio(pairs.y, Integer.from_int(pairs.count)),
    jitter: line.mean_square_error(pairs).sqrt(),
  }
}

// The least-squares line, which goes through the mean time and the mean offset.
fn Means.line(self, deviations: Deviations) -> Line {
  Line {
    start: @sums.y.mul(deviations.spread).sub(deviations.rise.mul(@sums.t)),
    slope: deviations.rise.mul_int(@sums.count),
    divisor: deviations.spread.mul(@scale).mul_int(@sums.count),
  }
}

// The line moves by `change / divisor` from the first moment to the last.
fn trend_of(deviations: Deviations, change: Integer, divisor: Integer) -> Trend {
  // A change of one unit can come from rounding times to whole numbers.
  is_over_a_unit = change.abs().compare(divisor) > 0
  if not (is_over_a_unit and deviations.slope_stands_out()) { return :steady }
  if change.negative { :running_ahead } else { :falling_behind }
}

// Whether the slope is more standard errors from 0 than `trend_threshold` asks. For n moments:
//
//   slope                      = rise / spread
//   sum of squared residuals   = misfit / (n * spread)
//   standard error^2           = that sum / (n - 2) / (spread / n) = misfit / ((n - 2) * spread^2)
//   (slope / standard error)^2 = rise^2 * (n - 2) / misfit
//
// The means' scale cancels out of the last. Multiplying both sides by the misfit saves a division,
// and lets a perfect line, whose misfit is 0, stand out whenever it isn't level.
fn Deviations.slope_stands_out(self) -> Bool {
  misfit = @variation.mul(@spread).sub(@rise.pow(2))
  hundredths = trend_threshold(@count)
  @rise.mul_int(100).pow(2).mul_int(@count - 2).compare(misfit.mul_int(hundredths.pow(2))) > 0
}

fn Means.new(take moments: List<[Point]>, pairs: Sums) -> Means {
  // A lone pair is its moment's mean. That's the usual case, and this saves summing them all again.
  if moments.size == pairs.count {
    return Means { sums: copy pairs, scale: Integer.from_int(1) }
  }

  // Moments of one size are summed together, so that few steps need big numbers.
  moments.sort_by_int(moment => moment.size)
  zero = Integer.from_int(0)
  var sums = Sums { count: 0, t: zero, y: zero, tt: zero, ty: zero, yy: zero }
  var scale = Integer.from_int(1)
  for alike in moments.chunks_by(moment => moment.size) {
    size = Integer.from_int(alike[0].size)
    totals =
      sums_of(alike, moment => moment[0].time, moment => moment.sum(point => i128(point.offset)))
    sums = sums.scaled(size).add(totals.scaled(scale))
    scale = scale.mul(size)
  }

  Means { sums, scale }
}

fn sums_of<T>(items: [T], t: pure fn(T) -> Int, y: pure fn(T) -> i128) -> Sums {
  Sums {
    count: items.size,
    t: sum_of_products(items, item => t(item), _ => 1),
    y: sum_of_products(items, item => y(item), _ => 1),
    tt: sum_of_products(items, item => t(item), item => t(item)),
    ty: sum_of_products(items, item => t(item), item => y(item)),
    yy: sum_of_products(items, item => y(item), item => y(item)),
  }
}

fn Sums.deviations(self) -> Deviations {
  Deviations {
    count: @count,
    spread: @tt.mul_int(@count).sub(@t.pow(2)),
    rise: @ty.mul_int(@count).sub(@t.mul(@y)),
    variation: @yy.mul_int(@count).sub(@y.pow(2)),
  }
}

// The sums if each offset is multiplied by this factor.
fn Sums.scaled(take self, factor: Integer) -> Sums {
  Sums { ..self, y: @y.mul(factor), ty: @ty.mul(factor), yy: @yy.mul(factor.pow(2)) }
}

fn Sums.add(self, other: Sums) -> Sums {
  Sums {
    count: @count + other.count,
    t: @t.add(other.t),
    y: @y.add(other.y),
    tt: @tt.add(other.tt),
    ty: @ty.add(other.ty),
    yy: @yy.add(other.yy),
  }
}

// This multiplies out the sum of the squares of `start + slope * t - divisor * y`.
fn Line.mean_square_error(self, sums: Sums) -> F64 {
  scaled = sums.scaled(@divisor)
  squares = @start.pow(2).mul_int(sums.count).add(@slope.pow(2).mul(sums.tt)).add(scaled.yy)
  products = @start.mul(@slope).mul(sums.t).sub(@start.mul(scaled.y)).sub(@slope.mul(scaled.ty))
  ratio(squares.add(products.mul_int(2)), @divisor.pow(2).mul_int(sums.count))
}

// Big numbers are slow, so terms are gathered in an i128 for as long as they fit.
fn sum_of_products<T>(items: [T], a: fn(T) -> i128, b: fn(T) -> i128) -> Integer {
  var total = Integer.from_int(0), batch = i128(0)
  for item in items {
    if a(item).checked_mul(b(item)) is some(term) and batch.checked_add(term) is some(sum) {
      batch = sum
    } else {
      product = Integer.from_i128(a(item)).mul(Integer.from_i128(b(item)))
      total = total.add(Integer.from_i128(batch)).add(product)
      batch = 0
    }
  }

  total.add(Integer.from_i128(batch))
}

fn ratio(dividend: Integer, divisor: Integer) -> F64 {
  dividend.divide_to_float(divisor) else panic("a line through two different times is finite")
}
