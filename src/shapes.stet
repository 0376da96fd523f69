// Fits the three response shapes to the mean yield at each rate, by least squares.
import ./blocks { RateMean }
import ./trial { second_rate }

pub table Shape | title: Str              | nickname: Str | technical_name: Str {
  hump          | "Smooth hump"           | "Hump"        | "Quadratic"
  line_plateau  | "Line that levels off"  | "Line"        | "Linear-plateau"
  curve_plateau | "Curve that levels off" | "Curve"       | "Quadratic-plateau"
}

// All three shapes have one formula. With dose = min(rate - origin, join),
// yield = base + slope * dose - bend * dose^2. A hump has no join, and a line has no bend.
pub data Curve {
  origin: F64,  // the lowest rate tested
  base: F64,
  slope: F64,
  bend: F64,  // never negative, since a curve that bends upward has no point of diminishing returns
  join: F64,  // the dose at which yield levels off, which may be infinite
}

pub fn Curve.yield_at(self, rate: F64) -> F64 {
  dose = min(rate - @origin, @join)
  @base + (@slope - @bend * dose) * dose
}

// The squared distances from the curve to the means, counted once for each strip.
pub fn Curve.lack_of_fit(self, means: [RateMean]) -> F64 {
  means.sum(mean => F64(mean.strips) * (mean.yield - @yield_at(F64(mean.rate))).powi(2))
}

// The means must be in rising order of rate.
pub fn fit(shape: Shape, means: [RateMean]) -> Curve {
  require means.size >= 3

  match shape {
    :hump => fit_hump(means)
    :line_plateau => search_joins(means, join => fit_line_plateau(means, join))
    :curve_plateau => search_joins(means, join => fit_curve_plateau(means, join))
  }
}

fn dose_of(mean: RateMean, means: [RateMean]) -> F64 { F64(mean.rate - means[0].rate) }

fn fit_hump(means: [RateMean]) -> Curve {
  // The bend is found from the part of dose^2 that no straight line accounts for.
  square = regress(means, dose => dose, mean => dose_of(mean, means).powi(2))
  bulge = regress(means, dose => square.at(dose) - dose * dose, mean => mean.yield)
  bend = max(bulge.slope, 0.0)
  line = regress(means, dose => dose, mean => mean.yield + bend * dose_of(mean, means).powi(2))
  Curve {
    origin: F64(means[0].rate),
    base: line.at(0.0),
    slope: line.slope,
    bend,
    join: F64.infinity(),
  }
}

fn fit_line_plateau(means: [RateMean], join: F64) -> Curve {
  line = regress(means, dose => min(dose, join), mean => mean.yield).rising()
  Curve { origin: F64(means[0].rate), base: line.at(0.0), slope: line.slope, bend: 0.0, join }
}

// This bend makes the curve flat just as it reaches the join.
fn fit_curve_plateau(means: [RateMean], join: F64) -> Curve {
  line = regress(
    means,
    dose => min(dose, join) - min(dose, join).powi(2) / (2.0 * join),
    mean => mean.yield,
  ).rising()
  bend = line.slope / (2.0 * join)
  Curve { origin: F64(means[0].rate), base: line.at(0.0), slope: line.slope, bend, join }
}

// A straight line through the point (x, y).
data Line { x: F64, y: F64, slope: F64 }

fn Line.at(self, x: F64) -> F64 { @y + @slope * (x - @x) }

// The closest line that doesn't fall. A plateau is a ceiling that yield climbs to, never a floor.
fn Line.rising(self) -> Line { Line { ..self, slope: max(@slope, 0.0) } }

// The least-squares line of y on x, where x is a function of the dose.
fn regress(means: [RateMean], x_of: fn(F64) -> F64, y_of: fn(RateMean) -> F64) -> Line {
  strips = F64(means.sum(mean => mean.strips))
  x = means.sum(mean => F64(mean.strips) * x_of(dose_of(mean, means))) / strips
  y = means.sum(mean => F64(mean.strips) * y_of(mean)) / strips
  var variation = 0.0, covariation = 0.0
  for mean in means {
    gap = x_of(dose_of(mean, means)) - x
    variation += F64(mean.strips) * gap * gap
    covariation += F64(mean.strips) * gap * (y_of(mean) - y)
  }

  Line { x, y, slope: covariation / variation }
}

// Finds the join that fits best. A trial can't tell the joins up to its second rate apart, so the
// search starts there, at the first rate that is known to reach the plateau.
fn search_joins(means: [RateMean], curve_for: fn(F64) -> Curve) -> Curve {
  second = second_rate(means.map(mean => mean.rate))
  doses = means.filter(mean => mean.rate >= second).map(mean => dose_of(mean, means))
  var joins = dips(doses, join => curve_for(join).lack_of_fit(means))

  // Yield may level off only beyond the trial. A share of 0 puts the join at infinity.
  span = dose_of(means[means.size - 1], means)
  joins.push(span / minimize(1.0, 0.0, share => curve_for(span / share).lack_of_fit(means)))

  curve_for(joins.min_by(join => curve_for(join).lack_of_fit(means)) else panic("one was pushed"))
}

const max_stretches = 64

// The error can have a dip between each pair of tested rates, so each of those gaps is searched.
// If there are many, their dips are slight. They're then searched several at a time, and again more
// finely around the best, which keeps the time from growing as the square of their number.
fn dips(doses: [F64], error_at: fn(F64) -> F64) -> List<F64> {
  if doses.size == 1 { return [] }  // The second rate is the highest, so there's no gap.
  var first = 0, last = doses.size - 1
  loop {
    stretches = min(last - first, max_stretches)
    ends = List.filled_by(stretches + 1, i => first + (last - first) * i / stretches)
    found = List.filled_by(stretches, i => {
      minimize(doses[ends[i]], doses[ends[i + 1]], join => error_at(join))
    })

    if stretches == last - first { return found }
    best = found.find_min_by(join => error_at(join)) else panic("there are stretches")
    (first, last) = (ends[max(best - 3, 0)], ends[min(best + 4, stretches)])
  }
}

const samples = 16
const zooms = 10  // Each narrows the search 8 times, so the last is finer than a billionth.

// Finds where `error_at` is least between two points, by sampling ever closer to the best sample.
fn minimize(from: F64, to: F64, error_at: fn(F64) -> F64) -> F64 {
  var start = from, end = to, best = from
  for _ in 0..zooms {
    points = List.filled_by(samples + 1, i => start + (end - start) * F64(i) / F64(samples))
    at = points.find_min_by(point => error_at(point)) else panic("there are samples")
    (start, best, end) = (points[max(at - 1, 0)], points[at], points[min(at + 1, samples)])
  }

  best
}
