import random
import ./trial { Amount }

// One strip at each of the rates 20, 70, 120 and so on.
fn means_of(yields: [F64]) -> List<RateMean> {
  List.filled_by(yields.size, i => {
    RateMean { rate: Amount(20 + 50 * i), strips: 1, yield: yields[i] }
  })
}

fn expect_curve(curve: Curve, base: F64, slope: F64, bend: F64) {
  expect (curve.base - base).abs() < 1e-5
  expect (curve.slope - slope).abs() < 1e-6
  expect (curve.bend - bend).abs() < 1e-8
}

test "a hump is recovered" {
  expect_curve(fit(:hump, means_of([100.0, 145.0, 180.0, 205.0, 220.0])), 100.0, 1.0, 0.002)
}

test "a line that levels off between two rates is recovered" {
  curve = fit(:line_plateau, means_of([100.0, 150.0, 200.0, 230.0, 230.0]))
  expect_curve(curve, 100.0, 1.0, 0.0)
  expect (curve.join - 130.0).abs() < 1e-5
  expect (curve.yield_at(500.0) - 230.0).abs() < 1e-5
}

test "a curve that levels off is recovered" {
  curve = fit(:curve_plateau, means_of([100.0, 140.0, 160.0, 162.5, 162.5]))
  expect_curve(curve, 100.0, 1.0, 0.004)
  expect (curve.join - 125.0).abs() < 1e-4
}

test "a curve may level off beyond the trial" {
  curve = fit(:curve_plateau, means_of([100.0, 145.0, 180.0, 205.0, 220.0]))
  expect_curve(curve, 100.0, 1.0, 0.002)
}

test "yields that bend upward are fitted by a straight line" (shape: Shape) {
  expect_curve(fit(shape, means_of([100.0, 110.0, 160.0])), 280.0 / 3.0, 0.6, 0.0)
}

test "falling yields give a flat plateau" {
  shape: Shape = each(:line_plateau, :curve_plateau)
  expect_curve(fit(shape, means_of([130.0, 110.0, 90.0])), 110.0, 0.0, 0.0)
}

test "yield that is level from the second rate on joins there" {
  shape: Shape = each(:line_plateau, :curve_plateau)
  expect (fit(shape, means_of([100.0, 150.0, 150.0, 150.0])).join - 50.0).abs() < 1e-3
}

type Repeats = Int where 1 <= it <= 4
data Level { gap: u8, strips: Repeats, yield: u8 }

fn uneven_means(levels: [Level]) -> List<RateMean> {
  var rate = 0
  levels.map(level => {
    rate += Int(level.gap) + 1
    RateMean { rate: Amount(rate), strips: level.strips, yield: F64(level.yield) }
  })
}

// The least error of top - height * shortfall(rate) with a height of 0 or more, from raw sums.
fn model_error(means: [RateMean], shortfall: fn(F64) -> F64) -> F64 {
  var n = 0.0, sx = 0.0, sy = 0.0, sxx = 0.0, sxy = 0.0, syy = 0.0
  for mean in means {
    (w, x, y) = (F64(mean.strips), shortfall(F64(mean.rate)), mean.yield)
    (n, sx, sy) = (n + w, sx + w * x, sy + w * y)
    (sxx, sxy, syy) = (sxx + w * x * x, sxy + w * x * y, syy + w * y * y)
  }

  falling = min(sxy - sx * sy / n, 0.0)
  syy - sy * sy / n - falling * falling / (sxx - sx * sx / n)
}

fn is_allowed_join(rate: F64, means: [RateMean]) -> Bool {
  (low, high) = (F64(means[0].rate), F64(means[means.size - 1].rate))
  means.any(mean => 20.0 * (F64(mean.rate) - low) > high - low and F64(mean.rate) <= rate)
}

test "no peak or join in a plain sweep fits better" (shape: Shape, levels: [Level; 6]) {
  means = uneven_means(levels[..each(3, 4, 6)])
  error = fit(shape, means).lack_of_fit(means)
  (low, high) = (F64(means[0].rate), F64(means[means.size - 1].rate))
  for step in 1..=600 {
    top = low + (high - low) * F64(step) / 300.0
    if shape != :hump and not is_allowed_join(top, means) { continue }
    swept = model_error(means, rate => match shape {
      :hump => (top - rate).powi(2)
      :line_plateau => max(top - rate, 0.0)
      :curve_plateau => max(top - rate, 0.0).powi(2)
    })

    expect error <= swept + 1e-4
  }
}

// The sweep can't see a curve that fits well by being of the wrong kind.
test "each curve is of its own shape, whatever the yields" (shape: Shape, levels: [Level; 6]) {
  means = uneven_means(levels[..each(3, 4, 6)])
  curve = fit(shape, means)
  expect curve.origin == F64(means[0].rate) and curve.bend >= 0.0
  if shape == :hump {
    expect curve.join == F64.infinity()
    return
  }

  expect curve.slope >= 0.0 and is_allowed_join(curve.origin + curve.join, means)
  if shape == :line_plateau {
    expect curve.bend == 0.0
  } else if curve.join < F64.infinity() {
    expect (curve.slope - 2.0 * curve.bend * curve.join).abs() < 1e-9
  }
}

type Many = Int where 3 <= it <= 400

// Noisy yields that level off, at rates that are bunched around the planned ones as measured rates
// are.
fn measured_means(count: Int, seed: u32) -> List<RateMean> {
  var rng = random.new(seed), rate = 0
  top = 50.0 + 200.0 * rng.float()
  List.filled_by(count, _ => {
    rate += if rng.below(count) < 5 { 400_000 } else { 1 + rng.below(2000) }
    yield = 100.0 + 0.5 * min(F64(Amount.units(rate)), top) + 8.0 * rng.normal()
    RateMean { rate: Amount.units(rate), strips: 1, yield }
  })
}

// Each try goes through all the rates, so the time is in step with them only if the tries level
// off.
test "more rates don't mean ever more curves to try" (count: Many, seed: u32) {
  means = measured_means(count, seed)
  curve = fit_line_plateau(means, 100.0)
  var tries = 0
  _ = search_joins(means, _ => {
    tries += 1
    curve
  })

  expect tries <= 20_000
}

test "among many rates, no join at one of them fits noticeably better" (count: Many, seed: u32) {
  expect_best_join(measured_means(count, seed))
}

test "the best join is found when a dip beside it is almost as deep" {
  expect_best_join(measured_means(292, 10))
}

fn expect_best_join(means: [RateMean]) {
  error = fit(:line_plateau, means).lack_of_fit(means)
  for top in means.filter(mean => is_allowed_join(F64(mean.rate), means)) {
    // The cutoff for fitting about equally well is four times a strip's variance, which is 64.
    expect error <= model_error(means, rate => max(F64(top.rate) - rate, 0.0)) + 0.01
  }
}
