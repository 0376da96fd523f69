import random
import ./trial as trials { Amount, Rate, Strip }

fn strip_at(rate: Rate, yield: F64) -> Strip { Strip { line: 0, block: "A", rate, yield } }

// One strip at each of the rates 20, 70, 120 and so on.
fn one_block(yields: [F64]) -> Trial {
  Trial(List.filled_by(yields.size, i => strip_at(Amount(20 + 50 * i), yields[i])))
}

fn expect_curve(curve: Curve, base: F64, slope: F64, bend: F64) {
  expect (curve.base - base).abs() < 1e-5
  expect (curve.slope - slope).abs() < 1e-6
  expect (curve.bend - bend).abs() < 1e-8
}

test "a hump is recovered" {
  expect_curve(fit(:hump, one_block([100.0, 145.0, 180.0, 205.0, 220.0])), 100.0, 1.0, 0.002)
}

test "a line that levels off between two rates is recovered" {
  curve = fit(:line_plateau, one_block([100.0, 150.0, 200.0, 230.0, 230.0]))
  expect_curve(curve, 100.0, 1.0, 0.0)
  expect (curve.join - 130.0).abs() < 1e-5
  expect (curve.yield_at(500.0) - 230.0).abs() < 1e-5
}

test "a curve that levels off is recovered" {
  curve = fit(:curve_plateau, one_block([100.0, 140.0, 160.0, 162.5, 162.5]))
  expect_curve(curve, 100.0, 1.0, 0.004)
  expect (curve.join - 125.0).abs() < 1e-4
}

test "a curve may level off beyond the trial" {
  curve = fit(:curve_plateau, one_block([100.0, 145.0, 180.0, 205.0, 220.0]))
  expect_curve(curve, 100.0, 1.0, 0.002)
}

test "yields that bend upward are fitted by a straight line" (shape: Shape) {
  expect_curve(fit(shape, one_block([100.0, 110.0, 160.0])), 280.0 / 3.0, 0.6, 0.0)
}

test "falling yields give a flat plateau" {
  shape: Shape = each(:line_plateau, :curve_plateau)
  expect_curve(fit(shape, one_block([130.0, 110.0, 90.0])), 110.0, 0.0, 0.0)
}

test "yield that is level from the second rate on joins there" {
  shape: Shape = each(:line_plateau, :curve_plateau)
  expect (fit(shape, one_block([100.0, 150.0, 150.0, 150.0])).join - 50.0).abs() < 1e-3
}

test "of two joins that fit just as well, the earlier is taken" (ground: u8) {
  // Lines that level off at a dose of 91.67 or of 105.95 both leave an error of 16.67.
  yields = [160.0, 180.0, 195.0, 195.0, 200.0].map(yield => yield + F64(ground) / 10.0)
  expect (fit(:line_plateau, one_block(yields)).join - 275.0 / 3.0).abs() < 1e-6
}

type Repeats = Int where 1 <= it <= 4
data Level { gap: u8, strips: Repeats, yield: u8 }

fn uneven_trial(levels: [Level]) -> Trial {
  var rate = 0
  Trial(levels.flat_map(level => {
    rate += Int(level.gap) + 1
    List.filled(level.strips, strip_at(Amount(rate), F64(level.yield)))
  }))
}

// In one block, the least error of top - height * shortfall(rate) with a height of 0 or more, from
// raw sums.
fn model_error(field: Trial, shortfall: fn(F64) -> F64) -> F64 {
  var n = 0.0, sx = 0.0, sy = 0.0, sxx = 0.0, sxy = 0.0, syy = 0.0
  for strip in field.strips {
    (x, y) = (shortfall(F64(strip.rate)), strip.yield)
    (n, sx, sy) = (n + 1.0, sx + x, sy + y)
    (sxx, sxy, syy) = (sxx + x * x, sxy + x * y, syy + y * y)
  }

  falling = min(sxy - sx * sy / n, 0.0)
  syy - sy * sy / n - falling * falling / (sxx - sx * sx / n)
}

fn is_allowed_join(rate: F64, field: Trial) -> Bool {
  (low, high) = (F64(field.tested().lowest), F64(field.tested().highest))
  field.rates.any(tested => 20.0 * (F64(tested) - low) > high - low and F64(tested) <= rate)
}

test "no peak or join in a plain sweep fits better" (shape: Shape, levels: [Level; 6]) {
  field = uneven_trial(levels[..each(3, 4, 6)])
  error = fit(shape, field).error_on(field)
  (low, high) = (F64(field.tested().lowest), F64(field.tested().highest))
  for step in 1..=600 {
    top = low + (high - low) * F64(step) / 300.0
    if shape != :hump and not is_allowed_join(top, field) { continue }
    swept = model_error(field, rate => match shape {
      :hump => (top - rate).powi(2)
      :line_plateau => max(top - rate, 0.0)
      :curve_plateau => max(top - rate, 0.0).powi(2)
    })

    expect error <= swept + 1e-4
  }
}

// The sweep can't see a curve that fits well by being of the wrong kind.
test "each curve is of its own shape, whatever the yields" (shape: Shape, levels: [Level; 6]) {
  field = uneven_trial(levels[..each(3, 4, 6)])
  curve = fit(shape, field)
  expect curve.origin == F64(field.rates[0]) and curve.bend >= 0.0
  if shape == :hump {
    expect curve.join == F64.infinity()
    return
  }

  expect curve.slope >= 0.0 and is_allowed_join(curve.origin + curve.join, field)
  if shape == :line_plateau {
    expect curve.bend == 0.0
  } else if curve.join < F64.infinity() {
    expect (curve.slope - 2.0 * curve.bend * curve.join).abs() < 1e-9
  }
}

type Many = Int where 3 <= it <= 400

// Noisy yields that level off, at rates that are bunched around the planned ones as measured rates
// are.
fn bunched_trial(count: Int, seed: u32) -> Trial {
  var rng = random.new(seed), rate = 0
  top = 50.0 + 200.0 * rng.float()
  Trial(List.filled_by(count, _ => {
    rate += if rng.below(count) < 5 { 400_000 } else { 1 + rng.below(2000) }
    yield = 100.0 + 0.5 * min(F64(Amount.units(rate)), top) + 8.0 * rng.normal()
    strip_at(Amount.units(rate), yield)
  }))
}

test "among many rates, no join at one of them fits better" (count: Many, seed: u32) {
  expect_best_join(bunched_trial(count, seed))
}

test "the best join is found when a dip beside it is almost as deep" {
  expect_best_join(bunched_trial(292, 10))
}

fn expect_best_join(field: Trial) {
  error = fit(:line_plateau, field).error_on(field)
  for top in field.rates.filter(rate => is_allowed_join(F64(rate), field)) {
    expect error <= model_error(field, rate => max(F64(top) - rate, 0.0)) + 1e-5
  }
}
