// Checks the fits against slow models, which try one peak or join after another. The first tests
// fit trials of one block, and the rest go from a file with any layout of blocks to its advice.
import random
import ./samples { AnyTrial, Stretch, advice_on, corn_trial, csv_of, csv_of_noise, csv_with_drift }
import ./shapes { Curve, Field, Shape }
import ./trial { Amount, Rate, Strip, Trial }
import ./trial_csv

fn strip_at(rate: Rate, yield: F64) -> Strip { Strip { line: 0, block: "A", rate, yield } }

type Repeats = Int where 1 <= it <= 4
data Level { gap: u8, strips: Repeats, yield: u8 }

fn uneven_trial(levels: [Level]) -> Trial {
  var rate = 0
  Trial(levels.flat_map(level => {
    rate += Int(level.gap) + 1
    List.filled(level.strips, strip_at(Amount(rate), F64(level.yield)))
  }))
}

// In one block, the least error of top - height * shortfall(rate) with a height of 0 or more, from
// raw sums.
fn least_by_sums(trial: Trial, shortfall: fn(F64) -> F64) -> F64 {
  var n = 0.0, sx = 0.0, sy = 0.0, sxx = 0.0, sxy = 0.0, syy = 0.0
  for strip in trial.strips {
    (x, y) = (shortfall(F64(strip.rate)), strip.yield)
    (n, sx, sy) = (n + 1.0, sx + x, sy + y)
    (sxx, sxy, syy) = (sxx + x * x, sxy + x * y, syy + y * y)
  }

  falling = min(sxy - sx * sy / n, 0.0)
  syy - sy * sy / n - falling * falling / (sxx - sx * sx / n)
}

fn is_allowed_join(rate: F64, trial: Trial) -> Bool {
  (low, high) = (F64(trial.tested().lowest), F64(trial.tested().highest))
  trial.rates.any(tested => 20.0 * (F64(tested) - low) > high - low and F64(tested) <= rate)
}

test "no peak or join in a plain sweep fits better" (shape: Shape, levels: [Level; 6]) {
  trial = uneven_trial(levels[..each(3, 4, 6)])
  error = shapes.fit(shape, Field(trial)).error_on(trial)
  (low, high) = (F64(trial.tested().lowest), F64(trial.tested().highest))
  for step in 1..=600 {
    top = low + (high - low) * F64(step) / 300.0
    if shape != :hump and not is_allowed_join(top, trial) { continue }
    swept = least_by_sums(trial, rate => match shape {
      :hump => (top - rate).powi(2)
      :line_plateau => max(top - rate, 0.0)
      :curve_plateau => max(top - rate, 0.0).powi(2)
    })

    expect error <= swept + 1e-4
  }
}

// The sweep can't see a curve that fits well by being of the wrong kind.
test "each curve is of its own shape, whatever the yields" (shape: Shape, levels: [Level; 6]) {
  trial = uneven_trial(levels[..each(3, 4, 6)])
  curve = shapes.fit(shape, Field(trial))
  expect curve.origin == F64(trial.rates[0]) and curve.bend >= 0.0
  if shape == :hump {
    expect curve.join == F64.infinity()
    return
  }

  expect curve.slope >= 0.0 and is_allowed_join(curve.origin + curve.join, trial)
  if shape == :line_plateau {
    expect curve.bend == 0.0
  } else if curve.join < F64.infinity() {
    expect (curve.slope - 2.0 * curve.bend * curve.join).abs() < 1e-9
  }
}

type Many = Int where 3 <= it <= 400

// Noisy yields that level off, at rates that are bunched around the planned ones as measured rates
// are.
fn bunched_trial(count: Int, seed: u32) -> Trial {
  var rng = random.new(seed), rate = 0
  top = 50.0 + 200.0 * rng.float()
  Trial(List.filled_by(count, _ => {
    rate += if rng.below(count) < 5 { 400_000 } else { 1 + rng.below(2000) }
    yield = 100.0 + 0.5 * min(F64(Amount.units(rate)), top) + 8.0 * rng.normal()
    strip_at(Amount.units(rate), yield)
  }))
}

fn expect_best_join(trial: Trial) {
  error = shapes.fit(:line_plateau, Field(trial)).error_on(trial)
  for top in trial.rates.filter(rate => is_allowed_join(F64(rate), trial)) {
    expect error <= least_by_sums(trial, rate => max(F64(top) - rate, 0.0)) + 1e-5
  }
}

test "among many rates, no join at one of them fits better" (count: Many, seed: u32) {
  expect_best_join(bunched_trial(count, seed))
}

test "the best join is found when a dip beside it is almost as deep" {
  expect_best_join(bunched_trial(292, 10))
}

// Only strips of one block have the same ground, so a curve is judged by how well it tells the
// difference between each such pair.
fn error_by_pairs(strips: [Strip], curve: Curve) -> F64 {
  strips.sum(a => {
    neighbors = strips.filter(b => b.block == a.block)
    neighbors.sum(b => {
      (a.yield - b.yield - (curve.yield_at(F64(a.rate)) - curve.yield_at(F64(b.rate)))).powi(2)
    }) / F64(2 * neighbors.size)
  })
}

// The least error, over the pairs in each block, of top - height * shortfall(rate) with a height of
// 0 or more. The top cancels out of each pair.
fn least_by_pairs(strips: [Strip], shortfall: fn(F64) -> F64) -> F64 {
  var sxx = 0.0, sxy = 0.0, syy = 0.0
  for _, block in strips.group_by(strip => strip.block) {
    weight = 1.0 / F64(block.size)
    for i, a in block {
      for b in block[..i] {
        (x, y) = (shortfall(F64(a.rate)) - shortfall(F64(b.rate)), a.yield - b.yield)
        (sxx, sxy, syy) = (sxx + weight * x * x, sxy + weight * x * y, syy + weight * y * y)
      }
    }
  }

  if sxy < 0.0 { syy - sxy * sxy / sxx } else { syy }
}

// Tries peaks and joins at each rate that was tested, and in even steps to far beyond them.
fn least_in_sweep(strips: [Strip], shape: Shape) -> F64 {
  rates = strips.map(strip => F64(strip.rate)).sorted_by(rate => rate)
  (low, range) = (rates[0], rates[rates.size - 1] - rates[0])
  second = rates.first_where(rate => 20.0 * (rate - low) > range + 1e-6) else panic("the highest")
  var least = least_by_pairs(strips, rate => -rate)
  for top in rates + List.filled_by(200, i => low + range * F64(i - 50) / 61.0) {
    if shape != :hump and top < second { continue }
    least = min(least, least_by_pairs(strips, rate => match shape {
      :hump => (top - rate).powi(2)
      :line_plateau => max(top - rate, 0.0)
      :curve_plateau => max(top - rate, 0.0).powi(2)
    }))
  }

  least
}

type AnyLayout =
  | lost_strips(seed: u32)
  | chained([Stretch; 4], seed: u32)
  | measured(seed: u32)
  | odd(AnyTrial)

fn AnyLayout.strips(self) -> List<Strip> {
  match self {
    :lost_strips(seed) => corn_trial(seed)
    :chained(stretches, seed) => {
      var rng = random.new(seed)
      trial_csv.read(csv_of_noise(stretches, edit rng)).strips.map(strip => {
        Strip { ..strip, yield: strip.yield + min(F64(strip.rate), 35.0) }
      })
    }
    :measured(seed) => trial_csv.read(csv_with_drift(0, 60, seed)).strips
    :odd(sample) => trial_csv.read(sample.csv()).strips
  }
}

test "however the blocks are laid out, no curve of a shape's kind is closer than its own" (
  layout: AnyLayout,
) {
  strips = layout.strips()
  for fit in advice_on(csv_of(strips)).fits {
    expect error_by_pairs(strips, fit.curve) <= least_in_sweep(strips, fit.shape) + 1e-6
  }
}

test "a shape answers just when its error within the blocks is near the least" (sample: AnyTrial) {
  advice = advice_on(sample.csv())
  strips = advice.trial.strips
  errors = advice.fits.map(fit => error_by_pairs(strips, fit.curve))
  least = min(errors[0], min(errors[1], errors[2]))
  block_count = Set.of(strips.map(strip => strip.block)).size
  limit = least + 4.0 * least / F64(strips.size - block_count - 2)
  for i, fit in advice.fits {
    if errors[i] <= limit { expect fit.answer is not none }
    if errors[i] > limit + 1e-4 { expect fit.answer is none }
  }
}

// This doesn't look at the curves that were fitted for the shapes that are ruled out.
test "a shape is clearly worse only if no curve of its kind fits about equally well" (
  layout: AnyLayout,
) {
  strips = layout.strips()
  fits = advice_on(csv_of(strips)).fits
  freedom = strips.size - Set.of(strips.map(strip => strip.block)).size - 2
  for hidden in fits.filter(fit => fit.answer is none) {
    swept = least_in_sweep(strips, hidden.shape)
    expect fits.any(fit => {
      fit.answer is not none
        and swept > error_by_pairs(strips, fit.curve) * (1.0 + 4.0 / F64(freedom)) - 1e-6
    })
  }
}

test "a curve keeps the field's average, and its typical miss is by the error within blocks" (
  layout: AnyLayout,
) {
  strips = layout.strips()
  for fit in advice_on(csv_of(strips)).fits {
    expect strips.sum(strip => strip.yield - fit.curve.yield_at(F64(strip.rate))).abs() < 1e-6
    miss = (error_by_pairs(strips, fit.curve) / F64(strips.size)).sqrt()
    expect (fit.typical_miss - miss).abs() < 1e-6
  }
}

test "a block with one rate changes the shape of no curve" (layout: AnyLayout, at: u8, yield: u8) {
  strips = layout.strips()
  rest = Strip { ..strips[at % strips.size], block: "Rest", yield: F64(yield) }
  (without, with_rest) = (advice_on(csv_of(strips)), advice_on(csv_of(strips + [rest, rest])))
  for i, fit in without.fits {
    other = with_rest.fits[i].curve
    for strip in strips {
      shift = other.yield_at(F64(strip.rate)) - fit.curve.yield_at(F64(strip.rate))
      expect (shift - (other.base - fit.curve.base)).abs() < 1e-3
    }
  }
}
