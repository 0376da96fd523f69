// Trials that the tests of several modules use.
import random
import ./advice { Advice, Answer }
import ./plan { Plan, Step }
import ./profit { Band, Money, Price, Prices }
import ./shapes { Curve }
import ./trial { Amount, Named, Rate, Strip }
import ./trial_csv

pub const usual_prices = Prices { grain: 5, fertilizer: 0.5 }

// A file with the usual header, whose rows are given with spaces between them.
pub fn csv_of_rows(rows: Str) -> Text { "block,rate,yield\n" + rows.replace(" ", "\n") + "\n" }

pub const small_trial = "block,rate,yield\nA,0,100\nA,100,175\nA,200,200\n"

pub const ordinary_trial = csv_of_rows(
  "North,0,120 North,80,180 North,160,205 North,240,200 "
    + "South,0,110 South,80,168 South,160,196 South,240,206"
)

pub const corn_example: Str = embed "../examples/corn.csv"
pub const years_example: Str = embed "../examples/years.csv"

// 2025 is best at 180 and 2026 at 100. A rate that's d from either gives up d^2 / 80 in that year.
pub const two_years = """
  Year,block,rate,yield
  2025,A,0,100
  2025,A,120,184
  2025,A,240,196
  2025,B,60,161
  2025,B,180,209
  2025,C,0,95
  2025,C,120,179
  2025,C,240,191
  2026,A,60,167
  2026,A,180,167
  2026,A,240,140
  2026,A,120,176
  2026,A,0,140
  2025,C,180,194
  2025,C,60,146
  2025,B,240,206
  2025,B,120,194
  2025,B,0,110
  2025,A,180,199
  2025,A,60,151

  """

// These share the rates from 80 to 160.
pub const shifted_years = """
  year,block,rate,yield
  2025,A,0,100
  2025,A,40,136
  2025,A,80,164
  2025,A,120,184
  2025,A,160,196
  2026,A,80,174
  2026,A,120,194
  2026,A,160,206
  2026,A,200,210
  2026,A,240,206

  """

// Two blocks at the rates 0, 50, 100 and so on. Block B is 20 better than A, and the strips at each
// rate are `noise` above and below the given yield by turns.
pub fn two_blocks(yields: [F64], noise: F64) -> Text {
  var text = "block,rate,yield\n"
  for i, yield in yields {
    wobble = if i % 2 == 0 { noise } else { -noise }
    text.add("A,{50 * i},{yield - 10.0 + wobble}\nB,{50 * i},{yield + 10.0 - wobble}\n")
  }

  text
}

pub fn advice_at(text: Str, prices: Prices, margin: Price) -> Advice {
  advice.advise(trial_csv.read(text), prices, margin)
}

pub fn advice_on(text: Str) -> Advice { advice_at(text, usual_prices, 1) }

// In the order hump, line, curve.
pub fn best_rates(given: Advice) -> List<Rate?> {
  given.fits.map(fit => fit.answer?.best.point.rate)
}

// How a best rate should be written. This looks at the strips, and not at the answer's own mark.
pub fn labeled(rate: Rate, unit: Str, given: Advice) -> Text {
  strips = given.trial.strips
  is_inside = strips.any(strip => strip.rate < rate) and strips.any(strip => strip.rate > rate)
  "{F64(rate)}{unit}{if is_inside { "" } else { " (edge)" }}"
}

pub fn spelled(band: Band) -> Text {
  (low, high) = (F64(band.low), F64(band.high))
  if low == high { "only {low} lb/ac" } else { "{low} to {high} lb/ac" }
}

// 100 + rate - rate^2 / 250, which is best at 112.5 at the usual prices.
pub const hump: List<F64> = [100.0, 140.0, 160.0, 160.0, 140.0, 100.0]

// 100 + 0.5 * min(rate, 130)
pub const ramp: List<F64> = [100.0, 125.0, 150.0, 165.0, 165.0, 165.0]

pub const still_rising: List<F64> = [100.0, 125.0, 150.0, 175.0]

type Few = Int where 0 <= it <= 5

// Any trial that can be fitted. Block 0 has every rate, which links the other blocks.
pub data AnyTrial { lowest: u8, gaps: [u16; 5], yields: [u8; 6], extra: List<(Few, Few, u8)> }

pub fn AnyTrial.csv(self) -> Text {
  var rates: List<Int> = [@lowest]
  for gap in @gaps { rates.push(rates[rates.size - 1] + gap + 1) }
  var text = "block,rate,yield\n"
  for i, rate in rates { text.add("0,{F64(rate) / 10.0},{@yields[i]}\n") }
  for (block, i, yield) in @extra { text.add("{block},{F64(rates[i]) / 10.0},{yield}\n") }
  text
}

// A trial such as a grower might run: three to eight rates in up to five blocks, in any order, with
// a few strips lost. Generated yields alone would hardly ever rise and then level off.
pub fn corn_trial(seed: u32) -> List<Strip> {
  var rng = random.new(seed)
  var rates: List<Int> = [30 * rng.below(3)]
  for _ in 0..2 + rng.below(6) { rates.push(rates[rates.size - 1] + 20 + rng.below(40)) }
  (top, gain, noise) = (80.0 + 150.0 * rng.float(), 120.0 * rng.float(), 20.0 * rng.float())
  var strips = List<Strip>()
  for block in 0..1 + rng.below(5) {
    ground = 40.0 * rng.float()
    for i, rate in rates {
      // Block 0 is whole, and no block loses its first rate, so they're all linked.
      if block > 0 and i > 0 and rng.below(6) == 0 { continue }
      shortfall = gain * max(1.0 - F64(rate) / top, 0.0).powi(2)
      yield = (180.0 + ground - shortfall + noise * rng.float()).round_to(1)
      strips.push(Strip { line: 0, block: "{block}", rate: Amount(rate), yield })
    }
  }

  rng.shuffle(edit strips)
  strips
}

pub fn csv_of(strips: [Strip]) -> Text {
  "block,rate,yield\n" + strips.map(strip => "{strip.block},{strip.rate},{strip.yield}\n").join("")
}

type UpToThree = Int where 1 <= it <= 3

// A block has `gaps + 1` rates, starting at the last of the block before it or at the field's
// first.
pub data Stretch { gaps: UpToThree, repeats: UpToThree, starts_over: Bool }

pub fn csv_of_noise(stretches: [Stretch], edit rng: random.Rng) -> Text {
  var text = "block,rate,yield\n", first = 0
  for block, stretch in stretches {
    if stretch.starts_over and block > 1 { first = 0 }
    ground = 100.0 + 100.0 * rng.float()
    for i in first..=first + stretch.gaps {
      for _ in 0..stretch.repeats { text.add("{block},{10 * i},{ground + 5.0 * rng.normal()}\n") }
    }

    first += stretch.gaps
  }

  text
}

// Each planned rate is measured a little high in all but the first of up to four blocks, except for
// the highest, which links them. Yield is level from somewhere below the second planned rate.
pub fn csv_with_drift(lowest: Int, gap: Int, seed: u32) -> Text {
  var rng = random.new(seed), text = "block,rate,yield\n"
  for block in 0..2 + rng.below(3) {
    for i in 0..4 {
      drift = if block == 0 or i == 3 { 0.0 } else { 0.05 * F64(gap) * rng.float() }
      yield = (if i == 0 { 120.0 } else { 200.0 }) + 3.0 * rng.normal()
      text.add("{block},{F64(lowest + i * gap) + drift},{yield}\n")
    }
  }

  text
}

// Yield rises in a line whose slope just pays for the fertilizer, and is level from `join()` on.
// The prices may be in a currency of any size, and the yields run from tiny to huge with them.
pub data AnyTie {
  lowest: u8,
  gap: u8,
  past_second: u8,
  base: u8,
  noise: u8,
  grain: u16,
  fertilizer: u8,
  zeros: Few,
}

pub fn AnyTie.rate(self, i: Int) -> Int { @lowest + i * (11 + @gap % 80) }

pub fn AnyTie.join(self) -> Int { @rate(2) - @past_second % (@rate(1) - @rate(0)) }

pub fn AnyTie.prices(self) -> Prices {
  cent = 100 * 10.pow(@zeros)
  Prices {
    grain: Money.units(cent * (Int(@grain) + 1)),
    fertilizer: Money.units(cent * (Int(@fertilizer) + 1)),
  }
}

pub fn AnyTie.csv(self) -> Text {
  slope = F64(@prices().fertilizer) / F64(@prices().grain)

  // Two strips miss the plateau by the same amount each way, which doesn't move the best line.
  miss = F64(@rate(1) - @rate(0)) * F64(@noise) / 2550.0
  var text = "block,rate,yield\n"
  for i, wobble in [0.0, 0.0, 0.0, miss, -miss, 0.0] {
    text.add("A,{@rate(i)},{slope * (F64(@base + min(@rate(i), @join())) + wobble)}\n")
  }

  text
}

// A likely trial at likely prices, or any trial at any prices and margin, in cents.
pub type AnyRun = likely(seed: u32) | odd(AnyTrial, grain: u16, fertilizer: u16, margin: u16)

pub fn AnyRun.advice(self) -> Advice {
  (text, grain, fertilizer, margin): (Text, Int, Int, Int) = match self {
    :likely(seed) => (csv_of(corn_trial(seed)), 300 + seed % 401, 30 + seed % 71, seed % 7 * 50)
    :odd(sample, grain, fertilizer, margin) => (sample.csv(), grain, fertilizer, margin)
  }

  prices = Prices { grain: Money.units(100 * grain), fertilizer: Money.units(100 * fertilizer) }
  advice_at(text, prices, Money.units(100 * margin))
}

// Trials that are named 1, 2 and so on.
pub fn numbered(texts: [Text]) -> List<Named> {
  List.filled_by(texts.size, i => Named { name: "{i + 1}", trial: trial_csv.read(texts[i]) })
}

pub fn plan_on(texts: [Text]) -> Plan { plan.make(numbered(texts), usual_prices, 1) }

// The plan for a file that holds just this trial.
pub fn plan_of(given: Advice, usual: Rate? = none, step: Step? = none) -> Plan {
  plan.make([Named { name: none, trial: given.trial }], given.prices, given.margin, usual, step)
}

// Profit in plain dollars, where the code counts exact units.
pub fn curve_dollars(curve: Curve, prices: Prices, rate: F64) -> F64 {
  F64(prices.grain) * curve.yield_at(rate) - F64(prices.fertilizer) * rate
}

// This and the next are averages of profits, where the code averages yields.
pub fn trial_dollars(given: Advice, rate: F64) -> F64 {
  fits = given.fits.filter(fit => fit.answer is not none)
  fits.sum(fit => curve_dollars(fit.curve, given.prices, rate)) / F64(fits.size)
}

pub fn average_dollars(all: Plan, rate: F64) -> F64 {
  all.trials.sum(member => trial_dollars(member.advice, rate)) / F64(all.trials.size)
}

// README's allowance for ties, on the curve that this answer was chosen from.
pub fn allowance_in_dollars(answer: Answer, prices: Prices) -> F64 {
  top = answer.response.points.map(point => point.yield).max() else panic("there are rates")
  F64(prices.grain) * max(F64(top), 1.0) / 50_000_000.0
}

// One block whose yields lie on a hump that's best at `best` at the usual prices. A rate that's d
// from there gives up d^2 / 80.
pub fn hump_best_at(best: Int, rates: [Int]) -> Text {
  rows = rates.map(rate => {
    "A,{rate},{200.0 + F64(rate) / 10.0 - F64(rate - best).powi(2) / 400.0}\n"
  })

  "block,rate,yield\n" + rows.join("")
}

// One to four likely trials, and perhaps an odd one, at any prices and margin in cents. Each gets a
// strip at about 100, so that they all cover the rates from 60 to there.
pub data AnyYears {
  seeds: [u32; 4],
  count: u8,
  odd: AnyTrial?,
  grain: u16,
  fertilizer: u8,
  margin: u8,
}

pub fn AnyYears.texts(self) -> List<Text> {
  var texts = @seeds[..1 + @count % 4].map(seed => csv_of(corn_trial(seed)) + "0,100,190\n")
  if @odd is some(sample) { texts.push(sample.csv() + "0,100.05,190\n") }
  texts
}

pub fn AnyYears.prices(self) -> Prices {
  Prices {
    grain: Money.units(100 * ((450 + Int(@grain)) % 2000)),
    fertilizer: Money.units(100 * ((55 + Int(@fertilizer)) % 256)),
  }
}

pub fn AnyYears.plan(self) -> Plan {
  plan.make(numbered(@texts()), @prices(), Money.units(100 * Int(@margin)))
}
