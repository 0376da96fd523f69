import random
import ./samples {
  AnyRun, AnyTie, AnyTrial, advice_at, advice_on, allowance_in_dollars, best_rates, corn_trial,
  csv_of, curve_dollars, two_blocks,
}
import ./trial as trials { Rate, Strip }
import ./trial_csv

test "a shape that fits clearly best answers alone" {
  expect best_rates(advice_on(two_blocks(samples.hump, 1.0))) == [112, none, none]
  ramp = advice_on(two_blocks(samples.ramp, 0.5))
  expect best_rates(ramp) == [none, 130, none]
  expect ramp.cautions.is_empty()
  expect ramp.common_band() == Band { low: 130, high: 132 }
}

test "when noise hides the difference, every shape answers" {
  advice = advice_on(two_blocks(samples.ramp, 5.0))
  expect best_rates(advice).all(rate => rate is not none)
  expect advice.common_band() is none
}

test "shapes that all fit exactly all answer" {
  expect best_rates(advice_on(two_blocks(samples.still_rising, 0.0))) == [150, 150, 150]
  expect best_rates(advice_on(two_blocks([150.3, 150.3, 150.3, 150.3], 0.0))) == [0, 0, 0]
}

test "a curve that swings out of all reason is refused" {
  expect advice_on("block,rate,yield\nA,0,0\nA,0.0001,1000\nA,1000000,0\n") fails WildFit {}
}

test "from the file to the answer, dearer fertilizer never raises a rate" (
  sample: AnyTrial,
  price: u16,
  rise: u16,
) {
  field = trial_csv.read(sample.csv())
  cheap = advise(field, Prices { grain: 5, fertilizer: profit.Money.units(price) }, 1)
  dear = advise(field, Prices { grain: 5, fertilizer: profit.Money.units(Int(price) + rise) }, 1)
  for i, rate in best_rates(cheap) {
    expect (rate is none) == (best_rates(dear)[i] is none)
    if rate is some(before) and best_rates(dear)[i] is some(after) { expect after <= before }
  }
}

// The proofs count profit in the code's own exact units, and stop at the ends of the band. This
// counts it in plain dollars, and looks at the rates beyond the band too.
test "no rate beats the best beyond a tie, and the band has all that come close" (run: AnyRun) {
  advice = run.advice()
  for fit in advice.fits {
    answer = fit.answer else continue
    best = curve_dollars(fit.curve, advice.prices, F64(answer.best.point.rate))
    allowance = allowance_in_dollars(answer, advice.prices)
    highest = answer.response.points
        .map(point => curve_dollars(fit.curve, advice.prices, F64(point.rate)))
        .max_by(amount => amount)
      else panic("there are rates")
    for point in answer.response.points {
      // Yields are rounded to nine places, and grain here costs less than $1,000.
      loss = highest - curve_dollars(fit.curve, advice.prices, F64(point.rate))
      if point.rate < answer.best.point.rate { expect loss >= allowance - 1e-6 }
      if answer.band.low <= point.rate <= answer.band.high {
        expect loss <= F64(advice.margin) + allowance + 1e-6
      } else {
        expect loss >= F64(advice.margin) + allowance - 1e-6
      }
    }

    expect highest - best <= allowance + 1e-6
  }
}

// Which block a caution names goes by the order of the rows, and the caution about half a yield
// goes by measured yields, which have the ground in them.
fn about_response(cautions: [Caution]) -> List<Caution> {
  cautions.filter(caution => caution is not :under_half(_, _, _)).map(caution => {
    if caution is :one_rate_blocks(_, others) {
      Caution.one_rate_blocks("", others)
    } else {
      caution
    }
  })
}

test "neither the ground nor the order of the rows changes what fertilizer is seen to do" (
  seed: u32,
  ground: [u8; 5],
) {
  strips = corn_trial(seed)
  moved = strips.reversed().map(strip => {
    block = strip.block.to_int() else panic("the blocks are numbered")
    Strip { ..strip, yield: strip.yield + F64(ground[block]) }
  })

  (even, uneven) = (advice_on(csv_of(strips)), advice_on(csv_of(moved)))
  lift = (moved.sum(strip => strip.yield) - strips.sum(strip => strip.yield)) / F64(strips.size)
  tested = even.trial.tested()
  expect about_response(uneven.cautions) == about_response(even.cautions)
  for i, fit in even.fits {
    other = uneven.fits[i]
    expect (other.answer is none) == (fit.answer is none)
    for rate in tested.lowest.to_int(:down)..=tested.highest.to_int(:down) {
      expect (other.curve.yield_at(F64(rate)) - fit.curve.yield_at(F64(rate)) - lift).abs() < 1e-3
    }
  }
}

// These are five blocks, since the last four differ in more than the case of A to Z.
const block_names: List<Text> = ["abcdefghijklm nopqrstuvwxyz", "Été", "été", "rep [1]", "rep \{1}"]

fn in_any_case(name: Str, edit rng: random.Rng) -> Text {
  name.char_list()
    .map(letter => if rng.below(2) == 0 { "{letter}" } else { "{letter}".upper_ascii() })
    .join("")
}

test "the case of A to Z in a block's name changes nothing but how it's shown" (seed: u32) {
  var rng = random.new(seed), first_spellings = Map<Text, Text>()
  var mixed = List<Strip>(), shown = List<Text>()
  strips = corn_trial(seed)
  for strip in strips {
    number = strip.block.to_int() else panic("the blocks are numbered")
    block = in_any_case(block_names[number], edit rng)
    shown.push(first_spellings.get_or_insert(strip.block, block))
    mixed.push(Strip { ..strip, block })
  }

  (alike, slipped) = (advice_on(csv_of(strips)), advice_on(csv_of(mixed)))
  expect slipped.fits == alike.fits
  expect slipped.trial.strips.map(strip => strip.block) == shown
}

test "more fertilizer on the better ground isn't taken for a response" {
  advice =
    advice_on("block,rate,yield\nA,0,120\nA,50,120\nB,50,160\nB,100,160\nC,100,200\nC,150,200\n")
  expect best_rates(advice) == [0, 0, 0]
}

test "a wide trial's best rate earns no less than a rate that was tested" {
  // Yield is level from 125 on, so 130 throws away $2.50, and the margin is $1.
  advice = advice_on("block,rate,yield\nA,0,100\nA,125,200\nA,250,200\nA,375,200\nA,625,200\n")
  line = advice.fits[1].answer else panic("the line fits exactly")
  expect line.best.point.rate == 125
  expect line.band == profit.Band { low: 125, high: 127 }
}

// Unlike the proofs, this doesn't take the code's word for which rates there are to choose from.
test "no whole pound beats the best rate, or is wrongly left unshaded" (run: AnyRun) {
  advice = run.advice()
  tested = advice.trial.tested()

  // No one spreads 5,000 lb of nitrogen. Such a trial is in smaller units, and has coarser steps.
  if tested.highest - tested.lowest > 5000 { return }
  for fit in advice.fits {
    answer = fit.answer else continue
    best = curve_dollars(fit.curve, advice.prices, F64(answer.best.point.rate))
    allowance = allowance_in_dollars(answer, advice.prices)
    for pounds in tested.lowest.to_int(:up)..=tested.highest.to_int(:down) {
      rate: Rate = trials.Amount(pounds)
      loss = best - curve_dollars(fit.curve, advice.prices, F64(rate))
      expect loss >= -allowance - 1e-6
      if loss < F64(advice.margin) - 1e-6 { expect answer.band.low <= rate <= answer.band.high }
    }
  }
}

fn expect_tie(text: Str, prices: Prices, from: Int, to: Int) {
  line = advice_at(text, prices, 0).fits[1].answer else panic("the yields follow a line")
  expect line.best.point.rate == trials.Amount(from)
  expect line.band == profit.Band { low: trials.Amount(from), high: trials.Amount(to) }
}

// The ties are known from how the trial was made, and not from any profit that the code works out.
test "of rates that earn the same, the lowest is best and just those are shaded" (tie: AnyTie) {
  expect_tie(tie.csv(), tie.prices(), tie.rate(0), tie.join())
  expect_tie(tie.csv(), Prices { ..tie.prices(), fertilizer: 0 }, tie.join(), tie.rate(5))
}
