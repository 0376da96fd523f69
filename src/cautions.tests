// The cautions about blocks with one rate and about half a yield are tested with their wording, in
// words.tests.
import random
import ./profit { Prices }
import ./samples {
  AnyTrial, Stretch, advice_at, advice_on, best_rates, csv_of_noise, csv_with_drift, two_blocks,
}

test "a weak trial comes with a caution" {
  expect advice_on(two_blocks([150.0, 151.0, 152.0, 153.0], 5.0)).cautions == [:no_clear_response]
  expect advice_on(two_blocks([100.0, 150.0, 150.0, 150.0], 1.0)).cautions
    == [:level_by_second_rate]
  expect advice_on("block,rate,yield\nA,0,100\nA,100,175\nA,200,200\n").cautions
    == [:unrepeated, :three_rates]
  expect advice_on("block,rate,yield\nA,0,100\nA,50,140\nA,100,160\nA,150,160\n").cautions
    == [:unrepeated]
  expect advice_on(two_blocks([100.0, 140.0, 160.0], 1.0)).cautions == [:three_rates]
}

// The blocks meet only at 80, so luck in those two strips moves all of B against A. Within the
// blocks the squared error is 554 with no response, and no curve can bring it below 327: p > 0.2.
test "luck in the strips that link two blocks isn't called a clear response" {
  advice = advice_on("""
    block,rate,yield
    A,0,148
    A,0,150
    A,40,161
    A,40,138
    A,80,161
    B,80,150
    B,120,151
    B,120,151
    B,160,155
    B,160,166
    """)

  expect advice.cautions.has(:no_clear_response)
}

// At 5%, more than 16 of 60 would be less likely than one in a hundred million.
test "however the blocks are laid out, noise is seldom called a response" (
  stretches: [Stretch; 4],
  seed: u32,
) {
  var rng = random.new(seed), misled = 0
  for _ in 0..60 {
    advice = advice_on(csv_of_noise(stretches, edit rng))
    if not advice.cautions.has(:no_clear_response) { misled += 1 }
  }

  expect misled <= 16
}

test "one block with each rate twice has no caution" {
  text = "block,rate,yield\nA,0,120\nA,80,180\nA,160,205\nA,240,200\n"
    + "A,0,118\nA,80,176\nA,160,204\nA,240,206\n"
  advice = advice_at(text, Prices { grain: 4.5, fertilizer: 0.55 }, 1)
  expect best_rates(advice) == [168, 115, 154]
  expect advice.cautions.is_empty()
}

test "the caution about repeats comes just when no two strips share a rate" (sample: AnyTrial) {
  advice = advice_on(sample.csv())
  strips = advice.trial.strips
  is_repeated = strips.any(a => strips.any(b => a.line != b.line and a.rate == b.rate))
  expect advice.cautions.has(:unrepeated) == not is_repeated
}

test "there's no caution about the second rate when the first is best" {
  expect advice_on(two_blocks([150.0, 151.0, 151.0, 151.0], 0.0)).cautions.is_empty()
}

test "a plateau past the third rate has no caution, though the rates start at 100" {
  text = "block,rate,yield\nA,100,160\nA,140,176\nA,180,192\nA,220,200\nA,260,200\n"
    + "B,100,170\nB,140,186\nB,180,202\nB,220,210\nB,260,210\n"
  advice = advice_at(text, Prices { grain: 4.5, fertilizer: 0.55 }, 1)
  expect best_rates(advice) == [none, 200, none]
  expect advice.cautions.is_empty()
}

test "wherever the rates start, that caution comes just when yield is level by the second" (
  lowest: u8,
  gap: u8,
  beyond: u8,
) {
  (step, late) = (Int(gap) + 1, each(0, 1, Int(beyond)))
  var text = "block,rate,yield\n"
  for dose in [0, step, 2 * step, 3 * step, 4 * step] {
    text.add("A,{lowest + dose},{100 + min(dose, step + late)}\n")
  }

  expect advice_on(text).cautions.has(:level_by_second_rate) == (late == 0)
}

// This goes by the rates that were planned, and not by the rule for the second rate.
test "measured rates never put a plateau below the second planned one, or hide its caution" (
  lowest: u8,
  extra_gap: u8,
  seed: u32,
) {
  gap = 20 + Int(extra_gap)
  advice = advice_on(csv_with_drift(lowest, gap, seed))
  for fit in advice.fits {
    expect fit.curve.join >= F64(gap)
    if fit.curve.join < F64(gap) + 0.001
        and fit.answer is some(answer)
        and answer.best.edge != :lowest {
      expect advice.cautions.has(:level_by_second_rate)
    }
  }
}

test "the second rate is the lowest that's more than a twentieth of the range above the first" {
  lowest = each(0.0, 100.0)
  (near, second) = each((0.0001, 80.0), (12.0, 80.0), (12.0001, 12.0001))
  rows = [0.0, near, 80.0, 160.0, 240.0].map(dose => {
    "A,{lowest + dose},{if dose == 0.0 { 120 } else { 200 }}\n"
  })

  advice = advice_on("block,rate,yield\n" + rows.join(""))
  for fit in advice.fits[1..] { expect (fit.curve.join - second).abs() < 1e-3 }
  expect advice.cautions.has(:level_by_second_rate)
}

test "the second rate may be the highest" {
  advice = advice_on("block,rate,yield\nA,0,120\nA,1,190\nA,2,200\nA,100,200\n")
  for fit in advice.fits[1..] { expect fit.curve.join == 100.0 }
}
