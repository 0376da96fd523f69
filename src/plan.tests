import ./profit { Band, Money }
import ./samples {
  AnyRun, AnyYears, average_dollars, hump_best_at, numbered, plan_of, plan_on, two_blocks,
}
import ./trial { Amount }

const five_rates: List<Int> = [0, 60, 120, 180, 240]

fn rate_of(plan: Plan) -> Rate { plan.overall.best.point.rate }

test "two years that disagree meet in the middle" {
  plan = plan_on([hump_best_at(180, five_rates), hump_best_at(100, five_rates)])
  expect rate_of(plan) == 140 and plan.overall.best.edge is none
  expect plan.overall.band == Band { low: 132, high: 148 }
  expect plan.trials.map(member => member.alone.best.point.rate) == [180, 100]
}

test "a trial counts the same however many strips it has" {
  large = hump_best_at(180, five_rates + five_rates + five_rates)
  expect rate_of(plan_on([large, hump_best_at(100, five_rates)])) == 140
}

test "a trial counts the same however many of its shapes answer" {
  // All three shapes fit the line, where each pound earns $2. The hump loses that 80 past its best.
  plan = plan_on([two_blocks(samples.still_rising, 0.0), hump_best_at(50, five_rates)])
  expect plan.trials.map(member => member.advice.answers().size) == [3, 1]
  expect rate_of(plan) == 130
}

test "both ends of the shared range are edges" {
  (early, late): (List<Int>, List<Int>) = ([0, 40, 80, 120, 160], [80, 120, 160, 200, 240])
  high = plan_on([hump_best_at(180, early), hump_best_at(180, late)])
  expect rate_of(high) == 160 and high.overall.best.edge == :highest
  low = plan_on([hump_best_at(50, early), hump_best_at(50, late)])
  expect rate_of(low) == 80 and low.overall.best.edge == :lowest
}

test "the round rates go by the shared range" {
  plan = plan_on([hump_best_at(100, [0, 40, 80, 120]), hump_best_at(101, [90, 140, 190, 240])])
  expect rate_of(plan) == 100.5
}

test "trials that share one rate or none are refused" {
  first = each(120, 121)
  expect plan_on([
    hump_best_at(99, [0, 60, 120]),
    hump_best_at(99, [first, 180, 240]),
  ]) fails NoSharedRange {}
}

test "a trial that can't be fitted is named" {
  bad = each(
    hump_best_at(99, five_rates) + "B,50,140\n",
    "block,rate,yield\nA,0,0\nA,0.0001,1000\nA,1000000,0\n",
  )
  expect plan_on([hump_best_at(99, five_rates), bad]) fails Refused { name: some("2"), .. }
}

test "yields that are too large to add up can still be averaged" {
  expect mean([9_000_000_000, 9_000_000_000, 9_000_000_003]) == 9_000_000_001
  expect mean([-9_000_000_000, -9_000_000_002]) == -9_000_000_001
}

fn is_in_every_trial(plan: Plan, rate: Rate) -> Bool {
  plan.trials.all(member => {
    strips = member.advice.trial.strips
    strips.any(strip => strip.rate <= rate) and strips.any(strip => strip.rate >= rate)
  })
}

test "no whole pound that every trial covers earns more, or is wrongly shaded" (years: AnyYears) {
  plan = years.plan()
  (band, best) = (plan.overall.band, average_dollars(plan, F64(rate_of(plan))))
  expect [band.low, rate_of(plan), band.high].all(rate => is_in_every_trial(plan, rate))

  // A little more than the allowance covers the rounding of yields.
  slack = samples.allowance_in_dollars(plan.overall, plan.prices) + 1e-7
  for pounds in 0..=500 {
    rate: Rate = Amount(pounds)
    if not is_in_every_trial(plan, rate) { continue }
    loss = best - average_dollars(plan, F64(rate))
    expect loss >= -slack
    if band.low <= rate <= band.high {
      expect loss <= F64(plan.margin) + slack
    } else {
      expect loss >= F64(plan.margin) - 1e-7
    }
  }
}

test "dearer fertilizer never raises the rate to apply" (years: AnyYears, rise: u16) {
  cheap = years.prices()
  dear = Prices { ..cheap, fertilizer: cheap.fertilizer + Money.units(rise) }
  expect rate_of(make(numbered(years.texts()), dear, 1)) <= rate_of(years.plan())
}

test "the order of the trials changes nothing" (years: AnyYears) {
  plan = years.plan()
  expect make(numbered(years.texts().reversed()), plan.prices, plan.margin).overall == plan.overall
}

test "each trial's own answers are those that it has alone" (years: AnyYears) {
  plan = years.plan()
  for i, text in years.texts() {
    given = samples.advice_at(text, plan.prices, plan.margin)
    expect plan.trials[i].advice == given
    expect plan.trials[i].alone == plan_of(given).overall
  }
}

test "if one shape answers, its answer is the rate to apply" (run: AnyRun) {
  given = run.advice()
  if given.answers() is [(_, only)] { expect plan_of(given).overall == only }
}

test "of rates that earn the same on average, the lowest is applied" {
  // Each pound earns $2 in one year and loses $2 in the other.
  (rising, falling) = (samples.still_rising, [160.0, 145.0, 130.0, 115.0])
  trials = numbered([two_blocks(rising, 0.0), two_blocks(falling, 0.0)])
  plan = make(trials, samples.usual_prices, 0)
  expect rate_of(plan) == 0 and plan.overall.band == Band { low: 0, high: 150 }
}

fn with_usual(texts: [Text], usual: Rate) -> Usual? {
  make(numbered(texts), samples.usual_prices, 1, usual).usual
}

test "the usual rate is judged at exactly that rate, right up to the shared range's ends" {
  texts = [hump_best_at(180, five_rates), hump_best_at(100, [80, 140, 200, 260])]
  (usual, cents): (Rate, i128) = each((187.5, 2820), (140, 0), (141, 1), (80, 4500), (240, 12500))
  expect with_usual(texts, usual) is some(:judged(_, found)) and found == cents
  beyond: Rate = each(79.9999, 240.0001)
  expect with_usual(texts, beyond) == :outside(beyond)
}

test "a usual rate that beats the round ones gives up nothing" {
  // Yield levels off at 130.5, which earns $0.25 more than 131 does.
  corner = two_blocks([100.0, 125.0, 150.0, 165.25, 165.25, 165.25], 0.0)
  expect with_usual([corner], 130.5) is some(:judged(_, 0))
}

test "the usual rate gives up what it does in dollars, and changes nothing else" (
  years: AnyYears,
  hundredths: u16,
) {
  (plain, usual): (Plan, Rate) =
    (years.plan(), Amount.units(100 * ((8000 + Int(hundredths)) % 20_000)))
  plan = make(numbered(years.texts()), plain.prices, plain.margin, usual)
  expect Plan { ..plan, usual: none } == plain
  if not is_in_every_trial(plan, usual) {
    expect plan.usual == :outside(usual)
    return
  }

  some(:judged(at, cents)) = plan.usual else panic("every trial covers it")
  loss = max(average_dollars(plan, F64(rate_of(plan))) - average_dollars(plan, F64(usual)), 0.0)
  expect at.rate == usual and (F64(cents) / 100.0 - loss).abs() <= 0.005 + 1e-7
}

test "a trial's loss is against its own rate, even if that's outside the shared range" {
  plan = plan_on([hump_best_at(200, five_rates), hump_best_at(100, [0, 40, 80, 120])])
  expect rate_of(plan) == 120
  expect plan.trials.map(member => member.cents_given_up) == [8000, 500]
}

test "a trial loses nothing by a finer rate that suits it better than its own" {
  plan = plan_on([
    hump_best_at(100, [90, 110, 130]),
    two_blocks([100.0, 125.0, 150.0, 150.25, 150.25], 0.0),
  ])
  expect rate_of(plan) == 100.5 and plan.trials[1].alone.best.point.rate == 101
  expect plan.trials[1].cents_given_up == 0
}

test "each trial gives up what it does in dollars" (years: AnyYears) {
  plan = years.plan()
  for member in plan.trials {
    (own, applied) = (F64(rate_of(plan_of(member.advice))), F64(rate_of(plan)))
    loss = samples.trial_dollars(member.advice, own) - samples.trial_dollars(member.advice, applied)
    expect (F64(member.cents_given_up) / 100.0 - max(loss, 0.0)).abs() <= 0.005 + 1e-7
  }
}

// The setting's rate and the cents that it gives up, at the usual prices.
fn setting_on(texts: [Text], step: Step) -> (Rate, i128)? {
  plan = make(numbered(texts), samples.usual_prices, 1, step: step)
  some(:chosen(at, cents)) = plan.setting else return none
  (at.rate, cents)
}

test "the setting is the rate to apply, or the better multiple beside it" {
  texts = [hump_best_at(180, five_rates), hump_best_at(100, five_rates)]
  (step, rate, cents): (Step, Rate, i128) =
    each((20, 140, 0), (0.0001, 140, 0), (7.5, 142.5, 8), (25, 150, 125), (60, 120, 500))
  expect setting_on(texts, step) == (rate, cents)
}

test "the farther multiple is the setting if it earns more" {
  // The best is 130. Each pound short of that loses $2, and each pound over loses $0.50.
  expect setting_on([two_blocks(samples.ramp, 0.5)], 40) == (160, 1500)
}

test "of two multiples that earn the same within the allowance, the lower is the setting" {
  // 120 and 160 tie if fertilizer is $0.50. At $0.4999, 160 earns $0.004 more. With prices that are
  // 1,000 times as high, that's within the allowance, which is then $0.0214.
  trials = numbered([hump_best_at(140, five_rates)])
  (grain, fertilizer, rate): (Price, Price, Rate) =
    each((5, 0.5, 120), (5, 0.4999, 160), (5000, 499.9995, 120), (5000, 499.9994, 160))
  plan = make(trials, Prices { grain, fertilizer }, 1, step: 40)
  expect plan.setting is some(:chosen(at, _)) and at.rate == rate
}

test "a multiple outside the shared range is passed over, though its curves earn more" {
  (early, late): (List<Int>, List<Int>) = ([0, 40, 80, 120, 160], [80, 120, 160, 200, 240])
  expect setting_on([hump_best_at(180, early)], 25) == (150, 625)
  expect setting_on([hump_best_at(180, early), hump_best_at(180, late)], 25) == (150, 625)
  expect setting_on([hump_best_at(50, early), hump_best_at(50, late)], 25) == (100, 2000)
}

test "a multiple at either end of the shared range can be the setting" {
  texts = [hump_best_at(150, [80, 100, 120, 140, 160])]
  expect setting_on(texts, 80) == (160, 125)
  expect setting_on(texts, 80.0001) == (80.0001, 6125)
  expect setting_on([hump_best_at(90, [80, 100, 120, 140, 160])], 80) == (80, 125)
}

test "a step beyond the trial gives 0 if that was tested, and otherwise no setting" {
  step: Step = each(240.0001, 1_000_000)
  expect setting_on([hump_best_at(200, five_rates)], step) == (0, 50_000)
  plan = make(numbered([hump_best_at(200, five_rates[1..])]), samples.usual_prices, 1, step: step)
  expect plan.setting == :none_in_range(step)
}

test "the next multiple may be more than any rate can be" {
  rising = "block,rate,yield\nA,0,0\nA,500000,500000\nA,1000000,1000000\n"
  expect setting_on([rising], 999_999) == (999_999, 450)
}

test "a setting that beats the round rates gives up nothing" {
  // Yield levels off at 130.5, which earns $0.25 more than 131 does.
  corner = two_blocks([100.0, 125.0, 150.0, 165.25, 165.25, 165.25], 0.0)
  expect setting_on([corner], 14.5) == (130.5, 0)
}

// From 0.25 to 256, by quarters.
fn step_of(quarters: u16) -> Step { Amount.units(2500 * (1 + (99 + Int(quarters)) % 1024)) }

test "the setting is the one that's worked out in dollars, and changes nothing else" (
  years: AnyYears,
  quarters: u16,
) {
  (plain, step) = (years.plan(), step_of(quarters))
  plan = make(numbered(years.texts()), plain.prices, plain.margin, step: step)
  expect Plan { ..plan, setting: none } == plain

  // This counts up from 0, as the applicator does. No trial here reaches 500.
  var settings = List<Rate>()
  for units in 0..=5_000_000 by step.units {
    if is_in_every_trial(plan, Amount.units(units)) { settings.push(Amount.units(units)) }
  }

  some(:chosen(at, cents)) = plan.setting else {
    expect settings.is_empty() and plan.setting == :none_in_range(step)
    return
  }

  beside = settings.filter(rate => (rate.units - rate_of(plan).units).abs() < step.units)
  (low, high) = (beside[0], beside[beside.size - 1])
  allowance = samples.allowance_in_dollars(plan.overall, plan.prices)
  lead = average_dollars(plan, F64(high)) - average_dollars(plan, F64(low)) - allowance
  expect (at.rate == low and lead <= 1e-7) or (at.rate == high and lead >= -1e-7)

  loss = max(average_dollars(plan, F64(rate_of(plan))) - average_dollars(plan, F64(at.rate)), 0.0)
  expect (F64(cents) / 100.0 - loss).abs() <= 0.005 + 1e-7
}
