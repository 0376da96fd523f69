// Chooses one rate to apply, by the average profit over all the trials.
import ./advice { Advice, Answer }
import ./profit { Point, Price, Prices, Response, Yield }
import ./shapes { Curve, Shape }
import ./trial { Amount, Named, Rate, Refused, Tested, Trial }

pub data Plan {
  prices: Prices,
  margin: Price,
  overall: Answer,  // the rate to apply, on the average of the trials
  trials: List<Member>,
  usual: Usual?,
  setting: Setting?,
}

pub type Usual =
  | judged(at: Point, cents_given_up: i128)
  | outside(Rate)  // beyond the shared range, where some trial has nothing to say

// An applicator's settings are the whole multiples of its step, counted from 0.
pub type Step = Rate where it > 0

pub type Setting =
  | chosen(at: Point, cents_given_up: i128)
  | none_in_range(Step)  // no multiple lies in the shared range

// One trial's part in a plan.
pub data Member {
  name: Text?,
  advice: Advice,
  alone: Answer,         // the rate that it alone would have applied, on the average of its shapes
  cents_given_up: i128,  // by the rate to apply, against that one
}

pub data NoSharedRange {}

NoSharedRange is Shown {
  fn text(self) -> Text { "the trials share no range of rates" }
}

// The answer lies among every trial's rates, and has a label just when it's at the edge of one's.
spec fn keeps_to_trials(answer: Answer, trials: [Named]) -> Bool {
  rate = answer.best.point.rate
  answer.band.low <= rate <= answer.band.high
    and (every named in trials {
      named.trial.strips.any(strip => strip.rate <= answer.band.low)
        and named.trial.strips.any(strip => strip.rate >= answer.band.high)
    })
    and (answer.best.edge == :lowest) == trials.any(named => named.trial.tested().lowest == rate)
    and (answer.best.edge == :highest) == trials.any(named => named.trial.tested().highest == rate)
}

spec fn covers(trials: [Named], rate: Rate) -> Bool {
  every named in trials {
    named.trial.tested().lowest <= rate <= named.trial.tested().highest
  }
}

spec fn is_multiple(rate: Rate, step: Step) -> Bool { rate.units % step.units == 0 }

// The point is on the average, at a multiple in the shared range that's less than a step from the
// rate to apply. That's the rate itself, if it's a multiple.
spec fn is_neighbor(point: Point, step: Step, models: [Model], overall: Answer) -> Bool {
  is_multiple(point.rate, step)
    and (point.rate.units - overall.best.point.rate.units).abs() < step.units
    and overall.response.tested.lowest <= point.rate <= overall.response.tested.highest
    and point.yield.units == average_units(models, point.rate)
}

// It beats any lower neighbor by more than the allowance, and no higher one beats it so.
spec fn is_better_neighbor(
  at: Point,
  step: Step,
  models: [Model],
  overall: Answer,
  prices: Prices,
) -> Bool {
  is_neighbor(at, step, models, overall) and every other: Point {
    if is_neighbor(other, step, models, overall) {
      (if other.rate < at.rate { overall.response.beats(at, other, prices) })
        and (if other.rate > at.rate { not overall.response.beats(other, at, prices) })
    }
  }
}

pub fn make(
  trials: [Named],
  prices: Prices,
  margin: Price,
  usual: Rate? = none,
  step: Step? = none,
) -> Plan {
  require trials.size >= 1

  claim if succeeds { result.prices == prices and result.margin == margin }
  claim if succeeds {
    keeps_to_trials(result.overall, trials) and advice.is_right(result.overall, prices, margin)
  }

  claim if succeeds {
    result.overall.band == result.overall.response.nearly_best(prices, margin)
  }

  // Each trial's own answers come from its own strips, and from nothing else in the file.
  claim if succeeds {
    result.trials.size == trials.size and every i, member in result.trials {
      member.name == trials[i].name and is_advice_on(member.advice, trials[i].trial, prices, margin)
    }
  }

  // The average is of those trials' own curves, over the whole range that they share.
  claim if succeeds {
    identical(
      result.overall.response,
      average_response(
        models_of(trials, result.trials.map(member => member.advice)),
        shared_range(trials),
      ),
    )
  }

  claim if succeeds {
    every member in result.trials { member.cents_given_up >= 0 }
  }

  claim if succeeds {
    match result.usual {
      some(:judged(at, cents)) => usual == at.rate and covers(trials, at.rate) and cents >= 0
      some(:outside(rate)) => usual == rate and not covers(trials, rate)
      none => usual is none
    }
  }

  // The trials and the usual rate are judged against the rate to apply, and never the setting.
  claim if succeeds {
    models = models_of(trials, result.trials.map(member => member.advice))
    (if usual is some(rate) {
      judge(rate, models, result.overall, prices) returns judged and result.usual == judged
    })
      and every i, member in result.trials {
        is_judged_at(member, models[i], result.overall.best.point.rate)
      }
  }

  // A setting is one that the applicator has and every trial covers. It's withheld only if there's
  // no such rate.
  claim if succeeds {
    match result.setting {
      some(:chosen(at, cents)) =>
        step is some(size) and is_multiple(at.rate, size) and covers(trials, at.rate) and cents >= 0
      some(:none_in_range(size)) => step == size
        and every rate: Rate { not (is_multiple(rate, size) and covers(trials, rate)) }
      none => step is none
    }
  }

  claim if succeeds and step is some(size) and result.setting is some(:chosen(at, _)) {
    models = models_of(trials, result.trials.map(member => member.advice))
    is_better_neighbor(at, size, models, result.overall, prices)
  }

  advices = advise_each(trials, prices, margin)
  models = models_of(trials, advices)
  shared = shared_range(trials)
  overall = Answer(average_response(models, shared), prices, margin)
  prove keeps_to_trials(overall, trials)
  spec all = advices
  var members = List<Member>()
  for i, given in take advices {
    invariant members.size == i and every j, member in members {
      member.name == trials[j].name
        and identical(member.advice, all[j])
        and member.cents_given_up >= 0
        and is_judged_at(member, models[j], overall.best.point.rate)
    }

    members.push(member_of(given, models[i], overall.best.point.rate))
  }

  prove identical(members.map(member => member.advice), all)
  judged = usual.map(rate => judge(rate, models, overall, prices))
  setting = step.map(size => choose_setting(size, models, overall, prices))
  Plan { prices, margin, overall, trials: members, usual: judged, setting }
}

// In two runs on the same trials, the one with dearer fertilizer never applies more. If the prices
// are the same, then so is the rate, whatever the usual rates and the steps are.
pub proof fn dearer_fertilizer_never_raises_the_rate_to_apply(
  trials: [Named],
  cheap: Prices,
  dear: Prices,
  margins: (Price, Price),
  usuals: (Rate?, Rate?),
  steps: (Step?, Step?),
) {
  require trials.size >= 1, cheap.grain == dear.grain, cheap.fertilizer <= dear.fertilizer

  claim if make(trials, cheap, margins.0, usuals.0, steps.0) returns before
      and make(trials, dear, margins.1, usuals.1, steps.1) returns after {
    after.overall.best.point.rate <= before.overall.best.point.rate
      and (if cheap == dear and margins.0 == margins.1 { identical(after.overall, before.overall) })
  }

  if make(trials, cheap, margins.0, usuals.0, steps.0) returns before
      and make(trials, dear, margins.1, usuals.1, steps.1) returns after {
    (was, now) =
      (before.trials.map(member => member.advice), after.trials.map(member => member.advice))
    same_models(trials, was, now)
    profit.dearer_fertilizer_never_raises_the_best_rate(before.overall.response, cheap, dear)
  }
}

// Two runs that differ only in their steps differ only in their settings.
pub proof fn the_step_changes_only_the_setting(
  trials: [Named],
  prices: Prices,
  margin: Price,
  usual: Rate?,
  steps: (Step?, Step?),
) {
  require trials.size >= 1

  claim if make(trials, prices, margin, usual, steps.0) returns before
      and make(trials, prices, margin, usual, steps.1) returns after {
    identical(after, Plan { ..before, setting: after.setting })
  }

  // At equal prices, this says that the rate to apply and its band are the same.
  dearer_fertilizer_never_raises_the_rate_to_apply(
    trials,
    prices,
    prices,
    (margin, margin),
    (usual, usual),
    steps,
  )
}

proof fn same_models(trials: [Named], was: [Advice], now: [Advice]) {
  require was.size == now.size == trials.size
  require every i, named in trials {
    advice.is_fitted_to(was[i], named.trial) and advice.is_fitted_to(now[i], named.trial)
  }

  claim identical(models_of(trials, was), models_of(trials, now))

  prove every i, named in trials {
    identical(advice.answering(was[i].fits), advice.answering(now[i].fits))
  } by {
    advice.prices_never_change_the_curves(was[i], now[i], named.trial)
  }
}

// Whether the trials came from splitting a file, and so have names. If not, there's just one.
pub fn Plan.is_split(self) -> Bool { @trials[0].name is not none }

// The shapes' answers that are drawn beside the rate to apply. Named trials keep theirs to their
// own panels.
pub fn Plan.shape_answers(self) -> List<(Shape, Answer)> {
  if @is_split() { [] } else { @trials[0].advice.answers() }
}

fn judge(usual: Rate, models: [Model], overall: Answer, prices: Prices) -> Usual {
  shared = overall.response.tested
  if usual < shared.lowest or usual > shared.highest { return :outside(usual) }
  at = Point { rate: usual, yield: average_yield(models, usual) }
  :judged(at, at.cents_given_up(overall.best.point, prices))
}

// Takes the better of the multiples on either side of the rate to apply, or the lower if they tie.
// One that's outside the shared range is passed over, since some trial never tested so far.
fn choose_setting(step: Step, models: [Model], overall: Answer, prices: Prices) -> Setting {
  spec range = overall.response.tested
  proved require range.lowest <= overall.best.point.rate <= range.highest

  claim if succeeds {
    match result {
      :chosen(at, cents) => is_better_neighbor(at, step, models, overall, prices) and cents >= 0
      :none_in_range(size) => size == step and every rate: Rate {
        not (is_multiple(rate, step) and range.lowest <= rate <= range.highest)
      }
    }
  }

  (best, shared) = (overall.best.point, overall.response.tested)
  below = best.rate.units / step.units * step.units
  above = if below == best.rate.units { below } else { below + step.units }
  at = match (point_within(shared, below, models), point_within(shared, above, models)) {
    (some(low), some(high)) => if overall.response.beats(high, low, prices) { high } else { low }
    (some(only), none) | (none, some(only)) => only
    (none, none) => return :none_in_range(step)
  }

  :chosen(at, at.cents_given_up(best, prices))
}

// The average at a rate that's given in an Amount's units, if it's in the shared range.
fn point_within(shared: Tested, units: Int, models: [Model]) -> Point? {
  if units < shared.lowest.units or units > shared.highest.units { return none }
  rate: Rate = Amount.units(units)
  Point { rate, yield: average_yield(models, rate) }
}

fn advise_each(trials: [Named], prices: Prices, margin: Price) -> List<Advice> {
  claim if succeeds { result.size == trials.size }
  claim if succeeds {
    every i, given in result { is_advice_on(given, trials[i].trial, prices, margin) }
  }

  var advices = List<Advice>()
  for named in trials {
    given = advice.advise(named.trial, prices, margin) catch e {
      fail Refused { name: named.name, reason: "{e}" }
    }

    advices.push(given)
  }

  advices
}

spec fn is_advice_on(given: Advice, trial: Trial, prices: Prices, margin: Price) -> Bool {
  advice.advise(trial, prices, margin) returns alone
    and identical(given, alone)
    and advice.is_fitted_to(given, trial)
}

spec fn is_judged_at(member: Member, model: Model, applied: Rate) -> Bool {
  member_of(member.advice, model, applied) returns judged and identical(member, judged)
}

fn member_of(take given: Advice, model: Model, applied: Rate) -> Member {
  claim if succeeds {
    result.name == model.name and identical(result.advice, old given) and result.cents_given_up >= 0
  }

  alone = Answer(average_response([model], given.trial.tested()), given.prices, given.margin)
  at = Point { rate: applied, yield: model.yield_at(applied) }
  cents_given_up = at.cents_given_up(alone.best.point, given.prices)
  Member { name: model.name, advice: given, alone, cents_given_up }
}

fn shared_range(trials: [Named]) -> Tested {
  claim if succeeds {
    every rate: Rate {
      covers(trials, rate) == (result.lowest <= rate <= result.highest)
    }
  }

  claim if fails {
    every low: Rate {
      every high: Rate {
        not (low < high and covers(trials, low) and covers(trials, high))
      }
    }
  }

  claim if succeeds {
    trials.any(named => named.trial.tested().lowest == result.lowest)
      and trials.any(named => named.trial.tested().highest == result.highest)
  }

  ranges = trials.map(named => named.trial.tested())
  lowest = ranges.map(range => range.lowest).max() else panic("there are trials")
  highest = ranges.map(range => range.highest).min() else panic("there are trials")
  if lowest >= highest { fail NoSharedRange {} }
  Tested { lowest, highest }
}

// What a trial says about yield. It holds nothing that depends on the prices.
data Model { name: Text?, curves: List<Curve> }

fn models_of(trials: [Named], advices: [Advice]) -> List<Model> {
  require trials.size == advices.size

  claim result.size == trials.size and every i, model in result {
    model.name == trials[i].name and identical(model.curves, advice.answering(advices[i].fits))
  }

  List.filled_by(trials.size, i => Model { name: trials[i].name, curves: advices[i].curves() })
}

// The whole number that's nearest to a mean.
spec fn nearest(total: Int, count: Int) -> Int {
  claim if count >= 1 { 2 * (result * count - total).abs() <= count }

  if count >= 1 { (2 * total + count).floor_div(2 * count) } else { 0 }
}

// These three are in a Yield's units. Each shape that answers counts equally within its trial, and
// each trial counts equally, however many strips or answers it has.
spec fn shape_units(curve: Curve, rate: Rate) -> Int {
  if Yield.from_float(curve.yield_at(F64(rate)), :half_even) is some(yield) {
    yield.units
  } else {
    0
  }
}

spec fn trial_units(model: Model, rate: Rate) -> Int {
  nearest(model.curves.sum(curve => shape_units(curve, rate)), model.curves.size)
}

spec fn average_units(models: [Model], rate: Rate) -> Int {
  nearest(models.sum(model => trial_units(model, rate)), models.size)
}

fn Model.yield_at(self, rate: Rate) -> Yield {
  claim if succeeds { result.units == trial_units(self, rate) }

  var yields = List<Yield>()
  for curve in @curves {
    yields.push(advice.rounded_yield(curve, rate) catch e {
      fail Refused { name: @name, reason: "{e}" }
    })
  }

  mean(yields)
}

fn average_yield(models: [Model], rate: Rate) -> Yield {
  claim if succeeds { result.units == average_units(models, rate) }

  var yields = List<Yield>()
  for i, model in models {
    invariant yields.size == i
      and yields.sum(yield => yield.units) == models[..i].sum(each => trial_units(each, rate))

    yields.push(model.yield_at(rate))
  }

  mean(yields)
}

fn average_response(models: [Model], range: Tested) -> Response {
  claim if succeeds { result.tested == range }
  claim if succeeds {
    every point in result.points { point.yield.units == average_units(models, point.rate) }
  }

  Response(range, rate => average_yield(models, rate))
}

// The sum is exact, so the order of the trials can't change it.
fn mean(yields: [Yield]) -> Yield {
  require yields.size >= 1

  claim result.units == nearest(yields.sum(yield => yield.units), yields.size)

  (total, count) = (yields.sum(yield => i128(yield.units)), i128(yields.size))
  Yield.units(Int((2 * total + count).floor_div(2 * count)))
}
