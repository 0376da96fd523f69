// Chooses one rate to apply, by the average profit over all the trials.
import ./advice { Advice, Answer }
import ./profit { Point, Price, Prices, Response, Yield }
import ./shapes { Curve, Shape }
import ./trial { Amount, Named, Rate, Refused, Tested, Trial }

part plan_rules

pub data Plan {
  prices: Prices,
  margin: Price,
  overall: Answer,  // the rate to apply, on the average of the trials
  trials: List<Member>,
  usual: Usual?,
  setting: Setting?,
}

pub type Usual =
  | judged(at: Point, cents_given_up: i128)
  | outside(Rate)  // beyond the shared range, where some trial has nothing to say

// An applicator's settings are the whole multiples of its step, counted from 0.
pub type Step = Rate where it > 0

pub type Setting =
  | chosen(at: Point, cents_given_up: i128)
  | none_in_range(Step)  // no multiple lies in the shared range

// One trial's part in a plan.
pub data Member {
  name: Text?,
  advice: Advice,
  alone: Answer,         // the rate that it alone would have applied, on the average of its shapes
  cents_given_up: i128,  // by the rate to apply, against that one
}

pub data NoSharedRange {}

NoSharedRange is Shown {
  fn text(self) -> Text { "the trials share no range of rates" }
}

// plan_rules.stet has the terms that these claims use, and the rules that compare two plans.
pub fn make(
  trials: [Named],
  prices: Prices,
  margin: Price,
  usual: Rate? = none,
  step: Step? = none,
) -> Plan {
  require trials.size >= 1

  // The chart is drawn from these, so they have to be the ones that the answers are for.
  claim if succeeds { result.prices == prices and result.margin == margin }

  // Each trial's own answers come from its own strips, and from nothing else in the file.
  claim if succeeds { advises_each_alone(result, trials) }

  // The rate to apply is the best on the average of those trials' curves, and lies in every trial.
  claim if succeeds { averages_the_trials(result, trials) }
  claim if succeeds { advice.is_right(result.overall, prices, margin) }
  claim if succeeds { keeps_to_trials(result.overall, trials) }

  // The trials and the usual rate are judged against the rate to apply, and never the setting.
  claim if succeeds { judges_by_the_rate_to_apply(result, trials, usual) }

  // Beyond a trial's rates, its curves can't say what the usual rate gives up.
  claim if succeeds { judges_usual_just_when_covered(result, trials, usual) }

  // A setting is one that the applicator has and every trial covers, and the better of two such.
  claim if succeeds { has_the_right_setting(result, trials, step) }

  // No trial, usual rate or setting is shown as a gain, though a finer rate may earn a little more.
  claim if succeeds { gives_up_zero_or_more(result) }

  advices = advise_each(trials, prices, margin)
  models = models_of(trials, advices)
  shared = shared_range(trials)
  overall = Answer(average_response(models, shared), prices, margin)
  prove keeps_to_trials(overall, trials)
  spec all = advices
  var members = List<Member>()
  for i, given in take advices {
    invariant members.size == i and every j, member in members {
      member.name == trials[j].name
        and identical(member.advice, all[j])
        and member.cents_given_up >= 0
        and is_judged_at(member, models[j], overall.best.point.rate)
    }

    members.push(member_of(given, models[i], overall.best.point.rate))
  }

  prove identical(members.map(member => member.advice), all)
  judged = usual.map(rate => judge(rate, models, overall, prices))
  setting = step.map(size => choose_setting(size, models, overall, prices))
  Plan { prices, margin, overall, trials: members, usual: judged, setting }
}

// Whether the trials came from splitting a file, and so have names. If not, there's just one.
pub fn Plan.is_split(self) -> Bool { @trials[0].name is not none }

// The shapes' answers that are drawn beside the rate to apply. Named trials keep theirs to their
// own panels.
pub fn Plan.shape_answers(self) -> List<(Shape, Answer)> {
  if @is_split() { [] } else { @trials[0].advice.answers() }
}

fn judge(usual: Rate, models: [Model], overall: Answer, prices: Prices) -> Usual {
  shared = overall.response.tested
  if usual < shared.lowest or usual > shared.highest { return :outside(usual) }
  at = Point { rate: usual, yield: average_yield(models, usual) }
  :judged(at, at.cents_given_up(overall.best.point, prices))
}

// Takes the better of the multiples on either side of the rate to apply, or the lower if they tie.
// One that's outside the shared range is passed over, since some trial never tested so far.
fn choose_setting(step: Step, models: [Model], overall: Answer, prices: Prices) -> Setting {
  spec range = overall.response.tested
  proved require range.lowest <= overall.best.point.rate <= range.highest

  claim if succeeds {
    match result {
      :chosen(at, cents) => is_better_neighbor(at, step, models, overall, prices) and cents >= 0
      :none_in_range(size) => size == step and every rate: Rate {
        not (is_multiple(rate, step) and range.lowest <= rate <= range.highest)
      }
    }
  }

  (best, shared) = (overall.best.point, overall.response.tested)
  below = best.rate.units / step.units * step.units
  above = if below == best.rate.units { below } else { below + step.units }
  at = match (point_within(shared, below, models), point_within(shared, above, models)) {
    (some(low), some(high)) => if overall.response.beats(high, low, prices) { high } else { low }
    (some(only), none) | (none, some(only)) => only
    (none, none) => return :none_in_range(step)
  }

  :chosen(at, at.cents_given_up(best, prices))
}

// The average at a rate that's given in an Amount's units, if it's in the shared range.
fn point_within(shared: Tested, units: Int, models: [Model]) -> Point? {
  if units < shared.lowest.units or units > shared.highest.units { return none }
  rate: Rate = Amount.units(units)
  Point { rate, yield: average_yield(models, rate) }
}

fn advise_each(trials: [Named], prices: Prices, margin: Price) -> List<Advice> {
  claim if succeeds { result.size == trials.size }
  claim if succeeds {
    every i, given in result { is_advice_on(given, trials[i].trial, prices, margin) }
  }

  var advices = List<Advice>()
  for named in trials {
    given = advice.advise(named.trial, prices, margin) catch e {
      fail Refused { name: named.name, reason: "{e}" }
    }

    advices.push(given)
  }

  advices
}

fn member_of(take given: Advice, model: Model, applied: Rate) -> Member {
  claim if succeeds {
    result.name == model.name and identical(result.advice, old given) and result.cents_given_up >= 0
  }

  alone = Answer(average_response([model], given.trial.tested()), given.prices, given.margin)
  at = Point { rate: applied, yield: model.yield_at(applied) }
  cents_given_up = at.cents_given_up(alone.best.point, given.prices)
  Member { name: model.name, advice: given, alone, cents_given_up }
}

fn shared_range(trials: [Named]) -> Tested {
  claim if succeeds {
    every rate: Rate {
      covers(trials, rate) == (result.lowest <= rate <= result.highest)
    }
  }

  claim if fails {
    every low: Rate {
      every high: Rate {
        not (low < high and covers(trials, low) and covers(trials, high))
      }
    }
  }

  claim if succeeds {
    trials.any(named => named.trial.tested().lowest == result.lowest)
      and trials.any(named => named.trial.tested().highest == result.highest)
  }

  ranges = trials.map(named => named.trial.tested())
  lowest = ranges.map(range => range.lowest).max() else panic("there are trials")
  highest = ranges.map(range => range.highest).min() else panic("there are trials")
  if lowest >= highest { fail NoSharedRange {} }
  Tested { lowest, highest }
}

// What a trial says about yield. It holds nothing that depends on the prices.
data Model { name: Text?, curves: List<Curve> }

fn models_of(trials: [Named], advices: [Advice]) -> List<Model> {
  require trials.size == advices.size

  claim result.size == trials.size and every i, model in result {
    model.name == trials[i].name and identical(model.curves, advice.answering(advices[i].fits))
  }

  List.filled_by(trials.size, i => Model { name: trials[i].name, curves: advices[i].curves() })
}

fn Model.yield_at(self, rate: Rate) -> Yield {
  claim if succeeds { result.units == trial_units(self, rate) }

  var yields = List<Yield>()
  for curve in @curves {
    yields.push(advice.rounded_yield(curve, rate) catch e {
      fail Refused { name: @name, reason: "{e}" }
    })
  }

  mean(yields)
}

fn average_yield(models: [Model], rate: Rate) -> Yield {
  claim if succeeds { result.units == average_units(models, rate) }

  var yields = List<Yield>()
  for i, model in models {
    invariant yields.size == i
      and yields.sum(yield => yield.units) == models[..i].sum(each => trial_units(each, rate))

    yields.push(model.yield_at(rate))
  }

  mean(yields)
}

fn average_response(models: [Model], range: Tested) -> Response {
  claim if succeeds { result.tested == range }
  claim if succeeds {
    every point in result.points { point.yield.units == average_units(models, point.rate) }
  }

  Response(range, rate => average_yield(models, rate))
}

// The sum is exact, so the order of the trials can't change it.
fn mean(yields: [Yield]) -> Yield {
  require yields.size >= 1

  claim result.units == nearest(yields.sum(yield => yield.units), yields.size)

  (total, count) = (yields.sum(yield => i128(yield.units)), i128(yields.size))
  Yield.units(Int((2 * total + count).floor_div(2 * count)))
}
