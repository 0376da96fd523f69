// The rules that a plan keeps. Only proofs use this file. It has the rules about two runs, and then
// the terms in `make`'s claims about one run.
part of plan

// In two runs on the same trials, the one with dearer fertilizer never applies more.
pub proof fn dearer_fertilizer_never_raises_the_rate_to_apply(
  trials: [Named],
  cheap: Prices,
  dear: Prices,
  margins: (Price, Price),
  usuals: (Rate?, Rate?),
  steps: (Step?, Step?),
) {
  require trials.size >= 1, cheap.grain == dear.grain, cheap.fertilizer <= dear.fertilizer

  claim if make(trials, cheap, margins.0, usuals.0, steps.0) returns before
      and make(trials, dear, margins.1, usuals.1, steps.1) returns after {
    after.overall.best.point.rate <= before.overall.best.point.rate
  }

  if make(trials, cheap, margins.0, usuals.0, steps.0) returns before
      and make(trials, dear, margins.1, usuals.1, steps.1) returns after {
    same_models(trials, advices_in(before), advices_in(after))
    profit.dearer_fertilizer_never_raises_the_best_rate(before.overall.response, cheap, dear)
  }
}

// Two runs that differ only in their usual rates and steps have the same rate to apply and band.
pub proof fn neither_usual_rate_nor_step_changes_the_advice(
  trials: [Named],
  prices: Prices,
  margin: Price,
  usuals: (Rate?, Rate?),
  steps: (Step?, Step?),
) {
  require trials.size >= 1

  claim if make(trials, prices, margin, usuals.0, steps.0) returns before
      and make(trials, prices, margin, usuals.1, steps.1) returns after {
    identical(after.overall, before.overall)
  }

  if make(trials, prices, margin, usuals.0, steps.0) returns before
      and make(trials, prices, margin, usuals.1, steps.1) returns after {
    same_models(trials, advices_in(before), advices_in(after))
  }
}

// Two runs that differ only in their steps differ only in their settings.
pub proof fn the_step_changes_only_the_setting(
  trials: [Named],
  prices: Prices,
  margin: Price,
  usual: Rate?,
  steps: (Step?, Step?),
) {
  require trials.size >= 1

  claim if make(trials, prices, margin, usual, steps.0) returns before
      and make(trials, prices, margin, usual, steps.1) returns after {
    identical(after, Plan { ..before, setting: after.setting })
  }

  neither_usual_rate_nor_step_changes_the_advice(trials, prices, margin, (usual, usual), steps)
}

// Whatever the prices and options, two runs on the same trials average the same curves.
proof fn same_models(trials: [Named], was: [Advice], now: [Advice]) {
  require was.size == now.size == trials.size
  require every i, named in trials {
    advice.is_fitted_to(was[i], named.trial) and advice.is_fitted_to(now[i], named.trial)
  }

  claim identical(models_of(trials, was), models_of(trials, now))

  prove every i, named in trials {
    identical(advice.answering(was[i].fits), advice.answering(now[i].fits))
  } by {
    advice.prices_never_change_the_curves(was[i], now[i], named.trial)
  }
}

spec fn advices_in(plan: Plan) -> [Advice] { plan.trials.map(member => member.advice) }

spec fn models_in(plan: Plan, trials: [Named]) -> [Model] { models_of(trials, advices_in(plan)) }

// Each trial is there, in order, with the advice that it would get in a file of its own.
spec fn advises_each_alone(plan: Plan, trials: [Named]) -> Bool {
  plan.trials.size == trials.size and every i, member in plan.trials {
    member.name == trials[i].name
      and is_advice_on(member.advice, trials[i].trial, plan.prices, plan.margin)
  }
}

spec fn is_advice_on(given: Advice, trial: Trial, prices: Prices, margin: Price) -> Bool {
  advice.advise(trial, prices, margin) returns alone
    and identical(given, alone)
    and advice.is_fitted_to(given, trial)
}

// The average is of the trials' own curves, over the whole range that they share.
spec fn averages_the_trials(plan: Plan, trials: [Named]) -> Bool {
  shared_range(trials) returns shared
    and average_response(models_in(plan, trials), shared) returns average
    and identical(plan.overall.response, average)
}

// The answer lies among every trial's rates, and has a label just when it's at the edge of one's.
spec fn keeps_to_trials(answer: Answer, trials: [Named]) -> Bool {
  rate = answer.best.point.rate
  answer.band.low <= rate <= answer.band.high
    and (every named in trials {
      named.trial.strips.any(strip => strip.rate <= answer.band.low)
        and named.trial.strips.any(strip => strip.rate >= answer.band.high)
    })
    and (answer.best.edge == :lowest) == trials.any(named => named.trial.tested().lowest == rate)
    and (answer.best.edge == :highest) == trials.any(named => named.trial.tested().highest == rate)
}

spec fn covers(trials: [Named], rate: Rate) -> Bool {
  every named in trials {
    named.trial.tested().lowest <= rate <= named.trial.tested().highest
  }
}

// What each trial and the usual rate give up is worked out from the rate to apply.
spec fn judges_by_the_rate_to_apply(plan: Plan, trials: [Named], usual: Rate?) -> Bool {
  models = models_in(plan, trials)
  (if usual is some(rate) {
    judge(rate, models, plan.overall, plan.prices) returns judged and plan.usual == judged
  })
    and every i, member in plan.trials {
      is_judged_at(member, models[i], plan.overall.best.point.rate)
    }
}

spec fn is_judged_at(member: Member, model: Model, applied: Rate) -> Bool {
  member_of(member.advice, model, applied) returns judged and identical(member, judged)
}

spec fn judges_usual_just_when_covered(plan: Plan, trials: [Named], usual: Rate?) -> Bool {
  match plan.usual {
    some(:judged(at, _)) => usual == at.rate and covers(trials, at.rate)
    some(:outside(rate)) => usual == rate and not covers(trials, rate)
    none => usual is none
  }
}

spec fn gives_up_zero_or_more(plan: Plan) -> Bool {
  plan.trials.all(member => member.cents_given_up >= 0)
    and (if plan.usual is some(:judged(_, cents)) { cents >= 0 })
    and (if plan.setting is some(:chosen(_, cents)) { cents >= 0 })
}

// A setting is withheld only if no multiple lies within every trial's rates.
spec fn has_the_right_setting(plan: Plan, trials: [Named], step: Step?) -> Bool {
  match plan.setting {
    some(:chosen(at, _)) => step is some(size)
      and is_multiple(at.rate, size)
      and covers(trials, at.rate)
      and is_better_neighbor(at, size, models_in(plan, trials), plan.overall, plan.prices)
    some(:none_in_range(size)) => step == size
      and every rate: Rate { not (is_multiple(rate, size) and covers(trials, rate)) }
    none => step is none
  }
}

spec fn is_multiple(rate: Rate, step: Step) -> Bool { rate.units % step.units == 0 }

// The point is on the average, at a multiple in the shared range that's less than a step from the
// rate to apply. That's the rate itself, if it's a multiple.
spec fn is_neighbor(point: Point, step: Step, models: [Model], overall: Answer) -> Bool {
  is_multiple(point.rate, step)
    and (point.rate.units - overall.best.point.rate.units).abs() < step.units
    and overall.response.tested.lowest <= point.rate <= overall.response.tested.highest
    and point.yield.units == average_units(models, point.rate)
}

// It beats any lower neighbor by more than the allowance, and no higher one beats it so.
spec fn is_better_neighbor(
  at: Point,
  step: Step,
  models: [Model],
  overall: Answer,
  prices: Prices,
) -> Bool {
  is_neighbor(at, step, models, overall) and every other: Point {
    if is_neighbor(other, step, models, overall) {
      (if other.rate < at.rate { overall.response.beats(at, other, prices) })
        and (if other.rate > at.rate { not overall.response.beats(other, at, prices) })
    }
  }
}

// The whole number that's nearest to a mean.
spec fn nearest(total: Int, count: Int) -> Int {
  claim if count >= 1 { 2 * (result * count - total).abs() <= count }

  if count >= 1 { (2 * total + count).floor_div(2 * count) } else { 0 }
}

// These three are in a Yield's units. Each shape that answers counts equally within its trial, and
// each trial counts equally, however many strips or answers it has.
spec fn shape_units(curve: Curve, rate: Rate) -> Int {
  if Yield.from_float(curve.yield_at(F64(rate)), :half_even) is some(yield) {
    yield.units
  } else {
    0
  }
}

spec fn trial_units(model: Model, rate: Rate) -> Int {
  nearest(model.curves.sum(curve => shape_units(curve, rate)), model.curves.size)
}

spec fn average_units(models: [Model], rate: Rate) -> Int {
  nearest(models.sum(model => trial_units(model, rate)), models.size)
}
