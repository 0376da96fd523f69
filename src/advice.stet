// Takes a trial through to the answers: what each shape that fits well enough recommends.
import ./blocks { Adjusted }
import ./cautions { Caution }
import ./comparison { Comparison, compare }
import ./profit { Band, Best, Price, Prices, Response, Yield }
import ./shapes { Curve, Shape }
import ./trial { Rate, Trial }

pub data Advice {
  trial: Trial,
  adjusted: Adjusted,
  prices: Prices,
  margin: Price,    // how much profit a nearly best rate may give up
  fits: List<Fit>,  // one for each shape
  cautions: List<Caution>,
}

pub data Fit {
  shape: Shape,
  curve: Curve,
  typical_miss: F64,  // the root of the error within blocks, per strip
  answer: Answer?,    // none if another shape fits clearly better
}

pub data Answer { response: Response, best: Best, band: Band }

// A curve can swing far between rates when others are almost the same.
pub data WildFit {}

WildFit is Shown {
  fn text(self) -> Text {
    "a fitted yield runs into the billions: are some rates almost the same?"
  }
}

// The answer lies among the trial's rates, and has a label just when it's at their edge.
spec fn keeps_to_trial(answer: Answer, trial: Trial) -> Bool {
  rate = answer.best.point.rate
  answer.band.low <= rate <= answer.band.high
    and trial.strips.any(strip => strip.rate <= answer.band.low)
    and trial.strips.any(strip => strip.rate >= answer.band.high)
    and (answer.best.edge == :lowest) == trial.strips.all(strip => strip.rate >= rate)
    and (answer.best.edge == :highest) == trial.strips.all(strip => strip.rate <= rate)
}

// The best rate and the band are the right ones for these prices and this margin. They're also just
// what the response gives, which lets a proof compare two answers by their responses.
pub spec fn is_right(answer: Answer, prices: Prices, margin: Price) -> Bool {
  answer.best == answer.response.best(prices)
    and answer.band == answer.response.nearly_best(prices, margin)
    and answer.response.is_best(answer.best.point, prices)
    and answer.response.is_nearly_best(answer.band, answer.best.point, prices, margin)
}

// Every shape is there with its curve, and answers just when it fits about as well as the closest.
spec fn follows(advice: Advice, comparison: Comparison) -> Bool {
  identical(advice.adjusted, comparison.adjusted)
    and advice.fits.size == comparison.curves.size == comparison.errors.size == Shape.all.size
    and every i, fit in advice.fits {
      fit.shape == Shape.all[i]
        and identical(fit.curve, comparison.curves[i])
        and (fit.answer is not none) == comparison.yardstick.is_about_as_good(comparison.errors[i])
    }
}

pub fn advise(trial: Trial, prices: Prices, margin: Price) -> Advice {
  // The chart is drawn from these, so they have to be the ones that the answers are for.
  claim if succeeds {
    identical(result.trial, trial) and result.prices == prices and result.margin == margin
  }

  claim if succeeds { follows(result, compare(trial)) }
  claim if succeeds { result.fits.any(fit => fit.answer is not none) }
  claim if succeeds {
    every fit in result.fits {
      if fit.answer is some(answer) {
        keeps_to_trial(answer, trial) and is_right(answer, prices, margin)
      }
    }
  }

  // Each shape's answer is worked out on its own curve.
  claim if succeeds {
    every i, fit in result.fits {
      if fit.answer is some(answer) {
        identical(answer.response, response_of(compare(trial).curves[i], trial))
      }
    }
  }

  // A trial is refused only for its blocks or a wild curve, and never for the prices.
  claim if fails {
    if compare(trial) returns comparison {
      any i, curve in comparison.curves {
        comparison.yardstick.is_about_as_good(comparison.errors[i])
          and response_of(curve, trial) fails
      }
    }
  }

  Comparison { adjusted, curves, errors, yardstick } = compare(trial)
  var fits = List<Fit>()
  for i, shape in Shape.all {
    answer: Answer? = if yardstick.is_about_as_good(errors[i]) {
      answer_for(curves[i], trial, prices, margin)
    } else {
      none
    }

    typical_miss = (errors[i] / F64(trial.strips.size)).sqrt()
    fits.push(Fit { shape, curve: curves[i], typical_miss, answer })
  }

  Advice { trial, adjusted, prices, margin, fits, cautions: cautions.about(trial, fits, yardstick) }
}

// In two runs on one trial, the same shapes answer, and none advises more at the dearer price.
pub proof fn dearer_fertilizer_never_raises_an_answer(
  trial: Trial,
  cheap: Prices,
  dear: Prices,
  margins: (Price, Price),
) {
  require cheap.grain == dear.grain, cheap.fertilizer <= dear.fertilizer

  claim if advise(trial, cheap, margins.0) returns before
      and advise(trial, dear, margins.1) returns after {
    before.fits.size == after.fits.size and every i, fit in before.fits {
      fit.shape == after.fits[i].shape
        and (fit.answer is none) == (after.fits[i].answer is none)
        and (if fit.answer is some(was) and after.fits[i].answer is some(now) {
          now.best.point.rate <= was.best.point.rate
        })
    }
  }

  if advise(trial, cheap, margins.0) returns before
      and advise(trial, dear, margins.1) returns after {
    prove every i, fit in before.fits {
      if fit.answer is some(was) and after.fits[i].answer is some(now) {
        now.best.point.rate <= was.best.point.rate
      }
    } by {
      if fit.answer is some(was) and after.fits[i].answer is some(now) {
        profit.dearer_fertilizer_never_raises_the_best_rate(was.response, cheap, dear)
      }
    }
  }
}

// The advice has this trial's curves, and the right ones answer. The prices play no part in that.
pub spec fn is_fitted_to(advice: Advice, trial: Trial) -> Bool {
  compare(trial) returns comparison and follows(advice, comparison)
}

pub proof fn prices_never_change_the_curves(one: Advice, other: Advice, trial: Trial) {
  require is_fitted_to(one, trial), is_fitted_to(other, trial)

  claim identical(answering(one.fits), answering(other.fits))
}

// The curves of the shapes that answer, in order.
pub spec fn answering(fits: [Fit]) -> [Curve] {
  last = fits.last() else return []
  answering(fits[..fits.size - 1]) + if last.answer is none { [] } else { [last.curve] }
}

fn answer_for(curve: Curve, trial: Trial, prices: Prices, margin: Price) -> Answer {
  claim fails == (response_of(curve, trial) fails)
  claim if succeeds { keeps_to_trial(result, trial) }
  claim if succeeds {
    identical(result.response, response_of(curve, trial)) and is_right(result, prices, margin)
  }

  Answer(response_of(curve, trial), prices, margin)
}

pub fn Answer.new(take response: Response, prices: Prices, margin: Price) -> Answer {
  claim identical(result.response, old response) and is_right(result, prices, margin)

  (best, band) = (response.best(prices), response.nearly_best(prices, margin))
  Answer { response, best, band }
}

fn response_of(curve: Curve, trial: Trial) -> Response {
  claim if fails {
    any rate: Rate {
      trial.tested().lowest <= rate <= trial.tested().highest and rounded_yield(curve, rate) fails
    }
  }

  claim if succeeds { result.tested == trial.tested() }
  claim if succeeds {
    every point in result.points {
      if rounded_yield(curve, point.rate) returns yield { point.yield == yield }
    }
  }

  Response(trial.tested(), rate => rounded_yield(curve, rate))
}

pub fn rounded_yield(curve: Curve, rate: Rate) -> Yield {
  Yield.from_float(curve.yield_at(F64(rate)), :half_even) else fail WildFit {}
}

// The shapes that fit about as well as the closest, which always includes that one.
pub fn Advice.answers(self) -> List<(Shape, Answer)> {
  claim result.size == @fits.count(fit => fit.answer is not none)
  claim every fit in @fits {
    if fit.answer is some(answer) { result.has((fit.shape, answer)) }
  }

  @fits.filter_map(fit => (fit.shape, try fit.answer))
}

// The curves of the shapes that answer.
pub fn Advice.curves(self) -> List<Curve> {
  claim identical(result, answering(@fits))

  var curves = List<Curve>()
  for fit in @fits {
    if fit.answer is not none { curves.push(fit.curve) }
  }

  curves
}

// The rates that are nearly best under every shape that has an answer, if there are any.
pub fn Advice.common_band(self) -> Band? {
  claim every rate: Rate {
    (result is some(common) and common.low <= rate <= common.high)
      == (@fits.any(fit => fit.answer is not none) and every fit in @fits {
        if fit.answer is some(answer) { answer.band.low <= rate <= answer.band.high }
      })
  }

  claim if result is some(common) { common.low <= common.high }

  bands = @fits.filter_map(fit => fit.answer?.band)
  low = try bands.map(band => band.low).max()
  high = try bands.map(band => band.high).min()
  if low <= high { Band { low, high } } else { none }
}
