// Chooses one rate to apply, by the average profit over all the trials.
import ./advice { Advice, Answer }
import ./profit { Point, Price, Prices, Response, Yield }
import ./shapes { Curve, Shape }
import ./trial { Named, Rate, Refused, Tested }

pub data Plan {
  prices: Prices,
  margin: Price,
  overall: Answer,  // the rate to apply, on the average of the trials
  trials: List<Member>,
  usual: Usual?,
}

pub type Usual =
  | judged(at: Point, cents_given_up: i128)
  | outside(Rate)  // beyond the shared range, where some trial has nothing to say

// One trial's part in a plan.
pub data Member {
  name: Text?,
  advice: Advice,
  alone: Answer,         // the rate that it alone would have applied, on the average of its shapes
  cents_given_up: i128,  // by the rate to apply, against that one
}

pub data NoSharedRange {}

NoSharedRange is Shown {
  fn text(self) -> Text { "the trials share no range of rates" }
}

pub fn make(trials: [Named], prices: Prices, margin: Price, usual: Rate? = none) -> Plan {
  require trials.size >= 1

  advices = trials.map(named => advise(named, prices, margin))
  models =
    List.filled_by(trials.size, i => Model { name: trials[i].name, curves: advices[i].curves() })
  shared = shared_range(trials.map(named => named.trial.tested()))
  overall = Answer(average_response(models, shared), prices, margin)
  var members = List<Member>()
  for i, given in take advices {
    members.push(member_of(given, models[i], overall.best.point.rate))
  }

  judged = usual.map(rate => judge(rate, models, overall, prices))
  Plan { prices, margin, overall, trials: members, usual: judged }
}

// Whether the trials came from splitting a file, and so have names. If not, there's just one.
pub fn Plan.is_split(self) -> Bool { @trials[0].name is not none }

// The shapes' answers that are drawn beside the rate to apply. Named trials keep theirs to their
// own panels.
pub fn Plan.shape_answers(self) -> List<(Shape, Answer)> {
  if @is_split() { [] } else { @trials[0].advice.answers() }
}

fn judge(usual: Rate, models: [Model], overall: Answer, prices: Prices) -> Usual {
  shared = overall.response.tested
  if usual < shared.lowest or usual > shared.highest { return :outside(usual) }
  at = Point { rate: usual, yield: average_yield(models, usual) }
  :judged(at, at.cents_given_up(overall.best.point, prices))
}

fn advise(named: Named, prices: Prices, margin: Price) -> Advice {
  advice.advise(named.trial, prices, margin) catch e {
    fail Refused { name: named.name, reason: "{e}" }
  }
}

fn member_of(take given: Advice, model: Model, applied: Rate) -> Member {
  alone = Answer(average_response([model], given.trial.tested()), given.prices, given.margin)
  at = Point { rate: applied, yield: model.yield_at(applied) }
  cents_given_up = at.cents_given_up(alone.best.point, given.prices)
  Member { name: model.name, advice: given, alone, cents_given_up }
}

fn shared_range(ranges: [Tested]) -> Tested {
  lowest = ranges.map(range => range.lowest).max() else panic("there are trials")
  highest = ranges.map(range => range.highest).min() else panic("there are trials")
  if lowest >= highest { fail NoSharedRange {} }
  Tested { lowest, highest }
}

// What a trial says about yield. It holds nothing that depends on the prices.
data Model { name: Text?, curves: List<Curve> }

// Each shape that answers counts equally.
fn Model.yield_at(self, rate: Rate) -> Yield {
  yields = @curves.map(curve => advice.rounded_yield(curve, rate)) catch e {
    fail Refused { name: @name, reason: "{e}" }
  }

  mean(yields)
}

// Each trial counts equally, however many strips or answers it has.
fn average_yield(models: [Model], rate: Rate) -> Yield {
  mean(models.map(model => model.yield_at(rate)))
}

fn average_response(models: [Model], range: Tested) -> Response {
  Response(range, rate => average_yield(models, rate))
}

// The sum is exact, so the order of the trials can't change it.
fn mean(yields: [Yield]) -> Yield {
  require yields.size >= 1

  (total, count) = (yields.sum(yield => i128(yield.units)), i128(yields.size))
  Yield.units(Int((2 * total + count).floor_div(2 * count)))
}
