// Chooses the most profitable rate on a yield response.
//
// The choice is made among round rates in exact arithmetic, and not by a formula for each
// shape, so that rounding can't break its rules, whatever the fit came to.
import ./trial { Amount, Rate, Tested }

pub type Money = Decimal(4)
pub type Price = Money where it >= 0
pub type Yield = Decimal(9)

pub data Prices { grain: Price, fertilizer: Price }
pub data Point { rate: Rate, yield: Yield }

// A Decimal is a count of its smallest steps, and these say how many of them make 1. The claims
// have factors of their own, so that a slip here can't change them too.
const rate_units = Amount(1).units
const yield_units = Yield(1).units

// Profit is counted in the smallest step of a price times a yield.
const profit_units = Money(1).units * yield_units

// The grain's value less the fertilizer's cost.
fn exact_profit(point: Point, prices: Prices) -> i128 {
  claim result == profit_of(point, prices)

  value = i128(prices.grain.units) * i128(point.yield.units)
  cost = i128(prices.fertilizer.units) * i128(point.rate.units) * (yield_units / rate_units)
  value - cost
}

spec fn profit_of(point: Point, prices: Prices) -> Int {
  five_places = 100_000  // A rate has four, and a yield has nine.
  prices.grain.units * point.yield.units - prices.fertilizer.units * point.rate.units * five_places
}

spec fn as_profit(amount: Money) -> Int {
  nine_places = 1_000_000_000  // Money has four, and a price times a yield has thirteen.
  amount.units * nine_places
}

// The profit in whole units of money, for display.
pub fn Point.profit(self, prices: Prices) -> F64 {
  F64(exact_profit(self, prices)) / F64(profit_units)
}

const cent = profit_units / 100

// What this point earns less than `chosen`, to the nearest cent. It's 0 if it earns more, as a rate
// between two round ones may.
pub fn Point.cents_given_up(self, chosen: Point, prices: Prices) -> i128 {
  spec gap = profit_of(chosen, prices) - profit_of(self, prices)
  claim result >= 0
  claim 2 * (result * as_profit(0.01) - max(gap, 0)).abs() <= as_profit(0.01)

  loss = max(exact_profit(chosen, prices) - exact_profit(self, prices), 0)
  (loss + cent / 2) / cent
}

// The yield at each rate that may be recommended, on one shape's curve or on an average of curves.
pub type Response { pub readonly tested: Tested, pub readonly points: List<Point> }
  claim @points.size >= 2
  claim @points[0].rate == @tested.lowest and @points[@points.size - 1].rate == @tested.highest
  claim is_rising(@points)
  // No round rate is skipped, and there's no other between the edges.
  claim has_round_rates(@points, rate_step(@tested))

spec fn is_rising(points: [Point]) -> Bool {
  every i in 0..points.size {
    every j in i + 1..points.size { points[i].rate < points[j].rate }
  }
}

// Each rate is the next multiple of the step, except that the last may fall short of it.
spec fn has_round_rates(points: [Point], step: Int) -> Bool {
  step >= 1 and every i in 1..points.size {
    next = (points[i - 1].rate.units / step + 1) * step
    if i < points.size - 1 { points[i].rate.units == next } else { points[i].rate.units <= next }
  }
}

// Takes the yield at both edges of the trial, and at the round rates between them.
pub fn Response.new<E>(tested: Tested, yield_at: fn(Rate) -> Yield fails E) -> Response {
  claim if succeeds { result.tested == tested }
  claim if succeeds {
    every point in result.points { point.yield == yield_at(point.rate) }
  }

  step = rate_step(tested)
  var points: List<Point> = [Point { rate: tested.lowest, yield: yield_at(tested.lowest) }]
  var next = (tested.lowest.units / step + 1) * step
  while next < tested.highest.units {
    invariant every point in points { point.yield == yield_at(point.rate) }
    invariant points.size >= 1 and next == (points[points.size - 1].rate.units / step + 1) * step

    // No round rate has been skipped so far.
    invariant every i in 1..points.size {
      points[i].rate.units == (points[i - 1].rate.units / step + 1) * step
    }

    rate: Rate = Amount.units(next)
    points.push(Point { rate, yield: yield_at(rate) })
    next += step
  }

  points.push(Point { rate: tested.highest, yield: yield_at(tested.highest) })
  Response { tested, points }
}

// The finest power of ten, in an Amount's units, that crosses the trial in at most 5,000 steps, or
// in at most 500 if it's a fraction of a pound.
fn rate_step(tested: Tested) -> Int {
  spec span = tested.highest.units - tested.lowest.units
  spec pound = 10_000  // A rate has four places.
  claim result >= 1
  claim span <= 5000 * result and (result == 1 or 50 * result < span)
  claim if result < pound { span <= 500 * result }

  // That's one pound in any trial of nitrogen. Ten pounds can cost more than the margin.
  claim if 50 * pound < span <= 5000 * pound { result == pound }

  var step = 1
  while (tested.highest - tested.lowest).units
      > step * (if step < rate_units { 500 } else { 5000 }) {
    invariant step == 1
      or step == 10
      or step == 100
      or step == 1000
      or step == 10_000
      or step >= 100_000

    step *= 10
  }

  step
}

// Fitting and rounding leave each yield a little off, and more so if yields are large. So profits
// are the same if they differ by the value of one part in this many of the highest yield.
const tie_parts = 50_000_000

// It mustn't depend on the fertilizer's price, or a dearer price could raise the best rate.
fn Response.allowance(self, prices: Prices) -> i128 {
  claim result == @allowance_of(prices) and result >= 0

  // Rounding to nine places doesn't shrink with the yields, so any under 1 count as 1.
  top = @points.map(point => point.yield.units).max() else panic("there are points")
  i128(prices.grain.units) * i128(max(top, yield_units) / tie_parts)
}

spec fn Response.allowance_of(self, prices: Prices) -> Int {
  top = @points.map(point => point.yield.units).max() else 0
  prices.grain.units * (max(top, Yield(1).units) / 50_000_000)
}

// Whether `point` earns more than `other`, by more than the allowance.
pub fn Response.beats(self, point: Point, other: Point, prices: Prices) -> Bool {
  claim result == (profit_of(point, prices) - profit_of(other, prices) > @allowance_of(prices))

  exact_profit(point, prices) > exact_profit(other, prices) + @allowance(prices)
}

fn Response.highest_profit(self, prices: Prices) -> i128 {
  claim every point in @points { profit_of(point, prices) <= result }
  claim any point in @points { profit_of(point, prices) == result }

  top = @points.max_by(point => exact_profit(point, prices)) else panic("there are points")
  exact_profit(top, prices)
}

// No rate earns more than this point by more than `gap`.
spec fn Response.comes_within(self, gap: Int, point: Point, prices: Prices) -> Bool {
  every other in @points { profit_of(other, prices) <= profit_of(point, prices) + gap }
}

// The position of the lowest rate that ties with the most profitable.
fn Response.peak(self, prices: Prices) -> Int {
  claim 0 <= result < @points.size
  claim @comes_within(@allowance_of(prices), @points[result], prices)
  claim every i in 0..result { not @comes_within(@allowance_of(prices), @points[i], prices) }

  least = @highest_profit(prices) - @allowance(prices)
  @points.find_where(point => exact_profit(point, prices) >= least)
    else panic("the most profitable ties with itself")
}

pub type Edge = lowest | highest

pub data Best { point: Point, edge: Edge? }

// This point is the lowest whose profit is within the allowance of the highest.
pub spec fn Response.is_best(self, best: Point, prices: Prices) -> Bool {
  gap = @allowance_of(prices)
  @points.has(best) and @comes_within(gap, best, prices) and every point in @points {
    if point.rate < best.rate { not @comes_within(gap, point, prices) }
  }
}

pub fn Response.best(self, prices: Prices) -> Best {
  claim @is_best(result.point, prices)

  // No rate beats it by more than the allowance, and every lower rate earns less.
  claim every point in @points {
    profit_of(point, prices) <= profit_of(result.point, prices) + @allowance_of(prices)
      and (if point.rate < result.point.rate {
        profit_of(point, prices) < profit_of(result.point, prices)
      })
  }

  claim @tested.lowest <= result.point.rate <= @tested.highest
  claim (result.edge == :lowest) == (result.point.rate == @tested.lowest)
  claim (result.edge == :highest) == (result.point.rate == @tested.highest)

  peak = @peak(prices)
  edge: Edge? = if peak == 0 { :lowest } else if peak == @points.size - 1 { :highest } else { none }
  Best { point: @points[peak], edge }
}

pub proof fn dearer_fertilizer_never_raises_the_best_rate(
  response: Response,
  cheap: Prices,
  dear: Prices,
) {
  require cheap.grain == dear.grain, cheap.fertilizer <= dear.fertilizer

  claim response.best(dear).point.rate <= response.best(cheap).point.rate

  // Whatever beats the cheap answer at the dear price has a lower rate, or it would have beaten it
  // by even more at the cheap price.
  was = response.best(cheap).point
  prove response.allowance_of(dear) == response.allowance_of(cheap)
  prove every point in response.points {
    if point.rate >= was.rate {
      profit_of(point, dear) - profit_of(was, dear)
        <= profit_of(point, cheap) - profit_of(was, cheap)
    }
  }
}

// The rates from low to high, including both.
pub data Band { low: Rate, high: Rate }

// The band is the unbroken run of rates around the best that give up no more than `margin` and the
// allowance from the highest profit. It stops only where the next rate falls short.
pub spec fn Response.is_nearly_best(
  self,
  band: Band,
  best: Point,
  prices: Prices,
  margin: Price,
) -> Bool {
  gap = as_profit(margin) + @allowance_of(prices)
  @tested.lowest <= band.low <= best.rate <= band.high <= @tested.highest
    and @points.any(point => point.rate == band.low)
    and @points.any(point => point.rate == band.high)
    and (every point in @points {
      if band.low <= point.rate <= band.high { @comes_within(gap, point, prices) }
    })
    and (every i in 1..@points.size {
      (if @points[i].rate == band.low { not @comes_within(gap, @points[i - 1], prices) })
        and (if @points[i - 1].rate == band.high { not @comes_within(gap, @points[i], prices) })
    })
}

pub fn Response.nearly_best(self, prices: Prices, margin: Price) -> Band {
  claim @is_nearly_best(result, @best(prices).point, prices, margin)

  peak = @peak(prices)
  least = @highest_profit(prices) - @allowance(prices) - i128(margin.units) * yield_units
  spec gap = as_profit(margin) + @allowance_of(prices)
  prove every point in @points {
    @comes_within(gap, point, prices) == (profit_of(point, prices) >= least)
  }

  var low = peak, high = peak
  while low > 0 and exact_profit(@points[low - 1], prices) >= least { low -= 1 }
  while high + 1 < @points.size and exact_profit(@points[high + 1], prices) >= least { high += 1 }
  prove every i, point in @points {
    if @points[low].rate <= point.rate <= @points[high].rate { low <= i <= high }
  }

  prove every point in @points {
    if @points[low].rate <= point.rate <= @points[high].rate { @comes_within(gap, point, prices) }
  }

  Band { low: @points[low].rate, high: @points[high].rate }
}
