fn response_of(lowest: Rate, highest: Rate, yield_at: fn(F64) -> F64) -> Response {
  Response(Tested { lowest, highest }, rate => {
    Yield.from_float(yield_at(F64(rate)), :half_even) else panic("it's small")
  })
}

// Its slope is 1 - rate / 200, so at a price ratio of 0.1 it's best at 180.
fn hump(highest: Rate) -> Response {
  response_of(0, highest, rate => 100.0 + rate - rate * rate / 400.0)
}

const usual = Prices { grain: 5, fertilizer: 0.5 }

test "the best rate is where more fertilizer just pays for itself" {
  best = hump(240).best(usual)
  expect best == Best { point: Point { rate: 180, yield: 199 }, edge: none }
  expect best.point.profit(usual) == 905.0
}

test "the band holds each rate within the margin, including those just on it" {
  // A rate that's d from the best gives up d^2 / 80.
  expect hump(240).nearly_best(usual, 1.25) == Band { low: 170, high: 190 }
  expect hump(240).nearly_best(usual, 1.2499) == Band { low: 171, high: 189 }
  expect hump(240).nearly_best(usual, 0) == Band { low: 180, high: 180 }
  expect hump(240).nearly_best(usual, 1000) == Band { low: 0, high: 240 }
}

test "a best rate stops at the edge, and says so" {
  rising = hump(150.5).best(usual)
  expect rising.point.rate == 150.5 and rising.edge == :highest
  dear = hump(240).best(Prices { grain: 5, fertilizer: 6 })
  expect dear.point.rate == 0 and dear.edge == :lowest
}

test "a tie goes to the lowest rate" {
  plateau = response_of(0, 240, rate => min(rate, 90.0))
  expect plateau.best(Prices { grain: 5, fertilizer: 0 }).point.rate == 90
}

// Yields at the rates 0, 1 and 2, and level from there to 100.
fn three_steps(yields: [F64]) -> Response {
  response_of(0, 100, rate => yields[rate.to_int_clamped(0, 2)])
}

const free = Prices { grain: 5, fertilizer: 0 }

test "the allowance is a fifty-millionth of the highest yield, or of 1" {
  expect three_steps([199.999996, 200.0, 200.0]).best(free).point.rate == 0
  expect three_steps([199.999995999, 200.0, 200.0]).best(free).point.rate == 1
  expect three_steps([0.00999998, 0.01, 0.01]).best(free).point.rate == 0
  expect three_steps([0.009999979, 0.01, 0.01]).best(free).point.rate == 1
}

test "the allowance is measured from the highest profit, and doesn't add up along the rates" {
  creeping = three_steps([199.999994, 199.999997, 200.0])
  expect creeping.best(free).point.rate == 1
  expect creeping.nearly_best(free, 0) == Band { low: 1, high: 100 }
}

test "the rates between the edges are round ones, whatever the unit" {
  pounds = response_of(33.6, 200, _ => 1.0).points.map(point => point.rate)
  expect pounds[..3] == [33.6, 34, 35] and pounds.size == 168
  tons = response_of(0, 1.5, _ => 1.0).points.map(point => point.rate)
  expect tons[..3] == [0, 0.01, 0.02] and tons.size == 151
}

test "money given up is rounded to the nearest cent, and is never below zero" {
  chosen = Point { rate: 0, yield: 100 }
  (yield, cents): (Yield, i128) = each((99.999000001, 0), (99.999, 1), (99.9971, 1), (101, 0))
  expect Point { rate: 0, yield }.cents_given_up(chosen, usual) == cents
}
