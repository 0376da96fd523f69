// Fits the three response shapes to a trial, by least squares within its blocks.
import math
import ./blocks
import ./groups { Groups }
import ./polynomial { Polynomial }
import ./trial { Trial }

pub table Shape | title: Str              | nickname: Str | technical_name: Str {
  hump          | "Smooth hump"           | "Hump"        | "Quadratic"
  line_plateau  | "Line that levels off"  | "Line"        | "Linear-plateau"
  curve_plateau | "Curve that levels off" | "Curve"       | "Quadratic-plateau"
}

// All three shapes have one formula. With dose = min(rate - origin, join),
// yield = base + slope * dose - bend * dose^2. A hump has no join, and a line has no bend.
pub data Curve {
  origin: F64,  // the lowest rate tested
  base: F64,
  slope: F64,
  bend: F64,  // never negative, since a curve that bends upward has no point of diminishing returns
  join: F64,  // the dose at which yield levels off, which may be infinite
}

pub fn Curve.yield_at(self, rate: F64) -> F64 {
  dose = min(rate - @origin, @join)
  @base + (@slope - @bend * dose) * dose
}

// Curves are fitted, and shapes are compared, by this one measure.
pub fn Curve.error_on(self, trial: Trial) -> F64 {
  blocks.error_within(trial, rate => @yield_at(F64(rate)))
}

// A trial that's laid out for fitting, with its strips in rising order of dose.
pub type Field { trial: read Trial, origin: F64, readings: List<Reading>, blocks: Groups }

// A strip's dose is its rate less the lowest.
data Reading { dose: F64, yield: F64 }

pub fn Field.new(trial: Trial) -> Field {
  (strips, lowest) = (trial.strips, trial.rates[0])
  var order = List.filled_by(strips.size, i => i)
  order.sort_by_int(i => strips[i].rate.units)
  Field {
    trial,
    origin: F64(lowest),
    readings: order.map(i => Reading {
      dose: F64(strips[i].rate - lowest),
      yield: strips[i].yield,
    }),
    blocks: trial.blocks.reordered(order),
  }
}

// The curve of this shape with the least error. That leaves its height free, so it's set to make
// the curve's average over the strips the same as their average yield.
pub fn fit(shape: Shape, field: Field) -> Curve {
  match shape {
    :hump => fit_hump(field)
    :line_plateau => fit_line_plateau(field, best_join(field, line_shortfall))
    :curve_plateau => {
      within = fit_curve_plateau(field, best_join(field, curve_shortfall))
      beyond = plateau_beyond(field) else return within
      is_closer = beyond.error_on(field.trial) * clearly_more < within.error_on(field.trial)
      if is_closer { beyond } else { within }
    }
  }
}

fn fit_hump(field: Field) -> Curve {
  // The bend is found from the part of dose^2 that no straight line accounts for.
  square = regress(field, dose => dose, reading => reading.dose.powi(2))
  bulge = regress(field, dose => square.at(dose) - dose * dose, reading => reading.yield)
  bend = max(bulge.slope, 0.0)
  line = regress(field, dose => dose, reading => reading.yield + bend * reading.dose.powi(2))
  Curve { origin: field.origin, base: line.at(0.0), slope: line.slope, bend, join: F64.infinity() }
}

fn fit_line_plateau(field: Field, join: F64) -> Curve {
  line = regress(field, dose => min(dose, join), reading => reading.yield).rising()
  Curve { origin: field.origin, base: line.at(0.0), slope: line.slope, bend: 0.0, join }
}

// This bend makes the curve flat just as it reaches the join.
fn fit_curve_plateau(field: Field, join: F64) -> Curve {
  line = regress(
    field,
    dose => min(dose, join) - min(dose, join).powi(2) / (2.0 * join),
    reading => reading.yield,
  ).rising()
  bend = line.slope / (2.0 * join)
  Curve { origin: field.origin, base: line.at(0.0), slope: line.slope, bend, join }
}

// A curve that levels off beyond the trial is a hump that's still rising at the highest rate. If
// the closest hump isn't, then no such curve beats the one that levels off at that rate.
fn plateau_beyond(field: Field) -> Curve? {
  hump = fit_hump(field)
  if hump.slope <= 2.0 * hump.bend * field.readings[field.readings.size - 1].dose { return none }
  if hump.bend == 0.0 { hump } else { Curve { ..hump, join: hump.slope / (2.0 * hump.bend) } }
}

// A straight line through the point (x, y).
data Line { x: F64, y: F64, slope: F64 }

fn Line.at(self, x: F64) -> F64 { @y + @slope * (x - @x) }

// The closest line that doesn't fall. A plateau is a ceiling that yield climbs to, never a floor.
fn Line.rising(self) -> Line { Line { ..self, slope: max(@slope, 0.0) } }

// The least-squares line of y on x, where x is a function of the dose. Its slope comes only from
// differences within blocks, and it passes through the whole field's average.
fn regress(field: Field, x_of: fn(F64) -> F64, y_of: fn(Reading) -> F64) -> Line {
  xs = field.readings.map(reading => x_of(reading.dose))
  ys = field.readings.map(reading => y_of(reading))
  gaps = field.blocks.departures(xs)
  slope = math.dot(gaps, field.blocks.departures(ys)) / math.dot(gaps, gaps)
  Line { x: xs.sum() / F64(xs.size), y: ys.sum() / F64(ys.size), slope }
}

// A later join has to fit better by more than the arithmetic's rounding.
const clearly_more = 1.0 + 1e-13

// Below its join, a line falls short of its plateau in proportion to join - dose. This gives that
// as a polynomial in the join.
fn line_shortfall(dose: F64) -> Polynomial {
  Polynomial.quadratic(constant: -dose, linear: 1.0, square: 0.0)
}

// A curve falls short in proportion to (join - dose)^2, since it's flat as it reaches the join.
fn curve_shortfall(dose: F64) -> Polynomial { line_shortfall(dose).times(line_shortfall(dose)) }

// Finds the join that fits best, up to the highest rate. A trial can't tell the joins up to its
// second rate apart, so the search starts there.
//
// A strip below the join falls short of the plateau by some multiple of `shortfall(dose)`, which is
// a polynomial in the join. So between two tested rates, the sums that `regress` would take are
// polynomials too, and the best join there can be solved for. Each strip is added to them just
// once, which makes it cheap to search every gap, however many there are.
fn best_join(field: Field, shortfall: fn(F64) -> Polynomial) -> F64 {
  yields = field.blocks.departures(field.readings.map(reading => reading.yield))
  var sums = Sums {}, block_totals = List.filled(field.blocks.count(), polynomial.zero)
  second_dose = field.trial.second_dose()
  var best = second_dose, most = 0.0
  for i, reading in field.readings[..yields.size - 1] {
    x = shortfall(reading.dose)
    block = field.blocks.numbers[i]
    edit total = block_totals[block]
    sums.add(x, yields[i], total, F64(field.blocks.sizes[block]))
    total = total.plus(1.0, x)

    (from, to) = (reading.dose, field.readings[i + 1].dose)
    if from == to or from < second_dose { continue }
    for join in [from] + sums.turning_points(from, to) + [to] {
      explained = sums.explained(join)
      if explained > most * clearly_more { (best, most) = (join, explained) }
    }
  }

  best
}

// How the shortfall varies within blocks, alone and with yield.
data Sums { variation: Polynomial = polynomial.zero, covariation: Polynomial = polynomial.zero }

// Gives a strip the shortfall x, in place of 0. The variation is the sum of the squares, less each
// block's total squared over its size.
fn Sums.add(edit self, x: Polynomial, yield_departure: F64, block_total: Polynomial, size: F64) {
  growth = x.times(x.plus(-1.0 / size, x.plus(2.0, block_total)))
  @variation = @variation.plus(1.0, growth)
  @covariation = @covariation.plus(yield_departure, x)
}

// How much less error this join leaves than a flat line does. It's 0 if yield would have to fall
// to the plateau.
fn Sums.explained(self, join: F64) -> F64 {
  min(@covariation.at(join), 0.0).powi(2) / @variation.at(join)
}

// Where covariation^2 / variation has a peak or a dip, other than at 0.
fn Sums.turning_points(self, from: F64, to: F64) -> List<F64> {
  @covariation.times(@variation.derivative())
    .plus(-2.0, @covariation.derivative().times(@variation))
    .crossings(from, to)
}
