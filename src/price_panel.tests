import ./advice { Advice, advise }
import ./picture { Picture, Plot, attribute, baseline, center, corners, is_near, text_of }
import ./plan as plans
import ./samples { AnyRun, AnyTie, AnyYears, advice_at, advice_on, plan_of, two_blocks }
import ./shapes { Shape }
import ./trial { Named, Rate }

// Each shape's best rate at another price, by asking again as a grower would.
fn rates_at(advice: Advice, fertilizer: Price) -> List<Rate?> {
  again = advise(advice.trial, Prices { ..advice.prices, fertilizer }, advice.margin)
  again.fits.map(fit => fit.answer?.best.point.rate)
}

fn expect_lines_in_place(advice: Advice) {
  plot = Picture(advice).price
  highest = Money.from_float(plot.y.labels[4].value, :half_even) else panic("it's a price")
  if advice.prices.fertilizer > 0 { expect highest == advice.prices.fertilizer * 2 }
  today = plot.y.at(F64(advice.prices.fertilizer))
  expect is_near(attribute(plot.only("quiet"), "y1"), today)
  for fit in advice.fits {
    name = fit.shape.name
    answer = fit.answer else {
      expect not plot.source.contains("{name}\"")
      continue
    }

    line = corners(plot.only("curve sweep {name}"))
    expect line.size == 41
    for step, spot in line {
      fertilizer = (highest * step).div(40, :half_even)
      best = answer.response.best(Prices { ..advice.prices, fertilizer })
      plot.expect_at(spot, F64(best.point.rate), F64(fertilizer))
    }

    now = center(plot.only("peak now {name}"))
    plot.expect_at(now, F64(answer.best.point.rate), F64(advice.prices.fertilizer))
    expect line.has(now)
    expect plot.only("peak now {name}")
      .contains(": {samples.labeled(answer.best.point.rate, " lb/ac", advice)} at your prices<")
  }
}

test "each line follows its shape's best rate through the prices" (run: AnyRun) {
  expect_lines_in_place(run.advice())
}

test "a hump's line reads back as it's worked out by hand" {
  // The hump's slope is 1 - rate / 125, and with grain at $5 the last pound pays where that's a
  // fifth of the price. Rates are whole pounds.
  advice = advice_on(two_blocks(samples.hump, 1.0))
  expect_lines_in_place(advice)
  plot = Picture(advice).price
  for spot in corners(plot.only("curve sweep hump")) {
    expect (plot.x.value_at(spot.x) - (125.0 - 25.0 * plot.y.value_at(spot.y))).abs() <= 0.51
  }
}

// What a column of the table says level with a height on the page. It may take two lines.
fn cell_at(plot: Plot, class: Str, y: F64) -> Text {
  lines = plot.all("small end {class}")
    .filter(line => { (attribute(line, "y") - baseline - y).abs() < 7.0 })

  heading = plot.only("small end bold {class}")
  expect lines.all(line => attribute(line, "x") == attribute(heading, "x"))
  lines.map(line => text_of(line)).join(" ")
}

fn expect_table(advice: Advice) {
  plot = Picture(advice).price
  for label in plot.y.labels {
    price = Money.from_float(label.value, :half_even) else panic("it's a price")
    for i, rate in rates_at(advice, price) {
      if rate is some(best) {
        expect cell_at(plot, Shape.all[i].name, label.at) == samples.labeled(best, "", advice)
      }
    }
  }

  columns = advice.answers().map(((shape, _)) => plot.only("small end bold {shape.name}"))
  expect columns.map(column => text_of(column))
    == advice.answers().map(((shape, _)) => "{shape.nickname}")
  for i in 1..columns.size {
    expect attribute(columns[i], "x") > attribute(columns[i - 1], "x")
  }

  today = plot.only("today")
  middle = attribute(today, "y") + attribute(today, "height") / 2.0
  expect is_near(middle, plot.y.at(F64(advice.prices.fertilizer)))
}

test "each row of the table is what a new run at that price would say" (run: AnyRun) {
  expect_table(run.advice())
}

test "the line and the table give the lowest of the rates that earn the same" (tie: AnyTie) {
  plot = Picture(advice_at(tie.csv(), tie.prices(), 1)).price
  (join, edge) = ("{tie.join()}", "{tie.rate(0)} (edge)")
  expect plot.y.labels.map(label => cell_at(plot, "line_plateau", label.at))
    == [join, join, edge, edge, edge]
  for step, spot in corners(plot.only("curve sweep line_plateau")) {
    expect is_near(spot.x, plot.x.at(F64(if step < 20 { tie.join() } else { tie.rate(0) })))
  }
}

test "three answers that disagree each have their own line and column" {
  advice = advice_on(two_blocks(samples.ramp, 5.0))
  expect_lines_in_place(advice)
  expect_table(advice)
}

test "each price of grain is level with the price of fertilizer that has the same effect" {
  plot = Picture(advice_on(two_blocks(samples.hump, 1.0))).price
  expect [0.0, 0.25, 0.5, 0.75, 1.0].map(price => cell_at(plot, "quiet", plot.y.at(price)))
    == ["–", "$10.00", "$5.00", "$3.33", "$2.50"]
}

test "if fertilizer is free, the panel runs to a fifth of the grain's price" {
  advice = advice_at(two_blocks(samples.hump, 1.0), Prices { grain: 6, fertilizer: 0 }, 1)
  expect Picture(advice).price.y.labels.map(label => label.value) == [0.0, 0.3, 0.6, 0.9, 1.2]
  expect_lines_in_place(advice)
  expect_table(advice)
  expect picture.texts(Picture(advice).price.source, "small end quiet").join("") == "–––––"
}

test "an answer at the edge is labeled on its dot and in its column" {
  advice = advice_on(two_blocks(samples.still_rising, 1.0))
  expect_lines_in_place(advice)
  expect_table(advice)
}

test "the edges are marked at the lowest and highest rates tested" {
  plot = Picture(advice_on("block,rate,yield\nA,15,100\nA,70,175\nA,215,200\n")).price
  expect plot.all("edge quiet").map(edge => plot.x.value_at(attribute(edge, "x1")).round_to(1))
    == [15.0, 215.0]
  expect text_of(plot.only("quiet small")) == "edge: lowest tested"
  expect attribute(plot.only("quiet small"), "x") < plot.x.at(70.0)
  expect text_of(plot.only("quiet small end")) == "edge: highest tested"
  expect attribute(plot.only("quiet small end"), "x") > plot.x.at(200.0)
}

fn expect_rate_to_apply(plan: Plan) {
  plot = Picture.of(plan).price
  trials = plan.trials.map(member => Named { name: member.name, trial: member.advice.trial })
  line = corners(plot.only("curve sweep apply"))
  expect line.size == 41
  for row, label in plot.y.labels {
    fertilizer = Money.from_float(label.value, :half_even) else panic("it's a price")
    best = plans.make(trials, Prices { ..plan.prices, fertilizer }, plan.margin).overall.best
    rate = best.point.rate
    is_edge = trials.any(named => named.trial.rates[0] == rate or named.trial.rates.last() == rate)
    expect cell_at(plot, "apply", label.at) == "{F64(rate)}{if is_edge { " (edge)" } else { "" }}"
    plot.expect_at(line[10 * row], F64(rate), label.value)
  }

  for i in 1..line.size {
    expect line[i].x <= line[i - 1].x and line[i].y <= line[i - 1].y
  }

  now = center(plot.only("peak now apply"))
  plot.expect_at(now, F64(plan.overall.best.point.rate), F64(plan.prices.fertilizer))
}

test "the rate to apply's line and column are what new runs would say" (run: AnyRun) {
  expect_rate_to_apply(plan_of(run.advice()))
}

test "the table's headings are in order" {
  plot = Picture(advice_on(two_blocks(samples.ramp, 5.0))).price
  headings = plot.source.lines().filter(line => line.contains("small end bold"))
  expect headings.sorted_by(line => attribute(line, "x")).map(line => text_of(line))
    == ["Same as grain at", "Apply", "Hump", "Line", "Curve"]
}

test "with several trials, only the rate to apply is shown, within their shared range" (
  years: AnyYears,
) {
  plan = years.plan()
  expect_rate_to_apply(plan)
  (plot, shared) = (Picture.of(plan).price, plan.overall.response.tested)
  expect Shape.all.all(shape => not plot.source.contains("{shape.name}\""))
  [low, high] = plot.all("edge quiet") else panic("there are two edges")
  expect is_near(attribute(low, "x1"), plot.x.at(F64(shared.lowest)))
  expect is_near(attribute(high, "x1"), plot.x.at(F64(shared.highest)))
  expect plot.source.contains(">edge: lowest shared<")
    and plot.source.contains(">edge: highest shared<")
}
