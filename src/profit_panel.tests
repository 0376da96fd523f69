import ./advice { Advice }
import ./picture { Picture, Plot, attribute, center, corners, is_near, text_of, texts }
import ./plan { Step }
import ./profit { Band }
import ./samples { AnyRun, AnyYears, advice_on, average_dollars, plan_of, two_blocks }
import ./trial { Amount, Rate }

// Each shape's profit is worked out here from its curve, and not taken from its answer.
fn expect_profits_in_place(advice: Advice) {
  plot = Picture(advice).profit
  for fit in advice.fits {
    name = fit.shape.name
    answer = fit.answer else {
      expect not plot.source.contains("{name}\"")
      continue
    }

    line = corners(plot.only("curve {name}"))
    expect line.size == answer.response.points.size
    for i, point in answer.response.points {
      rate = F64(point.rate)
      plot.expect_at(line[i], rate, samples.curve_dollars(fit.curve, advice.prices, rate))
    }

    // The dot is at the best rate, on the curve, and no part of the curve is above it.
    peak = center(plot.only("peak {name}"))
    expect is_near(peak.x, plot.x.at(F64(answer.best.point.rate)))
    expect line.has(peak) and line.all(spot => spot.y >= peak.y)
    expect plot.only("peak {name}")
      .contains(" at {samples.labeled(answer.best.point.rate, " lb/ac", advice)}<")
  }
}

test "each profit curve is grain less fertilizer, with a dot at its top" (run: AnyRun) {
  expect_profits_in_place(run.advice())
}

test "a hump's profit reads back as it's worked out by hand" {
  // 5 * (100 + rate - rate^2 / 250) - rate / 2
  plot = Picture(advice_on(two_blocks(samples.hump, 1.0))).profit
  line = corners(plot.only("curve hump"))
  plot.expect_at(line[0], 0.0, 500.0)
  plot.expect_at(line[100], 100.0, 750.0)
  plot.expect_at(line[250], 250.0, 375.0)
  plot.expect_at(center(plot.only("peak hump")), 112.0, 753.12)
}

// A band that would be too thin to see is 3 pixels wide, about the same middle.
fn expect_covers(plot: Plot, from: F64, to: F64, band: Band) {
  (low, high) = (plot.x.at(F64(band.low)), plot.x.at(F64(band.high)))
  expect is_near((from + to) / 2.0, (low + high) / 2.0)
  expect is_near(to - from, max(high - low, 3.0))
}

fn expect_bands_in_place(advice: Advice) {
  chart = Picture(advice)
  bands = advice.fits.filter_map(fit => fit.answer?.band)
  for plot in [chart.yields[0], chart.profit] {
    shades = plot.all("shade")
    expect shades.size == bands.size
    for i, shade in shades {
      (x, y) = (attribute(shade, "x"), attribute(shade, "y"))
      expect_covers(plot, x, x + attribute(shade, "width"), bands[i])
      expect y == plot.top and y + attribute(shade, "height") == plot.bottom
    }
  }

  plot = chart.profit
  var above = 0.0
  for fit in advice.fits {
    answer = fit.answer else continue
    name = fit.shape.name
    bar = plot.only("band {name}")
    lane = attribute(bar, "y1")
    expect_covers(plot, attribute(bar, "x1"), attribute(bar, "x2"), answer.band)
    expect attribute(bar, "y2") == lane and above + 14.0 < lane < plot.bottom
    expect corners(plot.only("curve {name}")).all(spot => spot.y < lane)
    above = lane

    // A line drops from the peak to the bar, and the best rate is written level with that.
    (peak, drop) = (center(plot.only("peak {name}")), plot.only("drop {name}"))
    expect ["x1", "y1", "x2", "y2"].map(end => attribute(drop, end))
      == [peak.x, peak.y, peak.x, lane]
    expect attribute(plot.only("small {name}"), "y") == lane + picture.baseline
    expect texts(plot.source, "small {name}")
      == ["{fit.shape.title}: {samples.labeled(answer.best.point.rate, " lb/ac", advice)}"]
  }
}

test "every answer's nearly best rates are shaded in both panels, and have a bar" (run: AnyRun) {
  expect_bands_in_place(run.advice())
}

test "three answers that disagree each have their own curve and band" {
  advice = advice_on(two_blocks(samples.ramp, 5.0))
  expect Set.of(advice.fits.filter_map(fit => fit.answer?.band.low)).size == 3
  expect_profits_in_place(advice)
  expect_bands_in_place(advice)
}

test "the note gives the margin that was asked for" {
  advice = samples.advice_at(two_blocks(samples.hump, 1.0), samples.usual_prices, 2.5)
  expect Picture(advice).profit.source.contains("Shaded rates come within $2.50/ac")
}

fn expect_average_in_place(plan: Plan) {
  (plot, answer) = (Picture.of(plan).profit, plan.overall)
  line = corners(plot.only("curve apply"))
  expect line.size == answer.response.points.size
  for i, point in answer.response.points {
    plot.expect_at(line[i], F64(point.rate), average_dollars(plan, F64(point.rate)))
  }

  peak = center(plot.only("peak apply"))
  expect is_near(peak.x, plot.x.at(F64(answer.best.point.rate)))
  expect line.has(peak) and line.all(spot => spot.y >= peak.y)

  (shade, bar) = (plot.only("shade apply"), plot.only("band apply"))
  x = attribute(shade, "x")
  expect_covers(plot, x, x + attribute(shade, "width"), answer.band)
  expect_covers(plot, attribute(bar, "x1"), attribute(bar, "x2"), answer.band)
  expect line.all(spot => spot.y < attribute(bar, "y1")) and attribute(bar, "y1") < plot.bottom
}

test "the average is drawn with the rate to apply at its top, and its band" (run: AnyRun) {
  advice = run.advice()
  plan = plan_of(advice)
  expect_average_in_place(plan)
  expect texts(Picture.of(plan).profit.source, "small apply")
    == ["Apply: {samples.labeled(plan.overall.best.point.rate, " lb/ac", advice)}"]
}

test "the usual rate is marked on the average, just when it can be judged" (tenths: u8) {
  usual: Rate = Amount.units(11_000 * Int(tenths))
  plan = plan_of(advice_on(two_blocks(samples.ramp, 5.0)), usual)
  plot = Picture.of(plan).profit
  if usual > 250 {
    expect not plot.source.contains("usual")
    return
  }

  plot.expect_at(center(plot.only("peak usual")), F64(usual), average_dollars(plan, F64(usual)))
  expect texts(plot.source, "small usual") == ["Your usual: {F64(usual)} lb/ac"]
  lane = attribute(plot.only("band usual"), "y1")
  expect attribute(plot.only("band curve_plateau"), "y1") + 14.0 < lane < plot.bottom
}

// Finds each trial's curve as a reader would, by following the dotted line from its name.
fn expect_trials_in_place(plan: Plan) {
  plot = Picture.of(plan).profit
  lines = plot.source.lines().map(line => "{line}")
  expect lines.count(line => line.contains("class=\"curve trial ")) == plan.trials.size
  for i, member in plan.trials {
    at = lines.find_where(line => line.contains("\"small name ") and text_of(line) == "{i + 1}")
      else panic("each trial is named")
    (line, peak, leader) = (corners(lines[at - 3]), center(lines[at - 2]), corners(lines[at - 1]))
    expect leader.first() == line.last()
    expect is_near(leader[leader.size - 1].y + picture.baseline, attribute(lines[at], "y"))
    expect line.size == member.alone.response.points.size
    for j, point in member.alone.response.points {
      plot.expect_at(
        line[j],
        F64(point.rate),
        samples.trial_dollars(member.advice, F64(point.rate)),
      )
    }

    expect line.has(peak) and line.all(spot => spot.y >= peak.y)
  }

  expect corners(plot.only("leader apply")).first() == corners(plot.only("curve apply")).last()
  names = lines.filter(line => line.contains("\"small name ")).map(line => attribute(line, "y"))
  expect names.size == plan.trials.size + 1
  expect plot.top < names[0]
    and names[names.size - 1] < attribute(plot.only("small apply"), "y") - 12.0
  for i in 1..names.size { expect names[i] - names[i - 1] >= 14.0 }
}

test "with several trials, each has its own average under the overall one" (years: AnyYears) {
  plan = years.plan()
  expect_average_in_place(plan)
  expect_trials_in_place(plan)
  expect not Picture.of(plan).profit.source.contains("hump\"")
}

test "20 trials each have room for a name, even if their curves end in one place" {
  odd_one = samples.hump_best_at(each(0, 100, 250), [0, 100, 200])
  plan = samples.plan_on(List.filled(19, samples.hump_best_at(100, [0, 100, 200])) + [odd_one])
  expect_trials_in_place(plan)
}

fn expect_setting_in_place(plan: Plan) {
  some(:chosen(at, _)) = plan.setting else panic("a multiple is in range")
  (plot, rate) = (Picture.of(plan).profit, F64(at.rate))
  (ring, mark) = (center(plot.only("ring setting")), center(plot.only("lane ring setting")))
  plot.expect_at(ring, rate, average_dollars(plan, rate))
  expect mark.x == ring.x and plot.holds(mark)
  expect ["x1", "x2"].all(end => attribute(plot.only("drop setting"), end) == ring.x)
  expect texts(plot.source, "small setting") == ["Setting: {rate} lb/ac"]
  expect attribute(plot.only("small setting"), "y") == mark.y + picture.baseline
  for bar in plot.source.lines().filter(line => line.contains("class=\"band ")) {
    expect (attribute(bar, "y1") - mark.y).abs() > 14.0 and attribute(bar, "y1") < plot.bottom
  }
}

test "the setting has a ring on the average, and a lane of its own" (tenths: u8) {
  step: Step = Amount.units(11_000 * (1 + Int(tenths)))
  ramp = two_blocks(samples.ramp, 5.0)
  expect_setting_in_place(plan_of(advice_on(ramp), step: step))
  years = samples.numbered([ramp, samples.hump_best_at(100, [0, 60, 120, 180])])
  expect_setting_in_place(plan.make(years, samples.usual_prices, 1, 150, step))
}

test "the setting can be told from the rate to apply and the usual rate where they coincide" {
  plan = plan_of(advice_on(samples.hump_best_at(140, [0, 60, 120, 180, 240])), 140, 20)
  expect_setting_in_place(plan)
  plot = Picture.of(plan).profit
  ring = plot.only("ring setting")
  for dot in [plot.only("peak apply"), plot.only("peak usual")] {
    // A dot's outline adds up to 3 pixels.
    expect center(dot) == center(ring) and attribute(ring, "r") > attribute(dot, "r") + 5.0
  }

  expect ["apply", "setting", "usual"].flat_map(class => texts(plot.source, "small {class}"))
    == ["Apply: 140 lb/ac", "Setting: 140 lb/ac", "Your usual: 140 lb/ac"]
}

test "if there's no setting, nothing is marked" {
  plan = plan_of(advice_on(samples.hump_best_at(140, [60, 120, 180, 240])), step: 250)
  expect not Picture.of(plan).profit.source.contains("setting")
}
