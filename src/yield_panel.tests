import ./picture { Picture, Plot, center, corners, is_near }
import ./samples { AnyRun, AnyYears, advice_on, two_blocks }

fn expect_strips_in_place(advice: Advice) { expect_strips_on(Picture(advice).yields[0], advice) }

fn expect_strips_on(plot: Plot, advice: Advice) {
  (dots, strips) = (plot.all("strip"), advice.trial.strips)
  expect dots.size == strips.size
  var by_rate = Map<Rate, List<F64>>()
  for i, strip in strips {
    spot = center(dots[i])
    expect dots[i].contains(">Line {strip.line}: block {strip.block}, ")
    expect is_near(spot.y, plot.y.at(advice.adjusted.yield_of(strip))) and plot.holds(spot)
    by_rate.get_or_insert(strip.rate, []).push(spot.x - plot.x.at(F64(strip.rate)))
  }

  // Those with one rate stand in a narrow row that's centered on it, and none hides another.
  for _, shifts in by_rate {
    expect is_near(shifts.sum() / F64(shifts.size), 0.0)
    expect shifts.all(shift => shift.abs() <= 16.5)
    for i in 1..shifts.size { expect 0.0 < shifts[i] - shifts[i - 1] <= 4.51 }
  }
}

test "each strip is drawn at its own rate and its adjusted yield" (run: AnyRun) {
  expect_strips_in_place(run.advice())
}

test "the dots read back as the trial's rates and yields" {
  advice = advice_on(two_blocks(samples.ramp, 0.0))
  expect_strips_in_place(advice)
  plot = Picture(advice).yields[0]
  for i, dot in plot.all("strip") {
    expect (plot.x.value_at(center(dot).x) - 50.0 * F64(i / 2)).abs() < 1.0
    expect plot.y.value_at(center(dot).y).round_to(1) == samples.ramp[i / 2]
  }
}

fn expect_curves_in_place(advice: Advice) { expect_curves_on(Picture(advice).yields[0], advice) }

fn expect_curves_on(plot: Plot, advice: Advice) {
  tested = advice.trial.tested()
  for fit in advice.fits {
    line =
      corners(plot.only("curve {fit.shape.name}{if fit.answer is none { " worse" } else { "" }}"))
    expect is_near(line[0].x, plot.x.at(F64(tested.lowest)))
    expect is_near(line[line.size - 1].x, plot.x.at(F64(tested.highest)))
    for i in 1..line.size { expect 0.0 <= line[i].x - line[i - 1].x <= 5.0 }

    // A curve may be steep, so its height is taken just to each side of a corner too.
    for spot in line {
      heights = [-0.02, 0.0, 0.02].map(nudge => {
        plot.y.at(fit.curve.yield_at(plot.x.value_at(spot.x + nudge)))
      })

      expect heights.any(y => y <= spot.y + 0.05) and heights.any(y => y >= spot.y - 0.05)
      expect plot.holds(spot)
    }
  }
}

test "each shape is drawn along its own curve, across the rates tested" (run: AnyRun) {
  expect_curves_in_place(run.advice())
}

test "a line that levels off is drawn with its corner" {
  advice = advice_on(two_blocks(samples.ramp, 0.0))
  expect_curves_in_place(advice)
  plot = Picture(advice).yields[0]
  line = corners(plot.only("curve line_plateau"))
  for spot in line {
    rate = plot.x.value_at(spot.x)
    plot.expect_at(spot, rate, 100.0 + 0.5 * min(rate, 130.0))
  }

  expect line.any(spot => is_near(spot.x, plot.x.at(130.0)))
}

test "the note counts the strips and blocks, and says how far the blocks differ" {
  note =
    picture.texts(Picture(advice_on(two_blocks(samples.ramp, 0.0))).yields[0].source, "quiet small")
  expect note[0] == "12 strips in 2 blocks."
  expect note.join(" ").contains("outyielded the poorest by 20.0 bu/ac")
}

test "with several trials, each panel has just its own strips and curves" (years: AnyYears) {
  plan = years.plan()
  for i, plot in Picture.of(plan).yields {
    expect_strips_on(plot, plan.trials[i].advice)
    expect_curves_on(plot, plan.trials[i].advice)
  }
}
