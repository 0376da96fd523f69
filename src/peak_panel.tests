import ./picture { Picture, attribute, center, corners, is_near }
import ./samples { AnyRun, advice_at, advice_on, average_dollars, hump_best_at, plan_of }
import ./trial { Rate }

const hump = hump_best_at(140, [0, 60, 120, 180, 240])

test "a hump's close-up reads back as it's worked out by hand" {
  // A rate that's d from 140 gives up d^2 / 80, which is $20 at 100 and 180.
  plot = Picture(advice_on(hump)).peak
  line = corners(plot.only("curve near apply"))
  for spot in line {
    rate = plot.x.value_at(spot.x)
    plot.expect_at(spot, rate, (rate - 140.0).powi(2) / 80.0)
  }

  plot.expect_at(line[0], 100.0, 20.0)
  plot.expect_at(line[line.size - 1], 180.0, 20.0)
  plot.expect_at(center(plot.only("peak near apply")), 140.0, 0.0)
}

test "a dollar is several pixels, however much the crop is worth" {
  grain: profit.Price = each(0, 5, 500, 1_000_000_000)
  plot = Picture(advice_at(hump, profit.Prices { grain, fertilizer: 0.5 }, 1)).peak
  expect plot.y.at(1.0) - plot.y.at(0.0) >= 7.0
  expect corners(plot.only("curve near apply")).all(spot => plot.holds(spot))
}

test "each rate that's in view is drawn at what it gives up, and that covers the band" (
  run: AnyRun,
) {
  plan = plan_of(run.advice())
  plot = Picture.of(plan).peak
  line = corners(plot.only("curve near apply"))
  expect line.all(spot => plot.holds(spot))
  (best, band) = (average_dollars(plan, F64(plan.overall.best.point.rate)), plan.overall.band)
  for point in plan.overall.response.points {
    (x, loss) =
      (plot.x.at(F64(point.rate)), max(best - average_dollars(plan, F64(point.rate)), 0.0))
    if loss < 19.99 or band.low <= point.rate <= band.high {
      expect line.any(spot => is_near(spot.x, x) and is_near(spot.y, plot.y.at(loss)))
    }
  }

  shade = plot.only("shade apply")
  above = Picture.of(plan).profit.only("shade apply")
  expect ["x", "width"].all(name => attribute(shade, name) == attribute(above, name))
}

test "the usual rate has a line if it can be judged, and a dot if that's in view" {
  (usual, lines, dots): (Rate, Int, Int) = each((160, 1, 1), (200, 1, 0), (241, 0, 0))
  plot = Picture.of(plan_of(advice_on(hump), usual)).peak
  expect plot.all("drop usual").size == lines and plot.all("peak near usual").size == dots
  expect plot.all("drop usual").all(line => is_near(attribute(line, "x1"), plot.x.at(F64(usual))))
  for dot in plot.all("peak near usual") { plot.expect_at(center(dot), 160.0, 5.0) }
}
