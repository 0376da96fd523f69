// Fits whose answers are known. sweeps.tests checks the fits on drawn trials.
import ./trial as trials { Amount, Strip }

// Fits one strip at each of the rates 20, 70, 120 and so on.
fn fit_to(shape: Shape, yields: [F64]) -> Curve {
  strips = List.filled_by(yields.size, i => {
    Strip { line: 0, block: "A", rate: Amount(20 + 50 * i), yield: yields[i] }
  })

  fit(shape, Field(Trial(strips)))
}

fn expect_curve(curve: Curve, base: F64, slope: F64, bend: F64) {
  expect (curve.base - base).abs() < 1e-5
  expect (curve.slope - slope).abs() < 1e-6
  expect (curve.bend - bend).abs() < 1e-8
}

test "a hump is recovered" {
  expect_curve(fit_to(:hump, [100.0, 145.0, 180.0, 205.0, 220.0]), 100.0, 1.0, 0.002)
}

test "a line that levels off between two rates is recovered" {
  curve = fit_to(:line_plateau, [100.0, 150.0, 200.0, 230.0, 230.0])
  expect_curve(curve, 100.0, 1.0, 0.0)
  expect (curve.join - 130.0).abs() < 1e-5
  expect (curve.yield_at(500.0) - 230.0).abs() < 1e-5
}

test "a curve that levels off is recovered" {
  curve = fit_to(:curve_plateau, [100.0, 140.0, 160.0, 162.5, 162.5])
  expect_curve(curve, 100.0, 1.0, 0.004)
  expect (curve.join - 125.0).abs() < 1e-4
}

test "a curve may level off beyond the trial" {
  curve = fit_to(:curve_plateau, [100.0, 145.0, 180.0, 205.0, 220.0])
  expect_curve(curve, 100.0, 1.0, 0.002)
}

test "yields that bend upward are fitted by a straight line" (shape: Shape) {
  expect_curve(fit_to(shape, [100.0, 110.0, 160.0]), 280.0 / 3.0, 0.6, 0.0)
}

test "falling yields give a flat plateau" {
  shape: Shape = each(:line_plateau, :curve_plateau)
  expect_curve(fit_to(shape, [130.0, 110.0, 90.0]), 110.0, 0.0, 0.0)
}

test "yield that is level from the second rate on joins there" {
  shape: Shape = each(:line_plateau, :curve_plateau)
  expect (fit_to(shape, [100.0, 150.0, 150.0, 150.0]).join - 50.0).abs() < 1e-3
}

test "of two joins that fit just as well, the earlier is taken" (ground: u8) {
  // Lines that level off at a dose of 91.67 or of 105.95 both leave an error of 16.67.
  yields = [160.0, 180.0, 195.0, 195.0, 200.0].map(yield => yield + F64(ground) / 10.0)
  expect (fit_to(:line_plateau, yields).join - 275.0 / 3.0).abs() < 1e-6
}
