import ./samples { advice_on, two_blocks }

expect Units {}.money(4.5) == "$4.50"
expect Units {}.money(0.555) == "$0.555"
expect Units { currency: "Rp" }.money(12000) == "Rp12,000.00"

test "one shape's answer" {
  expect summary(advice_on(two_blocks(samples.ramp, 0.5)), Units {}) == """
    Best rate: 130 lb/ac
    One shape fits clearly better than the others.
      Smooth hump: fits clearly worse
      Line that levels off: best 130 lb/ac, nearly best 130 to 132 lb/ac
      Curve that levels off: fits clearly worse
    Grain at $5.00/bu, fertilizer at $0.50/lb. Nearly best means within $1.00/ac of the best profit.
    """
}

test "shapes that disagree give a range" {
  // By hand, the hump's slope is 0.263 - 0.00321 * (rate - 125), which falls to 0.1 at 175.7.
  advice = advice_on(two_blocks(samples.ramp, 5.0))
  expect headline(advice, Units {}) == "Best rate: 130 to 176 lb/ac, depending on the shape"
  expect verdict(advice, Units {})
    == "All three shapes fit about equally well. No rate is nearly best under all of them."
}

test "a best rate at either edge is labeled wherever it's given" {
  rising = summary(advice_on(two_blocks(samples.still_rising, 1.0)), Units {})
  expect rising.count("150 lb/ac (edge)") == 4
  flat = summary(advice_on(two_blocks([150.0, 150.0, 150.0, 150.0], 1.0)), Units {})
  expect flat.count(" 0 lb/ac (edge)") == 4
  expect flat.contains("Caution: Yield shows no clear response")
}
