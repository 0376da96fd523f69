import ./plan as plans
import ./samples { AnyRun, AnyTrial, AnyYears, advice_on, labeled, plan_of, spelled, two_blocks }
import ./trial_csv

expect Units {}.money(4.5) == "$4.50"
expect Units {}.money(0.555) == "$0.555"
expect Units { currency: "Rp" }.money(12000) == "Rp12,000.00"
expect Units {}.given_up(5) == "gives up $0.05/ac"
expect Units { currency: "R", area: "ha" }.given_up(123_450) == "gives up R1,234.50/ha"

fn summary_of(advice: Advice) -> Text { summary(plan_of(advice), Units {}) }

test "one shape's answer" {
  expect summary_of(advice_on(two_blocks(samples.ramp, 0.5))) == """
    Apply 130 lb/ac, nearly best 130 to 132 lb/ac
    Best rate: 130 lb/ac
    One shape fits clearly better than the others.
      Smooth hump: fits clearly worse
      Line that levels off: best 130 lb/ac, nearly best 130 to 132 lb/ac
      Curve that levels off: fits clearly worse
    Grain at $5.00/bu, fertilizer at $0.50/lb. Nearly best means within $1.00/ac of the best profit.
    """
}

test "shapes that disagree give a range" {
  // By hand, the hump's slope is 0.263 - 0.00321 * (rate - 125), which falls to 0.1 at 175.7.
  advice = advice_on(two_blocks(samples.ramp, 5.0))
  expect headline(advice, Units {}) == "Best rate: 130 to 176 lb/ac, depending on the shape"
  expect verdict(advice, Units {})
    == "All three shapes fit about equally well. No rate is nearly best under all of them."
}

test "a best rate at either edge is labeled wherever it's given" {
  rising = summary_of(advice_on(two_blocks(samples.still_rising, 1.0)))
  expect rising.count("150 lb/ac (edge)") == 5
  flat = summary_of(advice_on(two_blocks([150.0, 150.0, 150.0, 150.0], 1.0)))
  expect flat.count(" 0 lb/ac (edge)") == 5
  expect flat.contains("Caution: Yield shows no clear response")
}

test "the summary spans all the answers, and gives each one" (run: AnyRun) {
  advice = run.advice()
  all_lines = summary_of(advice).lines().map(line => "{line}")
  overall = plan_of(advice).overall
  expect all_lines[0]
    == "Apply {labeled(overall.best.point.rate, " lb/ac", advice)}, nearly best {spelled(overall.band)}"

  lines = all_lines[1..]
  rates = advice.fits.filter_map(fit => fit.answer?.best.point.rate).sorted()
  (low, high) = (rates[0], rates[rates.size - 1])
  expect lines[0]
    == if low == high {
      "Best rate: {labeled(low, " lb/ac", advice)}"
    } else {
      "Best rate: {labeled(low, "", advice)} to {labeled(high, " lb/ac", advice)}, depending on the shape"
    }

  expect lines[1].starts_with(["One shape ", "Two shapes ", "All three shapes "][rates.size - 1])
  if rates.size > 1 {
    common = advice.common_band()
    expect lines[1].contains("No rate is nearly best") == (common is none)
    if common is some(shared) { expect lines[1].ends_with(": {spelled(shared)}.") }
  }

  for i, fit in advice.fits {
    expect lines[2 + i]
      == "  {fit.shape.title}: " + match fit.answer {
        some(answer) => "best {labeled(answer.best.point.rate, " lb/ac", advice)}, nearly best {spelled(answer.band)}"
        none => "fits clearly worse"
      }
  }

  expect lines[6..] == advice.cautions.map(which => "Caution: {caution(which, Units {})}")
}

test "two shapes that agree give the rates that suit both" {
  advice = advice_on(two_blocks([100.0, 150.0, 150.0, 150.0], 1.0))
  expect verdict(advice, Units {})
    == "Two shapes fit about equally well. Nearly best under both: only 50 lb/ac."
}

test "a shape's typical miss is the root mean square over the strips" {
  // The strips are by turns 1 above and 1 below an exact hump.
  hump = advice_on(two_blocks(samples.hump, 1.0)).fits[0]
  expect closeness(hump, Units {}) == "Quadratic; typical miss 1.00 bu/ac"
  rougher = advice_on(two_blocks(samples.hump, 3.0)).fits[0]
  expect closeness(rougher, Units {}) == "Quadratic; typical miss 3.00 bu/ac"
}

// The blocks whose strips all have the same rate, in the order that the file first names them.
fn blocks_with_one_rate(strips: [trial.Strip]) -> List<Text> {
  var names = List<Text>()
  for strip in strips {
    if strips.all(other => other.block != strip.block or other.rate == strip.rate) {
      names.push_unique(strip.block)
    }
  }

  names
}

test "the next to last caution is about blocks with one rate, just when there are any" (
  sample: AnyTrial,
) {
  advice = advice_on(sample.csv())
  text = summary_of(advice)
  last = caution_for_halves(advice.trial.strips).map(line => "\n{line}") else ""
  names = blocks_with_one_rate(advice.trial.strips)
  expect text.count("only one rate") == min(names.size, 1)
  if names.size == 1 {
    expect text.ends_with("\nCaution: Block {names[0]} has only one rate. Check its name.{last}")
  } else if names.size > 1 {
    expect text.ends_with(
      "\nCaution: Block {names[0]} and {names.size - 1} more have only one rate. Check their names."
        + last
    )
  }
}

test "a line break in a block's name doesn't add a line to the summary" {
  advice = advice_on(two_blocks(samples.ramp, 0.5) + "\"North\nend\",50,125\n")
  expect summary_of(advice)
    .ends_with("\nCaution: Block North\u{FFFD}end has only one rate. Check its name.")
}

test "each trial's answers and cautions are indented under it, and the prices come last" (
  years: AnyYears,
) {
  plan = years.plan()
  var expected: List<Text> = [rate_to_apply(plan, Units {})]
  for i, member in plan.trials {
    lost = (F64(member.cents_given_up) / 100.0).to_fixed(2).with_commas()
    expected.push("Trial {i + 1}: the rate to apply gives up ${lost}/ac.")
    for line in summary_of(member.advice).lines()[1..] {
      if not line.starts_with("Grain at ") { expected.push("  {line}") }
    }
  }

  expect summary(plan, Units {}) == (expected + [prices(plan, Units {})]).join("\n")
}

test "a line break in a trial's name doesn't add a line to the summary" {
  named = trial.Named { name: "Home\nfarm", trial: trial_csv.read(two_blocks(samples.ramp, 0.5)) }
  expect summary(plans.make([named], samples.usual_prices, 1), Units {}).lines()[1]
    == "Trial Home\u{FFFD}farm: the rate to apply gives up $0.00/ac."
}

// Tries every pair, and takes the lowest rate, the lowest yield and the highest, and then the
// earliest lines.
fn caution_for_halves(strips: [trial.Strip]) -> Text? {
  var pairs = List<(trial.Strip, trial.Strip)>()
  for a in strips {
    for b in strips {
      if a.rate == b.rate and a.yield < b.yield / 2.0 { pairs.push((a, b)) }
    }
  }

  (low, high) = try pairs.min_by(((a, b)) => (a.rate.units, a.yield, -b.yield, a.line, b.line))
  "Caution: At {F64(low.rate)} lb/ac, line {low.line} yields less than half of line {high.line}. "
    + "Check both."
}

// With so few yields, many strips tie or are exactly half of another.
fn with_few_yields(sample: AnyTrial) -> AnyTrial {
  extra = sample.extra.map(((block, rate, yield)) => (block, rate, yield % 5))
  AnyTrial { ..sample, yields: [2, 2, 2, 4, 4, 1], extra }
}

test "the last caution is about a yield under half of another, just when there's one" (
  sample: AnyTrial,
) {
  advice = advice_on(each(sample, with_few_yields(sample)).csv())
  text = summary_of(advice)
  expected = caution_for_halves(advice.trial.strips)
  expect text.count("less than half") == if expected is none { 0 } else { 1 }
  if expected is some(line) { expect text.ends_with("\n{line}") }
}

test "exactly half gets no caution, and a little less does" {
  (yield, count) = each(("109.6", 0), ("109.59", 1))
  text = "block,rate,yield\nA,0,120\nA,80,190\nA,160,219.2\nB,0,120\nB,160,{yield}\n"
  expect summary_of(advice_on(text)).count("less than half") == count
}
