import ./advice { Advice, advise }
import ./picture { Picture, attribute, center, corners, elements, texts }
import ./profit { Price, Prices }
import ./samples { AnyRun, AnyTrial, advice_on, plan_of, two_blocks }
import ./shapes { Shape }
import ./trial
import ./trial_csv

fn chart_for(advice: Advice) -> Text { draw(plan_of(advice), Units {}, "Trial") }
fn chart_of(text: Str) -> Text { chart_for(advice_on(text)) }

test "every strip is plotted once, inside the panel" (sample: AnyTrial) {
  text = sample.csv()
  advice = advice_on(text)
  (chart, plot) = (chart_for(advice), Picture(advice).yields[0])
  dots = elements(chart, "strip")
  expect dots.size == text.lines().size - 1
  for i, dot in dots {
    expect dot.contains(">Line {i + 2}: ")
    expect plot.holds(center(dot))
  }

  expect not chart.contains("NaN")
}

test "strips that differ only by their block are level, and side by side" {
  dots = elements(chart_of(two_blocks(samples.ramp, 0.0)), "strip")
  expect dots[0].contains("block A, 0 lb/ac, measured 90 bu/ac, adjusted 100.0")
  expect attribute(dots[0], "cy") == attribute(dots[1], "cy")
  expect attribute(dots[1], "cx") - attribute(dots[0], "cx") == 4.5
  expect attribute(dots[2], "cy") < attribute(dots[0], "cy")
}

test "a shape that fits worse is still drawn, but faintly" {
  chart = chart_of(two_blocks(samples.ramp, 0.5))
  for class in ["curve hump worse", "curve line_plateau", "curve curve_plateau worse"] {
    expect not elements(chart, class).is_empty()
  }
}

test "names can't become markup" {
  advice = advice_on("block,rate,yield\n<b>,0,1\n<b>,1,2\n<b>,2,2\n")
  chart = draw(plan_of(advice), Units { area: "<b>" }, "Tom & <b>\u{1}")
  expect chart.contains("Tom &amp; &lt;b&gt;")
  expect not chart.contains("<b>") and not chart.contains("\u{1}")
}

test "the nearly best rates are shaded in both panels, around the peak" {
  // A rate that's d from 112.5 gives up d^2 / 50.
  advice = advice_on(two_blocks(samples.hump, 1.0))
  (chart, rates) = (chart_for(advice), Picture(advice).profit.x)
  expect rates.labels[..2].map(label => label.value) == [0.0, 50.0]
  shades = elements(chart, "shade")
  expect shades.size == 2
  for shade in shades {
    expect rates.value_at(attribute(shade, "x")).round_to(1) == 106.0
    expect rates.value_at(attribute(shade, "x") + attribute(shade, "width")).round_to(1) == 119.0
  }

  [peak] = elements(chart, "peak hump") else panic("there's one peak")
  expect rates.value_at(center(peak).x).round_to(1) == 112.0
  expect peak.contains("$753.12/ac at 112 lb/ac")
}

test "yield is above profit, on the same axis" {
  chart = Picture(advice_on(two_blocks(samples.hump, 1.0)))
  (upper, lower) = (chart.yields[0], chart.profit)
  expect upper.bottom < lower.top
  expect upper.left == lower.left and upper.right == lower.right
}

test "every answer is marked, and no other shape" (sample: AnyTrial) {
  advice = advice_on(sample.csv())
  chart = chart_for(advice)
  for fit in advice.fits {
    count = if fit.answer is none { 0 } else { 1 }
    expect elements(chart, "peak {fit.shape.name}").size == count
    expect elements(chart, "band {fit.shape.name}").size == count
  }
}

test "the table gives the best rate from free fertilizer to twice its price" {
  // The hump's slope is 1 - rate / 125, and the price ratios are 0, 0.05, 0.1, 0.15 and 0.2.
  chart = chart_of(two_blocks(samples.hump, 1.0))
  expect texts(chart, "small end hump") == ["125", "119", "112", "106", "100"]
  expect texts(chart, "small end quiet") == ["–", "$10.00", "$5.00", "$3.33", "$2.50"]
}

test "the table labels rates at the edge" {
  // Each pound makes half a bushel, so it pays up to $2.50.
  field = trial_csv.read(two_blocks(samples.still_rising, 1.0))
  chart = chart_for(advise(field, Prices { grain: 5, fertilizer: 2 }, 1))
  expect texts(chart, "small end line_plateau").join(" ")
    == "150 (edge) 150 (edge) 150 (edge) 0 (edge) 0 (edge)"
}

test "each answer's line never moves right as the price rises" (sample: AnyTrial) {
  advice = advice_on(sample.csv())
  plot = Picture(advice).price
  for (shape, _) in advice.answers() {
    line = corners(plot.only("curve sweep {shape.name}"))
    for i in 1..line.size {
      expect line[i].x <= line[i - 1].x and line[i].y <= line[i - 1].y
    }
  }
}

test "the least and greatest prices can be drawn" {
  grain: Price = each(0, 0.0001, 1_000_000_000)
  fertilizer: Price = each(0, 0.0001, 1_000_000_000)
  advice = advise(trial_csv.read(two_blocks(samples.ramp, 5.0)), Prices { grain, fertilizer }, 1)
  expect not chart_for(advice).contains("NaN")
}

test "each shape that fits about as well has its answer on a card" {
  expect texts(chart_of(two_blocks(samples.ramp, 0.5)), "answer") == ["130 lb/ac"]
  answers = texts(chart_of(two_blocks(samples.ramp, 5.0)), "answer")
  expect answers.size == 3 and answers[..2] == ["176 lb/ac", "130 lb/ac"]
}

test "a card's rate was within the trial, and says edge just when it's at one" (sample: AnyTrial) {
  advice = advice_on(sample.csv())
  (lowest, highest) = (advice.trial.rates[0], advice.trial.rates[advice.trial.rates.size - 1])
  answers = texts(chart_for(advice), "answer")
  expect answers.size == advice.fits.count(fit => fit.answer is not none)
  for answer in answers {
    rate = trial.Amount.read(answer.cut(' ').0) else panic("it starts with the rate")
    expect lowest <= rate <= highest
    expect answer.ends_with("(edge)") == (rate == lowest or rate == highest)
  }
}

test "cautions and the meaning of an edge are on the chart" {
  chart = chart_of("block,rate,yield\nA,0,100\nA,50,125\nA,100,150\n")
  expect texts(chart, "caution bold").size == 2
  expect texts(chart, "caution small")[0] == "This is the highest rate tested. More may pay."
}

test "a long name is cut short in the chart's caution, and whole in the summary" {
  // The second letter is twice as wide, and the third is an e with a separate accent.
  (letter, shown) = each(("W", 31), ("北", 15), ("e\u{301}", 31))
  name = letter.repeat(300)
  advice = advice_on(two_blocks(samples.ramp, 0.5) + "{name},50,125\nC,50,125\n")
  rest = "and 1 more have only one rate. Check their names."
  expect texts(chart_for(advice), "caution bold")
    == ["Caution: Block {letter.repeat(shown)}… {rest}"]
  expect words.summary(plan_of(advice), Units {}).ends_with("\nCaution: Block {name} {rest}")
}

test "the top of the chart says what the summary does" (run: AnyRun) {
  advice = run.advice()
  chart = chart_for(advice)
  lines = words.summary(plan_of(advice), Units {}).lines().map(line => "{line}")
  expect texts(chart, "headline") == [lines[0]]
  expect texts(chart, "subhead") == [lines[1]]
  expect texts(chart, "")[0] == lines[2]
  expect texts(chart, "quiet")[0] == lines[6]
  expect texts(chart, "caution bold") == lines[7..]
}

test "nothing is written beyond the page" (run: AnyRun) {
  lines = chart_for(run.advice()).lines().map(line => "{line}")
  for text in lines.filter(line => line.starts_with("<text ")) {
    expect 0.0 < attribute(text, "x") < attribute(lines[0], "width")
    expect 0.0 < attribute(text, "y") < attribute(lines[0], "height")
  }
}

test "no two lines of text are written in one place" {
  unrepeated = "block,rate,yield\nA,0,100\nA,50,125\nA,100,150\n"
  lines = chart_of(each(unrepeated, two_blocks(samples.ramp, 5.0))).lines().map(line => "{line}")
  all = lines.filter(line => line.starts_with("<text "))
  for i, text in all {
    for other in all[..i] {
      expect attribute(text, "x") != attribute(other, "x")
        or (attribute(text, "y") - attribute(other, "y")).abs() >= 12.0
    }
  }
}

// With no style, a shade would be solid black, and the shapes couldn't be told apart.
test "the shades are translucent, and each shape has a color of its own" {
  chart = chart_of(two_blocks(samples.ramp, 5.0))
  expect 0.1 <= picture.number(style_of(chart, "shade", "fill-opacity")) <= 0.5
  expect Set.of(Shape.all.map(shape => style_of(chart, shape.name, "color"))).size == 3
}

fn style_of(chart: Str, class: Str, property: Str) -> Text {
  rule = chart.cut_text("\n.{class} \{").1 else panic("the class has a rule")
  value = rule.cut('}').0.cut_text(" {property}: ").1 else panic("the rule sets that property")
  value.cut(';').0.trim()
}

test "the average's curve and band are wider than any shape's" {
  (chart, class) = (chart_of(two_blocks(samples.ramp, 5.0)), each("curve", "band", "drop"))
  expect picture.number(style_of(chart, "{class}.apply", "stroke-width"))
    > 1.5 * picture.number(style_of(chart, class, "stroke-width"))
}

test "with several trials, the top of the chart says what the rate rests on" {
  rates: List<List<Int>> = [[0, 80, 160], [40, 120, 200]]
  plan = samples.plan_on(rates.map(tested => samples.hump_best_at(100, tested)))
  chart = draw(plan, Units {}, "Years")
  expect texts(chart, "headline") == [words.summary(plan, Units {}).lines()[0]]
  expect texts(chart, "")[0].ends_with("over 2 trials, in the shared range of 40 to 160 lb/ac.")
  expect texts(chart, "quiet")[0].starts_with("Grain at $5.00/bu, fertilizer at $0.50/lb.")
}

test "the setting's line is under the headline, and above the usual rate's" {
  advice = advice_on(samples.hump_best_at(140, [60, 120, 180, 240]))
  step: plan.Step = each(25, 250)  // The second has no multiple in range.
  given = plan_of(advice, 200, step)
  chart = draw(given, Units {}, "Trial")
  expect texts(chart, "subhead setting") == [words.summary(given, Units {}).lines()[1]]
  levels = ["headline", "subhead setting", "subhead usual", "subhead"].map(
    class => attribute(elements(chart, class)[0], "y")
  )
  for i in 1..levels.size { expect levels[i] - levels[i - 1] >= 20.0 }
}

test "the setting's ring is hollow, and has a color of its own" {
  chart = draw(plan_of(advice_on(two_blocks(samples.ramp, 5.0)), step: 10), Units {}, "Trial")
  expect style_of(chart, "ring.setting", "fill") == "none"
  classes: List<Text> = ["setting", "apply", "usual"] + Shape.all.map(shape => "{shape.name}")
  expect Set.of(classes.map(class => style_of(chart, class, "color"))).size == 6
}

test "a chart with no step has no trace of a setting" {
  expect not chart_of(two_blocks(samples.ramp, 5.0)).lower_ascii().contains("setting")
}
