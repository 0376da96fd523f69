import ./chart
import ./picture { Picture, attribute, is_near, text_of, texts }
import ./plan as plans
import ./samples { AnyYears, labeled, spelled, two_blocks }
import ./trial { Named }
import ./trial_csv

test "each trial's panel says what the summary does of it" (years: AnyYears) {
  plan = years.plan()
  (source, summary) = (chart.draw(plan, Units {}, "Years"), words.summary(plan, Units {}))
  for i, plot in Picture.of(plan).yields {
    heading = picture.elements(source, "heading")[i]
    expect text_of(heading) == "Trial {i + 1}: yield, bu/ac"
    expect 0.0 < plot.top - attribute(heading, "y") < 12.0

    own = summary.cut_text("\nTrial {i + 1}: the").1 else panic("it has a line")
    lines = own.lines().map(line => "{line.trim()}")
    advice = plan.trials[i].advice
    expect texts(plot.source, "apply") == ["The {lines[0]}"]
    expect texts(plot.source, "small bold") + texts(plot.source, "small") == lines[1..3]
    expect texts(plot.source, "caution small bold") == lines[6..6 + advice.cautions.size]
    for fit in advice.fits {
      (name, title) = (fit.shape.name, fit.shape.title)
      shown = texts(plot.source, "small bold {name}") + texts(plot.source, "small {name}")
      expect shown.join(", ") == match fit.answer {
        some(given) => "{title}: best {labeled(given.best.point.rate, " lb/ac", advice)}, nearly best {spelled(given.band)}"
        none => "{title}: fits clearly worse"
      }
    }

    expect plot.all("shade").size == advice.answers().size
    expect is_near(
      attribute(plot.only("drop apply"), "x1"),
      plot.x.at(F64(plan.overall.best.point.rate)),
    )
  }
}

test "the panels share one axis, and each trial's words end above the next panel" (
  years: AnyYears,
) {
  all = Picture.of(years.plan())
  plots = all.yields + [all.profit]
  for i, plot in all.yields {
    expect plot.x == all.profit.x
    for words in plot.all("small") + plot.all("caution small bold") {
      expect plot.bottom + 30.0 < attribute(words, "y") < plots[i + 1].top - 40.0
    }
  }
}

test "long names that start alike are cut short, and can be told apart" {
  (long, field) = ("W".repeat(40), trial_csv.read(two_blocks(samples.ramp, 0.5)))
  names: List<Text> = ["{long} 2025", "{long} 2026", "<b>\nend"]
  plan = plans.make(names.map(name => Named { name, trial: field }), samples.usual_prices, 1)
  expect texts(chart.draw(plan, Units {}, "Years"), "heading")[..3]
    == ["#1 {long[..31]}…", "#2 {long[..31]}…", "&lt;b&gt;\u{FFFD}end"].map(name => {
      "Trial {name}: yield, bu/ac"
    })

  expect words.summary(plan, Units {}).contains("\nTrial {long} 2026: ")
}
