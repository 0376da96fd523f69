import ./chart
import ./picture { attribute, elements, text_of }
import ./samples { AnyRun, advice_on, two_blocks }

// Everything that's written inside a card's frame, from top to bottom.
fn words_on(source: Str, frame: Str) -> List<Text> {
  (left, top) = (attribute(frame, "x"), attribute(frame, "y"))
  source.lines()
    .filter(line => {
      line.starts_with("<text ")
        and 0.0 < attribute(line, "x") - left < attribute(frame, "width")
        and 0.0 < attribute(line, "y") - top < attribute(frame, "height")
    })
    .sorted_by(line => attribute(line, "y"))
    .map(line => text_of(line))
}

fn expect_cards(advice: Advice) {
  source = chart.draw(samples.plan_of(advice), Units {}, "Trial")
  tested = advice.trial.tested()
  for fit in advice.fits {
    style = "{fit.shape.name}{if fit.answer is none { " worse" } else { "" }}"
    [frame] = elements(source, "card {style}") else panic("each shape has one card")
    expect elements(source, "curve key {style}").size == 1

    var expected: List<Text> = [fit.shape.title]
    if fit.answer is some(answer) {
      rate = answer.best.point.rate
      expected.push(samples.labeled(rate, " lb/ac", advice))
      expected.push("Nearly best: {samples.spelled(answer.band)}")
      if rate == tested.lowest { expected.push("This is the lowest rate tested.") }
      if rate == tested.highest {
        expected.push("This is the highest rate tested. More may pay.")
      }
    } else {
      expected.push("Fits clearly worse, so it gives no rate.")
    }

    expect words_on(source, frame) == expected + [words.closeness(fit, Units {})]
  }
}

test "each card gives its own shape's answer" (run: AnyRun) { expect_cards(run.advice()) }

test "the cards for one answer, for three, and for each edge" {
  expect_cards(
    advice_on(
      each(
        two_blocks(samples.ramp, 0.5),
        two_blocks(samples.ramp, 5.0),
        two_blocks(samples.still_rising, 1.0),
        two_blocks([150.0, 150.0, 150.0, 150.0], 1.0),
      )
    )
  )
}
