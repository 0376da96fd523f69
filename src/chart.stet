// Lays out the page, from top to bottom.
import markup
import ./cards
import ./panel { RateAxis }
import ./peak_panel
import ./plan { Plan }
import ./price_panel
import ./profit_panel
import ./svg
import ./words { Units }
import ./yield_panel

const width = 1160.0
const margin = 32.0

// A caution has room for a block's name of this many letters, even if they're the widest.
const name_columns = 32

pub fn draw(plan: Plan, units: Units, title: Str) -> Text {
  advice = plan.trials[0].advice
  x = RateAxis(advice.trial)
  var parts: List<Html> = [
    svg.text("heading quiet", margin, 38.0, title),
    svg.text("headline", margin, 72.0, words.rate_to_apply(plan, units)),
  ]
  var y = 72.0
  if words.usual(plan, units) is some(line) {
    y += 26.0
    parts.push(svg.text("subhead usual", margin, y, line))
  }

  parts += [
    svg.text("subhead", margin, y + 34.0, words.headline(advice, units)),
    svg.text("", margin, y + 55.0, words.verdict(advice, units)),
    svg.text("quiet", margin, y + 74.0, words.prices(plan, units)),
  ]
  y += 74.0
  for caution in advice.cautions {
    y += 19.0
    text = "Caution: {words.caution(caution, name_columns)}"
    parts.push(svg.text("caution bold", margin, y, text))
  }

  y += 18.0
  parts += cards.draw(advice, units, margin, y, width - 2.0 * margin)
  y += cards.height + 40.0

  parts += yield_panel.draw(advice, units, x, y)
  y += yield_panel.height + 38.0
  parts += profit_panel.draw(plan, units, x, y)
  y += profit_panel.height(plan)
  parts += x.labels(y, units.rate())

  y += 76.0
  parts += peak_panel.draw(plan, units, x, y)
  y += peak_panel.height
  parts += x.labels(y, units.rate())

  y += 76.0
  parts += price_panel.draw(plan, units, x, y)
  y += price_panel.height
  parts += x.labels(y, units.rate())

  svg.document(width, y + 60.0, title, words.summary(plan, units), parts)
}
