// Lays out the page, from top to bottom.
import markup
import ./cards
import ./panel { RateAxis }
import ./peak_panel
import ./plan { Plan }
import ./price_panel
import ./profit_panel
import ./svg
import ./trial_panel
import ./words { Units }
import ./yield_panel

const width = 1160.0
const margin = 32.0

pub fn draw(plan: Plan, units: Units, title: Str) -> Text {
  x = RateAxis(plan.trials.flat_map(member => member.advice.trial.rates))
  var parts: List<Html> = [
    svg.text("heading quiet", margin, 38.0, title),
    svg.text("headline", margin, 72.0, words.rate_to_apply(plan, units)),
  ]
  var y = 72.0
  if words.setting(plan, units) is some(line) {
    y += 26.0
    parts += [svg.setting_style, svg.text("subhead setting", margin, y, line)]
  }

  if words.usual(plan, units) is some(line) {
    y += 26.0
    parts.push(svg.text("subhead usual", margin, y, line))
  }

  parts += if plan.is_split() {
    each_trial(plan, units, x, edit y)
  } else {
    only_trial(plan, units, x, edit y)
  }

  parts += profit_panel.draw(plan, units, x, y)
  y += profit_panel.height(plan)
  parts += x.labels(y, units.rate())

  y += 76.0
  parts += peak_panel.draw(plan, units, x, y)
  y += peak_panel.height
  parts += x.labels(y, units.rate())

  y += 76.0
  parts += price_panel.draw(plan, units, x, y)
  y += price_panel.height
  parts += x.labels(y, units.rate())

  svg.document(width, y + 60.0, title, words.summary(plan, units), parts)
}

// All that lies between the headline and the profit panel. It moves `y` down to that panel.
fn only_trial(plan: Plan, units: Units, x: RateAxis, edit y: F64) -> List<Html> {
  advice = plan.trials[0].advice
  var parts: List<Html> = [
    svg.text("subhead", margin, y + 34.0, words.headline(advice, units)),
    svg.text("", margin, y + 55.0, words.verdict(advice, units)),
    svg.text("quiet", margin, y + 74.0, words.prices(plan, units)),
  ]
  y += 74.0
  for caution in advice.cautions {
    y += 19.0
    parts.push(svg.text("caution bold", margin, y, words.chart_caution(caution, units)))
  }

  y += 18.0
  parts += cards.draw(advice, units, margin, y, width - 2.0 * margin)
  y += cards.height + 40.0

  parts += yield_panel.draw(advice, units, x, y)
  y += yield_panel.height + 38.0
  parts
}

// The same, for a file that was split into trials.
fn each_trial(plan: Plan, units: Units, x: RateAxis, edit y: F64) -> List<Html> {
  key = "Each dot is one strip, moved to its trial's average ground. "
    + "Yellow shades a shape's nearly best rates, and the purple line is the rate to apply."
  var parts: List<Html> = [
    svg.text("", margin, y + 26.0, words.basis(plan, units)),
    svg.text("quiet", margin, y + 45.0, words.prices(plan, units)),
    svg.text("quiet", margin, y + 64.0, key),
  ]
  y += 64.0
  for i, member in plan.trials {
    parts.push(svg.line("rule", margin, y + 16.0, width - margin, y + 16.0))
    y += 48.0
    parts += trial_panel.draw(plan, i, units, x, y)
    y += trial_panel.height(member)
  }

  parts.push(svg.line("rule", margin, y + 16.0, width - margin, y + 16.0))
  y += 56.0
  parts
}
