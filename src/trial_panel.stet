// One trial among several: a small yield panel, with its answers beside it and its cautions below.
import markup
import ./advice { Fit }
import ./panel { Panel, RateAxis }
import ./plan { Member, Plan }
import ./svg
import ./words { Units }
import ./yield_panel

const plot_height = 110.0
const line_height = 17.0
const first_note = 38.0  // below the plot, and clear of its rates
const fit_height = 36.0
const key_width = 28.0

pub fn height(member: Member) -> F64 {
  plot_height + first_note + line_height * F64(member.advice.cautions.size + 1)
}

// Draws the trial at `position` in the plan.
pub fn draw(plan: Plan, position: Int, units: Units, x: RateAxis, top: F64) -> List<Html> {
  member = plan.trials[position]
  advice = member.advice
  area = yield_panel.area_for(advice, x, top, plot_height)
  bottom = top + plot_height
  applied = x.scale.at(F64(plan.overall.best.point.rate))
  heading = "Trial {words.trial_label(plan, position)}: yield, {units.yield()}"
  cost = "The rate to apply {units.given_up(member.cents_given_up)}."
  var parts = area.frame(heading, area.y.ticks(5))
  parts.push(svg.line("drop apply", applied, top, applied, bottom))
  parts += yield_panel.plot(advice, units, area) + x.tick_labels(bottom)
  parts.push(svg.text("quiet small", panel.side, bottom + 18.0, panel.axis_title(units.rate())))
  parts.push(svg.text("apply", panel.side, top - 9.0, cost))
  for i, fit in advice.fits {
    parts += answer(fit, units, top + 14.0 + fit_height * F64(i))
  }

  var y = bottom + first_note
  parts.push(svg.text("small bold", panel.left, y, words.headline(advice, units)))
  y += line_height
  parts.push(svg.text("small", panel.left, y, words.verdict(advice, units)))
  for caution in advice.cautions {
    y += line_height
    parts.push(svg.text("caution small bold", panel.left, y, words.chart_caution(caution, units)))
  }

  parts
}

// A shape's answer, after a piece of its line that serves as the legend.
fn answer(fit: Fit, units: Units, y: F64) -> List<Html> {
  (x, color) = (panel.side + key_width + 8.0, fit.shape.name)
  weight = if fit.answer is none { " worse" } else { "" }
  key = svg.line("curve key {color}{weight}", panel.side, y - 4.0, panel.side + key_width, y - 4.0)
  given = fit.answer
    else return [key, svg.text("small {color}", x, y, "{fit.shape.title}: fits clearly worse")]

  best = words.best_rate(given.best, units.rate())
  [
    key,
    svg.text("small bold {color}", x, y, "{fit.shape.title}: best {best}"),
    svg.text("small {color}", x, y + 15.0, "nearly best {words.band(given.band, units)}"),
  ]
}
