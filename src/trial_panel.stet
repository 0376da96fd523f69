// One trial among several: a small yield panel, with its answers beside it and its cautions below.
import markup
import ./advice { Fit }
import ./panel { Panel, RateAxis }
import ./plan { Member, Plan }
import ./svg
import ./words { Units }
import ./yield_panel

const plot_height = 110.0
const line_height = 17.0
const first_note = 38.0  // below the plot, and clear of its rates
const fit_height = 36.0
const key_width = 28.0

pub fn height(member: Member) -> F64 {
  plot_height + first_note + line_height * F64(member.advice.cautions.size + 1)
}

// Draws the trial at `position` in the plan.
pub fn draw(plan: Plan, position: Int, units: Units, x: RateAxis, top: F64) -> List<Html> {
  member = plan.trials[position]
  advice = member.advice
  area = yield_panel.area_for(advice, x, top, plot_height)
  bottom = top + plot_height
  applied = x.scale.at(F64(plan.overall.best.point.rate))
  heading = "Trial {words.trial_label(plan, position)}: yield, {units.yield()}"
  cost = "The rate to apply {units.given_up(member.cents_given_up)}."
  var parts = area.frame(heading, area.y.ticks(5))
  parts.push(svg.line("drop apply", applied, top, applied, bottom))
  parts += yield_panel.plot(advice, units, area) + x.tick_labels(bottom)
  parts.push(svg.text("quiet small", panel.side, bottom + 18.0, panel.axis_title(units.rate())))
  parts.push(svg.text("apply", panel.side, top - 9.0, cost))
  for i, fit in advice.fits {
    parts += answer(fit, units, top + 14.0 + fit_height * F64(i))
  }

  var y = bottom + first_note
  parts.push(svg.text("small bold", panel.left, y, words.headline(advice, units)))
  y += line_height
  parts.push(svg.text("small", panel.left, y, words.verdict(advice, units)))
  for caution in advice.cautions {
    y += line_height
    parts.push(svg.text("caution small bold", panel.left, y, words.chart_caution(caution, units)))
  }

  parts
}

// A shape's answer, after a piece of its line that serves as the legend.
fn answer(fit: Fit, units: Units, y: F64) -> List<Html> {
  (key_end, color) = (panel.side + key_width, fit.shape.name)
  x = key_end + 8.0
  key = svg.line("curve key {panel.fit_class(fit)}", panel.side, y - 4.0, key_end, y - 4.0)
  (first, second) = words.answer_phrases(fit, units)
  band = second else return [key, svg.text("small {color}", x, y, first)]
  [key, svg.text("small bold {color}", x, y, first), svg.text("small {color}", x, y + 15.0, band)]
}
