// A card for each shape, which gives its answer and serves as the legend.
import markup
import ./advice { Advice, Fit }
import ./panel
import ./svg
import ./words { Units }

pub const height = 122.0
const gap = 14.0
const padding = 14.0

pub fn draw(advice: Advice, units: Units, left: F64, top: F64, width: F64) -> List<Html> {
  pitch = (width + gap) / F64(advice.fits.size)
  var parts = List<Html>()
  for i, fit in advice.fits {
    parts += card(fit, units, left + pitch * F64(i), top, pitch - gap)
  }

  parts
}

fn card(fit: Fit, units: Units, left: F64, top: F64, width: F64) -> List<Html> {
  (x, end, class) = (left + padding, left + width - padding, panel.fit_class(fit))
  var parts: List<Html> = [
    svg.box("card {class}", left, top, width, height),
    svg.text("heading {fit.shape.name}", x, top + 24.0, fit.shape.title),
    svg.line("curve key {class}", end - 40.0, top + 19.0, end, top + 19.0),
    svg.text("quiet small", x, top + 110.0, words.closeness(fit, units)),
  ]
  answer = fit.answer
    else return parts
      + [svg.text("quiet", x, top + 60.0, "Fits clearly worse, so it gives no rate.")]

  parts.push(svg.text("answer", x, top + 54.0, words.best_rate(answer.best, units.rate())))
  parts.push(svg.text("", x, top + 76.0, "Nearly best: {words.band(answer.band, units)}"))
  if answer.best.edge is some(edge) {
    parts.push(svg.text("caution small", x, top + 93.0, words.edge_meaning(edge)))
  }

  parts
}
