// The middle panel: profit under each shape that has an answer, and its nearly best rates.
import markup
import ./advice { Advice, Answer }
import ./panel { Panel, RateAxis }
import ./scale
import ./shapes { Shape }
import ./svg
import ./words { Units }

const curves_height = 190.0
const lane_height = 22.0

// Below the curves, each answer has a lane that shows its band.
pub fn height(advice: Advice) -> F64 {
  curves_height + lane_height * F64(advice.answers().size) + 8.0
}

pub fn draw(advice: Advice, units: Units, x: RateAxis, top: F64) -> List<Html> {
  answers = advice.answers()
  profits = answers.flat_map(((_, answer)) => {
    answer.response.points.map(point => point.profit(advice.prices))
  })

  area = Panel {
    x,
    y: scale.around(profits, top + curves_height, top),
    top,
    height: height(advice),
  }

  var parts = area.frame("Profit, {units.currency}/{units.area}", area.y.ticks(6))
  parts += area.shade(answers.map(((_, answer)) => answer.band))
  for i, (shape, answer) in answers {
    spots = answer.response.points.map(point => {
      area.spot(F64(point.rate), point.profit(advice.prices))
    })

    parts.push(svg.path("curve {shape.name}", spots))
    lane = top + curves_height + lane_height * (F64(i) + 0.5)
    parts += marks(advice, units, shape, answer, area, lane)
  }

  parts + area.note([
    "The grain's value, less the cost",
    "of the fertilizer.",
    "",
    "Shaded rates come within {units.money(advice.margin)}/{units.area}",
    "of a shape's best profit.",
  ])
}

// A dot on the peak, and a line from it down to the band in the shape's lane.
fn marks(
  advice: Advice,
  units: Units,
  shape: Shape,
  answer: Answer,
  area: Panel,
  lane: F64,
) -> List<Html> {
  best_profit = answer.best.point.profit(advice.prices)
  peak = area.spot(F64(answer.best.point.rate), best_profit)
  (from, to) = area.x.extent(answer.band)
  best = words.best_rate(answer.best, units.rate())
  tooltip = "{shape.title}: {units.currency}{best_profit.to_fixed(2)}/{units.area} at {best}"
  [
    svg.line("drop {shape.name}", peak.x, peak.y, peak.x, lane),
    svg.line("band {shape.name}", from, lane, to, lane),
    svg.dot("peak {shape.name}", peak, 5.0, tooltip),
    svg.text("small {shape.name}", panel.side, lane + 4.0, "{shape.title}: {best}"),
  ]
}
