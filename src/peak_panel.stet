// A close-up of the average profit. The profit panel spans hundreds of dollars, and so can't show
// the few that separate the rates near the peak.
import markup
import ./panel { Panel, RateAxis }
import ./plan { Plan }
import ./profit { Point }
import ./scale { Scale }
import ./svg { Spot }
import ./words { Units }

pub const height = 170.0
const padding = 14.0

// How much money given up is in view. It's more if the band needs that.
const least_depth = 20.0

pub fn draw(plan: Plan, units: Units, x: RateAxis, top: F64) -> List<Html> {
  depth = max(least_depth, 1.5 * F64(plan.margin))
  y = Scale { low: 0.0, high: depth, start: top + padding, end: top + height - padding }
  area = Panel { x, y, top, height }
  var parts =
    area.frame("Near the peak: average profit given up, {units.currency}/{units.area}", y.ticks(5))
  parts += area.shade([plan.overall.band], "shade apply")
  parts.push(svg.path("curve near apply", outline(plan, area)))
  if plan.usual is some(:judged(at, _)) {
    spot = spot_of(at, plan, area)
    parts.push(svg.line("drop usual", spot.x, top, spot.x, top + height))
    if spot.y <= y.end {
      tooltip = words.usual(plan, units) else panic("there's a usual rate")
      parts.push(svg.dot("peak near usual", spot, 5.0, tooltip))
    }
  }

  peak = spot_of(plan.overall.best.point, plan, area)
  parts.push(svg.dot("peak near apply", peak, 5.0, words.rate_to_apply(plan, units)))
  parts + area.note([
    "A close-up of the wide curve above.",
    "It shows what each rate gives up",
    "against the rate to apply.",
    "",
    "Shaded rates come within {units.money(plan.margin)}/{units.area}",
    "of the best average profit.",
  ])
}

fn spot_of(point: Point, plan: Plan, area: Panel) -> Spot {
  loss = plan.overall.best.point.profit(plan.prices) - point.profit(plan.prices)
  area.spot(F64(point.rate), max(loss, 0.0))
}

// The curve from the rate to apply outward, as far each way as it stays in view.
fn outline(plan: Plan, area: Panel) -> List<Spot> {
  points = plan.overall.response.points
  peak = points.find(plan.overall.best.point) else panic("the best is one of them")
  spots = points.map(point => spot_of(point, plan, area))
  down_to(area.y.end, spots[..peak + 1].reversed()).reversed()
    + down_to(area.y.end, spots[peak..])[1..]
}

// Follows a line from its first spot, which is above `floor`, until it meets that.
fn down_to(floor: F64, spots: [Spot]) -> List<Spot> {
  out = spots.find_where(spot => spot.y > floor) else return copy spots
  (above, below) = (spots[out - 1], spots[out])
  x = above.x + (below.x - above.x) * (floor - above.y) / (below.y - above.y)
  spots[..out] + [Spot { x, y: floor }]
}
