// The middle panel: the average profit and the rate to apply, over the curves that it averages.
import markup
import ./advice { Answer }
import ./panel { Panel, RateAxis }
import ./plan { Plan }
import ./profit { Point, Prices }
import ./scale
import ./svg { Spot }
import ./words { Units }

const lane_height = 22.0
const label_height = 17.0
const label_x = panel.side + 14.0
const tints = 4  // the classes tint0 and up, in style.html

// There's room for each trial's name beside the curves, and for the average's.
fn curves_height(plan: Plan) -> F64 { max(190.0, label_height * F64(plan.trials.size + 2)) }

// Below the curves are lanes: one for the rate to apply, one for each shape's answer, one for the
// setting and one for the usual rate.
pub fn height(plan: Plan) -> F64 {
  lanes = lanes_above_usual(plan) + if plan.usual is some(:judged(_, _)) { 1 } else { 0 }
  curves_height(plan) + lane_height * F64(lanes) + 8.0
}

fn lanes_above_usual(plan: Plan) -> Int {
  1 + plan.shape_answers().size + if plan.setting is some(:chosen(_, _)) { 1 } else { 0 }
}

pub fn draw(plan: Plan, units: Units, x: RateAxis, top: F64) -> List<Html> {
  (answers, prices) = (plan.shape_answers(), plan.prices)
  var points = plan.overall.response.points
    + answers.flat_map(((_, answer)) => answer.response.points)
    + plan.trials.flat_map(member => member.alone.response.points)
  if plan.usual is some(:judged(at, _)) { points.push(at) }
  if plan.setting is some(:chosen(at, _)) { points.push(at) }
  y = scale.around(points.map(point => point.profit(prices)), top + curves_height(plan), top)
  area = Panel { x, y, top, height: height(plan) }
  first_lane = top + curves_height(plan) + lane_height / 2.0

  var parts = area.frame("Profit, {units.currency}/{units.area}", area.y.ticks(6))
  parts += area.shade(answers.map(((_, answer)) => answer.band))
  parts += area.shade([plan.overall.band], "shade apply")
  parts += answers.map(((shape, answer)) => curve(shape.name, answer, prices, area))
  parts += if plan.is_split() {
    trial_curves(plan, units, area)
  } else {
    area.note(note(plan, units))
  }

  parts.push(curve("apply", plan.overall, prices, area))
  for i, (shape, answer) in answers {
    lane = first_lane + lane_height * F64(i + 1)
    parts += marks(shape.name, shape.title, answer, prices, units, area, lane)
  }

  if plan.usual is some(:judged(at, _)) {
    lane = first_lane + lane_height * F64(lanes_above_usual(plan))
    parts += usual_marks(at, prices, units, area, lane)
  }

  if plan.setting is some(:chosen(at, _)) {
    lane = first_lane + lane_height * F64(answers.size + 1)
    parts += setting_marks(at, prices, units, area, lane)
  }

  parts + marks("apply", "Apply", plan.overall, prices, units, area, first_lane)
}

fn note(plan: Plan, units: Units) -> List<Text> {
  [
    "The grain's value, less the cost",
    "of the fertilizer. The wide curve is",
    "the average of the shapes that answer.",
    "",
    "Shaded rates come within {units.money(plan.margin)}/{units.area}",
    "of the best profit: purple for the",
    "average, and yellow for a shape.",
  ]
}

// The right end of a trial's curve, or of the overall one if there's no trial.
data End { trial: Int?, spot: Spot }

// Each trial's average, with a dot at its own best rate. A dotted line leads from each curve to its
// name. The names are in the order of the curves' ends, and neighbors differ in color.
fn trial_curves(plan: Plan, units: Units, area: Panel) -> List<Html> {
  var ends: List<End> = [End { trial: none, spot: end_of(plan.overall, plan.prices, area) }]
  for i, member in plan.trials {
    ends.push(End { trial: i, spot: end_of(member.alone, plan.prices, area) })
  }

  ends.sort_by(end => end.spot.y)
  levels = spread(ends.map(end => end.spot.y), area.top + 8.0, area.y.start - 8.0)
  var parts = List<Html>()
  for rank, End { trial, spot } in ends {
    i = trial else {
      parts += label("apply", "Average of the trials", spot, levels[rank], area)
      continue
    }

    (class, alone) = ("trial tint{rank % tints}", plan.trials[i].alone)
    (name, best) = (words.trial_label(plan, i), words.best_rate(alone.best, units.rate()))
    peak = spot_of(alone.best.point, plan.prices, area)
    parts += [
      curve(class, alone, plan.prices, area),
      svg.dot("peak {class}", peak, 3.8, tooltip(name, alone.best.point, best, plan.prices, units)),
    ]
    parts += label(class, name, spot, levels[rank], area)
  }

  parts
}

fn end_of(answer: Answer, prices: Prices, area: Panel) -> Spot {
  spot_of(answer.response.points.last() else panic("there are points"), prices, area)
}

// Moves heights that are in order far enough apart for a label each, between `first` and `last`.
fn spread(wanted: [F64], first: F64, last: F64) -> List<F64> {
  var levels = copy wanted, limit = first
  for edit level in levels {
    level = max(level, limit)
    limit = level + label_height
  }

  limit = last
  for i in reverse 0..levels.size {
    levels[i] = min(levels[i], limit)
    limit = levels[i] - label_height
  }

  levels
}

fn label(class: Str, name: Str, from: Spot, y: F64, area: Panel) -> List<Html> {
  [
    svg.path("leader {class}", [
      from,
      Spot { ..from, x: area.x.scale.end },
      Spot { x: label_x - 4.0, y },
    ]),
    svg.text("small name {class}", label_x, y + 4.0, name),
  ]
}

fn spot_of(point: Point, prices: Prices, area: Panel) -> Spot {
  area.spot(F64(point.rate), point.profit(prices))
}

fn curve(class: Str, answer: Answer, prices: Prices, area: Panel) -> Html {
  svg.path("curve {class}", answer.response.points.map(point => spot_of(point, prices, area)))
}

fn tooltip(title: Str, point: Point, rate: Str, prices: Prices, units: Units) -> Text {
  "{title}: {units.currency}{point.profit(prices).to_fixed(2)}/{units.area} at {rate}"
}

// A dot on the peak, and a line from it down to the band in the answer's lane.
fn marks(
  class: Str,
  title: Str,
  answer: Answer,
  prices: Prices,
  units: Units,
  area: Panel,
  lane: F64,
) -> List<Html> {
  peak = spot_of(answer.best.point, prices, area)
  (from, to) = area.x.extent(answer.band)
  best = words.best_rate(answer.best, units.rate())
  [
    svg.line("drop {class}", peak.x, peak.y, peak.x, lane),
    svg.line("band {class}", from, lane, to, lane),
    svg.dot("peak {class}", peak, 5.0, tooltip(title, answer.best.point, best, prices, units)),
    svg.text("small {class}", panel.side, lane + 4.0, "{title}: {best}"),
  ]
}

// A ring on the average curve, and a line from it down to a small one in its lane. The ring is wide
// enough to go around the dot of the rate to apply or the usual rate.
fn setting_marks(at: Point, prices: Prices, units: Units, area: Panel, lane: F64) -> List<Html> {
  (spot, rate) = (spot_of(at, prices, area), "{words.number(at.rate)} {units.rate()}")
  (wide, small, hint) = (11.5, 5.0, tooltip("Setting", at, rate, prices, units))
  [
    svg.line("drop setting", spot.x, spot.y + wide, spot.x, lane - small),
    svg.dot("ring setting", spot, wide, hint),
    svg.dot("lane ring setting", Spot { ..spot, y: lane }, small, hint),
    svg.text("small setting", panel.side, lane + 4.0, "Setting: {rate}"),
  ]
}

// A dot on the average curve, and a line from it down to the last lane.
fn usual_marks(at: Point, prices: Prices, units: Units, area: Panel, lane: F64) -> List<Html> {
  (spot, rate) = (spot_of(at, prices, area), "{words.number(at.rate)} {units.rate()}")
  [
    svg.line("drop usual", spot.x, spot.y, spot.x, lane),
    svg.line("band usual", spot.x - 1.5, lane, spot.x + 1.5, lane),
    svg.dot("peak usual", spot, 5.0, tooltip("Your usual", at, rate, prices, units)),
    svg.text("small usual", panel.side, lane + 4.0, "Your usual: {rate}"),
  ]
}
