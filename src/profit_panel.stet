// The middle panel: the average profit and the rate to apply, over the curves that it averages.
import markup
import ./advice { Answer }
import ./panel { Panel, RateAxis }
import ./plan { Plan }
import ./profit { Band, Best, Point, Prices }
import ./scale
import ./svg { Spot }
import ./words { Units }

const lane_height = 22.0
const label_height = 17.0
const label_x = panel.side + 14.0
const tints = 4  // the classes tint0 and up, in style.html

// There's room for each trial's name beside the curves, and for the average's.
fn curves_height(plan: Plan) -> F64 { max(190.0, label_height * F64(plan.trials.size + 2)) }

pub fn height(plan: Plan) -> F64 {
  curves_height(plan) + lane_height * F64(lanes_of(plan).size) + 8.0
}

// A row below the curves, which names one point on them.
data Lane {
  class: Text,
  title: Text,
  at: Best,  // only an answer can have an edge
  mark: Mark,
  layer: Int,  // where marks overlap, the higher layer is on top
}

type Mark =
  | bar(Band)  // a dot on the curve, and a bar along these rates in the lane
  | rings      // a wide ring on the curve, and a small one in the lane

// The lanes from top to bottom.
fn lanes_of(plan: Plan) -> List<Lane> {
  var lanes: List<Lane> = [answer_lane("apply", "Apply", plan.overall, layer: 3)]
  for (shape, answer) in plan.shape_answers() {
    lanes.push(answer_lane(shape.name, shape.title, answer, layer: 0))
  }

  if plan.setting is some(:chosen(point, _)) {
    at = Best { point, edge: none }
    lanes.push(Lane { class: "setting", title: "Setting", at, mark: :rings, layer: 2 })
  }

  if plan.usual is some(:judged(point, _)) {
    (at, band) = (Best { point, edge: none }, Band { low: point.rate, high: point.rate })
    lanes.push(Lane { class: "usual", title: "Your usual", at, mark: :bar(band), layer: 1 })
  }

  lanes
}

fn answer_lane(class: Str, title: Str, answer: Answer, layer: Int) -> Lane {
  Lane { class, title, at: answer.best, mark: :bar(answer.band), layer }
}

pub fn draw(plan: Plan, units: Units, x: RateAxis, top: F64) -> List<Html> {
  (answers, lanes, prices) = (plan.shape_answers(), lanes_of(plan), plan.prices)
  points = plan.overall.response.points
    + answers.flat_map(((_, answer)) => answer.response.points)
    + plan.trials.flat_map(member => member.alone.response.points)
    + lanes.map(lane => lane.at.point)
  y = scale.around(points.map(point => point.profit(prices)), top + curves_height(plan), top)
  area = Panel { x, y, top, height: height(plan) }
  first_lane = top + curves_height(plan) + lane_height / 2.0

  var parts = area.frame("Profit, {units.currency}/{units.area}", area.y.ticks(6))
  parts += area.shade(answers.map(((_, answer)) => answer.band))
  parts += area.shade([plan.overall.band], "shade apply")
  parts += answers.map(((shape, answer)) => curve(shape.name, answer, prices, area))
  parts += if plan.is_split() {
    trial_curves(plan, units, area)
  } else {
    area.note(note(plan, units))
  }

  parts.push(curve("apply", plan.overall, prices, area))
  for i in List.filled_by(lanes.size, i => i).sorted_by(i => lanes[i].layer) {
    parts += marks(lanes[i], first_lane + lane_height * F64(i), prices, units, area)
  }

  parts
}

fn note(plan: Plan, units: Units) -> List<Text> {
  [
    "The grain's value, less the cost",
    "of the fertilizer. The wide curve is",
    "the average of the shapes that answer.",
    "",
    "Shaded rates come within {units.money(plan.margin)}/{units.area}",
    "of the best profit: purple for the",
    "average, and yellow for a shape.",
  ]
}

// The right end of a trial's curve, or of the overall one if there's no trial.
data End { trial: Int?, spot: Spot }

// Each trial's average, with a dot at its own best rate. A dotted line leads from each curve to its
// name. The names are in the order of the curves' ends, and neighbors differ in color.
fn trial_curves(plan: Plan, units: Units, area: Panel) -> List<Html> {
  var ends: List<End> = [End { trial: none, spot: end_of(plan.overall, plan.prices, area) }]
  for i, member in plan.trials {
    ends.push(End { trial: i, spot: end_of(member.alone, plan.prices, area) })
  }

  ends.sort_by(end => end.spot.y)
  levels = spread(ends.map(end => end.spot.y), area.top + 8.0, area.y.start - 8.0)
  var parts = List<Html>()
  for rank, End { trial, spot } in ends {
    i = trial else {
      parts += label("apply", "Average of the trials", spot, levels[rank], area)
      continue
    }

    (class, alone) = ("trial tint{rank % tints}", plan.trials[i].alone)
    (name, best) = (words.trial_label(plan, i), words.best_rate(alone.best, units.rate()))
    peak = spot_of(alone.best.point, plan.prices, area)
    parts += [
      curve(class, alone, plan.prices, area),
      svg.dot("peak {class}", peak, 3.8, tooltip(name, alone.best.point, best, plan.prices, units)),
    ]
    parts += label(class, name, spot, levels[rank], area)
  }

  parts
}

fn end_of(answer: Answer, prices: Prices, area: Panel) -> Spot {
  spot_of(answer.response.points.last() else panic("there are points"), prices, area)
}

// Moves heights that are in order far enough apart for a label each, between `first` and `last`.
fn spread(wanted: [F64], first: F64, last: F64) -> List<F64> {
  var levels = copy wanted, limit = first
  for edit level in levels {
    level = max(level, limit)
    limit = level + label_height
  }

  limit = last
  for i in reverse 0..levels.size {
    levels[i] = min(levels[i], limit)
    limit = levels[i] - label_height
  }

  levels
}

fn label(class: Str, name: Str, from: Spot, y: F64, area: Panel) -> List<Html> {
  [
    svg.path("leader {class}", [
      from,
      Spot { ..from, x: area.x.scale.end },
      Spot { x: label_x - 4.0, y },
    ]),
    svg.text("small name {class}", label_x, y + 4.0, name),
  ]
}

fn spot_of(point: Point, prices: Prices, area: Panel) -> Spot {
  area.spot(F64(point.rate), point.profit(prices))
}

fn curve(class: Str, answer: Answer, prices: Prices, area: Panel) -> Html {
  svg.path("curve {class}", answer.response.points.map(point => spot_of(point, prices, area)))
}

fn tooltip(title: Str, point: Point, rate: Str, prices: Prices, units: Units) -> Text {
  "{title}: {units.currency}{point.profit(prices).to_fixed(2)}/{units.area} at {rate}"
}

// A wide ring has room inside it for the dot of the rate to apply or the usual rate.
const wide_ring = 11.5
const small_ring = 5.0

// Marks a lane's point on its curve and in the lane, which is at `y`, with a line between the two.
fn marks(lane: Lane, y: F64, prices: Prices, units: Units, area: Panel) -> List<Html> {
  Lane { class, title, at, mark, .. } = lane
  (spot, rate) = (spot_of(at.point, prices, area), words.best_rate(at, units.rate()))
  hint = tooltip(title, at.point, rate, prices, units)
  figure: List<Html> = match mark {
    :bar(band) => {
      (from, to) = area.x.extent(band)
      [
        svg.line("drop {class}", spot.x, spot.y, spot.x, y),
        svg.line("band {class}", from, y, to, y),
        svg.dot("peak {class}", spot, 5.0, hint),
      ]
    }
    :rings => [
      svg.line("drop {class}", spot.x, spot.y + wide_ring, spot.x, y - small_ring),
      svg.dot("ring {class}", spot, wide_ring, hint),
      svg.dot("lane ring {class}", Spot { ..spot, y }, small_ring, hint),
    ]
  }

  figure + [svg.text("small {class}", panel.side, y + 4.0, "{title}: {rate}")]
}
