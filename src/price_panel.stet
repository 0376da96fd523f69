// The bottom panel: how each answer moves with prices.
import markup
import ./advice { Answer }
import ./panel { Panel, RateAxis }
import ./plan { Plan }
import ./profit { Money, Price, Prices }
import ./scale { Scale, Tick }
import ./svg
import ./trial { Rate }
import ./words { Units }

pub const height = 180.0
const padding = 16.0

// The sweep runs from free fertilizer to twice its price. Every tenth step is a row of the table.
const steps = 40
const steps_per_row = 10
const grain_column_width = 104.0
const column_width = 68.0
const line_height = 13.0

// An answer that has a line in the panel and a column in the table.
data Series { class: Text, title: Text, heading: Text, answer: Answer }

fn series_of(plan: Plan) -> List<Series> {
  shapes = plan.shape_answers().map(((shape, answer)) => {
    Series { class: shape.name, title: shape.title, heading: shape.nickname, answer }
  })

  [Series { class: "apply", title: "Apply", heading: "Apply", answer: plan.overall }] + shapes
}

pub fn draw(plan: Plan, units: Units, x: RateAxis, top: F64) -> List<Html> {
  series = series_of(plan)
  sweep = price_sweep(plan.prices)
  rows = List.filled_by(steps / steps_per_row + 1, row => sweep[row * steps_per_row])
  y = Scale {
    low: 0.0,
    high: F64(sweep[steps].fertilizer),
    start: top + height - padding,
    end: top + padding,
  }

  area = Panel { x, y, top, height }
  var parts = area.frame(
    "Best rate at other fertilizer prices, {units.currency}/{units.fertilizer}",
    rows.map(row => Tick { at: y.at(F64(row.fertilizer)), label: units.money(row.fertilizer) }),
  )
  today = y.at(F64(plan.prices.fertilizer))
  table_width = grain_column_width + column_width * F64(series.size)
  parts.push(svg.box("today", panel.side - 6.0, today - 15.0, table_width + 10.0, 30.0))
  parts.push(svg.line("quiet", panel.left, today, panel.right, today))
  parts += edge_marks(plan, area)
  parts += column(area, 0, "quiet", "Same as grain at", rows, row => {
    if equivalent_grain_price(plan.prices, row.fertilizer) is some(price) {
      units.money(price)
    } else {
      "–"
    }
  })

  // The rate to apply is the first column, and is drawn last so that nothing covers it.
  for i, Series { class, title, heading, answer } in reverse series {
    spots = sweep.map(prices => {
      area.spot(F64(answer.response.best(prices).point.rate), F64(prices.fertilizer))
    })

    parts.push(svg.path("curve sweep {class}", spots))
    spot = area.spot(F64(answer.best.point.rate), F64(plan.prices.fertilizer))
    tooltip = "{title}: {words.best_rate(answer.best, units.rate())} at your prices"
    parts.push(svg.dot("peak now {class}", spot, 5.0, tooltip))
    parts += column(area, i + 1, class, heading, rows, row => {
      // A label goes under its rate, since a long rate leaves no room beside it.
      words.best_rate(answer.response.best(row)).replace(" ", "\n")
    })
  }

  parts
}

// Free fertilizer has no double, so then the sweep centers on a tenth of the grain's price, which
// is usual for nitrogen and corn.
fn price_sweep(prices: Prices) -> List<Prices> {
  middle = if prices.fertilizer > 0 {
    prices.fertilizer
  } else {
    max(prices.grain.div(10, :up), 0.01)
  }

  List.filled_by(steps + 1, step => {
    Prices { ..prices, fertilizer: (middle * (2 * step)).div(steps, :half_even) }
  })
}

// The best rate depends only on the ratio of the prices, so a change in the fertilizer's price has
// the same effect as this price of grain. There's none if either fertilizer price is 0.
fn equivalent_grain_price(today: Prices, fertilizer: Price) -> Price? {
  if today.fertilizer == 0 or fertilizer == 0 { return none }
  if fertilizer == today.fertilizer { return today.grain }
  price: Money = today.grain.mul_div_decimal(today.fertilizer, fertilizer, :half_even)
    else panic("it's at most about twice today's")
  if price < 1 {
    price
  } else {
    price.round(2, :half_even) else panic("it's far from the limit")
  }
}

fn edge_marks(plan: Plan, area: Panel) -> List<Html> {
  (range, kind) = (plan.overall.response.tested, if plan.is_split() { "shared" } else { "tested" })
  edge_mark(area, range.lowest, area.top + height - 3.0, "edge: lowest {kind}")
    + edge_mark(area, range.highest, area.top + 12.0, "edge: highest {kind}")
}

// The label is on the side of the line that has more room.
fn edge_mark(area: Panel, rate: Rate, y: F64, label: Str) -> List<Html> {
  x = area.x.scale.at(F64(rate))
  text = if x < (panel.left + panel.right) / 2.0 {
    svg.text("quiet small", x + 6.0, y, label)
  } else {
    svg.text("quiet small end", x - 6.0, y, label)
  }

  [svg.line("edge quiet", x, area.top, x, area.top + height), text]
}

// One column of the table beside the panel. Each cell is level with its price on the axis.
fn column(
  area: Panel,
  position: Int,
  class: Str,
  heading: Str,
  rows: [Prices],
  cell: fn(Prices) -> Text,
) -> List<Html> {
  x = panel.side + grain_column_width + column_width * F64(position) - 4.0
  var parts: List<Html> = [svg.text("small end bold {class}", x, area.top - 9.0, heading)]
  for row in rows {
    lines = cell(row).lines().map(line => "{line}")
    first = area.y.at(F64(row.fertilizer)) + 4.0 - line_height * F64(lines.size - 1) / 2.0
    for i, line in lines {
      parts.push(svg.text("small end {class}", x, first + line_height * F64(i), line))
    }
  }

  parts
}
