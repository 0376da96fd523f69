// The frame that each part of the chart is drawn in. All panels share one axis of rates.
import markup
import ./advice { Fit }
import ./profit { Band }
import ./scale { Scale, Tick }
import ./svg { Spot }
import ./trial { Rate }
import ./words

pub const left = 90.0
pub const right = 730.0
pub const side = 752.0  // where the notes beside a panel start

// Room inside each end of the axis, for the strips that are spread around the outer rates.
pub const inset = 22.0

// The room that a label needs on the axis of rates: at least this much, and more if it's long.
const label_width = 44.0
const character_width = 8.0

pub data RateAxis { scale: Scale, ticks: List<Tick> }

// Marks the rates that were tested, or round numbers if those would crowd each other.
pub fn RateAxis.new(tested: [Rate]) -> RateAxis {
  var rates = tested.sorted()
  rates.dedup()
  x = Scale {
    low: F64(rates[0]),
    high: F64(rates[rates.size - 1]),
    start: left + inset,
    end: right - inset,
  }

  at_rates = rates.map(rate => Tick { at: x.at(F64(rate)), label: words.number(rate) })
  if have_room(at_rates) { return RateAxis { scale: x, ticks: at_rates } }
  round = x.ticks(10)
  RateAxis { scale: x, ticks: if have_room(round) { round } else { x.ticks(5) } }
}

fn have_room(ticks: [Tick]) -> Bool {
  for i in 1..ticks.size {
    characters = F64(ticks[i - 1].label.size + ticks[i].label.size) / 2.0
    if ticks[i].at - ticks[i - 1].at < max(label_width, character_width * characters) {
      return false
    }
  }

  true
}

pub fn axis_title(unit: Str) -> Text { "Fertilizer rate, {unit}" }

pub fn RateAxis.tick_labels(self, top: F64) -> List<Html> {
  @ticks.map(tick => svg.text("middle", tick.at, top + 18.0, tick.label))
}

pub fn RateAxis.labels(self, top: F64, unit: Str) -> List<Html> {
  @tick_labels(top) + [svg.text("middle quiet", (left + right) / 2.0, top + 37.0, axis_title(unit))]
}

// Where a band starts and ends on the page. A band of one rate is widened enough to be seen.
pub fn RateAxis.extent(self, band: Band) -> (F64, F64) {
  (from, to) = (@scale.at(F64(band.low)), @scale.at(F64(band.high)))
  padding = max(3.0 - (to - from), 0.0) / 2.0
  (from - padding, to + padding)
}

// The classes for a shape's curve, key and card: its color, which is faint if it gives no answer.
pub fn fit_class(fit: Fit) -> Text {
  if fit.answer is none { "{fit.shape.name} worse" } else { fit.shape.name }
}

pub data Panel { x: RateAxis, y: Scale, top: F64, height: F64 }

fn Panel.bottom(self) -> F64 { @top + @height }

pub fn Panel.spot(self, rate: F64, value: F64) -> Spot {
  Spot { x: @x.scale.at(rate), y: @y.at(value) }
}

// The heading, the background and the grid.
pub fn Panel.frame(self, heading: Str, ticks: [Tick]) -> List<Html> {
  var parts: List<Html> = [
    svg.text("heading", left, @top - 9.0, heading),
    svg.box("panel", left, @top, right - left, @height),
  ]
  for tick in @x.ticks {
    parts.push(svg.line("grid", tick.at, @top, tick.at, @bottom()))
  }

  for tick in ticks {
    parts.push(svg.line("grid", left, tick.at, right, tick.at))
    parts.push(svg.text("end quiet small", left - 8.0, tick.at + 4.0, tick.label))
  }

  parts
}

// The shade is translucent, so it's deepest where the shapes agree.
pub fn Panel.shade(self, bands: [Band], class: Str = "shade") -> List<Html> {
  bands.map(band => {
    (from, to) = @x.extent(band)
    svg.box(class, from, @top, to - from, @height)
  })
}

// Explains the panel, in lines that are short enough to stand beside it.
pub fn Panel.note(self, lines: [Text]) -> List<Html> {
  List.filled_by(lines.size, i => {
    svg.text("quiet small", side, @top + 12.0 + 17.0 * F64(i), lines[i])
  })
}
