// The top panel: each strip, and the fitted shapes.
import markup
import ./advice { Advice }
import ./panel { Panel, RateAxis }
import ./scale
import ./shapes { Curve }
import ./svg { Spot }
import ./trial { Rate, Strip, Tested }
import ./words { Units }

pub const height = 270.0

pub fn draw(advice: Advice, units: Units, x: RateAxis, top: F64) -> List<Html> {
  area = area_for(advice, x, top, height)
  area.frame("Yield, {units.yield()}", area.y.ticks(8))
    + plot(advice, units, area)
    + area.note(explanation(advice, units))
}

// A panel that has room for all the strips and curves.
pub fn area_for(advice: Advice, x: RateAxis, top: F64, pixels: F64) -> Panel {
  tested = advice.trial.tested()
  yields = advice.trial.strips.map(strip => advice.adjusted.yield_of(strip))
    + advice.fits.flat_map(fit => outline(fit.curve, tested).map(rate => fit.curve.yield_at(rate)))
  Panel { x, y: scale.around(yields, top + pixels, top), top, height: pixels }
}

pub fn plot(advice: Advice, units: Units, area: Panel) -> List<Html> {
  tested = advice.trial.tested()
  var parts = area.shade(advice.answers().map(((_, answer)) => answer.band))
  for fit in advice.fits {
    spots = outline(fit.curve, tested).map(rate => area.spot(rate, fit.curve.yield_at(rate)))
    parts.push(svg.path("curve {panel.fit_class(fit)}", spots))
  }

  parts + strip_dots(advice, units, area)
}

// The rates to draw a curve through. The join is one of them, to keep a corner sharp.
fn outline(curve: Curve, tested: Tested) -> List<F64> {
  low = F64(tested.lowest)
  span = F64(tested.highest) - low
  var rates = List.filled_by(121, i => low + span * F64(i) / 120.0)
  if curve.join < span { rates.push(curve.origin + curve.join) }
  rates.sorted_by(rate => rate)
}

// Strips at one rate stand side by side, so that equal yields don't hide each other.
fn strip_dots(advice: Advice, units: Units, area: Panel) -> List<Html> {
  claim result.size == advice.trial.strips.size

  var repeats = Map<Rate, Int>(), placed = Map<Rate, Int>(), dots = List<Html>()
  for strip in advice.trial.strips { repeats.increment(strip.rate) }
  for strip in advice.trial.strips {
    count = repeats.get(strip.rate) else panic("each rate was counted")
    shift = sideways(placed.get(strip.rate) else 0, count)
    placed.increment(strip.rate)
    yield = advice.adjusted.yield_of(strip)
    spot = area.spot(F64(strip.rate), yield)
    dots.push(
      svg.dot("strip", Spot { ..spot, x: spot.x + shift }, 3.8, tooltip(strip, yield, units))
    )
  }

  dots
}

fn sideways(position: Int, count: Int) -> F64 {
  spacing = min(4.5, 1.5 * panel.inset / F64(count))
  (F64(position) - F64(count - 1) / 2.0) * spacing
}

fn tooltip(strip: Strip, adjusted: F64, units: Units) -> Text {
  "Line {strip.line}: block {strip.block}, {words.number(strip.rate)} {units.rate()}, "
    + "measured {strip.yield} {units.yield()}, adjusted {words.measure(adjusted)}"
}

fn explanation(advice: Advice, units: Units) -> List<Text> {
  effects = advice.adjusted.block_effects.values().sorted_by(effect => effect)
  var lines: List<Text> = [
    "{advice.trial.strips.size.with_noun("strip", "strips")} in {effects.size.with_noun("block", "blocks")}.",
    "Each dot is one strip. Those with the",
    "same rate are set side by side.",
  ]
  if effects.size > 1 {
    gap = effects[effects.size - 1] - effects[0]
    lines += [
      "",
      "The best block outyielded the poorest",
      "by {words.measure(gap)} {units.yield()}. Each dot is moved",
      "to what its strip would have made on",
      "the field's average ground.",
    ]
  }

  lines
}
