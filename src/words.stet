// Puts advice into words, for both the chart and the terminal.
import printf
import unicode
import ./advice { Advice, Fit }
import ./cautions { Caution }
import ./plan { Member, Plan }
import ./profit { Band, Best, Edge, Price }
import ./trial { Rate }

// These are only labels. Nothing is converted.
pub data Units {
  fertilizer: Text = "lb",
  grain: Text = "bu",
  area: Text = "ac",
  currency: Text = "$",
}

pub fn Units.rate(self) -> Text { "{@fertilizer}/{@area}" }
pub fn Units.yield(self) -> Text { "{@grain}/{@area}" }

// Shows cents, and any finer digits that the price has.
pub fn Units.money(self, price: Price) -> Text {
  digits = price.text().with_commas().trim_suffix("0").trim_suffix("0")
  "{@currency}{digits}"
}

pub fn Units.given_up(self, cents: i128) -> Text {
  "gives up {@currency}{(cents / 100).text().with_commas()}.{Int(cents % 100).zero_pad(2)}/{@area}"
}

pub fn number(rate: Rate) -> Text { rate.text().without_trailing_zeros() }

// Small amounts, such as tonnes, need another digit.
pub fn measure(amount: F64) -> Text {
  amount.to_fixed(if amount.abs() < 20.0 { 2 } else { 1 }).with_commas()
}

// Every best rate is worded here, so none can lose its label.
pub fn best_rate(best: Best, unit: Str = "") -> Text {
  var text = number(best.point.rate)
  if not unit.is_empty() { text.add(" {unit}") }
  if best.edge is not none { text.add(" (edge)") }
  text
}

pub table edge_meaning(edge: Edge) -> Str {
  :lowest  => "This is the lowest rate tested."
  :highest => "This is the highest rate tested. More may pay."
}

pub fn band(rates: Band, units: Units) -> Text {
  if rates.low == rates.high { return "only {number(rates.low)} {units.rate()}" }
  "{number(rates.low)} to {number(rates.high)} {units.rate()}"
}

pub fn closeness(fit: Fit, units: Units) -> Text {
  "{fit.shape.technical_name}; typical miss {measure(fit.typical_miss)} {units.yield()}"
}

pub fn rate_to_apply(plan: Plan, units: Units) -> Text {
  "Apply {best_rate(plan.overall.best, units.rate())}, nearly best {band(plan.overall.band, units)}"
}

pub fn setting(plan: Plan, units: Units) -> Text? {
  match try plan.setting {
    :chosen(at, cents) =>
      "Set the applicator to {number(at.rate)} {units.rate()}, which {units.given_up(cents)}."
    :none_in_range(step) => "No setting in steps of {number(step)} {units.rate()} lies within {shared_range(plan, units)}."
  }
}

pub fn usual(plan: Plan, units: Units) -> Text? {
  match try plan.usual {
    :judged(at, cents) => "Your usual {number(at.rate)} {units.rate()} {units.given_up(cents)}."
    :outside(rate) => "Your usual {number(rate)} {units.rate()} can't be judged outside {shared_range(plan, units)}."
  }
}

fn shared_range(plan: Plan, units: Units) -> Text {
  shared = plan.overall.response.tested
  band(Band { low: shared.lowest, high: shared.highest }, units)
}

// What the rate to apply rests on, when a file was split into trials.
pub fn basis(plan: Plan, units: Units) -> Text {
  "The rate to apply has the highest average profit over "
    + "{plan.trials.size.with_noun("trial", "trials")}, in the shared range of {shared_range(plan, units)}."
}

pub fn headline(advice: Advice, units: Units) -> Text {
  bests = advice.fits.filter_map(fit => fit.answer?.best)
  low = bests.min_by(best => best.point.rate) else panic("the closest fit has an answer")
  high = bests.max_by(best => best.point.rate) else panic("the closest fit has an answer")
  if low.point.rate == high.point.rate { return "Best rate: {best_rate(low, units.rate())}" }
  "Best rate: {best_rate(low)} to {best_rate(high, units.rate())}, depending on the shape"
}

// How many shapes have a say, and whether they agree.
pub fn verdict(advice: Advice, units: Units) -> Text {
  count = advice.fits.count(fit => fit.answer is not none)
  if count == 1 { return "One shape fits clearly better than the others." }
  (subject, all) = if count == 2 { ("Two", "both") } else { ("All three", "all of them") }
  agreement = match advice.common_band() {
    some(common) => "Nearly best under {all}: {band(common, units)}."
    none => "No rate is nearly best under {all}."
  }

  "{subject} shapes fit about equally well. {agreement}"
}

pub fn prices(plan: Plan, units: Units) -> Text {
  "Grain at {units.money(plan.prices.grain)}/{units.grain}, "
    + "fertilizer at {units.money(plan.prices.fertilizer)}/{units.fertilizer}. "
    + "Nearly best means within {units.money(plan.margin)}/{units.area} of the best profit."
}

// The name of a block or a trial is kept to one line, and cut short if it's wider than `columns`.
fn shown_name(name: Str, columns: Int? = none) -> Text {
  line = printf.replace_control_chars(name)
  unicode.truncate(line, columns else return line)
}

fn caution(which: Caution, units: Units, name_columns: Int? = none) -> Text {
  match which {
    :no_clear_response => "Yield shows no clear response to the rate: these curves could be chance."
    :unrepeated => "No rate was repeated, so the curves may be following the ground."
    :three_rates => "Three rates say little about the shape. Five or more would say more."
    :level_by_second_rate =>
      "A shape is already level at the second rate, so a lower one might do as well."
    :one_rate_blocks(first, others) => {
      name = shown_name(first, name_columns)
      if others == 0 { return "Block {name} has only one rate. Check its name." }
      "Block {name} and {others} more have only one rate. Check their names."
    }
    :under_half(rate, low_line, high_line) =>
      "At {number(rate)} {units.rate()}, line {low_line} yields less than half of line "
        + "{high_line}. Check both."
  }
}

// The chart has room for a name of this many letters, even if they're the widest.
const chart_columns = 32

pub fn chart_caution(which: Caution, units: Units) -> Text {
  "Caution: {caution(which, units, chart_columns)}"
}

// A trial's name on the chart. Names that are cut short may look alike, so they get a number too.
pub fn trial_label(plan: Plan, position: Int) -> Text {
  name = plan.trials[position].name else panic("the file was split")
  short = shown_name(name, chart_columns)
  if short == shown_name(name) { short } else { "#{position + 1} {short}" }
}

// A shape's title with its best rate, and then its band. One that gives no answer has no band.
pub fn answer_phrases(fit: Fit, units: Units) -> (Text, Text?) {
  answer = fit.answer else return ("{fit.shape.title}: fits clearly worse", none)
  (
    "{fit.shape.title}: best {best_rate(answer.best, units.rate())}",
    "nearly best {band(answer.band, units)}",
  )
}

fn answer_line(fit: Fit, units: Units) -> Text {
  (first, second) = answer_phrases(fit, units)
  if second is some(rest) { "{first}, {rest}" } else { first }
}

fn answer_lines(advice: Advice, units: Units) -> List<Text> {
  [headline(advice, units), verdict(advice, units)]
    + advice.fits.map(fit => "  {answer_line(fit, units)}")
}

fn caution_lines(advice: Advice, units: Units) -> List<Text> {
  advice.cautions.map(each => "Caution: {caution(each, units)}")
}

fn trial_lines(member: Member, units: Units) -> List<Text> {
  name = shown_name(member.name else panic("the file was split"))
  ["Trial {name}: the rate to apply {units.given_up(member.cents_given_up)}."]
    + (answer_lines(member.advice, units) + caution_lines(member.advice, units)).map(
      line => "  {line}"
    )
}

pub fn summary(plan: Plan, units: Units) -> Text {
  var lines: List<Text> = [rate_to_apply(plan, units)]
  if setting(plan, units) is some(line) { lines.push(line) }
  if usual(plan, units) is some(line) { lines.push(line) }
  if plan.is_split() {
    lines += plan.trials.flat_map(member => trial_lines(member, units)) + [prices(plan, units)]
  } else {
    advice = plan.trials[0].advice
    lines += answer_lines(advice, units) + [prices(plan, units)] + caution_lines(advice, units)
  }

  lines.join("\n")
}
