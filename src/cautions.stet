// Finds the reasons to trust a trial's answers less than their precision suggests.
import ./advice { Fit }
import ./blocks
import ./comparison { Yardstick }
import ./trial { Rate, Trial }

pub type Caution =
  | no_clear_response
  | unrepeated
  | three_rates
  | level_by_second_rate
  | one_rate_blocks(first: Text, others: Int)
  | under_half(rate: Rate, low_line: Int, high_line: Int)

// The cautions are in the order that they're shown.
pub fn about(trial: Trial, fits: [Fit], yardstick: Yardstick) -> List<Caution> {
  var cautions = List<Caution>()
  if yardstick.could_be_chance(blocks.error_within(trial, _ => 0.0)) {
    cautions.push(:no_clear_response)
  }

  if trial.strips.size == trial.rates.size { cautions.push(:unrepeated) }
  if trial.rates.size == 3 { cautions.push(:three_rates) }
  if fits.any(fit => is_level_by_second_rate(fit, trial)) { cautions.push(:level_by_second_rate) }
  names = blocks_with_one_rate(trial)
  if names.first() is some(first) { cautions.push(:one_rate_blocks(first, names.size - 1)) }
  if yield_under_half(trial) is some(caution) { cautions.push(caution) }
  cautions
}

// A trace of noise or rounding can put a join just past the second rate, where it says no more than
// one that's right on it. So a join that's up to a thousandth late is taken to be at that rate.
const join_leeway = 1.001

// The trial can't say where such a curve levels off, only that it's no later than the second rate.
// That only matters if the shape recommends more than the first.
fn is_level_by_second_rate(fit: Fit, trial: Trial) -> Bool {
  answer = fit.answer else return false
  answer.best.edge != :lowest and fit.curve.join <= trial.second_dose() * join_leeway
}

// The blocks whose strips all have one rate, in the file's order. Such a block says nothing about
// the fertilizer, and is often a slip in another's name.
fn blocks_with_one_rate(trial: Trial) -> List<Text> {
  rates = trial.strips.map(strip => strip.rate)
  trial.blocks.uniform_in(rates).map(block => "{trial.block_names[block]}")
}

// A lost strip may have been entered as 0. This names the lowest and highest strips, at the lowest
// rate where one has less than half the other's yield. Of strips that tie, it takes the first.
fn yield_under_half(trial: Trial) -> Caution? {
  by_rate = trial.strips.group_by(strip => strip.rate)
  for rate in trial.rates {
    strips = by_rate.get(rate) else panic("each rate has a strip")
    low = strips.min_by(strip => strip.yield) else panic("each rate has a strip")
    high = strips.max_by(strip => strip.yield) else panic("each rate has a strip")
    if 2.0 * low.yield < high.yield { return :under_half(rate, low.line, high.line) }
  }

  none
}
