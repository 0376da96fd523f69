// Trials that the tests of several modules use.
import ./advice { Advice }
import ./profit { Prices }
import ./trial

pub const usual_prices = Prices { grain: 5, fertilizer: 0.5 }

// Two blocks at the rates 0, 50, 100 and so on. Block B is 20 better than A, and the strips at each
// rate are `noise` above and below the given yield by turns.
pub fn two_blocks(yields: [F64], noise: F64) -> Text {
  var text = "block,rate,yield\n"
  for i, yield in yields {
    wobble = if i % 2 == 0 { noise } else { -noise }
    text.add("A,{50 * i},{yield - 10.0 + wobble}\nB,{50 * i},{yield + 10.0 - wobble}\n")
  }

  text
}

pub fn advice_on(text: Str) -> Advice { advice.advise(trial.read(text), usual_prices, 1) }

// 100 + rate - rate^2 / 250, which is best at 112.5 at the usual prices.
pub const hump: List<F64> = [100.0, 140.0, 160.0, 160.0, 140.0, 100.0]

// 100 + 0.5 * min(rate, 130)
pub const ramp: List<F64> = [100.0, 125.0, 150.0, 165.0, 165.0, 165.0]

pub const still_rising: List<F64> = [100.0, 125.0, 150.0, 175.0]

type Few = Int where 0 <= it <= 5

// Any trial that can be fitted. Block 0 has every rate, which links the other blocks.
pub data AnyTrial { lowest: u8, gaps: [u16; 5], yields: [u8; 6], extra: List<(Few, Few, u8)> }

pub fn AnyTrial.csv(self) -> Text {
  var rates: List<Int> = [@lowest]
  for gap in @gaps { rates.push(rates[rates.size - 1] + gap + 1) }
  var text = "block,rate,yield\n"
  for i, rate in rates { text.add("0,{F64(rate) / 10.0},{@yields[i]}\n") }
  for (block, i, yield) in @extra { text.add("{block},{F64(rates[i]) / 10.0},{yield}\n") }
  text
}
