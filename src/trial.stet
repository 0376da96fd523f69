// A strip trial: its strips, and the rates and blocks that they cover.
import printf
import ./groups { Groups }

// Generous enough for any unit that fertilizer or grain is measured in.
pub const max_amount = 1_000_000

// Each shape has three parameters, so fewer rates can't determine it.
const min_rates = 3

// Fertilizer per unit of area.
pub type Amount = Decimal(4)
pub type Rate = Amount where 0 <= it <= Amount(max_amount)

pub data Strip {
  line: Int,  // where it is in the file
  block: Text,
  rate: Rate,
  yield: F64,
}

pub type Trial {
  pub readonly strips: List<Strip>,
  pub readonly rates: List<Rate>,  // each rate that was tested, in rising order
  pub readonly blocks: Groups,     // numbered in the order of their first strips
  pub readonly block_names: List<Text>,
}
  claim @rates.size >= min_rates
  claim every i in 1..@rates.size { @rates[i - 1] < @rates[i] }
  claim every strip in @strips { @rates.has(strip.rate) }
  claim every rate in @rates { @strips.any(strip => strip.rate == rate) }

// A trial has a name only if its file was split into trials.
pub data Named { name: Text?, trial: Trial }

// Why a trial can't be used, and which one it is.
pub data Refused { name: Text?, reason: Text }

Refused is Shown {
  fn text(self) -> Text {
    name = @name else return @reason
    "trial {printf.replace_control_chars(name)}: {@reason}"
  }
}

// The lowest and highest rates of a trial.
pub data Tested { lowest: Rate, highest: Rate } where lowest < highest

pub data TooFewRates { found: Int }

TooFewRates is Shown {
  fn text(self) -> Text {
    "a curve needs at least {min_rates} different rates, and this trial has {@found}"
  }
}

pub fn Trial.new(take strips: List<Strip>) -> Trial {
  claim if succeeds { identical(result.strips, old strips) }
  claim if fails {
    every a in old strips {
      every b in old strips {
        every c in old strips { not (a.rate < b.rate < c.rate) }
      }
    }
  }

  var rates = strips.map(strip => strip.rate).sorted()
  rates.dedup()
  if rates.size < min_rates { fail TooFewRates { found: rates.size } }
  (blocks, block_names) = number_blocks(strips)
  Trial { strips, rates, blocks, block_names }
}

fn number_blocks(strips: [Strip]) -> (Groups, List<Text>) {
  var numbers = Map<Text, Int>()
  blocks = Groups(strips.map(strip => numbers.get_or_insert(strip.block, numbers.size)))
  (blocks, numbers.keys())
}

pub fn Trial.tested(self) -> Tested {
  claim never panics
  claim every strip in @strips { result.lowest <= strip.rate <= result.highest }
  claim any strip in @strips { strip.rate == result.lowest }
  claim any strip in @strips { strip.rate == result.highest }

  lowest = @strips.min_by(strip => strip.rate) else panic("a trial has strips")
  highest = @strips.max_by(strip => strip.rate) else panic("a trial has strips")
  Tested { lowest: lowest.rate, highest: highest.rate }
}

// How far the second rate is above the first. That's the lowest rate that's more than a twentieth
// of the range above it. Any below that are taken for the first as measured at the applicator.
pub fn Trial.second_dose(self) -> F64 {
  range = @rates[@rates.size - 1].units - @rates[0].units
  second = @rates.first_where(rate => 20 * (rate.units - @rates[0].units) > range)
    else panic("the highest rate is the whole range above the first")
  F64(second - @rates[0])
}
