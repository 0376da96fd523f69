// Removes the differences between blocks of the field.
//
// It fits yield = the rate's effect + the block's effect, by least squares. Subtracting each
// block's mean would be simpler, but then a block that lost its unfertilized strip would look like
// good ground.
import graph
import math
import ./trial { Rate, Strip, Trial }

pub data Adjusted {
  block_effects: Map<Text, F64>,  // how far each block yields above the field's average
}

// No chain of shared rates leads from one of these blocks to the other.
pub data Unlinked { first: Text, second: Text }

Unlinked is Shown {
  fn text(self) -> Text {
    "no shared rate links block {@first} to block {@second}, so the ground can't be told from "
      + "the fertilizer: list the rates that were planned, and not those measured at the applicator"
  }
}

// What a strip would have yielded on the field's average ground.
pub fn Adjusted.yield_of(self, strip: Strip) -> F64 {
  strip.yield - (@block_effects.get(strip.block) else panic("the strip is from this trial"))
}

pub fn remove_differences(trial: Trial) -> Adjusted {
  layout = Layout(trial)
  if layout.unlinked_block() is some(block) {
    fail Unlinked { first: layout.names[0], second: layout.names[block] }
  }

  effects = layout.block_effects(trial.strips.map(strip => strip.yield))
  Adjusted {
    block_effects: Map.of_pairs(List.filled_by(effects.size, b => (layout.names[b], effects[b]))),
  }
}

// The squared error of a response, with each block's ground taken as whatever suits that response
// best. Adjusted yields won't do for judging one: luck in a strip that links two blocks moves every
// strip of a block, and would count as evidence many times over.
pub fn error_within(trial: Trial, yield_at: fn(Rate) -> F64) -> F64 {
  var by_block = Map<Str, List<F64>>()
  for strip in trial.strips {
    by_block.get_or_insert(strip.block, []).push(strip.yield - yield_at(strip.rate))
  }

  by_block.values().sum(misses => {
    ground = misses.sum() / F64(misses.size)
    misses.sum(miss => (miss - ground).powi(2))
  })
}

// Where the strips are, with blocks and rates numbered from 0.
type Layout {
  names: List<Text>,   // for each block
  repeats: List<Int>,  // for each rate, how many strips have it
  blocks: List<Int>,   // for each strip
  rates: List<Int>,    // for each strip
}

fn Layout.new(trial: Trial) -> Layout {
  var numbers = Map<Text, Int>(), repeats = List.filled(trial.rates.size, 0)
  var blocks = List<Int>(), rates = List<Int>()
  for strip in trial.strips {
    blocks.push(numbers.get_or_insert(strip.block, numbers.size))
    rate = trial.rates.partition_point(each => each < strip.rate)
    rates.push(rate)
    repeats[rate] += 1
  }

  Layout { names: numbers.keys(), repeats, blocks, rates }
}

// Finds a block that can't be compared with the first one, even by way of other blocks.
fn Layout.unlinked_block(self) -> Int? {
  var links = graph.UnionFind.new()
  for i, block in @blocks { _ = links.union(block, @names.size + @rates[i]) }
  for block in 1..@names.size {
    if links.find(block) != links.find(0) { return block }
  }

  none
}

// Averages a value of each strip at each rate.
fn Layout.rate_means(self, values: [F64]) -> List<F64> {
  var totals = List.filled(@repeats.size, 0.0)
  for i, value in values { totals[@rates[i]] += value }
  List.filled_by(totals.size, rate => totals[rate] / F64(@repeats[rate]))
}

// How far each strip's value is above the mean at its rate.
fn Layout.departures(self, values: [F64]) -> List<F64> {
  means = @rate_means(values)
  List.filled_by(values.size, i => values[i] - means[@rates[i]])
}

// Totals the departures in each block. The first block is the reference for the others, so its
// total is left at 0, which gives the equations below exactly one solution.
fn Layout.block_surpluses(self, values: [F64]) -> List<F64> {
  var totals = List.filled(@names.size, 0.0)
  for i, departure in @departures(values) { totals[@blocks[i]] += departure }
  totals[0] = 0.0
  totals
}

// Finds the effects that leave no block with a surplus, which are the least-squares ones. They
// average 0 over the strips. Conjugate gradients need no matrix, so thousands of blocks are cheap.
fn Layout.block_effects(self, yields: [F64]) -> List<F64> {
  var effects = List.filled(@names.size, 0.0)
  var residual = @block_surpluses(yields)
  var direction = copy residual
  var error = math.dot(residual, residual)
  small_enough = max(error * 1e-28, 1e-200)
  while error > small_enough {
    response = @block_surpluses(@blocks.map(block => direction[block]))
    step = error / math.dot(direction, response)
    for block in 0..effects.size {
      effects[block] += step * direction[block]
      residual[block] -= step * response[block]
    }

    previous = replace(edit error, math.dot(residual, residual))
    for block in 0..effects.size {
      direction[block] = residual[block] + error / previous * direction[block]
    }
  }

  average = @blocks.sum(block => effects[block]) / F64(@blocks.size)
  effects.map(effect => effect - average)
}
