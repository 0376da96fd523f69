// Removes the differences between blocks of the field.
//
// It fits yield = the rate's effect + the block's effect, by least squares. Subtracting each
// block's mean would be simpler, but then a block that lost its unfertilized strip would look like
// good ground.
import graph
import math
import ./groups { Groups }
import ./trial { Rate, Strip, Trial }

pub data Adjusted {
  block_effects: Map<Text, F64>,  // how far each block yields above the field's average
}

// No chain of shared rates leads from one of these blocks to the other.
pub data Unlinked { first: Text, second: Text }

Unlinked is Shown {
  fn text(self) -> Text {
    "no shared rate links block {@first} to block {@second}, so the ground can't be told from "
      + "the fertilizer: list the rates that were planned, and not those measured at the applicator"
  }
}

// What a strip would have yielded on the field's average ground.
pub fn Adjusted.yield_of(self, strip: Strip) -> F64 {
  strip.yield - (@block_effects.get(strip.block) else panic("the strip is from this trial"))
}

pub fn remove_differences(trial: Trial) -> Adjusted {
  layout = Layout(trial)
  if layout.unlinked_block() is some(block) {
    fail Unlinked { first: trial.block_names[0], second: trial.block_names[block] }
  }

  effects = layout.block_effects(trial.strips.map(strip => strip.yield))
  Adjusted {
    block_effects: Map.of_pairs(
      List.filled_by(effects.size, b => (trial.block_names[b], effects[b]))
    ),
  }
}

// The squared error of a response, with each block's ground taken as whatever suits that response
// best. Adjusted yields won't do for judging one: luck in a strip that links two blocks moves every
// strip of a block, and would count as evidence many times over.
pub fn error_within(trial: Trial, yield_at: fn(Rate) -> F64) -> F64 {
  misses = trial.blocks.departures(trial.strips.map(strip => strip.yield - yield_at(strip.rate)))
  trial.blocks.totals(misses.map(miss => miss.powi(2))).sum()
}

// A trial's strips, grouped both ways.
type Layout { blocks: read Groups, rates: Groups }

fn Layout.new(trial: Trial) -> Layout {
  rates = trial.strips.map(strip => trial.rates.partition_point(each => each < strip.rate))
  Layout { blocks: trial.blocks, rates: Groups(rates) }
}

// Finds a block that can't be compared with the first one, even by way of other blocks.
fn Layout.unlinked_block(self) -> Int? {
  var links = graph.UnionFind.new()
  for i, block in @blocks.numbers { _ = links.union(block, @blocks.count() + @rates.numbers[i]) }
  for block in 1..@blocks.count() {
    if links.find(block) != links.find(0) { return block }
  }

  none
}

// Totals, in each block, how far its strips' values are above the means at their rates. The first
// block is the reference for the others, so its total is left at 0, which gives the equations below
// exactly one solution.
fn Layout.block_surpluses(self, values: [F64]) -> List<F64> {
  var totals = @blocks.totals(@rates.departures(values))
  totals[0] = 0.0
  totals
}

// Finds the effects that leave no block with a surplus, which are the least-squares ones. They
// average 0 over the strips. Conjugate gradients need no matrix, so thousands of blocks are cheap.
fn Layout.block_effects(self, yields: [F64]) -> List<F64> {
  var effects = List.filled(@blocks.count(), 0.0)
  var residual = @block_surpluses(yields)
  var direction = copy residual
  var error = math.dot(residual, residual)
  small_enough = max(error * 1e-28, 1e-200)
  while error > small_enough {
    response = @block_surpluses(@blocks.numbers.map(block => direction[block]))
    step = error / math.dot(direction, response)
    for block in 0..effects.size {
      effects[block] += step * direction[block]
      residual[block] -= step * response[block]
    }

    previous = replace(edit error, math.dot(residual, residual))
    for block in 0..effects.size {
      direction[block] = residual[block] + error / previous * direction[block]
    }
  }

  average = @blocks.numbers.sum(block => effects[block]) / F64(@blocks.numbers.size)
  effects.map(effect => effect - average)
}
