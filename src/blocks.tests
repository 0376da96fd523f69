import ./samples { csv_of_rows }
import ./trial_csv

fn adjust(rows: Str) -> Adjusted { remove_differences(trial_csv.read(csv_of_rows(rows))) }

// The mean of the adjusted yields at each rate.
fn means_of(field: Trial) -> List<F64> {
  adjusted = remove_differences(field)
  field.rates.map(rate => {
    strips = field.strips.filter(strip => strip.rate == rate)
    strips.sum(strip => adjusted.yield_of(strip)) / F64(strips.size)
  })
}

fn are_near(found: [F64], expected: [F64]) -> Bool {
  found.size == expected.size
    and List.filled_by(found.size, i => found[i] - expected[i]).all(gap => gap.abs() < 1e-7)
}

test "in complete blocks, an effect is the block's mean less the field's" {
  field = trial_csv.read(csv_of_rows("A,0,100 A,1,150 A,2,170 B,0,122 B,1,168 B,2,190"))
  adjusted = remove_differences(field)
  expect are_near(adjusted.block_effects.values(), [-10.0, 10.0])
  expect are_near(means_of(field), [111.0, 159.0, 180.0])
  expect are_near(field.strips.map(strip => adjusted.yield_of(strip)), [
    110.0, 160.0, 180.0, 112.0, 158.0, 180.0,
  ])
}

test "a block that lost its unfertilized strip isn't taken for good ground" {
  adjusted = adjust("A,0,100 A,1,150 A,2,170 B,1,150 B,2,170")
  expect are_near(adjusted.block_effects.values(), [0.0, 0.0])
}

test "blocks that share no rate are refused" {
  expect adjust("A,0,100 A,1,150 B,2,170 B,3,180") fails Unlinked { first: "A", second: "B" }
}

test "a long chain of blocks, each sharing one rate with the next, is solved" {
  var rows = "block,rate,yield\n"
  for block in 0..200 {
    for rate in [block, block + 1] { rows.add("{block},{rate},{rate + block * block % 17}\n") }
  }

  means = means_of(trial_csv.read(rows))
  expect are_near(means.map(mean => mean - means[0]), List.filled_by(201, rate => F64(rate)))
}

type Few = Int where 0 <= it <= 4

// Block 0 has every rate, which links the rest however they fall.
fn linked_trial(extra: [(Few, Few, u8)], yield_of: fn(Few, Few, u8) -> Int) -> Trial {
  var rows = "block,rate,yield\n"
  for rate in 0..=4 { rows.add("0,{rate},{yield_of(0, rate, 0)}\n") }
  for (block, rate, noise) in extra { rows.add("{block},{rate},{yield_of(block, rate, noise)}\n") }
  trial_csv.read(rows)
}

test "better ground in any blocks never changes the response" (
  extra: List<(Few, Few, u8)>,
  ground: [u8; 5],
) {
  even = means_of(linked_trial(extra, (_, rate, noise) => 30 * rate + noise))
  uneven = means_of(linked_trial(extra, (block, rate, noise) => 30 * rate + noise + ground[block]))
  expect are_near(uneven.map(mean => mean - uneven[0]), even.map(mean => mean - even[0]))
}

test "afterward no block stands out, and the field's total is the same" (
  extra: List<(Few, Few, u8)>,
) {
  field = linked_trial(extra, (block, rate, noise) => 7 * block + 30 * rate + noise)
  (adjusted, means) = (remove_differences(field), means_of(field))
  for block, _ in adjusted.block_effects {
    surplus = field.strips
      .filter(strip => strip.block == block)
      .sum(strip => { adjusted.yield_of(strip) - means[strip.rate.to_int(:down)] })

    expect surplus.abs() < 1e-7
  }

  expect field.strips.sum(strip => adjusted.yield_of(strip) - strip.yield).abs() < 1e-7
}
