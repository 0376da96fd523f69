// Maps values to positions on the page, and chooses round numbers to mark.

// `low` is drawn at `start`, and `high` at `end`.
pub data Scale { low: F64, high: F64, start: F64, end: F64 } where low < high

pub data Tick { at: F64, label: Text }

// A scale that holds all the values, with a little room at each end.
pub fn around(values: [F64], start: F64, end: F64) -> Scale {
  low = values.min_by(value => value) else panic("there's something to draw")
  high = values.max_by(value => value) else panic("there's something to draw")

  // Values that are all alike still need a range, and it mustn't magnify their rounding errors.
  room = max((high - low) * 0.08, max(max(low.abs(), high.abs()) * 0.001, 0.001))
  Scale { low: low - room, high: high + room, start, end }
}

pub fn Scale.at(self, value: F64) -> F64 {
  @start + (value - @low) / (@high - @low) * (@end - @start)
}

// Marks the multiples of 1, 2 or 5 times a power of ten, with at most `gaps` gaps between them.
pub fn Scale.ticks(self, gaps: Int) -> List<Tick> {
  least_step = (@high - @low) / F64(gaps)
  power = whole(least_step.log10().floor())
  digit = [1, 2, 5].first_where(each => F64.from_decimal(each, power) >= least_step) else 10
  step = F64.from_decimal(digit, power)
  places = max(if digit == 10 { -power - 1 } else { -power }, 0)
  var ticks = List<Tick>()
  for i in whole((@low / step).ceil())..=whole((@high / step).floor()) {
    value = F64.from_decimal(i * digit, power)
    ticks.push(Tick { at: @at(value), label: value.to_fixed(places).with_commas() })
  }

  ticks
}

fn whole(value: F64) -> Int { value.to_int() else panic("a scale's range is finite") }

fn labels(low: F64, high: F64) -> Text {
  Scale { low, high, start: 0.0, end: 1.0 }.ticks(5).map(tick => tick.label).join(" ")
}

expect labels(95.0, 210.0) == "100 150 200"
expect labels(-0.25, 0.5) == "-0.2 0.0 0.2 0.4"
expect labels(900.0, 4500.0) == "1,000 2,000 3,000 4,000"
expect labels(0.0, 4.0) == "0 1 2 3 4"
expect Scale { low: 0.0, high: 10.0, start: 300.0, end: 100.0 }.at(2.5) == 250.0

test "any values get a scale with ticks on it" (a: i32, b: i32) {
  ticks = around([F64(a) / 100.0, F64(b) / 100.0], 0.0, 100.0).ticks(6)
  expect 2 <= ticks.size <= 7
  expect ticks.all(tick => -0.01 <= tick.at <= 100.01)
}
