// Sorts a trial's strips into groups, such as its blocks, to total and compare values within each.

// The groups are numbered from 0, and none is empty.
pub type Groups {
  pub readonly numbers: List<Int>,  // for each strip, the group that it's in
  pub readonly sizes: List<Int>,    // for each group, how many strips it has
}

pub fn Groups.new(take numbers: List<Int>) -> Groups {
  var sizes = List<Int>()
  for number in numbers {
    sizes.grow_to(number + 1, 0)
    sizes[number] += 1
  }

  Groups { numbers, sizes }
}

pub fn Groups.count(self) -> Int { @sizes.size }

// The same groups, for the strips in another order. `order` has each strip's position just once.
pub fn Groups.reordered(self, order: [Int]) -> Groups {
  Groups { numbers: order.map(i => @numbers[i]), sizes: @sizes }
}

// Adds up a value of each strip in each group.
pub fn Groups.totals(self, values: [F64]) -> List<F64> {
  var totals = List.filled(@count(), 0.0)
  for i, value in values { totals[@numbers[i]] += value }
  totals
}

// How far each strip's value is above the mean in its group.
pub fn Groups.departures(self, values: [F64]) -> List<F64> {
  var means = @totals(values)
  for number, size in @sizes { means[number] /= F64(size) }
  List.filled_by(values.size, i => values[i] - means[@numbers[i]])
}

// The groups in which every strip has the same value, in rising order.
pub fn Groups.uniform_in<T: Equal>(self, values: [T]) -> List<Int> {
  var last = List.filled(@count(), 0), is_varied = List.filled(@count(), false)
  for i, number in @numbers { last[number] = i }
  for i, number in @numbers {
    if values[i] != values[last[number]] { is_varied[number] = true }
  }

  List.filled_by(@count(), number => number).filter(number => not is_varied[number])
}
