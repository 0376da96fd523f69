// Polynomials of low degree, and where they cross zero.

// The search for a join needs powers up to the fifth.
const size = 6

// The coefficients, from the constant up.
pub type Polynomial { terms: [F64; size] = [0.0; size] }

pub fn Polynomial.quadratic(constant: F64, linear: F64, square: F64) -> Polynomial {
  Polynomial { terms: [constant, linear, square, 0.0, 0.0, 0.0] }
}

pub const zero = Polynomial {}

pub fn Polynomial.at(self, x: F64) -> F64 {
  var value = 0.0
  for term in reverse @terms { value = value * x + term }
  value
}

// This polynomial, plus `factor` times the other.
pub fn Polynomial.plus(self, factor: F64, other: Polynomial) -> Polynomial {
  var terms = @terms
  for i in 0..size { terms[i] += factor * other.terms[i] }
  Polynomial { terms }
}

// The two degrees must add up to no more than five.
pub fn Polynomial.times(self, other: Polynomial) -> Polynomial {
  var terms = [0.0; size]
  for i in 0..size {
    for j in 0..size - i { terms[i + j] += @terms[i] * other.terms[j] }
  }

  Polynomial { terms }
}

pub fn Polynomial.derivative(self) -> Polynomial {
  var terms = [0.0; size]
  for i in 1..size { terms[i - 1] = F64(i) * @terms[i] }
  Polynomial { terms }
}

// Where the sign changes between two points, in rising order. It can do so only once between one
// turning point and the next.
pub fn Polynomial.crossings(self, from: F64, to: F64) -> List<F64> {
  if @terms[1..].all(term => term == 0.0) { return [] }
  var found = List<F64>(), start = from
  for end in @derivative().crossings(from, to) + [to] {
    if (@at(start) < 0.0) != (@at(end) < 0.0) { found.push(@bisect(start, end)) }
    start = end
  }

  found
}

// Halves a stretch in which the sign changes, until no number is left between its ends.
fn Polynomial.bisect(self, from: F64, to: F64) -> F64 {
  var low = from, high = to
  starts_below = @at(from) < 0.0
  loop {
    middle = (low + high) / 2.0
    if not (low < middle < high) { return middle }
    if (@at(middle) < 0.0) == starts_below { low = middle } else { high = middle }
  }
}
