fn with_roots(roots: [F64]) -> Polynomial {
  var product = Polynomial.quadratic(1.0, 0.0, 0.0)
  for root in roots {
    product = product.times(Polynomial.quadratic(-root, 1.0, 0.0))
  }

  product
}

test "sums, products and derivatives" {
  p = Polynomial.quadratic(1.0, 2.0, 3.0)
  expect p.at(10.0) == 321.0
  expect zero.plus(2.0, p).at(10.0) == 642.0
  expect p.times(p).at(10.0) == 321.0 * 321.0
  expect p.derivative() == Polynomial.quadratic(2.0, 6.0, 0.0)
}

test "a constant has no crossings" {
  expect Polynomial.quadratic(each(-1.0, 0.0, 1.0), 0.0, 0.0).crossings(0.0, 1.0).is_empty()
}

test "two crossings are found even if they're very close" {
  expect with_roots([100.0, 100.001]).crossings(0.0, 240.0).map(x => x.round_to(6))
    == [100.0, 100.001]
}

test "every root in the stretch is found, and no other" (drawn: [u8; 5], from: u8, length: u8) {
  var roots = drawn[..each(1..=5)].sorted()
  roots.dedup()
  (low, high) = (F64(from) - 0.5, F64(from) + F64(length) + 0.5)
  found = with_roots(roots.map(root => F64(root))).crossings(low, high)
  expect found.map(x => x.round_to(2)) == roots.map(root => F64(root)).filter(x => low < x < high)
}
