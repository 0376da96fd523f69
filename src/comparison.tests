test "about as good means within four times the variance" {
  yardstick = Yardstick { least: 100.0, freedom: 10, rounding: 0.0 }
  expect yardstick.is_about_as_good(140.0) and not yardstick.is_about_as_good(140.1)
}

test "the test for chance agrees with the table's F(2, 10) = 4.103" {
  yardstick = Yardstick { least: 100.0, freedom: 10, rounding: 0.0 }
  expect yardstick.could_be_chance(182.0) and not yardstick.could_be_chance(182.1)
}
