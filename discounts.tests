import ./helpers { amount_off, percent_off }

test "what a percent leaves is rounded down to a cent" {
  expect percent_off(33, 1).apply_to(24.99) == 16.74
  expect percent_off(1, 1).apply_to(0.01) == 0.00
  expect percent_off(100, 1).apply_to(24.99) == 0.00
  expect percent_off(50, 1).apply_to(Price.units(Int.max_value())).units == Int.max_value() / 2
}

test "an amount never leaves less than 0" {
  expect amount_off(30.00, 1).apply_to(30.01) == 0.01
  expect amount_off(30.00, 1).apply_to(each(30.00, 29.99, 0.00)) == 0.00
}

test "a discount ends with its last month" {
  expect after_a_month(percent_off(50, 2)) == percent_off(50, 1)
  expect after_a_month(percent_off(50, 1)) is none
  expect after_a_month(none) is none
}
