import /helpers { jan_days }

test allowance {
  100, 10, jan_days(1, 31)             => 33
  100, 0, jan_days(1, 31)              => 0
  Int.max_value(), 31, jan_days(1, 31) => Int.max_value()
}
