fn cost(price: Price, per: Int, quantity: Quantity) -> Price { Rate { price, per }.cost(quantity) }

test cost {
  31.00, 31, 10          => 10.00
  10.00, 31, 30          => 9.67
  10.00, 31, 31          => 10.00
  0.40, 1000, 24         => 0.00
  0.40, 1000, 2525       => 1.01
  0.09, 1 << 30, 1 << 62 => 386_547_056.64
}

expect cost(0.02, 1, Int.max_value()) fails :too_large
