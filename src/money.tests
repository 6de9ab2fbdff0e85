test "a total is exact, or is refused" {
  amounts: List<Amount> = [0.10, 0.20, 0.01]
  expect total(amounts, amount => amount) == 0.31
  expect total(amounts[..0], amount => amount) == 0

  largest: List<Amount> = [Money.units(Int.max_value()), 0.01]
  expect total(largest[..1], amount => amount) == largest[0]
  expect total(largest, amount => amount) fails TooLarge {}
}
