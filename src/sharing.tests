test "earnings are shared by days attended" {
  expect shares(900, [6, 2, 1]) == [600, 200, 100]
  expect shares(900, [0, 2]) == [0, 900]
  expect shares(0, [0, 0]) == [0, 0]
  expect shares(0, []).is_empty()
}

test "odd paise go to those who lost most by rounding, and then to the earlier" {
  expect shares(1, [2, 4]) == [0.33, 0.67]
  expect shares(1, [2, 2, 2]) == [0.34, 0.33, 0.33]
  expect shares(0.01, [0, 2, 2]) == [0, 0.01, 0]
}

test "the largest earnings can be shared" {
  expect shares(Money.units(Int.max_value()), [1_000, 1_000]).map(share => share.units)
    == [1 << 62, (1 << 62) - 1]
}

test "a share is topped up to the minimum wage, and never cut down to it" {
  expect wage(400, 4, 250) == 500
  expect wage(500, 4, 250) == 500
  expect wage(700, 4, 250) == 700
  expect wage(0, 1, 250.01) == 125.01
  expect wage(0, 0, 250) == 0
  expect wage(0, 3, Money.units(Int.max_value())) fails TooLarge {}
}
