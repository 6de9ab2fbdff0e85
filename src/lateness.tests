import ./samples { gave_back, march, paid }

// Wages are due on 19 March, and each late day earns 0.05%.
fn terms(as_of: Int) -> Terms {
  Terms { last_day: march(4), days_to_pay: 15, percent_per_day: 0.05, as_of: march(as_of) }
}

test "compensation starts on the day after wages are due" {
  expect compensation(1000, [], [], terms(each(4, 19))) == 0
  expect compensation(1000, [], [], terms(20)) == 0.50
  expect compensation(1000, [], [], terms(119)) == 50
}

test "only what was unpaid earns it" {
  expect compensation(1000, [paid("W1", each(1, 19), each(1000, 1500))], [], terms(119)) == 0
  expect compensation(1000, [paid("W1", 19, 600)], [], terms(119)) == 20
}

test "a late payment stops it, but doesn't wipe it out" {
  expect compensation(1000, [paid("W1", 29, each(1000, 1500))], [], terms(119)) == 5
  expect compensation(1000, [paid("W1", 119, 1000)], [], terms(119)) == 50
}

test "payments can be listed in any order" {
  // 1,000 for 10 days, 400 for 10 and 100 for 80.
  expect compensation(1000, [paid("W1", 39, 300), paid("W1", 29, 600)], [], terms(119)) == 11
}

test "it's rounded once, and half a paisa goes to the worker" {
  expect compensation(1, [], [], terms(28)) == 0
  expect compensation(1, [], [], terms(29)) == 0.01
}

test "far dates and long terms are handled, and a total that doesn't fit is refused" {
  expect compensation(1000, [], [], terms(2_000_019)) == 1_000_000
  expect compensation(1000, [], [], Terms { ..terms(119), days_to_pay: 1 << 50 }) == 0
  expect compensation(Money.units(Int.max_value()), [], [], terms(21)) fails TooLarge {}
  expect compensation(Money.units(Int.max_value()), [], [], Terms {
    ..terms(20),
    percent_per_day: 101,
  }) fails TooLarge {}
}

test "a refund counts as unpaid from the day after its date, but only on late days" {
  expect compensation(1000, [paid("W1", 10, 1000)], [gave_back("W1", 119, 200)], terms(119)) == 0
  expect compensation(1000, [paid("W1", 10, 1000)], [gave_back("W1", 118, 200)], terms(119)) == 0.10
  expect compensation(
    1000,
    [paid("W1", 10, 1000)],
    [gave_back("W1", each(10, 19), 200)],
    terms(119),
  ) == 10
}

test "giving back an overpayment earns nothing, and more than that earns until it's repaid" {
  expect compensation(1000, [paid("W1", 10, 1200)], [gave_back("W1", 29, 200)], terms(119)) == 0

  // 100 for 10 days.
  payments = [paid("W1", 49, 100), paid("W1", 10, 1200)]
  expect compensation(
    1000,
    payments,
    [gave_back("W1", 39, 150), gave_back("W1", 29, 150)],
    terms(119),
  ) == 0.50
}

test "a shortfall beyond 64 bits is refused only if it lasts for a late day" {
  most = Money.units(Int.max_value())
  expect compensation(1, [], [gave_back("W1", 119, most)], terms(119)) == 0.05
  expect compensation(1, [], [gave_back("W1", 118, most)], terms(119)) fails TooLarge {}
}
