import ./samples { gave_back, march, paid }

// Three days at a minimum of 250, due on 19 March, in a statement made 100 days after that.
fn account(share: Amount, payments: [Payment], refunds: [Refund] = []) -> Account {
  terms = Terms { last_day: march(4), days_to_pay: 15, percent_per_day: 0.05, as_of: march(119) }
  Account("W1", 6, share, payments, refunds, 250, terms)
}

test "an underpaid worker has arrears, with compensation" {
  expect account(1000, [paid("W1", 10, 400), paid("W1", 12, 200)])
    is Account { top_up: 0, wage: 1000, paid: 600, arrears: 400, compensation: 20, overpaid: 0, .. }
}

test "a top-up is part of the wage, and earns compensation like the rest" {
  expect account(600, [paid("W1", 10, 600)])
    is Account { top_up: 150, wage: 750, arrears: 150, compensation: 7.50, .. }
}

test "recovery never takes a worker below the minimum wage" {
  expect account(600, [paid("W1", 10, 900)])
    is Account { arrears: 0, compensation: 0, overpaid: 150, .. }
}

test "paying what a statement says leaves nothing owed either way" {
  expect account(1000, [paid("W1", 10, 600), paid("W1", 119, 400, compensation: 20)])
    is Account { arrears: 0, compensation: 0, overpaid: 0, .. }
}

test "compensation that was paid isn't wages, and isn't taken back" {
  expect account(1000, [paid("W1", 10, 600, compensation: 90)])
    is Account { compensation_paid: 90, arrears: 400, compensation: 0, overpaid: 0, .. }
}

test "refunds leave what was paid as it is, lower an overpayment, and beyond that are owed back" {
  expect account(1000, [paid("W1", 10, 1200)], [gave_back("W1", 19, 150)])
    is Account { paid: 1200, refunded: 150, arrears: 0, compensation: 0, overpaid: 50, .. }
  expect account(1000, [paid("W1", 10, 1200)], [gave_back("W1", 19, 150), gave_back("W1", 19, 150)])
    is Account { paid: 1200, refunded: 300, arrears: 100, compensation: 5, overpaid: 0, .. }
}
