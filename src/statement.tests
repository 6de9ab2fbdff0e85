import ./accounts { Account }
import ./money { Money, TooLarge }
import ./records { FalseName, Payment, Worker }
import ./samples { march, pond, same_person }

test "the pond, as worked by hand" {
  statement = Statement(pond())

  // North: 30 cubic metres at 160, over 8 days. South: 14.4 at 110, over 6.5 days.
  expect statement.crews.map(pay => pay.earnings) == [4800, 1584]
  expect statement.crews[0].accounts.map(account => account.wage) == [1800, 1800, 1200]
  expect statement.crews[1].accounts.map(account => account.share) == [243.69, 731.08, 609.23]
  expect statement.crews[1].accounts.map(account => account.wage) == [250, 750, 625]
  expect statement.totals
    == Totals { arrears: 2400, compensation: 120, overpaid: 355, paid_to_false_names: 900 }
}

test "with no findings, the pond's payments were right" {
  expect Statement(Case { ..pond(), findings: [] }).totals
    == Totals { arrears: 0, compensation: 0, overpaid: 0, paid_to_false_names: 0 }
}

test "compensation follows the schedule's percentage and days to pay" {
  var case = pond()
  case.schedule.compensation_percent_per_day = 0.125
  case.schedule.days_to_pay = 35

  // 900 was due on 8 April, which is 80 days before the statement.
  north = Statement(case).crews[0]
  expect north.days_late == 80
  expect north.accounts[0] is Account { arrears: 900, compensation: 90, .. }
}

test "arrears in one crew aren't set off against an overpayment in another" {
  crews = Statement(pond()).crews
  expect crews[0].accounts[2] is Account { worker: "W3", arrears: 600, .. }
  expect crews[1].accounts[0] is Account { worker: "W3", overpaid: 80, .. }
}

test "however much a false name was paid, no genuine worker's account changes" {
  var case = pond()
  case.payments.push(Payment {
    crew: each("north", "south"),
    worker: "W9",
    date: march(20),
    wages: 50_000,
    compensation: 7,
  })

  statement = Statement(case)
  expect statement.crews.map(pay => pay.accounts)
    == Statement(pond()).crews.map(pay => pay.accounts)
  expect statement.totals.paid_to_false_names == 50_907
}

test "two identical payments to a false name are both listed, and nobody else's is" {
  var case = pond()
  payment = case.payments[3]
  case.payments.push(payment)
  statement = Statement(case)
  expect statement.crews.map(pay => pay.false_payments) == [[payment, payment], []]
  expect statement.totals.paid_to_false_names == 1800
}

test "someone whose name was misused in one crew repays nothing, and is still paid in their own" {
  var case = pond()
  case.findings.push(:false_name(FalseName { worker: "W3", crew: "south" }))
  statement = Statement(case)
  expect statement.crews[0].accounts[2] is Account { worker: "W3", arrears: 600, .. }
  expect statement.crews[1].accounts.all(account => account.worker != "W3")
  expect statement.totals.paid_to_false_names == 1230
}

test "a case with nothing in it has an empty statement" {
  case = Case {
    ..pond(),
    workers: [],
    crews: [],
    pits: [],
    attendance: [],
    payments: [],
    findings: [],
  }

  expect Statement(case).crews.is_empty()
}

test "totals that don't fit are refused" {
  var case = pond()
  for edit payment in case.payments { payment.wages = Money.units(1 << 62) }
  expect Statement(case) fails TooLarge {}
}

test "figures far beyond any village's still fit" {
  var case = Case { ..pond(), as_of: march(36_519) }
  case.pits[0] = records.Pit { ..case.pits[0], length: 1000, width: 1000, depth: 100 }

  // Asha has 3 of the 8 days, and her arrears are 36,500 days late.
  expect Statement(case).crews[0].accounts[0]
    is Account { wage: 6_000_000_000, arrears: 5_999_999_100, compensation: 109_499_983_575, .. }
}

test "a tie for an odd paisa is settled by the id that a person goes by" {
  var case = pond()
  case.schedule.soil_rates["hard"] = 160.01
  case.pits[0] = records.Pit { ..case.pits[0], length: 1, width: 1, depth: 1 }
  case.attendance.retain(mark => mark.worker != "W3")
  case.workers.push(Worker { id: "W6", name: "Asha K" })
  expect Statement(case).crews[0].accounts.map(account => account.share) == [80.01, 80, 0]

  case.findings.push(same_person("W1", "W6"))
  expect Statement(case).crews[0].accounts.map(account => (account.worker, account.share))
    == [("W2", 80.01), ("W3", 0), ("W6", 80)]
}
