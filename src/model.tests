// Compares the library with the slow, plain model in model/, on small generated cases.
import ./model/calculation {
  ExpectedAccount, Gang, Who, drawer_refunds, dug, expected_accounts, expected_from_false_names,
  false_payments, goes_by, is_same_day, late_dates, paid_to_struck_names,
}
import ./model/faults {
  allows, double_days, has_chain, is_double_booked, joins_to_false_names, strikes_nothing,
}
import ./model/near_misses { Entered, with_entry }
import ./model/printing {
  expected_lists, expected_places, expected_summary, expected_working, named, single_spaced,
}
import ./model/villages { Thirds, Village }
import ./money { Money }
import ./problems { Problem }
import ./records { Case, Payer, Payment, Refund }
import ./report
import ./samples { march, pond, same_person }
import ./statement { Statement }
import ./summaries { ByWorker, Slip }
import ./totals { Totals }

// Reads the amount at the end of a printed line.
fn last_paise(line: Str) -> Int {
  (line.cut_last(' ').1 else "").replace(".", "").to_int() else panic("it ends with an amount")
}

// ---- Answers that match the model

test "a statement matches the model" (village: Village) {
  case = village.accepted_case()
  statement = Statement(case)
  expected = Gang.all.map(gang => expected_accounts(case, gang))
  expect expected == statement.crews.map(pay => pay.accounts.map(account => ExpectedAccount {
    worker: account.worker,
    halves: account.half_days,
    share: account.share.units,
    wage: account.wage.units,
    paid: account.paid.units,
    refunded: account.refunded.units,
    compensated: account.compensation_paid.units,
    arrears: account.arrears.units,
    compensation: account.compensation.units,
    overpaid: account.overpaid.units,
  }))

  for gang in Gang.all {
    pay = statement.crews[Int(gang)]
    expect pay.pits.map(valued => valued.pit) == dug(case, gang)
    expect pay.days_late == late_dates(case, gang).size
    expect pay.false_payments == false_payments(case, gang)
    expect pay.drawer_refunds == drawer_refunds(case, gang)
  }

  everyone = expected[0] + expected[1]
  totals = statement.totals
  expect totals.arrears.units == everyone.sum(each => each.arrears)
  expect totals.compensation.units == everyone.sum(each => each.compensation)
  expect totals.overpaid.units == everyone.sum(each => each.overpaid)
  expect totals.paid_to_false_names.units == expected_from_false_names(case)
  expect totals.to_recover_from_drawers() >= 0
}

test "every printed line matches the model, apart from its spacing" (village: Village) {
  case = village.accepted_case()
  printed = report.render(Statement(case)).lines().filter(line => not line.is_empty())
  title: List<Text> = ["Wages as corrected on {case.as_of}"]
  expect printed.map(line => line.words().list().join(" "))
    == title + Gang.all.flat_map(gang => expected_working(case, gang)) + expected_lists(case)
}

test "everyone's totals match the model" (village: Village) {
  case = village.accepted_case()
  accounts = Gang.all.flat_map(gang => expected_accounts(case, gang))
  rows = Who.all.map(who => (named(case, who.id), accounts.filter(each => each.worker == who.id)))
  expect single_spaced(report.render_by_worker(ByWorker(Statement(case))))
    == expected_summary(case, "BY WORKER", "Worker", rows)
}

test "each person's slip matches the model" (village: Village, who: Who) {
  case = village.accepted_case()
  person = goes_by(case, who.id)
  var rows = List<(Text, List<ExpectedAccount>)>()
  for gang in Gang.all {
    rows.push(("{gang.id}", expected_accounts(case, gang).filter(each => each.worker == person)))
  }

  expect single_spaced(report.render_slip(Slip(Statement(case), who.id)))
    == expected_summary(case, "WORKER {named(case, person)}", "Crew", rows)
}

// ---- Refusals that match the model

test "a finding is refused if it strikes nothing, whatever is joined" (entries: List<Entered>) {
  var case = Case { ..pond(), attendance: [], payments: [], findings: [] }
  for entry in entries {
    next = with_entry(case, entry)
    is_refused = List.filled_by(next.findings.size, at => strikes_nothing(next, at)).has(true)
      or is_double_booked(next)
      or not joins_to_false_names(next).is_empty()
    if is_refused {
      expect Statement(next) fails Problem(_)
    } else {
      _ = Statement(next)
      case = next
    }
  }
}

test "one more join is refused just if the model says so" (village: Village, a: Who, b: Who) {
  var case = Case { ..village.case(), refunds: [] }
  case.findings.push(same_person(a.id, b.id))
  if a == b {
    expect Statement(case) fails :joined_to_itself(_)
  } else if has_chain(case) {
    expect Statement(case) fails :chained_join(_)
  } else if not joins_to_false_names(case).is_empty() {
    expect Statement(case) fails :joined_to_false_name(_, _, _)
    _ = Statement(case) catch Problem.joined_to_false_name(crew, worker, same_as) {
      expect joins_to_false_names(case).has((crew, worker, same_as))
      return
    }
  } else if is_double_booked(case) {
    expect Statement(case) fails :double_booked(_)
  } else {
    _ = Statement(case)
  }
}

test "a village is refused for just the double days that the model finds" (village: Village) {
  case = village.case()
  _ = Statement(case) catch Problem.double_booked(bookings) {
    expect is_double_booked(case)
    expect bookings.map(each => (each.worker, each.date)).sorted() == double_days(case)
    return
  }

  expect not is_double_booked(case)
}

test "a double day's refusal says where each line is" (village: Village, a: Who, b: Who) {
  var case = village.case()
  case.findings.push(same_person(a.id, b.id))
  _ = Statement(case) catch e {
    Problem(:double_booked(bookings)) = e else return
    for booking in bookings {
      text = "{booking}"
      places = text.strip_prefix("worker {booking.worker} on {booking.date}, in ") else ""
      expect Set.of(places.split_text(" and ").map(place => "{place}"))
        == expected_places(case, booking.worker, booking.date.day)
    }

    return
  }
}

test "one more refund is accepted just if the model allows it" (
  village: Village,
  near: u8,
  from: Payer,
  part: Thirds,
) {
  var case = village.accepted_case()
  if case.payments.is_empty() { return }
  payment = case.payments[Int(near) % case.payments.size]
  refund = Refund {
    crew: payment.crew,
    worker: payment.worker,
    date: payment.date.plus_days(each(-1, 0, 70)) else panic("that's a date"),
    amount: Money.units(payment.wages.units * part / 3 + each(0, 1)),
    from,
  }

  is_allowed = allows(case, refund)
  case.refunds.push(refund)
  if is_allowed { _ = Statement(case) } else { expect Statement(case) fails Problem(_) }
}

// ---- Rules that any village keeps

test "the order of the records changes nobody's money" (village: Village) {
  case = village.accepted_case()
  reordered = Case {
    ..case,
    workers: case.workers.reversed(),
    pits: case.pits.reversed(),
    attendance: case.attendance.reversed(),
    payments: case.payments.reversed(),
    refunds: case.refunds.reversed(),
  }

  expect Statement(reordered).crews.map(pay => pay.accounts)
    == Statement(case).crews.map(pay => pay.accounts)
}

test "what was paid against false names changes no worker's account" (village: Village) {
  case = village.accepted_case()
  stolen = Gang.all.flat_map(gang => paid_to_struck_names(case, gang))
  honest = Case {
    ..case,
    payments: case.payments.filter(payment => not stolen.has(payment)),
    // These would be refused, with no payment left to give back or to correct.
    refunds: case.refunds.filter(
      r => not stolen.any(p => p.crew == r.crew and p.worker == r.worker)
    ),
    findings: case.findings.filter(finding => {
      not (finding is :not_received(found) and stolen.any(p => is_same_day(p, found)))
    }),
  }

  expect Statement(honest).crews.map(pay => pay.accounts)
    == Statement(case).crews.map(pay => pay.accounts)
}

test "a drawer's refund changes no account, and a worker's no false name's row" (village: Village) {
  case = village.accepted_case()
  both = Statement(case)
  workers_only = Statement(Case { ..case, refunds: case.refunds.filter(r => r.from is :worker) })
  drawers_only = Statement(Case { ..case, refunds: case.refunds.filter(r => r.from is :drawer) })
  expect workers_only.crews.map(pay => pay.accounts) == both.crews.map(pay => pay.accounts)
  expect report.render(workers_only).cut_text("WHOEVER").0
    == report.render(both).cut_text("WHOEVER").0
  expect report.render(drawers_only).cut_text("WHOEVER").1
    == report.render(both).cut_text("WHOEVER").1
}

test "joining ids changes no crew's earnings or total paid, and no false row" (village: Village) {
  case = Case { ..village.accepted_case(), refunds: [] }
  apart = Statement(Case { ..case, findings: case.findings.filter(f => f is not :same_person(_)) })
  for at, pay in Statement(case).crews {
    before = apart.crews[at]
    expect pay.earnings == before.earnings
    expect pay.accounts.sum(each => each.paid.units) == before.accounts.sum(each => each.paid.units)
    expect pay.false_payments == before.false_payments
  }
}

test "every paisa of compensation that was paid is printed exactly once" (village: Village) {
  // With no wages and no refunds, the false names' list has only compensation.
  var case = Case { ..village.accepted_case(), refunds: [] }
  for edit payment in case.payments { payment.wages = 0 }
  for edit finding in case.findings {
    if edit finding is :not_received(found) { found.wages = 0 }
  }

  var printed = 0
  for section in report.render(Statement(case)).split_text("\n\n") {
    if section.cut_text("Compensation paid\n").1 is some(rows) {
      printed += rows.lines().sum(last_paise)
    } else if section.contains("WHOEVER") and section.cut_text("\nTotal").1 is some(total) {
      printed += last_paise(total.trim_end())
    }
  }

  expect printed == case.payments.sum(p => p.compensation.units)
}

test "once a statement is paid, nothing more is ever owed" (village: Village) {
  var case = village.accepted_case()
  first = Statement(case)
  for pay in first.crews {
    for account in pay.accounts {
      case.payments.push(Payment {
        crew: pay.crew.id,
        worker: account.worker,
        date: case.as_of,
        wages: account.arrears,
        compensation: account.compensation,
      })
    }
  }

  case.as_of = march(500)
  expect Statement(case).totals == Totals { ..first.totals, arrears: 0, compensation: 0 }
}

test "once all is paid and given back, nothing is owed either way" (village: Village) {
  var case = village.accepted_case()
  date = case.as_of
  for pay in Statement(case).crews {
    crew = pay.crew.id
    for account in pay.accounts {
      worker = account.worker
      compensation = account.compensation
      case.payments.push(Payment { crew, worker, date, wages: account.arrears, compensation })
      if account.overpaid > 0 {
        case.refunds.push(Refund { crew, worker, date, amount: account.overpaid })
      }
    }
  }

  case.as_of = march(500)
  expect Statement(case).totals is Totals { arrears: 0, compensation: 0, overpaid: 0, .. }
}
