// The library's entry point: `Statement.new(case)` recalculates a whole case.
part joins_apart, refunds_apart

import time { Date }
import ./account_index { AccountIndex, index_entry }
import ./accounts { Account }
import ./attendance
import ./corrections { Corrected, is_sound }
import ./crew_pay { CrewPay }
import ./false_names { is_false }
import ./groups { group }
import ./joins { Joins, is_joined_to_false_name, joined_payments, joined_refunds, person }
import ./lateness { scheduled_terms }
import ./meeting { Meeting }
import ./money { TooLarge }
import ./payments { Part, is_false_list, is_received, of_crew, paid_to, paise, standing }
import ./payroll { Payroll, has_account, is_member, is_settled, is_shared_out }
import ./pits
import ./problems { Problem }
import ./records { Case, CrewId, Finding, Mark, Payment, Refund, WorkerId }
import ./refunds { made_in }
import ./register { is_consistent, is_within_dates, lists_crew, lists_worker }
import ./totals { Totals, adds_up }

// Only `Statement.new` can make one, so what's printed is what was proved.
pub type Statement {
  pub readonly as_of: Date,
  pub readonly names: Map<WorkerId, Text>,
  joins: Joins,
  // The attendance that was credited, under the id that each person goes by.
  pub readonly attendance: List<Mark>,
  // What the genuine workers received, under those same ids.
  pub readonly payments: List<Payment>,
  // In the order of the case's crews.
  pub readonly crews: List<CrewPay>,
  pub readonly totals: Totals,
  internal readonly index: AccountIndex,
}
  claim every pay in @crews { names_everyone(pay, @names) }
  claim every id, _ in @names { @names.has(@joins.person(id)) }
  claim adds_up(@totals, @crews)
  claim every pay in @crews { pay.accounts.all_distinct(account => account.worker) }
  claim every worker: WorkerId { identical(@index.get(worker), index_entry(@crews, worker)) }

Statement is Equal

// Returns the id that this person is shown under: the one that theirs is joined to, or else their
// own.
pub fn Statement.person(self, id: WorkerId) -> WorkerId { @joins.person(id) }

spec fn names_everyone(pay: CrewPay, names: Map<WorkerId, Text>) -> Bool {
  every account in pay.accounts { names.has(account.worker) }
    and every payment in pay.false_payments { names.has(payment.worker) }
    and every refund in pay.drawer_refunds { names.has(refund.worker) }
}

// Whether the crew has just its own pits, as the meeting found them, at the schedule's rates.
spec fn has_its_pits(pay: CrewPay, case: Case) -> Bool {
  pay.pits.map(valued => valued.pit)
      == pits.amended(case.pits, case.findings).filter(pit => pit.crew == pay.crew.id)
    and every valued in pay.pits { pits.is_valued(valued, case.schedule) }
}

spec fn own_refunds(case: Case, crew: CrewId) -> [Refund] {
  claim every refund in result {
    any each in case.refunds { each.date == refund.date }
  }

  joined_refunds(made_in(case.refunds, :worker, crew), case.findings)
}

// Whether this id isn't false in the crew, and is the one that its person goes by.
spec fn is_genuine(case: Case, crew: CrewId, worker: WorkerId) -> Bool {
  not is_false(case.findings, crew, worker) and person(case.findings, worker) == worker
}

// Whether each account belongs to a genuine worker who was credited or paid in this crew, and rests
// only on those days and payments, and on the worker's own refunds there.
spec fn has_genuine_accounts(
  pay: CrewPay,
  case: Case,
  credited: [Mark],
  received: [Payment],
) -> Bool {
  marks = credited.filter(mark => mark.crew == pay.crew.id)
  crew_payments = of_crew(received, pay.crew.id)
  crew_refunds = own_refunds(case, pay.crew.id)
  terms = scheduled_terms(pay.crew, case.schedule, case.as_of)
  every account in pay.accounts {
    is_genuine(case, pay.crew.id, account.worker)
      and is_member(account.worker, marks, crew_payments)
      and is_settled(
        account, marks, crew_payments, crew_refunds, case.schedule.minimum_daily_wage, terms,
      )
  }
}

// Whether the crew's days late run from its own due date to the date of the statement.
spec fn counts_days_late(pay: CrewPay, case: Case) -> Bool {
  due = pay.crew.last_day.day_number() + case.schedule.days_to_pay
  pay.days_late == max(0, case.as_of.day_number() - due)
}

// What's recorded in the crew under the person's genuine ids, less what someone else drew.
spec fn received_by(case: Case, part: Part, crew: CrewId, worker: WorkerId) -> Int {
  paid_to(case.payments, part, case.findings, crew, worker)
    - paid_to(standing(case.findings), part, case.findings, crew, worker)
}

// An account's Paid, or its Compensation paid.
spec fn shown_as_paid(account: Account, part: Part) -> Int {
  if part is :wages { account.paid.units } else { account.compensation_paid.units }
}

// Whether no worker is counted as paid, or asked for, money that wasn't paid under their own
// genuine ids or that someone else drew, or that they've given back, and none is left with less
// than their share or the minimum wage. This says what would hurt, and uses none of the rules
// above.
spec fn wrongs_no_worker(pay: CrewPay, case: Case) -> Bool {
  every account in pay.accounts {
    received = received_by(case, :wages, pay.crew.id, account.worker)
    given_back = made_in(case.refunds, :worker, pay.crew.id)
      .filter(refund => person(case.findings, refund.worker) == account.worker)
      .sum(refund => refund.amount.units)
    kept = received - given_back + account.arrears.units - account.overpaid.units
    account.paid.units == received
      and account.overpaid.units <= max(0, received - given_back)
      and kept >= account.share.units
      and 2 * kept >= case.schedule.minimum_daily_wage.units * account.half_days
  }
}

// Whether no false name has a day, a wage or arrears in the crew, however ids are joined.
spec fn favours_no_false_name(pay: CrewPay, case: Case) -> Bool {
  every account in pay.accounts { not is_false(case.findings, pay.crew.id, account.worker) }
}

// Whether every paisa of the crew's recorded wages or compensation is shown exactly once, and each
// worker's is what they received.
spec fn shows_once(pay: CrewPay, part: Part, case: Case) -> Bool {
  pay.accounts.sum(account => shown_as_paid(account, part))
        + pay.false_payments.sum(payment => paise(payment, part))
      == of_crew(case.payments, pay.crew.id).sum(payment => paise(payment, part))
    and every account in pay.accounts {
      shown_as_paid(account, part) == received_by(case, part, pay.crew.id, account.worker)
    }
}

// Whether each of the crew's credited days and payments is accounted for, and nobody is listed
// twice.
spec fn leaves_nobody_out(pay: CrewPay, case: Case, credited: [Mark]) -> Bool {
  pay.accounts.all_distinct(account => account.worker)
    and every mark in credited {
      mark.crew != pay.crew.id or has_account(pay.accounts, mark.worker)
    }
    and every payment in case.payments {
      if payment.crew == pay.crew.id {
        is_false(case.findings, payment.crew, payment.worker)
          or has_account(pay.accounts, person(case.findings, payment.worker))
      }
    }
}

// Whether everyone who gave money back in the crew has a row there to show it.
spec fn loses_no_refund(pay: CrewPay, case: Case) -> Bool {
  every refund in made_in(case.refunds, :worker, pay.crew.id) {
    has_account(pay.accounts, person(case.findings, refund.worker))
  }
}

// Whether no two of the crew's rows are one person's, and each is under the id that they go by.
spec fn has_one_row_each(pay: CrewPay, case: Case) -> Bool {
  pay.accounts.all_distinct(account => person(case.findings, account.worker))
    and every account in pay.accounts { person(case.findings, account.worker) == account.worker }
}

// The next two name the code's own steps, and so say nothing of whether those are right. They say
// what each part of a statement is made from, for the proofs in refunds_apart.stet.
spec fn has_false_rows(pay: CrewPay, case: Case, false_payments: [Payment]) -> Bool {
  pay.false_payments == of_crew(false_payments, pay.crew.id)
    and pay.drawer_refunds == refunds.in_order(made_in(case.refunds, :drawer, pay.crew.id))
}

spec fn has_accounts_from(pay: CrewPay, case: Case, credited: [Mark], received: [Payment]) -> Bool {
  Payroll(
    pay.crew,
    pay.pits,
    credited.filter(mark => mark.crew == pay.crew.id),
    of_crew(received, pay.crew.id),
    own_refunds(case, pay.crew.id),
    case.schedule,
    case.as_of,
  ) returns alone and alone.accounts == pay.accounts
}

// Fails with a Problem if the case is inconsistent, or with TooLarge.
pub fn Statement.new(case: Case) -> Statement fails Problem | TooLarge {
  claim if is_sound(case) { succeeds or fails TooLarge } else { fails }

  claim if succeeds {
    result.crews.map(pay => pay.crew) == case.crews and case.crews.all_distinct(crew => crew.id)
  }

  claim if succeeds {
    every pay in result.crews { has_its_pits(pay, case) }
  }

  claim if succeeds {
    every pay in result.crews { is_shared_out(pay.earnings, pay.pits, pay.accounts) }
  }

  claim if succeeds {
    is_permutation(result.attendance, attendance.people_present(case.attendance, case.findings))
  }

  claim if succeeds {
    every worker: WorkerId, date: Date {
      attendance.half_days_on(result.attendance, worker, date) <= 2
    }
  }

  claim if succeeds {
    every mark in result.attendance { is_within_dates(case, mark) }
  }

  claim if succeeds {
    every mark in result.attendance { not is_false(case.findings, mark.crew, mark.worker) }
  }

  claim if succeeds {
    every pay in result.crews { favours_no_false_name(pay, case) }
  }

  claim if succeeds {
    by_id = payments.received(case.payments, Meeting(case.findings))
    is_received(by_id, case.payments, case.findings)
      and result.payments == joined_payments(by_id, case.findings)
  }

  claim if succeeds {
    every pay in result.crews {
      has_genuine_accounts(pay, case, result.attendance, result.payments)
    }
  }

  claim if succeeds {
    every pay in result.crews { wrongs_no_worker(pay, case) }
  }

  claim if succeeds {
    every pay in result.crews { leaves_nobody_out(pay, case, result.attendance) }
  }

  claim if succeeds {
    every pay in result.crews { loses_no_refund(pay, case) }
  }

  claim if succeeds {
    every pay in result.crews { has_one_row_each(pay, case) }
  }

  claim if succeeds {
    every id: WorkerId { result.person(id) == person(case.findings, id) }
  }

  claim if succeeds {
    result.as_of == case.as_of and every pay in result.crews { counts_days_late(pay, case) }
  }

  claim if succeeds {
    every pay in result.crews {
      is_false_list(pay.false_payments, pay.crew.id, case.payments, case.findings)
    }
  }

  claim if succeeds {
    every pay in result.crews {
      is_permutation(pay.drawer_refunds, made_in(case.refunds, :drawer, pay.crew.id))
    }
  }

  claim if succeeds {
    every pay in result.crews { shows_once(pay, :wages, case) }
  }

  claim if succeeds {
    every pay in result.crews { shows_once(pay, :compensation, case) }
  }

  claim if succeeds {
    every worker in case.workers { result.names.get(worker.id) == worker.name }
  }

  claim if succeeds {
    every id: WorkerId { result.names.has(id) == lists_worker(case, id) }
  }

  claim if succeeds {
    every pay in result.crews {
      has_false_rows(pay, case, payments.paid_to_drawers(case.payments, Meeting(case.findings)))
    }
  }

  claim if succeeds {
    joins.joined_marks(
      attendance.genuine_lines(case.attendance, Meeting(case.findings)),
      case.findings,
    ) == result.attendance
  }

  claim if succeeds {
    every pay in result.crews {
      has_accounts_from(pay, case, result.attendance, result.payments)
    }
  }

  Corrected {
    names,
    joins: people,
    pits: valued_pits,
    attendance: marks,
    payments: received,
    false_payments,
  } = Corrected(case)

  spec by_id = payments.received(case.payments, Meeting(case.findings))
  prove every refund in case.refunds { refund.date <= case.as_of and names.has(refund.worker) }

  proof joins_listed_workers(case)
  proof credits_listed_workers(case)
  proof credits_within_dates(case)
  prove every mark in marks { is_within_dates(case, mark) }
  prove every mark in marks { names.has(mark.worker) }
  proof pays_listed_workers(case, by_id)
  prove every payment in received { names.has(payment.worker) }
  prove every payment in false_payments { names.has(payment.worker) }
  prove every payment in received { payment.date <= case.as_of }
  prove valued_pits.map(valued => valued.pit) == pits.amended(case.pits, case.findings)
  prove every valued in valued_pits { pits.is_valued(valued, case.schedule) }

  pits_by_crew = valued_pits.group_by(valued => valued.pit.crew)
  marks_by_crew = marks.group_by(mark => mark.crew)
  payments_by_crew = received.group_by(payment => payment.crew)
  refunds_by_crew = refunds.by_crew(case.refunds, :worker)
  false_payments_by_crew = false_payments.group_by(payment => payment.crew)
  drawer_refunds_by_crew = refunds.by_crew(case.refunds, :drawer)
  var crews = List<CrewPay>()
  for at, crew in case.crews {
    invariant crews.map(pay => pay.crew) == case.crews[..at]
    invariant every pay in crews { has_its_pits(pay, case) }
    invariant every pay in crews { is_shared_out(pay.earnings, pay.pits, pay.accounts) }
    invariant every pay in crews { has_genuine_accounts(pay, case, marks, received) }
    invariant every pay in crews { favours_no_false_name(pay, case) }
    invariant every pay in crews { wrongs_no_worker(pay, case) }
    invariant every pay in crews { leaves_nobody_out(pay, case, marks) }
    invariant every pay in crews { loses_no_refund(pay, case) }
    invariant every pay in crews { has_one_row_each(pay, case) }
    invariant every pay in crews { counts_days_late(pay, case) }
    invariant every pay in crews {
      is_false_list(pay.false_payments, pay.crew.id, case.payments, case.findings)
    }

    invariant every pay in crews {
      is_permutation(pay.drawer_refunds, made_in(case.refunds, :drawer, pay.crew.id))
    }

    invariant every pay in crews { has_false_rows(pay, case, false_payments) }
    invariant every pay in crews { has_accounts_from(pay, case, marks, received) }
    invariant every pay in crews { shows_once(pay, :wages, case) }
    invariant every pay in crews { shows_once(pay, :compensation, case) }
    invariant every pay in crews { names_everyone(pay, names) }

    crew_pits = group(pits_by_crew, crew.id)
    crew_marks = group(marks_by_crew, crew.id)
    crew_payments = group(payments_by_crew, crew.id)
    crew_refunds = people.refunds(group(refunds_by_crew, crew.id))
    crew_false_payments = group(false_payments_by_crew, crew.id)
    crew_drawer_refunds = group(drawer_refunds_by_crew, crew.id)
    prove identical(crew_pits, valued_pits.filter(valued => valued.pit.crew == crew.id))
    prove identical(crew_marks, marks.filter(mark => mark.crew == crew.id))
    prove identical(crew_payments, of_crew(received, crew.id))
    prove identical(crew_refunds, own_refunds(case, crew.id))
    prove identical(crew_drawer_refunds, made_in(case.refunds, :drawer, crew.id))
    prove every refund in crew_refunds { refund.date <= case.as_of }
    prove every refund in crew_drawer_refunds { names.has(refund.worker) }
    prove identical(crew_false_payments, of_crew(false_payments, crew.id))
    prove every payment in crew_false_payments { names.has(payment.worker) }
    Payroll { earnings, days_late, accounts } =
      Payroll(crew, crew_pits, crew_marks, crew_payments, crew_refunds, case.schedule, case.as_of)
    pay = CrewPay {
      crew,
      pits: copy crew_pits,
      earnings,
      days_late,
      accounts,
      false_payments: copy crew_false_payments,
      drawer_refunds: refunds.in_order(crew_drawer_refunds),
    }

    prove has_false_rows(pay, case, false_payments)
    prove has_accounts_from(pay, case, marks, received)
    proof filter_pits(valued_pits, crew.id)
    prove has_its_pits(pay, case)
    prove names_everyone(pay, names)
    prove is_false_list(pay.false_payments, crew.id, case.payments, case.findings)
    prove every account in pay.accounts { is_genuine(case, crew.id, account.worker) } by {
      members_are_genuine(case, marks, by_id, crew.id, account.worker)
    }

    prove has_genuine_accounts(pay, case, marks, received)
    proof one_row_each(pay, case)
    proof follows_the_records(pay, :wages, case, marks, by_id)
    proof follows_the_records(pay, :compensation, case, marks, by_id)
    proof no_worker_is_wronged(pay, case, marks, received)
    proof payees_have_rows(pay, case, by_id)
    proof refunders_have_rows(pay, case, marks, false_payments)
    crews.push(pay)
  }

  totals = Totals(crews)
  index = AccountIndex(crews)
  Statement {
    as_of: case.as_of,
    names,
    joins: people,
    attendance: marks,
    payments: received,
    crews,
    totals,
    index,
  }
}

// No pit, day, payment or refund can drop out of a statement by belonging to none of its crews.
pub proof fn everything_has_a_crew(case: Case) {
  require is_consistent(case)
  claim every pit in pits.amended(case.pits, case.findings) { lists_crew(case, pit.crew) }
  claim every mark in attendance.amended(case.attendance, case.findings) {
    lists_crew(case, mark.crew)
  }

  claim every payment in case.payments { lists_crew(case, payment.crew) }
  claim every refund in case.refunds { lists_crew(case, refund.crew) }
}

proof fn credits_listed_workers(case: Case) {
  require is_consistent(case)
  claim every mark in attendance.amended(case.attendance, case.findings) {
    lists_worker(case, mark.worker)
  }

  claim every mark in attendance.people_present(case.attendance, case.findings) {
    lists_worker(case, mark.worker)
  }
}

proof fn joins_listed_workers(case: Case) {
  require is_consistent(case)
  claim every id: WorkerId {
    not lists_worker(case, id) or lists_worker(case, person(case.findings, id))
  }
}

proof fn members_are_genuine(
  case: Case,
  credited: [Mark],
  by_id: [Payment],
  crew: CrewId,
  worker: WorkerId,
) {
  require is_permutation(credited, attendance.people_present(case.attendance, case.findings))
  require is_received(by_id, case.payments, case.findings), joins.has_no_chain(case.findings)
  require every mark in credited { not is_false(case.findings, mark.crew, mark.worker) }
  require every payment in case.payments {
    not is_joined_to_false_name(case.findings, payment.crew, payment.worker)
  }

  require is_member(
    worker,
    credited.filter(mark => mark.crew == crew),
    of_crew(joined_payments(by_id, case.findings), crew),
  )
  claim is_genuine(case, crew, worker)

  // Each of their lines and payments was recorded under a genuine id, which isn't joined to a false
  // one.
  prove every mark in attendance.people_present(case.attendance, case.findings) {
    is_genuine(case, mark.crew, mark.worker)
  }

  prove every payment in joined_payments(by_id, case.findings) {
    is_genuine(case, payment.crew, payment.worker)
  }
}

proof fn refunders_have_rows(
  pay: CrewPay,
  case: Case,
  credited: [Mark],
  false_payments: [Payment],
) {
  require refunds.are_possible(case, false_payments), leaves_nobody_out(pay, case, credited)
  claim loses_no_refund(pay, case)

  prove every refund in made_in(case.refunds, :worker, pay.crew.id) {
    has_account(pay.accounts, person(case.findings, refund.worker))
  } by {
    refunds.refunders_were_paid(case, false_payments, refund)
  }
}

proof fn one_row_each(pay: CrewPay, case: Case) {
  require pay.accounts.all_distinct(account => account.worker)
  require every account in pay.accounts { is_genuine(case, pay.crew.id, account.worker) }
  claim has_one_row_each(pay, case)
}

proof fn joined_refunds_add_up(refunds: [Refund], findings: [Finding], worker: WorkerId) {
  require every refund in refunds { refund.from is :worker }
  claim joined_refunds(refunds, findings)
      .filter(refund => refund.worker == worker)
      .sum(refund => refund.amount.units)
    == refunds
      .filter(refund => person(findings, refund.worker) == worker)
      .sum(refund => refund.amount.units)

  if refunds.size > 0 {
    joined_refunds_add_up(refunds[..refunds.size - 1], findings, worker)
  }
}

proof fn filter_pits(all: [pits.ValuedPit], crew: CrewId) {
  claim all.filter(valued => valued.pit.crew == crew).map(valued => valued.pit)
    == all.map(valued => valued.pit).filter(pit => pit.crew == crew)
}

proof fn pays_listed_workers(case: Case, received: [Payment]) {
  require is_consistent(case), is_received(received, case.payments, case.findings)
  claim every payment in received {
    lists_worker(case, payment.worker) and payment.date <= case.as_of
  }

  claim every payment in case.payments { lists_worker(case, payment.worker) }
  claim every found in standing(case.findings) { lists_worker(case, found.worker) }
}

// Accounts that rest on what was received square with the recorded payments and the findings.
proof fn follows_the_records(
  pay: CrewPay,
  part: Part,
  case: Case,
  credited: [Mark],
  by_id: [Payment],
) {
  spec received = joined_payments(by_id, case.findings)
  spec crew = pay.crew.id

  require is_received(by_id, case.payments, case.findings)
  require is_false_list(pay.false_payments, crew, case.payments, case.findings)
  require has_genuine_accounts(pay, case, credited, received)
  require pay.accounts.sum(account => account.paid.units)
    == of_crew(received, crew).sum(payment => payment.wages.units)
  require pay.accounts.sum(account => account.compensation_paid.units)
    == of_crew(received, crew).sum(payment => payment.compensation.units)

  claim shows_once(pay, part, case)

  prove pay.accounts.sum(account => shown_as_paid(account, part))
      == of_crew(received, crew).sum(payment => paise(payment, part)) by {
    cases part
  }

  prove of_crew(received, crew).sum(payment => paise(payment, part))
    == of_crew(by_id, crew).sum(payment => paise(payment, part))
  payments.counted_once(by_id, part, pay.false_payments, case.payments, case.findings, crew)
  prove every account in pay.accounts {
    shown_as_paid(account, part) == received_by(case, part, crew, account.worker)
  } by {
    shows_what_was_received(account, part, crew, case, by_id)
  }
}

proof fn shows_what_was_received(
  account: Account,
  part: Part,
  crew: CrewId,
  case: Case,
  by_id: [Payment],
) {
  spec own = of_crew(joined_payments(by_id, case.findings), crew)
    .filter(payment => payment.worker == account.worker)

  require is_received(by_id, case.payments, case.findings)
  require account.paid.units == own.sum(payment => payment.wages.units)
  require account.compensation_paid.units == own.sum(payment => payment.compensation.units)

  claim shown_as_paid(account, part) == received_by(case, part, crew, account.worker)

  prove shown_as_paid(account, part) == own.sum(payment => paise(payment, part)) by { cases part }
  payments.received_in_all(by_id, part, case.payments, case.findings, crew, account.worker)
}

proof fn no_worker_is_wronged(pay: CrewPay, case: Case, credited: [Mark], received: [Payment]) {
  spec given_back = made_in(case.refunds, :worker, pay.crew.id)

  require has_genuine_accounts(pay, case, credited, received), shows_once(pay, :wages, case)

  claim wrongs_no_worker(pay, case)

  prove every account in pay.accounts {
    account.refunded.units
      == given_back
        .filter(refund => person(case.findings, refund.worker) == account.worker)
        .sum(refund => refund.amount.units)
  } by {
    joined_refunds_add_up(given_back, case.findings, account.worker)
  }
}

proof fn payees_have_rows(pay: CrewPay, case: Case, by_id: [Payment]) {
  require is_received(by_id, case.payments, case.findings)
  require every payment in of_crew(joined_payments(by_id, case.findings), pay.crew.id) {
    has_account(pay.accounts, payment.worker)
  }

  claim every payment in case.payments {
    if payment.crew == pay.crew.id {
      is_false(case.findings, payment.crew, payment.worker)
        or has_account(pay.accounts, person(case.findings, payment.worker))
    }
  }
}

proof fn credits_within_dates(case: Case) {
  require is_consistent(case)
  claim every mark in attendance.people_present(case.attendance, case.findings) {
    is_within_dates(case, mark)
  }

  attendance.found_or_untouched(case.attendance, case.findings)
  prove every mark in attendance.genuine_marks(case.attendance, case.findings) {
    is_within_dates(case, mark)
  }
}
