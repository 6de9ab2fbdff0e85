// Why a statement keeps the rules, given how `Statement.new` makes it.
part of rules

// Whether the statement is put together from a sound case's corrected records.
spec fn is_made_from(statement: Statement, case: Case, corrected: Corrected) -> Bool {
  is_sound(case)
    and corrected.follows_from(case)
    and statement.as_of == case.as_of
    and identical(statement.names, corrected.names)
    and every id: WorkerId { statement.person(id) == corrected.joins.person(id) }
    and identical(statement.attendance, corrected.attendance)
    and identical(statement.payments, corrected.payments)
    and are_worked_out(statement.crews, case, corrected)
}

pub proof fn crews_fit_a_statement(crews: [CrewPay], case: Case, corrected: Corrected) {
  require is_sound(case), corrected.follows_from(case), are_worked_out(crews, case, corrected)

  claim every pay in crews {
    lists_nobody_twice(pay) and names_everyone(pay, corrected.names)
  } by {
    crew_has_its_members(pay, case, corrected)
  }

  claim every id, _ in corrected.names { corrected.names.has(corrected.joins.person(id)) }
}

pub proof fn records_are_kept(statement: Statement, case: Case, corrected: Corrected) {
  require is_made_from(statement, case, corrected)

  claim credits_no_double_day(statement)
  claim credits_only_crew_dates(statement, case)
  claim has_the_workers(statement, case)
  claim has_the_crews_and_pits(statement, case)
  claim has_the_attendance_and_payments(statement, case)
  claim has_the_false_payments(statement, case)

  corrections.records_are_proper(corrected, case)
}

pub proof fn members_have_accounts(statement: Statement, case: Case, corrected: Corrected) {
  require is_made_from(statement, case, corrected)

  claim favours_no_false_name(statement, case)
  claim shows_one_id_each(statement, case)
  claim has_the_right_accounts(statement, case)

  corrections.records_are_proper(corrected, case)
  prove every pay in statement.crews { has_its_members(pay, case, corrected) } by {
    crew_has_its_members(pay, case, corrected)
  }
}

pub proof fn accounts_are_settled(statement: Statement, case: Case, corrected: Corrected) {
  require is_made_from(statement, case, corrected)

  claim shares_add_up_to_earnings(statement)
  claim pays_by_days(statement, case)
  claim balances_every_account(statement, case)
  claim compensates_every_late_day(statement, case)
}

pub proof fn money_is_traced(statement: Statement, case: Case, corrected: Corrected) {
  require is_made_from(statement, case, corrected)

  claim shows_every_paisa_once(statement, case)
  claim wrongs_no_worker(statement, case)

  prove every pay in statement.crews {
    shows_once(pay, :wages, case)
      and shows_once(pay, :compensation, case)
      and every account in pay.accounts { is_not_wronged(account, pay.crew.id, case) }
  } by {
    crew_shows_once(pay, :wages, case, corrected)

    // The compensation adds up for the same reason as the wages.
    crew_shows_once(pay, :compensation, case, corrected)
    crew_wrongs_nobody(pay, case, corrected)
  }
}

// ---- One crew at a time

spec fn has_its_members(pay: CrewPay, case: Case, corrected: Corrected) -> Bool {
  marks = marks_of(corrected.attendance, pay.crew.id)
  leaves_nobody_out(pay, case, marks) and every account in pay.accounts {
    is_member(account.worker, marks, of_crew(corrected.payments, pay.crew.id))
      and is_genuine(case, pay.crew.id, account.worker)
  }
}

proof fn crew_has_its_members(pay: CrewPay, case: Case, corrected: Corrected) {
  require is_sound(case), corrected.follows_from(case), is_worked_out(pay, case, corrected)

  claim has_its_members(pay, case, corrected)
  claim lists_nobody_twice(pay) and names_everyone(pay, corrected.names)

  corrections.records_are_proper(corrected, case)
  corrections.payees_are_kept(corrected, case)
  prove every payment in of_crew(case.payments, pay.crew.id) {
    is_false(case.findings, payment.crew, payment.worker)
      or has_account(pay.accounts, person(case.findings, payment.worker))
  }

  prove every refund in made_in(case.refunds, :worker, pay.crew.id) {
    has_account(pay.accounts, person(case.findings, refund.worker))
  } by {
    refunds.refunders_were_paid(
      case,
      payments.all_false_payments(case.payments, case.findings),
      refund,
    )
  }
}

proof fn crew_shows_once(pay: CrewPay, part: Part, case: Case, corrected: Corrected) {
  require corrected.follows_from(case), is_worked_out(pay, case, corrected)

  claim shows_once(pay, part, case)

  prove every account in pay.accounts {
    shown_as_paid(account, part) == received_by(case, part, pay.crew.id, account.worker)
  } by {
    account_shows_what_was_received(account, part, pay.crew.id, case, corrected)
  }

  part_adds_up(pay.accounts, of_crew(corrected.payments, pay.crew.id), part)

  corrections.crew_is_traced(corrected, case, part, pay.crew.id)
}

proof fn part_adds_up(accounts: [Account], received: [Payment], part: Part) {
  require accounts.sum(account => account.paid.units)
    == received.sum(payment => payment.wages.units)
  require accounts.sum(account => account.compensation_paid.units)
    == received.sum(payment => payment.compensation.units)

  claim accounts.sum(account => shown_as_paid(account, part))
      == received.sum(payment => paise(payment, part)) by {
    cases part
  }
}

proof fn account_shows_what_was_received(
  account: Account,
  part: Part,
  crew: CrewId,
  case: Case,
  corrected: Corrected,
) {
  spec own = of_crew(corrected.payments, crew).filter(payment => payment.worker == account.worker)

  require corrected.follows_from(case)
  require account.paid.units == own.sum(payment => payment.wages.units)
  require account.compensation_paid.units == own.sum(payment => payment.compensation.units)

  claim shown_as_paid(account, part) == received_by(case, part, crew, account.worker)

  prove shown_as_paid(account, part) == own.sum(payment => paise(payment, part)) by { cases part }
  corrections.worker_is_traced(corrected, case, part, crew, account.worker)
}

proof fn crew_wrongs_nobody(pay: CrewPay, case: Case, corrected: Corrected) {
  spec given_back = made_in(case.refunds, :worker, pay.crew.id)

  require is_worked_out(pay, case, corrected), shows_once(pay, :wages, case)

  claim every account in pay.accounts { is_not_wronged(account, pay.crew.id, case) }

  prove every account in pay.accounts {
    account.refunded.units
      == given_back
        .filter(refund => person(case.findings, refund.worker) == account.worker)
        .sum(refund => refund.amount.units)
  } by {
    joined_refunds_add_up(given_back, case.findings, account.worker)
  }
}

proof fn joined_refunds_add_up(refunds: [Refund], findings: [Finding], worker: WorkerId) {
  require every refund in refunds { refund.from is :worker }
  claim joined_refunds(refunds, findings)
      .filter(refund => refund.worker == worker)
      .sum(refund => refund.amount.units)
    == refunds
      .filter(refund => person(findings, refund.worker) == worker)
      .sum(refund => refund.amount.units)

  if refunds.size > 0 {
    joined_refunds_add_up(refunds[..refunds.size - 1], findings, worker)
  }
}
