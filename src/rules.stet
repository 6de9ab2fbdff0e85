// The rules that every statement keeps, by name. `Statement.new` and its type claim them, and
// rule_proofs.stet says why they hold. Those that compare two statements are in the other two
// parts.
part rule_proofs, joins_apart, refunds_apart

import time { Date }
import ./accounts { Account, is_balanced, is_compensated, is_topped_up }
import ./attendance { half_days_on, marks_of, people_present }
import ./corrections { Corrected, are_pits_of, is_genuine, is_sound, received_by }
import ./crew_pay { CrewPay, are_worked_out, is_worked_out }
import ./false_names { is_false }
import ./joins { joined_refunds, person }
import ./lateness { scheduled_terms }
import ./payments { Part, is_false_list, is_received_by_people, of_crew, paise, standing }
import ./payroll { half_days_of, has_account, is_member, is_settled, is_shared_out }
import ./pits
import ./records { Case, CrewId, Finding, Mark, Payment, Refund, WorkerId }
import ./refunds { made_by_people, made_in }
import ./register { is_within_dates, lists_worker }
import ./statement { Statement }

// ---- The brief's three rules

// A crew's shares add up exactly to its earnings, before any top-up.
pub spec fn shares_add_up_to_earnings(statement: Statement) -> Bool {
  every pay in statement.crews {
    pay.accounts.sum(account => account.share.units) == pay.earnings.units
  }
}

// Nobody is credited with more than one day on a date.
pub spec fn credits_no_double_day(statement: Statement) -> Bool {
  every worker: WorkerId, date: Date { half_days_on(statement.attendance, worker, date) <= 2 }
}

// No worker is counted as paid, or asked for, money that wasn't paid under their own genuine ids or
// that someone else drew, or that they've given back, and none is left with less than their share
// or the minimum wage. This says what would hurt, and uses none of the other rules.
pub spec fn wrongs_no_worker(statement: Statement, case: Case) -> Bool {
  every pay in statement.crews {
    every account in pay.accounts { is_not_wronged(account, pay.crew.id, case) }
  }
}

spec fn is_not_wronged(account: Account, crew: CrewId, case: Case) -> Bool {
  received = received_by(case, :wages, crew, account.worker)
  given_back = made_in(case.refunds, :worker, crew)
    .filter(refund => person(case.findings, refund.worker) == account.worker)
    .sum(refund => refund.amount.units)
  kept = received - given_back + account.arrears.units - account.overpaid.units
  account.paid.units == received
    and account.overpaid.units <= max(0, received - given_back)
    and kept >= account.share.units
    and 2 * kept >= case.schedule.minimum_daily_wage.units * account.half_days
}

// ---- The other rules that must always hold

// A crew earns the value of its pits, each share follows the days that were credited there, and
// each wage is that share or the minimum wage.
pub spec fn pays_by_days(statement: Statement, case: Case) -> Bool {
  every pay in statement.crews {
    is_shared_out(pay.earnings, pay.pits, pay.accounts) and every account in pay.accounts {
      account.half_days == half_days_of(marks_of(statement.attendance, pay.crew.id), account.worker)
        and is_topped_up(account, case.schedule.minimum_daily_wage)
    }
  }
}

// What a worker was paid, less their refunds, plus arrears, less what's to recover, is their wage.
pub spec fn balances_every_account(statement: Statement, case: Case) -> Bool {
  every pay in statement.crews {
    every account in pay.accounts {
      is_balanced(account, own_payments(statement, pay, account), own_refunds(case, pay, account))
    }
  }
}

// Every day that a wage is late earns compensation, from its own crew's due date to the date of the
// statement.
pub spec fn compensates_every_late_day(statement: Statement, case: Case) -> Bool {
  statement.as_of == case.as_of and every pay in statement.crews {
    due = pay.crew.last_day.day_number() + case.schedule.days_to_pay
    terms = scheduled_terms(pay.crew, case.schedule, case.as_of)
    pay.days_late == max(0, case.as_of.day_number() - due) and every account in pay.accounts {
      is_compensated(
        account,
        own_payments(statement, pay, account),
        own_refunds(case, pay, account),
        terms,
      )
    }
  }
}

spec fn own_payments(statement: Statement, pay: CrewPay, account: Account) -> [Payment] {
  of_crew(statement.payments, pay.crew.id).filter(payment => payment.worker == account.worker)
}

spec fn own_refunds(case: Case, pay: CrewPay, account: Account) -> [Refund] {
  made_by_people(case, pay.crew.id).filter(refund => refund.worker == account.worker)
}

// Every paisa of wages or compensation that's recorded as paid is shown exactly once: in the
// account of the worker who received it, or among the false payments.
pub spec fn shows_every_paisa_once(statement: Statement, case: Case) -> Bool {
  every pay in statement.crews {
    shows_once(pay, :wages, case) and shows_once(pay, :compensation, case)
  }
}

spec fn shows_once(pay: CrewPay, part: Part, case: Case) -> Bool {
  pay.accounts.sum(account => shown_as_paid(account, part))
        + pay.false_payments.sum(payment => paise(payment, part))
      == of_crew(case.payments, pay.crew.id).sum(payment => paise(payment, part))
    and every account in pay.accounts {
      shown_as_paid(account, part) == received_by(case, part, pay.crew.id, account.worker)
    }
}

// An account's Paid, or its Compensation paid.
spec fn shown_as_paid(account: Account, part: Part) -> Int {
  if part is :wages { account.paid.units } else { account.compensation_paid.units }
}

// Nobody is credited with a day outside their crew's dates.
pub spec fn credits_only_crew_dates(statement: Statement, case: Case) -> Bool {
  every mark in statement.attendance { is_within_dates(case, mark) }
}

// No false name has a day, a wage or arrears in a crew that it was struck from, however ids are
// joined.
pub spec fn favours_no_false_name(statement: Statement, case: Case) -> Bool {
  every mark in statement.attendance { not is_false(case.findings, mark.crew, mark.worker) }
    and every pay in statement.crews {
      every account in pay.accounts { not is_false(case.findings, pay.crew.id, account.worker) }
    }
}

// A person has at most one row in a crew, by these two together: each row is under the id that its
// person goes by, and no id has two.
pub spec fn shows_one_id_each(statement: Statement, case: Case) -> Bool {
  every pay in statement.crews {
    every account in pay.accounts { person(case.findings, account.worker) == account.worker }
  }
}

pub spec fn lists_nobody_twice(pay: CrewPay) -> Bool {
  pay.accounts.all_distinct(account => account.worker)
}

// ---- What a statement holds

// The case's workers, and the id that each goes by.
pub spec fn has_the_workers(statement: Statement, case: Case) -> Bool {
  every worker in case.workers { statement.names.get(worker.id) == worker.name }
    and every id: WorkerId { statement.names.has(id) == lists_worker(case, id) }
    and every id: WorkerId { statement.person(id) == person(case.findings, id) }
}

pub spec fn names_everyone(pay: CrewPay, names: Map<WorkerId, Text>) -> Bool {
  every account in pay.accounts { names.has(account.worker) }
    and every payment in pay.false_payments { names.has(payment.worker) }
    and every refund in pay.drawer_refunds { names.has(refund.worker) }
}

// Each crew once, with just its own pits.
pub spec fn has_the_crews_and_pits(statement: Statement, case: Case) -> Bool {
  statement.crews.map(pay => pay.crew) == case.crews
    and case.crews.all_distinct(crew => crew.id)
    and every pay in statement.crews { are_pits_of(pay.pits, pay.crew.id, case) }
}

// The days that genuine workers attended, and the pay that they received.
pub spec fn has_the_attendance_and_payments(statement: Statement, case: Case) -> Bool {
  is_permutation(statement.attendance, people_present(case.attendance, case.findings))
    and is_received_by_people(statement.payments, case.payments, case.findings)
}

// What drawers drew in each crew, and what they gave back.
pub spec fn has_the_false_payments(statement: Statement, case: Case) -> Bool {
  every pay in statement.crews {
    is_false_list(pay.false_payments, pay.crew.id, case.payments, case.findings)
      and is_permutation(pay.drawer_refunds, made_in(case.refunds, :drawer, pay.crew.id))
  }
}

// An account for everyone who was credited, was paid or gave money back in a crew, and for nobody
// who was neither credited nor paid there.
pub spec fn has_the_right_accounts(statement: Statement, case: Case) -> Bool {
  every pay in statement.crews {
    marks = marks_of(statement.attendance, pay.crew.id)
    leaves_nobody_out(pay, case, marks) and every account in pay.accounts {
      is_member(account.worker, marks, of_crew(statement.payments, pay.crew.id))
    }
  }
}

spec fn leaves_nobody_out(pay: CrewPay, case: Case, marks: [Mark]) -> Bool {
  every mark in marks { has_account(pay.accounts, mark.worker) }
    and every payment in of_crew(case.payments, pay.crew.id) {
      is_false(case.findings, payment.crew, payment.worker)
        or has_account(pay.accounts, person(case.findings, payment.worker))
    }
    and every refund in made_in(case.refunds, :worker, pay.crew.id) {
      has_account(pay.accounts, person(case.findings, refund.worker))
    }
}
