// One crew's earnings, shared again among its genuine workers. Neither the false payments nor the
// drawers' refunds are passed to this module, so they can't reach an account.
import time { Date }
import ./accounts { Account, is_balanced, is_compensated, is_topped_up }
import ./groups { group }
import ./lateness { Terms, scheduled_terms }
import ./money { Amount }
import ./pits { ValuedPit }
import ./records { Crew, Mark, Payment, Refund, Schedule, WorkerId }
import ./sharing

// Each field is as in CrewPay.
pub data Payroll { earnings: Amount, days_late: Size, accounts: List<Account> }

pub spec fn half_days_of(marks: [Mark], worker: WorkerId) -> Int {
  marks.filter(mark => mark.worker == worker).sum(mark => mark.presence.half_days)
}

// Whether the earnings are the value of the pits, and the shares add up to them and follow the
// days.
pub spec fn is_shared_out(earnings: Amount, pits: [ValuedPit], accounts: [Account]) -> Bool {
  crew_half_days = accounts.sum(account => account.half_days)
  accounts.sum(account => account.share.units) == earnings.units
    and earnings.units == (if crew_half_days > 0 { pits.sum(pit => pit.value.units) } else { 0 })
    and (crew_half_days == 0 or every account in accounts {
      sharing.is_fair(account.share.units, earnings.units, account.half_days, crew_half_days)
    })
}

pub spec fn has_account(accounts: [Account], worker: WorkerId) -> Bool {
  any account in accounts { account.worker == worker }
}

pub spec fn is_member(worker: WorkerId, marks: [Mark], payments: [Payment]) -> Bool {
  (any mark in marks { mark.worker == worker })
    or any payment in payments { payment.worker == worker }
}

// Whether the account follows from this worker's own marks, payments and refunds, among the crew's.
pub spec fn is_settled(
  account: Account,
  marks: [Mark],
  payments: [Payment],
  refunds: [Refund],
  minimum_daily_wage: Amount,
  terms: Terms,
) -> Bool {
  own_payments = payments.filter(payment => payment.worker == account.worker)
  own_refunds = refunds.filter(refund => refund.worker == account.worker)
  account.half_days == half_days_of(marks, account.worker)
    and is_topped_up(account, minimum_daily_wage)
    and is_balanced(account, own_payments, own_refunds)
    and is_compensated(account, own_payments, own_refunds, terms)
}

// Whether there's one settled account for each worker who has a mark or a payment, and no other.
pub spec fn is_right(
  payroll: Payroll,
  pits: [ValuedPit],
  marks: [Mark],
  payments: [Payment],
  refunds: [Refund],
  minimum_daily_wage: Amount,
  terms: Terms,
) -> Bool {
  accounts = payroll.accounts
  is_shared_out(payroll.earnings, pits, accounts)
    and payroll.days_late == terms.days_late(terms.as_of)
    and accounts.all_distinct(account => account.worker)
    and every mark in marks { has_account(accounts, mark.worker) }
    and every payment in payments { has_account(accounts, payment.worker) }
    and every account in accounts {
      is_member(account.worker, marks, payments)
        and is_settled(account, marks, payments, refunds, minimum_daily_wage, terms)
    }
    and accounts.sum(account => account.paid.units) == payments.sum(payment => payment.wages.units)
    and accounts.sum(account => account.compensation_paid.units)
      == payments.sum(payment => payment.compensation.units)
}

// Takes the crew's own pits, credited marks, received payments and workers' refunds.
pub fn Payroll.new(
  crew: Crew,
  pits: [ValuedPit],
  marks: [Mark],
  payments: [Payment],
  refunds: [Refund],
  schedule: Schedule,
  as_of: Date,
) -> Payroll {
  require payments.all(payment => payment.date <= as_of)
  proved require every refund in refunds { refund.date <= as_of }
  claim if succeeds {
    is_right(
      result,
      pits,
      marks,
      payments,
      refunds,
      schedule.minimum_daily_wage,
      scheduled_terms(crew, schedule, as_of),
    )
  }

  marks_by_worker = marks.group_by(mark => mark.worker)
  payments_by_worker = payments.group_by(payment => payment.worker)
  refunds_by_worker = refunds.group_by(refund => refund.worker)
  workers = members(marks, payments)
  half_days =
    workers.map(worker => group(marks_by_worker, worker).sum(mark => mark.presence.half_days))

  is_attended = half_days.any(count => count > 0)
  earnings: Amount = if is_attended { money.total(pits, pit => pit.value) } else { 0 }
  shares = sharing.shares(earnings, half_days)

  terms = Terms(crew, schedule, as_of)
  var accounts = List<Account>()
  for at, worker in workers {
    invariant accounts.size == at
    invariant every i, account in accounts {
      account.worker == workers[i]
        and account.half_days == half_days[i]
        and account.share == shares[i]
    }

    invariant every account in accounts {
      is_settled(account, marks, payments, refunds, schedule.minimum_daily_wage, terms)
    }

    invariant accounts.sum(account => account.share.units) == shares[..at].sum(share => share.units)
    invariant accounts.sum(account => account.half_days) == half_days[..at].sum()

    own_payments = group(payments_by_worker, worker)
    own_refunds = group(refunds_by_worker, worker)
    prove identical(own_refunds, refunds.filter(refund => refund.worker == worker))
    prove identical(own_payments, payments.filter(payment => payment.worker == worker))
    prove half_days[at] == half_days_of(marks, worker)
    account = Account(
      worker,
      half_days[at],
      shares[at],
      own_payments,
      own_refunds,
      schedule.minimum_daily_wage,
      terms,
    )
    prove is_settled(account, marks, payments, refunds, schedule.minimum_daily_wage, terms)
    accounts.push(account)
  }

  proof paid_adds_up(accounts, payments, each => each.paid.units, each => each.wages.units)
  proof paid_adds_up(
    accounts,
    payments,
    each => each.compensation_paid.units,
    each => each.compensation.units,
  )
  Payroll { earnings, days_late: terms.days_late(as_of), accounts }
}

// They're sorted so that the order of the records can't decide who gets an odd paisa.
fn members(marks: [Mark], payments: [Payment]) -> List<WorkerId> {
  claim every mark in marks { result.has(mark.worker) }
  claim every payment in payments { result.has(payment.worker) }
  claim every worker in result { is_member(worker, marks, payments) }
  claim result.all_distinct(worker => worker)

  Set.of(marks.map(mark => mark.worker) + payments.map(payment => payment.worker)).keys().sorted()
}

// Each payment is in just one account.
proof fn paid_adds_up(
  accounts: [Account],
  payments: [Payment],
  in_account: fn(Account) -> Int,
  in_payment: fn(Payment) -> Int,
) {
  require accounts.all_distinct(account => account.worker)
  require every account in accounts {
    in_account(account)
      == payments.filter(payment => payment.worker == account.worker).sum(in_payment)
  }

  claim accounts.sum(in_account)
    == payments.sum(payment => if any account in accounts { account.worker == payment.worker } {
      in_payment(payment)
    } else {
      0
    })

  if accounts.last() is some(last) {
    before = accounts[..accounts.size - 1]
    paid_adds_up(before, payments, in_account, in_payment)
  }
}
