// The check that each refund gives back money that had really gone out.
import time { Date }
import ./crew_pay { group }
import ./false_names { FalseNames, is_false }
import ./ledger
import ./problems { Problem }
import ./records { Case, CrewId, Payer, Payment, Refund, Slot, WorkerId }

// A name on one crew's list.
type Name = (CrewId, WorkerId)

pub spec fn made_in(refunds: [Refund], from: Payer, crew: CrewId) -> [Refund] {
  refunds.filter(refund => refund.from == from).filter(refund => refund.crew == crew)
}

// What this payer had given back for the name by the end of the date, in paise.
spec fn refunded_by(refunds: [Refund], from: Payer, name: Name, date: Date) -> Int {
  refunds
    .filter(refund => refund.from == from)
    .filter(refund => (refund.crew, refund.worker) == name)
    .sum(refund => if refund.date <= date { refund.amount.units } else { 0 })
}

// A worker can only give back wages, but a drawer owes the compensation too.
spec fn refundable(payment: Payment, from: Payer) -> Int {
  payment.wages.units + if from is :drawer { payment.compensation.units } else { 0 }
}

spec fn refundable_by(payments: [Payment], from: Payer, name: Name, date: Date) -> Int {
  payments
    .filter(payment => (payment.crew, payment.worker) == name)
    .sum(payment => if payment.date <= date { refundable(payment, from) } else { 0 })
}

spec fn is_covered(refunds: [Refund], from: Payer, payments: [Payment]) -> Bool {
  opaque
  every name: Name, date: Date {
    refunded_by(refunds, from, name, date) <= refundable_by(payments, from, name, date)
  }
}

// Whether the case's refunds have none of the faults that it could be refused for.
pub spec fn are_possible(case: Case, false_payments: [Payment]) -> Bool {
  every refund in case.refunds {
    refund.amount > 0
      and refund.date <= case.as_of
      and (refund.from is :drawer or not is_false(case.findings, refund.crew, refund.worker))
  }
    and is_covered(case.refunds, :worker, case.payments)
    and is_covered(case.refunds, :drawer, false_payments)
}

// Takes all that the false names' list shows as drawn, and fails if a refund is impossible.
pub fn check(case: Case, false_payments: [Payment]) {
  claim succeeds == are_possible(case, false_payments)

  false_names = FalseNames(case.findings)
  for refund in case.refunds {
    if refund.amount == 0 { fail Problem.empty_refund(refund.worker, refund.date) }
    if refund.date > case.as_of { fail Problem.future_refund(refund.worker, refund.date) }
    if refund.from is :worker and false_names.has(refund.crew, refund.worker) {
      fail Problem.refund_from_false_name(refund.crew, refund.worker, refund.date)
    }
  }

  // A worker may have given back pay before a meeting found that someone else drew it, so their
  // limit is what was recorded, and not what they received.
  if find_excess(case.refunds, :worker, case.payments) is some((crew, worker, date)) {
    fail Problem.refunds_exceed_paid(crew, worker, date)
  }

  if find_excess(case.refunds, :drawer, false_payments) is some((crew, worker, date)) {
    fail Problem.refunds_exceed_drawn(crew, worker, date)
  }
}

// Returns a name for which this payer's refunds exceed the payments, and the first date they do.
fn find_excess(refunds: [Refund], from: Payer, payments: [Payment]) -> Slot? {
  claim (result is none) == is_covered(refunds, from, payments)

  refunds_by_name =
    refunds.filter(refund => refund.from == from).group_by(refund => (refund.crew, refund.worker))
  if refunds_by_name.is_empty() { return none }

  payments_by_name = payments.group_by(payment => (payment.crew, payment.worker))
  for name, given_back in refunds_by_name {
    history = ledger.entries(group(payments_by_name, name), given_back, from is :drawer)
    if ledger.first_overdrawn(history) is some(date) { return (name.0, name.1, date) }
  }

  none
}
