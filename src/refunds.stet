// The money that came back, and the check that it had really gone out.
import time { Date }
import ./false_names { is_false }
import ./groups { group }
import ./joins { joined_payments, joined_refunds, person }
import ./ledger { given_back_by, paid_out_by }
import ./meeting { Meeting }
import ./problems { Problem }
import ./records { Case, CrewId, Payer, Payment, Refund, Slot, WorkerId }

// A name on one crew's list.
type Name = (CrewId, WorkerId)

pub spec fn made_in(refunds: [Refund], from: Payer, crew: CrewId) -> [Refund] {
  claim every refund in result { refunds.has(refund) }

  refunds.filter(refund => refund.from == from).filter(refund => refund.crew == crew)
}

// The workers' own refunds in the crew, under the id that each person goes by.
pub spec fn made_by_people(case: Case, crew: CrewId) -> [Refund] {
  claim every refund in result {
    any each in case.refunds { each.date == refund.date }
  }

  joined_refunds(made_in(case.refunds, :worker, crew), case.findings)
}

spec fn refunds_for(refunds: [Refund], from: Payer, name: Name) -> [Refund] {
  refunds
    .filter(refund => refund.from == from)
    .filter(refund => (refund.crew, refund.worker) == name)
}

spec fn payments_to(payments: [Payment], name: Name) -> [Payment] {
  payments.filter(payment => (payment.crew, payment.worker) == name)
}

// A worker can only give back wages, but a drawer owes the compensation too.
spec fn is_covered_for(refunds: [Refund], from: Payer, payments: [Payment], name: Name) -> Bool {
  every date: Date {
    given_back_by(refunds_for(refunds, from, name), date)
      <= paid_out_by(payments_to(payments, name), from is :drawer, date)
  }
}

spec fn is_covered(refunds: [Refund], from: Payer, payments: [Payment]) -> Bool {
  opaque
  every name: Name { is_covered_for(refunds, from, payments, name) }
}

// What's recorded as paid to each person, under those of their ids that aren't false in that crew.
spec fn paid_to_people(case: Case) -> [Payment] {
  joined_payments(
    case.payments.filter(payment => not is_false(case.findings, payment.crew, payment.worker)),
    case.findings,
  )
}

// Whether the case's refunds have none of the faults that it could be refused for.
pub spec fn are_possible(case: Case, false_payments: [Payment]) -> Bool {
  every refund in case.refunds {
    refund.amount > 0
      and refund.date <= case.as_of
      and (refund.from is :drawer or not is_false(case.findings, refund.crew, refund.worker))
  }
    and is_covered(joined_refunds(case.refunds, case.findings), :worker, paid_to_people(case))
    and is_covered(case.refunds, :drawer, false_payments)
}

// Returns this payer's refunds in each crew, as they were entered.
pub fn by_crew(refunds: [Refund], from: Payer) -> Map<CrewId, List<Refund>> {
  claim every crew: CrewId { identical(group(result, crew), made_in(refunds, from, crew)) }

  refunds.filter(refund => refund.from == from).group_by(refund => refund.crew)
}

// Returns the refunds in order of worker's id, then date, then as entered.
pub fn in_order(refunds: [Refund]) -> List<Refund> {
  refunds.sorted_by(refund => (refund.worker, refund.date))
}

// Takes the false payments of all crews, and fails if a refund is impossible.
pub fn check(case: Case, meeting: Meeting, false_payments: [Payment]) {
  proved require meeting.is_of(case)
  claim succeeds == are_possible(case, false_payments)

  false_names = meeting.false_names
  for refund in case.refunds {
    if refund.amount == 0 { fail Problem.empty_refund(refund.worker, refund.date) }
    if refund.date > case.as_of { fail Problem.future_refund(refund.worker, refund.date) }
    if refund.from is :worker and false_names.has(refund.crew, refund.worker) {
      fail Problem.refund_from_false_name(refund.crew, refund.worker, refund.date)
    }
  }

  // A worker may have given back pay before a meeting found that someone else drew it, so their
  // limit is what was recorded, and not what they received. But a false id's pay was never theirs.
  paid = meeting.joins.payments(
    case.payments.filter(payment => not false_names.has(payment.crew, payment.worker))
  )
  given_back = meeting.joins.refunds(case.refunds)
  prove identical(paid, paid_to_people(case))
  prove identical(given_back, joined_refunds(case.refunds, case.findings))
  if find_excess(given_back, :worker, paid) is some((crew, worker, date)) {
    fail Problem.refunds_exceed_paid(crew, worker, date)
  }

  if find_excess(case.refunds, :drawer, false_payments) is some((crew, worker, date)) {
    fail Problem.refunds_exceed_drawn(crew, worker, date)
  }
}

// Returns a name for which this payer's refunds exceed the payments, and the first date they do.
fn find_excess(refunds: [Refund], from: Payer, payments: [Payment]) -> Slot? {
  claim (result is none) == is_covered(refunds, from, payments)

  refunds_by_name =
    refunds.filter(refund => refund.from == from).group_by(refund => (refund.crew, refund.worker))
  prove every name: Name {
    refunds_by_name.has(name) or refunds_for(refunds, from, name).size == 0
  }

  prove every name: Name {
    refunds_by_name.has(name) or is_covered_for(refunds, from, payments, name)
  }

  if refunds_by_name.is_empty() { return none }

  payments_by_name = payments.group_by(payment => (payment.crew, payment.worker))
  for name, given_back in refunds_by_name {
    invariant every each, _ in refunds_by_name {
      _rest.has(each) or is_covered_for(refunds, from, payments, each)
    }

    prove identical(given_back, refunds_for(refunds, from, name))
    prove identical(group(payments_by_name, name), payments_to(payments, name))
    history = ledger.entries(group(payments_by_name, name), given_back, from is :drawer)
    if ledger.first_overdrawn(history) is some(date) {
      prove not is_covered_for(refunds, from, payments, name)
      return (name.0, name.1, date)
    }

    prove is_covered_for(refunds, from, payments, name)
  }

  none
}

// The order of the false names' list makes no difference to the check.
pub proof fn in_any_order(case: Case, a: [Payment], b: [Payment]) {
  require is_permutation(a, b)
  claim are_possible(case, a) == are_possible(case, b)

  prove every name: Name, date: Date {
    paid_out_by(payments_to(a, name), true, date) == paid_out_by(payments_to(b, name), true, date)
  }
}

// A worker can only refund in a crew where one of their genuine ids was paid.
pub proof fn refunders_were_paid(case: Case, false_payments: [Payment], refund: Refund) {
  require are_possible(case, false_payments), case.refunds.has(refund), refund.from is :worker
  claim any payment in case.payments {
    payment.crew == refund.crew
      and not is_false(case.findings, payment.crew, payment.worker)
      and person(case.findings, payment.worker) == person(case.findings, refund.worker)
  }

  // By the refund's date they had given something back, so something had been paid out.
  spec name = (refund.crew, person(case.findings, refund.worker))
  spec all = joined_refunds(case.refunds, case.findings)
  prove is_covered_for(all, :worker, paid_to_people(case), name)
  prove given_back_by(refunds_for(all, :worker, name), refund.date) > 0
}
