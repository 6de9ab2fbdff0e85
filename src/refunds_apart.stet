// Proofs that compare two statements, for cases that differ only in their refunds.
part of rules

// However the workers' refunds change, each crew's rows in the false names' list stay the same.
pub proof fn workers_refunds_change_no_false_row(case: Case, others: List<Refund>) {
  require others.filter(refund => refund.from == :drawer)
    == case.refunds.filter(refund => refund.from == :drawer)
  claim if Statement(case) returns a and Statement(Case { ..case, refunds: others }) returns b {
    a.crews.size == b.crews.size and every i, pay in a.crews {
      b.crews[i].false_payments == pay.false_payments
        and b.crews[i].drawer_refunds == pay.drawer_refunds
    }
  }

  steps_of_a_statement(case)
  steps_of_a_statement(Case { ..case, refunds: others })
  refunds_change_no_record(case, others)
}

// However the drawers' refunds change, every account stays the same, even to the odd paisa.
pub proof fn drawers_refunds_change_no_account(case: Case, others: List<Refund>) {
  require others.filter(refund => refund.from == :worker)
    == case.refunds.filter(refund => refund.from == :worker)

  spec changed = Case { ..case, refunds: others }
  claim if Statement(case) returns a and Statement(changed) returns b {
    a.crews.size == b.crews.size and every i, pay in a.crews { b.crews[i].accounts == pay.accounts }
  }

  steps_of_a_statement(case)
  steps_of_a_statement(changed)
  refunds_change_no_record(case, others)
  if Statement(case) returns a and Statement(changed) returns b {
    prove every i, pay in a.crews { b.crews[i].pits == pay.pits } by {
      same_pits(pay, b.crews[i], case)
    }
  }
}

// No rule says who gets an odd paisa, so the proofs above follow the code's own steps.
proof fn steps_of_a_statement(case: Case) {
  claim if Statement(case) returns statement {
    Corrected(case) returns corrected
      and are_worked_out(statement.crews, case, corrected)
      and every pay in statement.crews { crew_pay.has_accounts_from(pay, case, corrected) }
  }

  unfold Statement.new
}

proof fn refunds_change_no_record(case: Case, others: List<Refund>) {
  claim if Corrected(case) returns a and Corrected(Case { ..case, refunds: others }) returns b {
    identical(a.attendance, b.attendance)
      and identical(a.payments, b.payments)
      and identical(a.false_payments_by_crew, b.false_payments_by_crew)
  }

  unfold Corrected.new
}

proof fn same_pits(a: CrewPay, b: CrewPay, case: Case) {
  require a.crew == b.crew,
    are_pits_of(a.pits, a.crew.id, case),
    are_pits_of(b.pits, b.crew.id, case)
  claim a.pits == b.pits
}
