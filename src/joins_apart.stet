// Proofs that compare two statements, for cases that differ only in their same_person findings.
part of rules

// However ids are joined, each crew has the same earnings and the same sum of Paid.
pub proof fn joins_change_no_crew_total(case: Case, others: List<Finding>) {
  require without_joins(others) == without_joins(case.findings)

  spec changed = Case { ..case, findings: others }
  claim if Statement(case) returns a and Statement(changed) returns b {
    a.crews.size == b.crews.size and every i, pay in a.crews {
      b.crews[i].earnings == pay.earnings
        and b.crews[i].accounts.sum(account => account.paid.units)
          == pay.accounts.sum(account => account.paid.units)
    }
  }

  // The two cases have the same pits, lines, pay not received and false names.
  pits_ignore_joins(case.pits, case.findings)
  pits_ignore_joins(case.pits, others)
  marks_ignore_joins(case.attendance, case.findings)
  marks_ignore_joins(case.attendance, others)
  standing_ignores_joins(case.findings)
  standing_ignores_joins(others)
  false_names_ignore_joins(case.findings)
  false_names_ignore_joins(others)
  prove attendance.genuine_marks(case.attendance, others)
    == attendance.genuine_marks(case.attendance, case.findings)
  if Statement(case) returns a and Statement(changed) returns b {
    prove every i, pay in a.crews { b.crews[i].pits == pay.pits } by {
      same_pits(pay, b.crews[i], case)
    }

    prove every i, pay in a.crews { b.crews[i].earnings == pay.earnings } by {
      earns_if_attended(a, pay, case)
      earns_if_attended(b, b.crews[i], changed)
    }

    // Paid adds up to the recorded wages, less those on the false names' list.
    prove every i, pay in a.crews {
      b.crews[i].false_payments.sum(payment => payment.wages.units)
        == pay.false_payments.sum(payment => payment.wages.units)
    } by {
      payments.same_false_wages(
        pay.false_payments,
        b.crews[i].false_payments,
        pay.crew.id,
        case.payments,
        case.findings,
        others,
      )
    }

    prove every i, pay in a.crews {
      b.crews[i].accounts.sum(account => account.paid.units)
        == pay.accounts.sum(account => account.paid.units)
    } by {
      paid_is_what_is_left(pay, case)

      // The same goes for the other statement.
      paid_is_what_is_left(b.crews[i], changed)
    }
  }
}

spec fn without_joins(findings: [Finding]) -> [Finding] {
  findings.filter(finding => finding is not :same_person(_))
}

proof fn paid_is_what_is_left(pay: CrewPay, case: Case) {
  require shows_once(pay, :wages, case)
  claim pay.accounts.sum(account => account.paid.units)
    == of_crew(case.payments, pay.crew.id).sum(payment => payment.wages.units)
      - pay.false_payments.sum(payment => payment.wages.units)
}

// A crew's earnings depend on whether any genuine id attended, and not on whose it is.
proof fn earns_if_attended(statement: Statement, pay: CrewPay, case: Case) {
  spec genuine = attendance.genuine_marks(case.attendance, case.findings)

  require statement.crews.has(pay), has_the_attendance_and_payments(statement, case)
  require pays_by_days(statement, case), has_the_right_accounts(statement, case)

  claim pay.earnings.units
    == if any mark in genuine { mark.crew == pay.crew.id } {
      pay.pits.sum(pit => pit.value.units)
    } else {
      0
    }

  spec marks = marks_of(statement.attendance, pay.crew.id)
  prove (any mark in genuine { mark.crew == pay.crew.id }) == (marks.size > 0)
  prove every mark in marks { mark.presence.half_days > 0 }
  prove every account in pay.accounts { account.half_days == half_days_of(marks, account.worker) }

  if marks.size > 0 {
    prove half_days_of(marks, marks[0].worker) > 0
    prove has_account(pay.accounts, marks[0].worker)
    prove pay.accounts.sum(account => account.half_days) > 0
  } else {
    prove pay.accounts.sum(account => account.half_days) == 0
  }
}

proof fn pits_ignore_joins(recorded: [records.Pit], findings: [Finding]) {
  claim identical(pits.amended(recorded, findings), pits.amended(recorded, without_joins(findings)))

  if findings.size > 0 { pits_ignore_joins(recorded, findings[..findings.size - 1]) }
}

proof fn marks_ignore_joins(recorded: [Mark], findings: [Finding]) {
  claim identical(
    attendance.amended(recorded, findings),
    attendance.amended(recorded, without_joins(findings)),
  )

  if findings.size > 0 { marks_ignore_joins(recorded, findings[..findings.size - 1]) }
}

proof fn standing_ignores_joins(findings: [Finding]) {
  claim identical(standing(findings), standing(without_joins(findings)))

  if findings.size > 0 { standing_ignores_joins(findings[..findings.size - 1]) }
}

proof fn false_names_ignore_joins(findings: [Finding]) {
  claim every crew: CrewId, worker: WorkerId {
    is_false(findings, crew, worker) == is_false(without_joins(findings), crew, worker)
  }
}
