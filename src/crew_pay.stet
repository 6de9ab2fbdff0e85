// One crew's part of a statement.
import ./accounts { Account }
import ./attendance { marks_of }
import ./corrections { Corrected, is_sound }
import ./groups { group }
import ./lateness { scheduled_terms }
import ./money { Amount }
import ./payments { of_crew }
import ./payroll { Payroll }
import ./pits { ValuedPit }
import ./records { Case, Crew, Payment, Refund }
import ./refunds { made_by_people, made_in }

pub data CrewPay {
  crew: Crew,
  pits: List<ValuedPit>,
  // The value of the pits, or 0 if no genuine worker attended.
  earnings: Amount,
  // How late the crew's arrears are on the date of the statement.
  days_late: Size,
  // One for each genuine worker who attended or was paid, in order of id.
  accounts: List<Account>,
  // The payments to false names, and then what others drew in genuine workers' names, in order of
  // id and date. These are in no account.
  false_payments: List<Payment>,
  // What has come back of those, in order of id, then date, then as entered.
  drawer_refunds: List<Refund>,
}

// Works out each crew's pay from its own records, in the order of the case's crews.
pub fn for_every_crew(case: Case, corrected: Corrected) -> List<CrewPay> {
  proved require is_sound(case), corrected.follows_from(case)
  claim if succeeds { are_worked_out(result, case, corrected) }
  claim if succeeds {
    every pay in result { has_accounts_from(pay, case, corrected) }
  }

  proof corrections.records_are_proper(corrected, case)
  marks = corrected.attendance.group_by(mark => mark.crew)
  received = corrected.payments.group_by(payment => payment.crew)
  given_back = refunds.by_crew(case.refunds, :worker)
  drawer_refunds = refunds.by_crew(case.refunds, :drawer)
  var crews = List<CrewPay>()
  for at, crew in case.crews {
    invariant crews.map(pay => pay.crew) == case.crews[..at]
    invariant every pay in crews { is_worked_out(pay, case, corrected) }
    invariant every pay in crews { has_accounts_from(pay, case, corrected) }

    own_pits = group(corrected.pits_by_crew, crew.id)
    own_marks = group(marks, crew.id)
    own_payments = group(received, crew.id)
    own_refunds = corrected.joins.refunds(group(given_back, crew.id))
    proof {
      prove identical(own_marks, marks_of(corrected.attendance, crew.id))
      prove identical(own_payments, of_crew(corrected.payments, crew.id))
      prove identical(own_refunds, made_by_people(case, crew.id))
      prove every refund in own_refunds { refund.date <= case.as_of }
    }

    Payroll { earnings, days_late, accounts } =
      Payroll(crew, own_pits, own_marks, own_payments, own_refunds, case.schedule, case.as_of)
    crews.push(CrewPay {
      crew,
      pits: copy own_pits,
      earnings,
      days_late,
      accounts,
      false_payments: copy group(corrected.false_payments_by_crew, crew.id),
      drawer_refunds: refunds.in_order(group(drawer_refunds, crew.id)),
    })
  }

  crews
}

pub spec fn are_worked_out(crews: [CrewPay], case: Case, corrected: Corrected) -> Bool {
  crews.map(pay => pay.crew) == case.crews
    and every pay in crews { is_worked_out(pay, case, corrected) }
}

// Whether the crew has just its own records, and the payroll that follows from those.
pub spec fn is_worked_out(pay: CrewPay, case: Case, corrected: Corrected) -> Bool {
  crew = pay.crew.id
  pay.pits == group(corrected.pits_by_crew, crew)
    and pay.false_payments == group(corrected.false_payments_by_crew, crew)
    and pay.drawer_refunds == refunds.in_order(made_in(case.refunds, :drawer, crew))
    and payroll.is_right(
      Payroll { earnings: pay.earnings, days_late: pay.days_late, accounts: pay.accounts },
      pay.pits,
      marks_of(corrected.attendance, crew),
      of_crew(corrected.payments, crew),
      made_by_people(case, crew),
      case.schedule.minimum_daily_wage,
      scheduled_terms(pay.crew, case.schedule, case.as_of),
    )
}

// This names the code's own step, and so isn't a rule. It says what the accounts are made from, for
// the proofs in refunds_apart.stet.
pub spec fn has_accounts_from(pay: CrewPay, case: Case, corrected: Corrected) -> Bool {
  marks = marks_of(corrected.attendance, pay.crew.id)
  received = of_crew(corrected.payments, pay.crew.id)
  given_back = made_by_people(case, pay.crew.id)
  every payment in received { payment.date <= case.as_of }
    and every refund in given_back { refund.date <= case.as_of }
    and Payroll(
      pay.crew, pay.pits, marks, received, given_back, case.schedule, case.as_of,
    ) returns alone
    and alone.accounts == pay.accounts
}
