// The library's entry point: `Statement.new(case)` recalculates a whole case.
import time { Date }
import ./attendance
import ./crew_pay { CrewPay, group }
import ./false_names { FalseNames }
import ./money { Amount }
import ./pits
import ./records { Case, Mark, WorkerId }
import ./register { Register }

pub data Statement {
  as_of: Date,
  names: Map<WorkerId, Text>,
  // The attendance that was credited.
  attendance: List<Mark>,
  // In the order of the case's crews.
  crews: List<CrewPay>,
  totals: Totals,
}

// What's owed is never set off against what's to be recovered.
pub data Totals {
  arrears: Amount,
  compensation: Amount,
  overpaid: Amount,
  paid_to_false_names: Amount,
}

// Fails with a Problem if the case is inconsistent, or with TooLarge.
pub fn Statement.new(case: Case) -> Statement {
  register = Register(case)
  valued_pits = pits.corrected(case.pits, case.findings).map(pit => pits.valued(pit, case.schedule))
  marks = attendance.credited(case.attendance, case.findings)
  false_names = FalseNames(case.findings)

  pits_by_crew = valued_pits.group_by(valued => valued.pit.crew)
  marks_by_crew = marks.group_by(mark => mark.crew)
  payments_by_crew = case.payments.group_by(payment => payment.crew)
  var crews = List<CrewPay>()
  for crew in case.crews {
    crews.push(
      CrewPay(
        crew,
        group(pits_by_crew, crew.id),
        group(marks_by_crew, crew.id),
        group(payments_by_crew, crew.id),
        false_names,
        case.schedule,
        case.as_of,
      )
    )
  }

  totals = Totals(crews)
  Statement { as_of: case.as_of, names: register.names, attendance: marks, crews, totals }
}

fn Totals.new(crews: [CrewPay]) -> Totals {
  accounts = crews.flat_map(pay => pay.accounts)
  false_payments = crews.flat_map(pay => pay.false_payments)
  Totals {
    arrears: money.total(accounts, account => account.arrears),
    compensation: money.total(accounts, account => account.compensation),
    overpaid: money.total(accounts, account => account.overpaid),
    paid_to_false_names: money.add(
      money.total(false_payments, payment => payment.wages),
      money.total(false_payments, payment => payment.compensation),
    ),
  }
}
