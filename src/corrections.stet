// A case's records as the meeting found them, and all that a case is checked for on the way.
part correction_proofs

import ./attendance { genuine_marks, has_no_double_day, people_present }
import ./false_names { is_false }
import ./groups { group }
import ./joins { Joins, is_joined_to_false_name, joined_marks, joined_payments, person }
import ./meeting { Meeting }
import ./money { TooLarge }
import ./payments {
  Part, all_false_payments, is_false_list, is_received, is_received_by_people, of_crew, paid_to,
  paise, standing,
}
import ./pits { ValuedPit }
import ./problems { Problem }
import ./records { Case, CrewId, Mark, Payment, WorkerId }
import ./refunds
import ./register { Register, is_consistent, is_within_dates, lists_crew, lists_worker }
import ./strikes

pub data Corrected {
  names: Map<WorkerId, Text>,
  joins: Joins,
  pits_by_crew: Map<CrewId, List<ValuedPit>>,
  // The attendance that's credited, under the id that each person goes by.
  attendance: List<Mark>,
  // What the genuine workers received, under those same ids.
  payments: List<Payment>,
  // What drawers drew, under the ids that it was recorded in.
  false_payments_by_crew: Map<CrewId, List<Payment>>,
}

// Checks a case and applies its findings. A case with several faults is refused for the first
// that's found, so the order of these steps is part of the answer.
pub fn Corrected.new(case: Case) -> Corrected fails Problem | TooLarge {
  claim if is_sound(case) { succeeds or fails TooLarge } else { fails }
  claim if succeeds { result.follows_from(case) }

  meeting = Meeting(case.findings)

  // 1. Each worker and crew is listed once, all that's named is listed, and the dates are in order.
  register = Register(case, meeting)

  // 2. Each absence has a line to strike, and then each false name has a record.
  strikes.check(case)

  // 3. No id is joined to one that's itself joined.
  meeting.joins.check_no_chain()

  // 4. The findings about pits fit the list of pits, and then each pit's soil has a rate.
  valued_pits = pits.corrected(case.pits, case.findings).map(pit => pits.valued(pit, case.schedule))

  // 5. No genuine id's pay or days would go to a false name.
  lines = attendance.genuine_lines(case.attendance, meeting)
  meeting.joins.check_none_to_false_name(case.payments, lines, meeting.false_names)

  // 6. Nobody has more than a day on a date.
  attendance.check_no_double_day(lines, meeting)
  proof attendance.in_any_order(lines, case.attendance, case.findings)

  // 7. Each finding of pay not received fits what was recorded as paid.
  received = payments.received(case.payments, meeting)

  // 8. Each refund is of money that had gone out.
  false_payments = payments.paid_to_drawers(case.payments, meeting)
  proof refunds.in_any_order(case, false_payments, all_false_payments(case.payments, case.findings))
  refunds.check(case, meeting, false_payments)

  // The other findings go by the id that they name, so ids are joined last.
  prove identical(meeting.joins.marks(lines), joined_marks(lines, case.findings))
  prove identical(meeting.joins.payments(received), joined_payments(received, case.findings))
  Corrected {
    names: register.names,
    joins: meeting.joins,
    pits_by_crew: pits.by_crew(valued_pits),
    attendance: meeting.joins.marks(lines),
    payments: meeting.joins.payments(received),
    false_payments_by_crew: payments.by_crew(false_payments),
  }
}

// Whether the case has none of the faults that it could be refused for, in the order above.
pub spec fn is_sound(case: Case) -> Bool {
  is_consistent(case)
    and strikes.all_match(case)
    and joins.has_no_chain(case.findings)
    and pits.can_amend(case.pits, case.findings)
    and every pit in pits.amended(case.pits, case.findings) {
      case.schedule.soil_rates.has(pit.soil)
    }
    and every payment in case.payments {
      not is_joined_to_false_name(case.findings, payment.crew, payment.worker)
    }
    and every mark in genuine_marks(case.attendance, case.findings) {
      not is_joined_to_false_name(case.findings, mark.crew, mark.worker)
    }
    and has_no_double_day(people_present(case.attendance, case.findings))
    and payments.can_amend(case.payments, case.findings)
    and refunds.are_possible(case, all_false_payments(case.payments, case.findings))
}

// Whether these are just the case's records, as its findings amend them.
pub spec fn Corrected.follows_from(self, case: Case) -> Bool {
  every worker in case.workers { @names.get(worker.id) == worker.name }
    and every id: WorkerId { @names.has(id) == lists_worker(case, id) }
    and every id: WorkerId { @joins.person(id) == person(case.findings, id) }
    and every crew: CrewId { are_pits_of(group(@pits_by_crew, crew), crew, case) }
    and is_permutation(@attendance, people_present(case.attendance, case.findings))
    and is_received_by_people(@payments, case.payments, case.findings)
    and every crew: CrewId {
      list = group(@false_payments_by_crew, crew)
      is_false_list(list, crew, case.payments, case.findings) and every payment in list {
        all_false_payments(case.payments, case.findings).has(payment)
      }
    }
}

// Whether these are just the crew's own pits, as the meeting found them, at the schedule's rates.
pub spec fn are_pits_of(own: [ValuedPit], crew: CrewId, case: Case) -> Bool {
  own.map(valued => valued.pit)
      == pits.amended(case.pits, case.findings).filter(pit => pit.crew == crew)
    and every valued in own { pits.is_valued(valued, case.schedule) }
}

// What's recorded in the crew under the person's genuine ids, less what someone else drew.
pub spec fn received_by(case: Case, part: Part, crew: CrewId, worker: WorkerId) -> Int {
  paid_to(case.payments, part, case.findings, crew, worker)
    - paid_to(standing(case.findings), part, case.findings, crew, worker)
}
