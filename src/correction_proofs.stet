// What follows for the corrected records of a case that passed its checks.
part of corrections

// No pit, day, payment or refund can drop out of a statement by belonging to none of its crews.
pub proof fn everything_has_a_crew(case: Case) {
  require is_consistent(case)
  claim every pit in pits.amended(case.pits, case.findings) { lists_crew(case, pit.crew) }
  claim every mark in attendance.amended(case.attendance, case.findings) {
    lists_crew(case, mark.crew)
  }

  claim every payment in case.payments { lists_crew(case, payment.crew) }
  claim every refund in case.refunds { lists_crew(case, refund.crew) }
}

// Whether this id isn't false in the crew, and is the one that its person goes by.
pub spec fn is_genuine(case: Case, crew: CrewId, worker: WorkerId) -> Bool {
  not is_false(case.findings, crew, worker) and person(case.findings, worker) == worker
}

pub proof fn records_are_proper(corrected: Corrected, case: Case) {
  require is_sound(case), corrected.follows_from(case)

  claim every id: WorkerId {
    not lists_worker(case, id) or lists_worker(case, person(case.findings, id))
  }

  claim every mark in corrected.attendance {
    lists_worker(case, mark.worker)
      and is_within_dates(case, mark)
      and is_genuine(case, mark.crew, mark.worker)
  }

  claim every payment in corrected.payments { is_proper(payment, case) }
  claim every crew: CrewId {
    every payment in group(corrected.false_payments_by_crew, crew) {
      lists_worker(case, payment.worker)
    }
  }

  claim every refund in case.refunds {
    lists_worker(case, refund.worker) and refund.date <= case.as_of
  }

  credits_listed_workers(case)
  credits_within_dates(case)
  credits_genuine_workers(case)
  draws_in_listed_names(case)
  prove every by_id: List<Payment> {
    if is_received(by_id, case.payments, case.findings) {
      every payment in joined_payments(by_id, case.findings) { is_proper(payment, case) }
    }
  } by {
    pays_genuine_workers(case, by_id)
  }
}

pub spec fn is_proper(payment: Payment, case: Case) -> Bool {
  lists_worker(case, payment.worker)
    and payment.date <= case.as_of
    and is_genuine(case, payment.crew, payment.worker)
}

proof fn credits_listed_workers(case: Case) {
  require is_consistent(case)
  claim every mark in attendance.amended(case.attendance, case.findings) {
    lists_worker(case, mark.worker)
  }

  claim every mark in attendance.people_present(case.attendance, case.findings) {
    lists_worker(case, mark.worker)
  }
}

proof fn credits_within_dates(case: Case) {
  require is_consistent(case)
  claim every mark in attendance.people_present(case.attendance, case.findings) {
    is_within_dates(case, mark)
  }

  attendance.found_or_untouched(case.attendance, case.findings)
  prove every mark in attendance.genuine_marks(case.attendance, case.findings) {
    is_within_dates(case, mark)
  }
}

proof fn credits_genuine_workers(case: Case) {
  require is_sound(case)
  claim every mark in people_present(case.attendance, case.findings) {
    is_genuine(case, mark.crew, mark.worker)
  }
}

proof fn draws_in_listed_names(case: Case) {
  require is_consistent(case)
  claim every payment in all_false_payments(case.payments, case.findings) {
    lists_worker(case, payment.worker)
  }
}

proof fn pays_genuine_workers(case: Case, by_id: [Payment]) {
  require is_sound(case), is_received(by_id, case.payments, case.findings)
  claim every payment in joined_payments(by_id, case.findings) { is_proper(payment, case) }

  prove every payment in by_id {
    lists_worker(case, payment.worker) and payment.date <= case.as_of
  }

  prove every payment in joined_payments(by_id, case.findings) {
    is_genuine(case, payment.crew, payment.worker)
  }
}

// Each recorded payment to a genuine id leaves one to its person, even if that's of nothing.
pub proof fn payees_are_kept(corrected: Corrected, case: Case) {
  require corrected.follows_from(case)
  claim every payment in case.payments {
    is_false(case.findings, payment.crew, payment.worker) or any kept in corrected.payments {
      kept.crew == payment.crew and kept.worker == person(case.findings, payment.worker)
    }
  }
}

// A crew's recorded pay was either received, or is among its false payments.
pub proof fn crew_is_traced(corrected: Corrected, case: Case, part: Part, crew: CrewId) {
  spec list = group(corrected.false_payments_by_crew, crew)
  spec left = of_crew(case.payments, crew).sum(payment => paise(payment, part))
    - list.sum(payment => paise(payment, part))

  require corrected.follows_from(case)

  claim of_crew(corrected.payments, crew).sum(payment => paise(payment, part)) == left

  prove every by_id: List<Payment> {
    if is_received(by_id, case.payments, case.findings) {
      of_crew(joined_payments(by_id, case.findings), crew).sum(payment => paise(payment, part))
        == left
    }
  } by {
    payments.counted_once(by_id, part, list, case.payments, case.findings, crew)
    prove of_crew(joined_payments(by_id, case.findings), crew).sum(payment => paise(payment, part))
      == of_crew(by_id, crew).sum(payment => paise(payment, part))
  }
}

pub proof fn worker_is_traced(
  corrected: Corrected,
  case: Case,
  part: Part,
  crew: CrewId,
  worker: WorkerId,
) {
  require corrected.follows_from(case)
  claim of_crew(corrected.payments, crew)
      .filter(payment => payment.worker == worker)
      .sum(payment => paise(payment, part))
    == received_by(case, part, crew, worker)

  prove every by_id: List<Payment> {
    if is_received(by_id, case.payments, case.findings) {
      of_crew(joined_payments(by_id, case.findings), crew)
          .filter(payment => payment.worker == worker)
          .sum(payment => paise(payment, part))
        == received_by(case, part, crew, worker)
    }
  } by {
    payments.received_in_all(by_id, part, case.payments, case.findings, crew, worker)
  }
}
