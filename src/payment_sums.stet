// Lemmas that carry what's known of each crew, worker and date over to a worker's or a crew's sums.
part of payments

// A filter that looks only at the slot keeps all of a slot's payments, or none of them.
proof fn filter_by_slot(payments: [Payment], keep: fn(Slot) -> Bool, slot: Slot) {
  claim identical(
    at_slot(payments.filter(payment => keep(slot_of(payment))), slot),
    if keep(slot) { at_slot(payments, slot) } else { [] },
  )

  if payments.size > 0 { filter_by_slot(payments[..payments.size - 1], keep, slot) }
}

// What holds for each of a person's ids and dates holds for all of them together.
pub proof fn received_in_all(
  payments: [Payment],
  part: Part,
  recorded: [Payment],
  findings: [Finding],
  crew: CrewId,
  worker: WorkerId,
) {
  spec own =
    of_crew(joined_payments(payments, findings), crew).filter(payment => payment.worker == worker)

  require is_received(payments, recorded, findings)

  claim own.sum(payment => paise(payment, part))
    == paid_to(recorded, part, findings, crew, worker)
      - paid_to(standing(findings), part, findings, crew, worker)

  received_where(payments, part, recorded, findings, slot => is_own(findings, slot, crew, worker))
  joined_sums(payments, part, findings, crew, worker)
}

// A crew's recorded pay was either received, or is on its list of false payments.
pub proof fn counted_once(
  payments: [Payment],
  part: Part,
  list: [Payment],
  recorded: [Payment],
  findings: [Finding],
  crew: CrewId,
) {
  require is_received(payments, recorded, findings), is_false_list(list, crew, recorded, findings)
  claim of_crew(payments, crew).sum(payment => paise(payment, part))
      + list.sum(payment => paise(payment, part))
    == of_crew(recorded, crew).sum(payment => paise(payment, part))

  received_where(
    payments,
    part,
    recorded,
    findings,
    slot => slot.0 == crew and not is_false(findings, crew, slot.1),
  )
  whole = of_crew(to_false_names(recorded, findings), crew)
  not_received = of_crew(not_received_by_genuine(findings), crew)
  sum_join(list[..whole.size], list[whole.size..], payment => paise(payment, part))
  permutation_sum(list[whole.size..], not_received, payment => paise(payment, part))
  prove of_crew(payments, crew).sum(payment => paise(payment, part))
    == paid_where(payments, part, slot => slot.0 == crew and not is_false(findings, crew, slot.1))
  prove not_received.sum(payment => paise(payment, part)) == paid_where(
    standing(findings),
    part,
    slot => slot.0 == crew and not is_false(findings, crew, slot.1),
  )
  prove of_crew(recorded, crew).sum(payment => paise(payment, part))
    == whole.sum(payment => paise(payment, part))
      + paid_where(recorded, part, slot => slot.0 == crew and not is_false(findings, crew, slot.1))
}

// The wages on a crew's false list depend only on the false names and the pay not received.
pub proof fn same_false_wages(
  a: [Payment],
  b: [Payment],
  crew: CrewId,
  recorded: [Payment],
  findings: [Finding],
  others: [Finding],
) {
  require is_false_list(a, crew, recorded, findings), is_false_list(b, crew, recorded, others)
  require standing(findings) == standing(others)
  require every each: CrewId, worker: WorkerId {
    is_false(findings, each, worker) == is_false(others, each, worker)
  }

  claim a.sum(payment => payment.wages.units) == b.sum(payment => payment.wages.units)

  prove to_false_names(recorded, findings) == to_false_names(recorded, others)
  prove not_received_by_genuine(findings) == not_received_by_genuine(others)

  whole = of_crew(to_false_names(recorded, findings), crew)
  not_received = of_crew(not_received_by_genuine(findings), crew)
  sum_join(a[..whole.size], a[whole.size..], payment => payment.wages.units)
  sum_join(b[..whole.size], b[whole.size..], payment => payment.wages.units)
  permutation_sum(a[whole.size..], not_received, payment => payment.wages.units)
  permutation_sum(b[whole.size..], not_received, payment => payment.wages.units)
}

// In any genuine slots, what was received and what someone else drew add up to what was recorded.
proof fn received_where(
  payments: [Payment],
  part: Part,
  recorded: [Payment],
  findings: [Finding],
  keep: fn(Slot) -> Bool,
) {
  spec not_received = standing(findings)

  require is_received(payments, recorded, findings)
  require every slot: Slot { not (keep(slot) and is_false(findings, slot.0, slot.1)) }

  claim paid_where(payments, part, keep) + paid_where(not_received, part, keep)
    == paid_where(recorded, part, keep)

  sum_by_slots(payments + not_received, recorded, part, keep)
}

// Two lists with the same pay in each of some slots have the same pay in all of those slots.
proof fn sum_by_slots(a: [Payment], b: [Payment], part: Part, keep: fn(Slot) -> Bool) {
  require every slot: Slot {
    if keep(slot) { paid_at(a, part, slot) == paid_at(b, part, slot) }
  }

  claim paid_where(a, part, keep) == paid_where(b, part, keep)
  decreases a.size + b.size

  if a.size + b.size > 0 {
    // Take one slot out of both lists. What's left still agrees, and so does what was taken out.
    first = slot_of(if a.size > 0 { a[0] } else { b[0] })
    rest_of_a = a.filter(payment => slot_of(payment) != first)
    rest_of_b = b.filter(payment => slot_of(payment) != first)
    prove every slot: Slot {
      if keep(slot) {
        paid_at(rest_of_a, part, slot) == paid_at(rest_of_b, part, slot)
      }
    } by {
      // Taking out one slot leaves a list's other slots as they were.
      filter_by_slot(a, each => each != first, slot)

      // The same goes for the other list.
      filter_by_slot(b, each => each != first, slot)
    }

    sum_by_slots(rest_of_a, rest_of_b, part, keep)
    without_slot(a, part, keep, first)
    without_slot(b, part, keep, first)
  }
}

proof fn without_slot(payments: [Payment], part: Part, keep: fn(Slot) -> Bool, slot: Slot) {
  claim paid_where(payments, part, keep)
    == paid_where(payments.filter(payment => slot_of(payment) != slot), part, keep)
      + if keep(slot) { paid_at(payments, part, slot) } else { 0 }

  if payments.size > 0 {
    without_slot(payments[..payments.size - 1], part, keep, slot)
  }
}

proof fn joined_sums(
  payments: [Payment],
  part: Part,
  findings: [Finding],
  crew: CrewId,
  worker: WorkerId,
) {
  spec own =
    of_crew(joined_payments(payments, findings), crew).filter(payment => payment.worker == worker)

  require every payment in payments { not is_false(findings, payment.crew, payment.worker) }

  claim own.sum(payment => paise(payment, part)) == paid_to(payments, part, findings, crew, worker)

  if payments.size > 0 {
    joined_sums(payments[..payments.size - 1], part, findings, crew, worker)
  }
}
