// Lemmas that carry what's known of each crew, worker and date over to a worker's or a crew's sums.
part of payments

// A filter that looks only at the slot keeps all of a slot's payments, or none of them.
proof fn filter_by_slot(payments: [Payment], keep: fn(Slot) -> Bool, slot: Slot) {
  claim identical(
    at_slot(payments.filter(payment => keep(slot_of(payment))), slot),
    if keep(slot) { at_slot(payments, slot) } else { [] },
  )

  if payments.size > 0 { filter_by_slot(payments[..payments.size - 1], keep, slot) }
}

spec fn wages_where(payments: [Payment], keep: fn(Slot) -> Bool) -> Int {
  payments.sum(payment => if keep(slot_of(payment)) { payment.wages.units } else { 0 })
}

spec fn is_own(findings: [Finding], slot: Slot, crew: CrewId, worker: WorkerId) -> Bool {
  slot.0 == crew and person(findings, slot.1) == worker and not is_false(findings, crew, slot.1)
}

// The wages in one crew under those of a person's ids that aren't false there.
pub spec fn wages_of(
  payments: [Payment],
  findings: [Finding],
  crew: CrewId,
  worker: WorkerId,
) -> Int {
  wages_where(payments, slot => is_own(findings, slot, crew, worker))
}

// What holds for each of a person's ids and dates holds for all of them together.
pub proof fn received_in_all(
  payments: [Payment],
  recorded: [Payment],
  findings: [Finding],
  crew: CrewId,
  worker: WorkerId,
) {
  require is_received(payments, recorded, findings)
  claim of_crew(joined_payments(payments, findings), crew)
      .filter(payment => payment.worker == worker)
      .sum(payment => payment.wages.units)
    == wages_of(recorded, findings, crew, worker)
      - wages_of(standing(findings), findings, crew, worker)

  sum_by_slots(
    payments + standing(findings),
    recorded,
    slot => is_own(findings, slot, crew, worker),
  )
  joined_wages(payments, findings, crew, worker)
}

// A crew's recorded wages were either received, or are on its list of false payments.
pub proof fn counted_once(
  payments: [Payment],
  list: [Payment],
  recorded: [Payment],
  findings: [Finding],
  crew: CrewId,
) {
  require is_received(payments, recorded, findings), is_false_list(list, crew, recorded, findings)
  claim of_crew(payments, crew).sum(payment => payment.wages.units)
      + list.sum(payment => payment.wages.units)
    == of_crew(recorded, crew).sum(payment => payment.wages.units)

  sum_by_slots(
    payments + standing(findings),
    recorded,
    slot => slot.0 == crew and not is_false(findings, crew, slot.1),
  )
  whole = of_crew(to_false_names(recorded, findings), crew)
  drawn = of_crew(drawn_from_workers(findings), crew)
  sum_join(list[..whole.size], list[whole.size..], payment => payment.wages.units)
  permutation_sum(list[whole.size..], drawn, payment => payment.wages.units)
  prove of_crew(payments, crew).sum(payment => payment.wages.units)
    == wages_where(payments, slot => slot.0 == crew and not is_false(findings, crew, slot.1))
  prove drawn.sum(payment => payment.wages.units) == wages_where(
    standing(findings),
    slot => slot.0 == crew and not is_false(findings, crew, slot.1),
  )
  prove of_crew(recorded, crew).sum(payment => payment.wages.units)
    == whole.sum(payment => payment.wages.units)
      + wages_where(recorded, slot => slot.0 == crew and not is_false(findings, crew, slot.1))
}

// The wages on a crew's false list depend only on the false names and the pay not received.
pub proof fn same_false_wages(
  a: [Payment],
  b: [Payment],
  crew: CrewId,
  recorded: [Payment],
  findings: [Finding],
  others: [Finding],
) {
  require is_false_list(a, crew, recorded, findings), is_false_list(b, crew, recorded, others)
  require standing(findings) == standing(others)
  require every each: CrewId, worker: WorkerId {
    is_false(findings, each, worker) == is_false(others, each, worker)
  }

  claim a.sum(payment => payment.wages.units) == b.sum(payment => payment.wages.units)

  prove to_false_names(recorded, findings) == to_false_names(recorded, others)
  prove drawn_from_workers(findings) == drawn_from_workers(others)

  whole = of_crew(to_false_names(recorded, findings), crew)
  drawn = of_crew(drawn_from_workers(findings), crew)
  sum_join(a[..whole.size], a[whole.size..], payment => payment.wages.units)
  sum_join(b[..whole.size], b[whole.size..], payment => payment.wages.units)
  permutation_sum(a[whole.size..], drawn, payment => payment.wages.units)
  permutation_sum(b[whole.size..], drawn, payment => payment.wages.units)
}

// Two lists with the same wages in each of some slots have the same wages in all of those slots.
proof fn sum_by_slots(a: [Payment], b: [Payment], keep: fn(Slot) -> Bool) {
  require every slot: Slot {
    if keep(slot) { wages_at(a, slot) == wages_at(b, slot) }
  }

  claim wages_where(a, keep) == wages_where(b, keep)
  decreases a.size + b.size

  if a.size + b.size > 0 {
    // Take one slot out of both lists. What's left still agrees, and so does what was taken out.
    first = slot_of(if a.size > 0 { a[0] } else { b[0] })
    rest_of_a = a.filter(payment => slot_of(payment) != first)
    rest_of_b = b.filter(payment => slot_of(payment) != first)
    prove every slot: Slot {
      if keep(slot) { wages_at(rest_of_a, slot) == wages_at(rest_of_b, slot) }
    } by {
      filter_by_slot(a, each => each != first, slot)
      filter_by_slot(b, each => each != first, slot)
    }

    sum_by_slots(rest_of_a, rest_of_b, keep)
    without_slot(a, keep, first)
    without_slot(b, keep, first)
  }
}

proof fn without_slot(payments: [Payment], keep: fn(Slot) -> Bool, slot: Slot) {
  claim wages_where(payments, keep)
    == wages_where(payments.filter(payment => slot_of(payment) != slot), keep)
      + if keep(slot) { wages_at(payments, slot) } else { 0 }

  if payments.size > 0 { without_slot(payments[..payments.size - 1], keep, slot) }
}

proof fn joined_wages(payments: [Payment], findings: [Finding], crew: CrewId, worker: WorkerId) {
  require every payment in payments { not is_false(findings, payment.crew, payment.worker) }
  claim of_crew(joined_payments(payments, findings), crew)
      .filter(payment => payment.worker == worker)
      .sum(payment => payment.wages.units)
    == wages_of(payments, findings, crew, worker)

  if payments.size > 0 {
    joined_wages(payments[..payments.size - 1], findings, crew, worker)
  }
}
